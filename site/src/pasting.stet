// What a paste would do to the survey. The preview and the paste itself both come from here.
import extra/data_table/clipboard_text
import ./field_sheet { Entry, Problem }
import ./landfill { ProbeName }
import ./methane
import ./survey { Spot, Survey }

pub data Paste { survey: Survey, spots: Set<Spot> = Set(), problems: List<Problem> = [] }

pub fn try_out(text: Str, survey: Survey) -> Paste {
  sheet = field_sheet.read_sheet(text, survey.quarter.year)
  var paste = Paste { survey, problems: sheet.problems }

  // Visits are added in order, to line up with the prose that was carried over from last quarter.
  for entry in sheet.entries.sorted_by(it => it.date) {
    paste.add(entry) catch problem { paste.problems.push(problem) }
  }

  paste.problems.sort_by(problem => problem.line)
  paste
}

// All or nothing, since the line that couldn't be read might be the high one.
pub fn apply(text: Str, edit survey: Survey) {
  paste = try_out(text, survey)
  if paste.problems.is_empty() { survey = paste.survey }
}

// Gives a block of bare readings the probes and dates of the cells that it would cover, from
// `corner` on. Returns none if the text isn't such a block, or if it doesn't fit.
pub fn label_block(text: Str, corner: Spot, survey: Survey) -> Text? {
  top = try survey.probes.find_where(probe => probe.id == corner.probe)
  left = try survey.visits.find_where(visit => visit.id == corner.visit)
  var labeled = ""
  for row, cells in clipboard_text.read(text) {
    for column, cell in cells {
      if methane.parse_reading(cell) is none { return none }
      probe = try survey.probes.get(top + row)
      visit = try survey.visits.get(left + column)
      labeled += "{probe.name}\t{visit.date}\t{cell}\n"
    }
  }

  labeled
}

fn Paste.add(edit self, entry: Entry) {
  line = entry.line
  name = ProbeName.of(entry.probe) else fail Problem { line, message: landfill.naming_rule }
  spot = {
    visit = @survey.visit_on(entry.date)?.id else @survey.add_visit(entry.date)
    probe = @survey.probe_named(name)?.id else @survey.add_probe(name)
    Spot { probe, visit }
  } catch refusal {
    fail Problem { line, message: refusal.message() }
  }

  if @spots.has(spot) and @survey.reading(spot) != entry.reading {
    fail Problem { line, message: "{name} has two different readings for that date." }
  }

  @survey.record(spot, entry.reading)
  @spots.add(spot)
}
