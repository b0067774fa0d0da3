// What a paste would do to the survey. The preview and the paste itself both come from here.
import csv
import extra/data_table/clipboard_text
import ./field_sheet { Entry, Problem }
import ./landfill { ProbeName, name_key }
import ./methane
import ./survey { Spot, Survey }

pub data Paste { survey: Survey, spots: Set<Spot> = Set(), problems: List<Problem> = [] }

pub fn try_out(text: Str, survey: Survey) -> Paste {
  spec given = field_sheet.read_sheet(text, survey.quarter.year)
  claim result.problems.size >= given.problems.size
  claim if result.problems.is_empty() {
    every entry in given.entries { holds(result.survey, entry) }
  }

  claim every spot: Spot {
    result.spots.has(spot) or result.survey.reading(spot) == survey.reading(spot)
  }

  // The preview wouldn't show a lost recheck, or a probe that had been given a looser limit.
  claim keeps_the_rest(result.survey, survey)

  sheet = field_sheet.read_sheet(text, survey.quarter.year)
  var paste = Paste { survey, problems: sheet.problems }

  // Visits are added in order, to line up with the prose that was carried over from last quarter.
  entries = sheet.entries.sorted_by(it => it.date)
  for at, entry in entries {
    invariant if paste.problems.is_empty() {
      every done in entries[..at] { paste.has_entered(done) }
    }

    paste.add(entry) catch problem { paste.problems.push(problem) }
  }

  paste.problems.sort_by(problem => problem.line)
  paste
}

// All or nothing, since the line that couldn't be read might be the high one.
pub fn apply(text: Str, edit survey: Survey) {
  spec given = field_sheet.read_sheet(text, (old survey).quarter.year)
  spec preview = try_out(text, old survey)
  claim identical(survey, if preview.problems.is_empty() { preview.survey } else { old survey })

  // The harm to rule out is a paste that seems to have gone in, but has left a reading out.
  claim identical(survey, old survey)
    or (given.problems.is_empty() and every entry in given.entries { holds(survey, entry) })

  paste = try_out(text, survey)
  if paste.problems.is_empty() { survey = paste.survey }
}

// Whether the text can go into a field as if it were typed. A blank cell in front of a number
// means that the number belongs further on.
pub fn is_one_value(text: Str) -> Bool {
  if text.is_blank() or text.trim_end().bytes.any(byte => byte is '\t' | '\n' | '\r') {
    return false
  }

  text.words().list().size == 1 or methane.parse_reading(text) is not none
}

// Gives a block of bare readings the probes and dates of the cells that it would cover, from
// `corner` on. Returns none if the text isn't such a block, or if it doesn't fit.
pub fn label_block(text: Str, corner: Spot, survey: Survey) -> Text? {
  top = try survey.probes.find_where(probe => probe.id == corner.probe)
  left = try survey.visits.find_where(visit => visit.id == corner.visit)
  var labeled = csv.Writer.for_programs('\t', line_ending: :lf)
  for row, cells in clipboard_text.read(text) {
    for column, cell in cells {
      if cell.is_blank() { continue }
      if methane.parse_reading(cell) is none { return none }
      probe = try survey.probes.get(top + row)
      visit = try survey.visits.get(left + column)

      // The date goes first, or a probe that's named 1/2 would be taken for it.
      labeled.write_row(["{visit.date}", probe.name, cell])
    }
  }

  labeled.take_text()
}

spec fn keeps_the_rest(after: Survey, before: Survey) -> Bool {
  after.limits == before.limits
    and (every probe in before.probes { after.probes.has(probe) })
    and (every spot: Spot { after.rechecks_of(spot) == before.rechecks_of(spot) })
}

spec fn holds(survey: Survey, entry: Entry) -> Bool {
  any spot: Spot {
    belongs_at(entry, spot, survey) and survey.reading(spot) == entry.reading
  }
}

spec fn belongs_at(entry: Entry, spot: Spot, survey: Survey) -> Bool {
  (any probe in survey.probes {
    probe.id == spot.probe and name_key(probe.name) == name_key(entry.probe)
  }) and (any visit in survey.visits { visit.id == spot.visit and visit.date == entry.date })
}

spec fn Paste.has_entered(self, entry: Entry) -> Bool {
  any spot in @spots {
    belongs_at(entry, spot, @survey) and @survey.reading(spot) == entry.reading
  }
}

fn Paste.add(edit self, entry: Entry) {
  claim @problems == old @problems
  claim if succeeds { @has_entered(entry) }
  claim every other: Entry {
    if (old self).has_entered(other) { @has_entered(other) }
  }

  claim every spot: Spot {
    @spots.has(spot) or @survey.reading(spot) == (old @survey).reading(spot)
  }

  claim every spot in old @spots { @spots.has(spot) }
  claim keeps_the_rest(@survey, old @survey)

  line = entry.line
  name = ProbeName.of(entry.probe) else fail Problem { line, message: landfill.naming_rule }
  spot = {
    visit = @survey.visit_on(entry.date)?.id else @survey.add_visit(entry.date)
    probe = @survey.probe_named(name)?.id else @survey.add_probe(name)
    Spot { probe, visit }
  } catch refusal {
    fail Problem { line, message: refusal.message() }
  }

  if @spots.has(spot) and @survey.reading(spot) != entry.reading {
    fail Problem { line, message: "{name} has two different readings for that date." }
  }

  @survey.record(spot, entry.reading)
  @spots.add(spot)
}
