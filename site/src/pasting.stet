// What a paste would do to the survey. The preview and the paste itself both come from here.
import ./field_sheet { Entry, Problem }
import ./landfill { ProbeName }
import ./survey { Spot, Survey }

pub data Paste { survey: Survey, spots: Set<Spot> = Set(), problems: List<Problem> = [] }

pub fn try_out(text: Str, survey: Survey) -> Paste {
  sheet = field_sheet.read_sheet(text, survey.quarter.year)
  var paste = Paste { survey, problems: sheet.problems }
  for entry in sheet.entries {
    paste.add(entry) catch problem { paste.problems.push(problem) }
  }

  paste.problems.sort_by(problem => problem.line)
  paste
}

// All or nothing, since the line that couldn't be read might be the high one.
pub fn apply(text: Str, edit survey: Survey) {
  paste = try_out(text, survey)
  if paste.problems.is_empty() { survey = paste.survey }
}

fn Paste.add(edit self, entry: Entry) {
  line = entry.line
  name = ProbeName.of(entry.probe) else fail Problem { line, message: landfill.naming_rule }
  spot = {
    visit = @survey.visit_on(entry.date)?.id else @survey.add_visit(entry.date)
    probe = @survey.probe_named(name)?.id else @survey.add_probe(name)
    Spot { probe, visit }
  } catch refusal {
    fail Problem { line, message: refusal.message() }
  }

  if @spots.has(spot) and @survey.reading(spot) != entry.reading {
    fail Problem { line, message: "{name} has two different readings for that date." }
  }

  @survey.record(spot, entry.reading)
  @spots.add(spot)
}
