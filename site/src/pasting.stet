// What a paste would do to the survey. The preview and the paste itself both come from here.
import csv
import time { Date }
import extra/data_table/clipboard_text
import ./calendar
import ./cells { Cell }
import ./field_sheet { Entry, Problem }
import ./landfill { ProbeName, name_key }
import ./methane
import ./rechecks { Recheck }
import ./spots { Spot }
import ./survey { Survey }

// `spots` has each reading and recheck that it enters.
pub data Paste { survey: Survey, spots: Set<Spot> = Set(), problems: List<Problem> = [] }

pub fn try_out(text: Str, survey: Survey, today: Date) -> Paste {
  spec given = field_sheet.read_sheet(text, survey.quarter.year)
  claim result.problems.size >= given.problems.size
  claim if result.problems.is_empty() {
    every entry in given.entries { holds(result.survey, entry) }
  }

  claim every spot: Spot {
    result.spots.has(spot) or result.survey.reading(spot) == survey.reading(spot)
  }

  // The preview wouldn't show a lost recheck, or a probe that had been given a looser limit.
  claim keeps_the_rest(result.survey, survey) and result.keeps_other_rechecks(survey)

  sheet = field_sheet.read_sheet(text, survey.quarter.year)
  var paste = Paste { survey, problems: sheet.problems }

  // Visits are added in order, to line up with the prose that was carried over from last quarter.
  entries = sheet.entries.sorted_by(it => it.date)
  readings = entries.filter(it => not it.is_recheck)
  for at, entry in readings {
    invariant if paste.problems.is_empty() {
      every done in readings[..at] { paste.has_entered(done) }
    }

    paste.add(entry) catch problem { paste.problems.push(problem) }
  }

  // Rechecks go by the readings as they now stand.
  spec entered = paste
  paste.add_rechecks(entries.filter(it => it.is_recheck), today)
  prove every entry in readings {
    if entered.has_entered(entry) { holds(paste.survey, entry) }
  }

  paste.problems.sort_by(problem => problem.line)
  paste
}

// All or nothing, since the line that couldn't be read might be the high one.
pub fn apply(text: Str, edit survey: Survey, today: Date) {
  spec given = field_sheet.read_sheet(text, (old survey).quarter.year)
  spec preview = try_out(text, old survey, today)
  claim identical(survey, if preview.problems.is_empty() { preview.survey } else { old survey })

  // The harm to rule out is a paste that seems to have gone in, but has left a reading out.
  claim identical(survey, old survey)
    or (given.problems.is_empty() and every entry in given.entries { holds(survey, entry) })

  paste = try_out(text, survey, today)
  if paste.problems.is_empty() { survey = paste.survey }
}

// What it enters, with the rechecks last.
pub fn Paste.cells(self) -> List<Cell> {
  rechecks = @survey.high_cells().flat_map(cell => @survey.recheck_cells(cell))
  (@survey.cells() + rechecks).filter(cell => @spots.has(cell.spot))
}

// Whether the text can go into a field as if it were typed. A blank cell in front of a number
// means that the number belongs further on.
pub fn is_one_value(text: Str) -> Bool {
  if text.is_blank() or text.trim_end().bytes.any(byte => byte is '\t' | '\n' | '\r') {
    return false
  }

  text.words().list().size == 1 or methane.parse_reading(text) is not none
}

// Gives a block of bare readings the probes and dates of the cells that it would cover, from
// `corner` on. Returns none if the text isn't such a block, or if it doesn't fit.
pub fn label_block(text: Str, corner: Spot, survey: Survey) -> Text? {
  top = try survey.probes.find_where(probe => probe.id == corner.probe)
  left = try survey.visits.find_where(visit => visit.id == corner.visit)
  var labeled = csv.Writer.for_programs('\t', line_ending: :lf)
  for row, cells in clipboard_text.read(text) {
    for column, cell in cells {
      if cell.is_blank() { continue }
      if methane.parse_reading(cell) is none { return none }
      probe = try survey.probes.get(top + row)
      visit = try survey.visits.get(left + column)

      // The date goes first, or a probe that's named 1/2 would be taken for it.
      labeled.write_row(["{visit.date}", probe.name, cell])
    }
  }

  labeled.take_text()
}

spec fn keeps_the_rest(after: Survey, before: Survey) -> Bool {
  after.limits == before.limits
    and after.carried == before.carried
    and (every probe in before.probes { after.probes.has(probe) })
}

spec fn Paste.keeps_other_rechecks(self, before: Survey) -> Bool {
  every spot: Spot {
    every recheck: Recheck {
      @spots.has(spot.for_recheck(recheck.id))
        or @survey.rechecks_of(spot).all.has(recheck) == before.rechecks_of(spot).all.has(recheck)
    }
  }
}

spec fn holds(survey: Survey, entry: Entry) -> Bool {
  if entry.is_recheck {
    return rechecked_by(entry, survey.high_cells()) is some(high)
      and has_recheck(survey, high.spot, entry)
  }

  any spot: Spot {
    belongs_at(entry, spot, survey) and survey.reading(spot) == entry.reading
  }
}

spec fn has_recheck(survey: Survey, spot: Spot, entry: Entry) -> Bool {
  any recheck in survey.rechecks_of(spot).all {
    recheck.date == entry.date and recheck.reading == entry.reading
  }
}

spec fn belongs_at(entry: Entry, spot: Spot, survey: Survey) -> Bool {
  (any probe in survey.probes {
    probe.id == spot.probe and name_key(probe.name) == name_key(entry.probe)
  }) and (any visit in survey.visits { visit.id == spot.visit and visit.date == entry.date })
}

spec fn Paste.has_entered(self, entry: Entry) -> Bool {
  any spot in @spots {
    belongs_at(entry, spot, @survey) and @survey.reading(spot) == entry.reading
  }
}

spec fn Paste.has_rechecked(self, entry: Entry, high_cells: [Cell]) -> Bool {
  rechecked_by(entry, high_cells) is some(high)
    and any recheck in @survey.rechecks_of(high.spot).all {
      @spots.has(high.spot.for_recheck(recheck.id))
        and recheck.date == entry.date
        and recheck.reading == entry.reading
    }
}

fn Paste.add(edit self, entry: Entry) {
  claim @problems == old @problems
  claim if succeeds { @has_entered(entry) }
  claim every other: Entry {
    if (old self).has_entered(other) { @has_entered(other) }
  }

  claim every spot: Spot {
    @spots.has(spot) or @survey.reading(spot) == (old @survey).reading(spot)
  }

  claim every spot in old @spots { @spots.has(spot) }
  claim keeps_the_rest(@survey, old @survey)
  claim every spot: Spot { @survey.rechecks_of(spot) == (old @survey).rechecks_of(spot) }

  line = entry.line
  name = ProbeName.of(entry.probe) else fail Problem { line, message: landfill.naming_rule }
  spot = {
    visit = @survey.visit_on(entry.date)?.id else @survey.add_visit(entry.date)
    probe = @survey.probe_named(name)?.id else @survey.add_probe(name)
    Spot(probe, visit)
  } catch refusal {
    fail Problem { line, message: refusal.message() }
  }

  if @spots.has(spot) and @survey.reading(spot) != entry.reading {
    fail Problem { line, message: "{name} has two different readings for that date." }
  }

  @survey.record(spot, entry.reading)
  @spots.add(spot)
}

fn Paste.add_rechecks(edit self, entries: [Entry], today: Date) {
  proved require every entry in entries { entry.is_recheck }
  claim @problems.size >= old @problems.size
  claim if @problems.is_empty() {
    every entry in entries { holds(@survey, entry) and entry.date <= today }
  }

  claim @survey.differs_only_in_rechecks(old @survey) and @keeps_other_rechecks(old @survey)
  claim every spot in old @spots { @spots.has(spot) }

  high_cells = @survey.high_cells()
  for at, entry in entries {
    invariant if @problems.is_empty() {
      every done in entries[..at] { @has_rechecked(done, high_cells) and done.date <= today }
    }

    @add_recheck(entry, high_cells, today) catch problem { @problems.push(problem) }
  }

  prove identical(@survey.high_cells(), high_cells)
}

fn Paste.add_recheck(edit self, entry: Entry, high_cells: [Cell], today: Date) {
  claim @problems == old @problems
  claim if succeeds { @has_rechecked(entry, high_cells) and entry.date <= today }
  claim every other: Entry {
    if (old self).has_rechecked(other, high_cells) { @has_rechecked(other, high_cells) }
  }

  claim @survey.differs_only_in_rechecks(old @survey) and @keeps_other_rechecks(old @survey)
  claim every spot in old @spots { @spots.has(spot) }

  (line, day) = (entry.line, calendar.full_date(entry.date))
  if entry.date > today { fail Problem { line, message: "{day} hasn’t come yet." } }
  high = rechecked_by(entry, high_cells)
    else fail Problem { line, message: "{entry.probe} has no high reading on or before {day}." }

  entered = @survey.rechecks_of(high.spot)
  recheck = Recheck { id: entered.id_for(entry.date), date: entry.date, reading: entry.reading }
  spot = high.spot.for_recheck(recheck.id)
  if @spots.has(spot) and not entered.all.has(recheck) {
    fail Problem { line, message: "{high.probe} has two different rechecks for that date." }
  }

  @survey.record_recheck(high.spot, recheck) catch _ { panic("it replaces the one with its date") }
  @spots.add(spot)
}

// The probe's latest high reading on or before the entry's date.
fn rechecked_by(entry: Entry, high_cells: [Cell]) -> Cell? {
  claim if result is some(high) { high_cells.has(high) and could_follow(entry, high) }
  claim every other in high_cells {
    if could_follow(entry, other) { result is some(high) and other.date <= high.date }
  }

  wanted = name_key(entry.probe)
  earlier = high_cells.filter(cell => cell.date <= entry.date and name_key(cell.probe) == wanted)
  earlier.max_by(cell => cell.date)
}

spec fn could_follow(entry: Entry, cell: Cell) -> Bool {
  name_key(cell.probe) == name_key(entry.probe) and not (entry.date < cell.date)
}
