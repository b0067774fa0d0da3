// One quarter's visits and readings. Each number is kept here once, and the prose, the tables and
// the charts are all drawn from its cells.
import json { Json }
import time { Date }
import ./calendar { Quarter }
import ./cells { Cell }
import ./landfill { Limits, Probe, ProbeName, name_key }
import ./methane { Percent, Reading }
import ./rechecks { Recheck, Rechecks }
import ./spots { Spot }

part survey_rechecks, survey_carried, survey_origins

pub data Visit { key id: Int, date: Date, conditions: Text = "" }

pub type Refusal =
  | outside_quarter(Quarter)
  | date_taken
  | unfit_name
  | name_taken
  | recheck_date_taken

pub fn Refusal.message(self) -> Text {
  match self {
    :outside_quarter(quarter) => "This report covers {quarter.span()}."
    :date_taken => "There is already a visit on that date."
    :unfit_name => landfill.naming_rule
    :name_taken => "Another probe has that name."
    :recheck_date_taken => "There is already a recheck on that date."
  }
}

pub type Survey {
  pub readonly quarter: Quarter,
  pub limits: Limits = Limits {},
  pub readonly probes: List<Probe> = [],
  pub readonly visits: List<Visit> = [],
  pub readonly carried: List<Carried> = [],
  readings: Map<Spot, Reading> = Map(),
  rechecks: Map<Spot, Rechecks> = Map(),
  next_probe_id: Int = 1,
  // Only older_saves.stet reads these two: the id here of each probe that came from last quarter,
  // by its id there, and the id of each visit that has been removed.
  inherited_probes: Map<Int, Int> = Map(),
  removed_visits: List<Int> = [],
  // What each renamed probe and each redated visit had at first, by its id.
  first_names: Map<Int, Text> = Map(),
  first_dates: Map<Int, Date> = Map(),
  // The spot here of each reading that was carried from last quarter.
  ties: Map<Origin, Spot> = Map(),
}
  claim every visit in @visits { @quarter.has(visit.date) }
  // With a repeated id, one reading would show in two cells and be counted twice.
  // allow(slow-guard): A site has some dozens of probes.
  claim every i, one in @probes {
    every j, other in @probes { i == j or one.id != other.id }
  }
  // allow(slow-guard): A quarter has at most a visit a day.
  claim every i, one in @visits {
    every j, other in @visits { i == j or one.id != other.id }
  }
  claim every probe in @probes { probe.id < @next_probe_id }
  // allow(slow-guard): Few readings are carried.
  claim every one in @carried {
    @quarter.starts_after(one.date) and any probe in @probes { probe.id == one.probe }
  }
  // allow(slow-guard): Few readings are carried.
  claim every i, one in @carried {
    every j, other in @carried { i == j or one.probe != other.probe or one.date != other.date }
  }
  // A citation is typed as a name and a date, so with a repeat it could move to another reading.
  claim every method {
    if have_distinct_names(old @probes) { have_distinct_names(@probes) }
  }
  claim every method {
    if are_in_order(old @visits) { are_in_order(@visits) }
  }

spec fn have_distinct_names(probes: [Probe]) -> Bool {
  every i, one in probes {
    every j, other in probes { i == j or name_key(one.name) != name_key(other.name) }
  }
}

spec fn are_in_order(visits: [Visit]) -> Bool {
  every j in 0..visits.size {
    every i in 0..j { visits[i].date < visits[j].date }
  }
}

pub Survey is Json { ties as "copies" }

pub fn Survey.new(quarter: Quarter) -> Survey { Survey { quarter } }

// Each probe has its own name, and each visit comes after the ones before it.
pub fn Survey.is_unambiguous(self) -> Bool {
  claim if have_distinct_names(@probes) and are_in_order(@visits) { result }

  (every i, one in @probes {
    every j, other in @probes { i == j or one.name != other.name }
  })
    and (every j, visit in @visits {
      every i in 0..j { @visits[i].date < visit.date }
    })
}

// The same probes and limits, with no visits yet.
pub fn Survey.for_next_quarter(self) -> Survey? {
  claim if result is some(next) {
    every spot: Spot { next.reading(spot) == :unread(:missing) }
  }

  Survey {
    quarter: try @quarter.next(),
    limits: @limits,
    probes: @probes,
    next_probe_id: @next_probe_id,
    first_names: @first_names,
  }
}

pub fn Survey.reading(self, spot: Spot) -> Reading { @readings.get(spot) else :unread(:missing) }

pub fn Survey.record(edit self, spot: Spot, reading: Reading) {
  claim @reading(spot) == reading
  claim every other: Spot {
    other == spot or @reading(other) == (old self).reading(other)
  }

  if reading == :unread(:missing) { @readings.swap_remove(spot) } else { @readings[spot] = reading }
}

pub fn Survey.cell(self, probe: Probe, visit: Visit) -> Cell {
  spot = Spot(probe.id, visit.id)
  Cell {
    spot,
    probe: probe.name,
    date: visit.date,
    reading: @reading(spot),
    limit: @limits.of(probe.zone),
  }
}

pub fn Survey.cell_at(self, spot: Spot) -> Cell? {
  claim (result is not none) == @has_reading_at(spot)
  claim if result is some(cell) { cell.spot == spot and @agrees_with(cell) }

  match spot.kind() {
    :own => @cell(try @probe(spot.probe), try @visit(spot.visit))
    :carried(_) => @carried_cell(try @carried_at(spot))
    :recheck(_) => none
  }
}

pub spec fn Survey.has_reading_at(self, spot: Spot) -> Bool {
  match spot.kind() {
    :own => @has_probe(spot.probe) and @has_visit(spot.visit)
    :carried(_) => any one in @carried { one.spot() == spot }
    :recheck(_) => false
  }
}

pub spec fn Survey.has_probe(self, id: Int) -> Bool {
  any probe in @probes { probe.id == id }
}

pub spec fn Survey.has_visit(self, id: Int) -> Bool {
  any visit in @visits { visit.id == id }
}

// The cell has its own spot's reading, name, limit and date.
pub spec fn Survey.agrees_with(self, cell: Cell) -> Bool {
  is_of_its_probe = any probe in @probes {
    probe.id == cell.spot.probe
      and cell.probe == probe.name
      and cell.limit == @limits.of(probe.zone)
  }

  is_of_its_probe and match cell.spot.kind() {
    :own => cell.reading == @reading(cell.spot)
      and any visit in @visits { visit.id == cell.spot.visit and cell.date == visit.date }
    :carried(_) => any one in @carried {
      one.spot() == cell.spot and one.date == cell.date and cell.reading == :measured(one.level)
    }
    :recheck(_) => false
  }
}

// The cell is one of this survey's readings, or a recheck that counts in its quarter, as it is now.
pub spec fn Survey.is_current(self, cell: Cell) -> Bool {
  @agrees_with(cell) or @has_recheck_in_quarter(cell)
}

pub spec fn has_no_spot_twice(cells: [Cell]) -> Bool {
  every j in 0..cells.size {
    every i in 0..j { cells[i].spot != cells[j].spot }
  }
}

// Every probe at every visit, whether or not it was read, from the first visit to the last.
pub fn Survey.cells(self) -> List<Cell> {
  claim every cell in result { @agrees_with(cell) and cell.spot.kind() == :own }

  claim every visit in @visits {
    every probe in @probes { result.has(@cell(probe, visit)) }
  }

  claim has_no_spot_twice(result)

  @visits.flat_map(visit => @probes.map(probe => @cell(probe, visit)))
}

// The readings that have a passage, with the carried ones first.
pub fn Survey.high_cells(self) -> List<Cell> {
  spec own = @cells().filter(cell => cell.reading is :measured(level) and level > cell.limit)
  claim result[@carried.size..] == own
  claim every at, one in @carried { result.get(at) is some(cell) and cell.spot == one.spot() }
  claim every cell in result { @cell_at(cell.spot) == cell and cell.needs_follow_up() }
  claim every spot: Spot {
    if @cell_at(spot) is some(cell) and cell.needs_follow_up() { result.has(cell) }
  }

  claim has_no_spot_twice(result)

  @carried_cells() + @cells().filter(cell => cell.is_high())
}

pub fn Survey.probe(self, id: Int) -> Probe? { @probes.first_where(probe => probe.id == id) }

pub fn Survey.probe_named(self, name: Str) -> Probe? {
  wanted = name_key(name)
  @probes.first_where(probe => name_key(probe.name) == wanted)
}

pub fn Survey.add_probe(edit self, name: ProbeName) -> Int {
  if @probe_named(name) is not none { fail Refusal.name_taken }
  id = @next_probe_id
  @probes.push(Probe { id, name })
  @next_probe_id += 1
  id
}

pub fn Survey.update_probe(edit self, changed: Probe) {
  if @probe_named(changed.name) is some(other) and other.id != changed.id {
    fail Refusal.name_taken
  }

  at = @probes.find_where(probe => probe.id == changed.id) else return
  if changed.name != @probes[at].name { @first_names[changed.id] = @first_name(@probes[at]) }
  @probes[at] = changed
}

pub fn Survey.remove_probe(edit self, id: Int) {
  claim every one in old @carried { @carried.has(one) or one.probe == id }
  claim every spot: Spot {
    spot.probe == id or @reading(spot) == (old self).reading(spot)
  }

  @carried.retain(it => it.probe != id)
  @ties.retain((_, tied) => tied.probe != id)
  @probes.retain(probe => probe.id != id)
  @readings.retain((spot, _) => spot.probe != id)
  @rechecks.retain((spot, _) => spot.probe != id)
}

pub fn Survey.visit(self, id: Int) -> Visit? { @visits.first_where(visit => visit.id == id) }

pub fn Survey.visit_on(self, date: Date) -> Visit? {
  @visits.first_where(visit => visit.date == date)
}

// A visit takes the lowest free id, so that carried prose finds the visit that was added in its
// turn.
pub fn Survey.add_visit(edit self, date: Date) -> Int {
  @check_free(date)
  var id = 1
  while @visit(id) is not none { id += 1 }
  @visits.push(Visit { id, date })
  @visits.sort_by(visit => visit.date)
  id
}

pub fn Survey.update_visit(edit self, changed: Visit) {
  at = @visits.find_where(visit => visit.id == changed.id) else return
  if changed.date != @visits[at].date {
    @check_free(changed.date)
    _ = @first_dates.get_or_insert(changed.id, @visits[at].date)
  }

  @visits[at] = changed
  @visits.sort_by(visit => visit.date)
}

pub fn Survey.remove_visit(edit self, id: Int) {
  claim every spot: Spot {
    spot.visit == id or @reading(spot) == (old self).reading(spot)
  }

  // The next visit to be added takes this id, and mustn't take these along with it.
  claim every spot: Spot {
    if spot.is_at_visit(id) {
      @reading(spot) == :unread(:missing) and @rechecks_of(spot).all.is_empty()
    } else {
      @rechecks_of(spot) == (old self).rechecks_of(spot)
    }
  }

  @visits.retain(visit => visit.id != id)
  @removed_visits.push(id)
  @first_dates.swap_remove(id)
  @readings.retain((spot, _) => spot.visit != id)
  @rechecks.retain((spot, _) => not spot.is_at_visit(id))
}

fn Survey.check_free(self, date: Date) {
  if not @quarter.has(date) { fail Refusal.outside_quarter(@quarter) }
  if @visit_on(date) is not none { fail Refusal.date_taken }
}
