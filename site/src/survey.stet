// One quarter's visits and readings. Each number is kept here once, and the prose, the tables and
// the charts are all drawn from its cells.
import json { Json }
import time { Date }
import ./calendar { Quarter }
import ./cells { Cell }
import ./landfill { Limits, Probe, ProbeName, name_key }
import ./methane { Percent, Reading }
import ./rechecks { Recheck, Rechecks }
import ./spots { Spot }

pub data Visit { key id: Int, date: Date, conditions: Text = "" }

// The cell of one of a reading's rechecks, if that counts.
fn counted_cell(recheck: Recheck, cell: Cell) -> Cell? {
  date = try recheck.date
  if not cell.needs_follow_up() or date < cell.date or recheck.reading == :unread(:missing) {
    return none
  }

  Cell { ..cell, spot: cell.spot.for_recheck(recheck.id), date, reading: recheck.reading }
}

// A copy of a high reading that an earlier quarter left open, with the limit that it was over.
// `visit` and `times_reused` say which visit it came from.
pub data Carried {
  probe: Int,
  visit: Int,
  times_reused: Int = 0,
  date: Date,
  level: Percent,
  limit: Percent,
}

pub fn Carried.spot(self) -> Spot { Spot.carried_from(@probe, @visit, @date) }

// A new number brings its own limit, or the passage could say that 0.4% was over 1.25%.
fn Carried.corrected(self, given: [Carried]) -> Carried {
  claim result.spot() == @spot() and result.is_corrected(self, given)

  top = given.filter(it => it.spot() == @spot()).max_by(it => it.level) else return self
  if top.level == @level { self } else { Carried { ..self, level: top.level, limit: top.limit } }
}

pub spec fn Carried.is_corrected(self, was: Carried, given: [Carried]) -> Bool {
  if every one in given { one.spot() != was.spot() } { return self == was }
  (any one in given { one.spot() == was.spot() and one.level == @level })
    and every one in given { one.spot() != was.spot() or one.level <= @level }
}

// Tells a reading from any other, whatever its probe and its visit are called later. Its ids alone
// wouldn't, since two reports for one quarter may have given those to different probes and visits.
pub data Origin { spot: Spot, first_name: Text, first_date: Date }

pub fn Origin.has_probe_of(self, other: Origin) -> Bool {
  @spot.probe == other.spot.probe and @has_name_of(other)
}

pub fn Origin.has_name_of(self, other: Origin) -> Bool {
  name_key(@first_name) == name_key(other.first_name)
}

// What a high reading's latest recheck with a number says of it.
pub type Standing = unchecked | still_over | closed

pub type Refusal =
  | outside_quarter(Quarter)
  | date_taken
  | unfit_name
  | name_taken
  | recheck_date_taken

pub fn Refusal.message(self) -> Text {
  match self {
    :outside_quarter(quarter) => "This report covers {quarter.span()}."
    :date_taken => "There is already a visit on that date."
    :unfit_name => landfill.naming_rule
    :name_taken => "Another probe has that name."
    :recheck_date_taken => "There is already a recheck on that date."
  }
}

pub type Survey {
  pub readonly quarter: Quarter,
  pub limits: Limits = Limits {},
  pub readonly probes: List<Probe> = [],
  pub readonly visits: List<Visit> = [],
  pub readonly carried: List<Carried> = [],
  readings: Map<Spot, Reading> = Map(),
  rechecks: Map<Spot, Rechecks> = Map(),
  next_probe_id: Int = 1,
  // Only in older saves: the id here of each probe that came from last quarter, by its id there.
  inherited_probes: Map<Int, Int> = Map(),
  removed_visits: List<Int> = [],
  // What each renamed probe and each redated visit had at first, by its id.
  first_names: Map<Int, Text> = Map(),
  first_dates: Map<Int, Date> = Map(),
  // The spot here of each reading that was carried from last quarter.
  copies: Map<Origin, Spot> = Map(),
}
  claim every visit in @visits { @quarter.has(visit.date) }
  // With a repeated id, one reading would show in two cells and be counted twice.
  // allow(slow-guard): A site has some dozens of probes.
  claim every i, one in @probes {
    every j, other in @probes { i == j or one.id != other.id }
  }
  // allow(slow-guard): A quarter has at most a visit a day.
  claim every i, one in @visits {
    every j, other in @visits { i == j or one.id != other.id }
  }
  claim every probe in @probes { probe.id < @next_probe_id }
  // allow(slow-guard): Few readings are carried.
  claim every one in @carried {
    @quarter.starts_after(one.date) and any probe in @probes { probe.id == one.probe }
  }
  // allow(slow-guard): Few readings are carried.
  claim every i, one in @carried {
    every j, other in @carried { i == j or one.probe != other.probe or one.date != other.date }
  }
  // A citation is typed as a name and a date, so with a repeat it could move to another reading.
  claim every method {
    if have_distinct_names(old @probes) { have_distinct_names(@probes) }
  }
  claim every method {
    if are_in_order(old @visits) { are_in_order(@visits) }
  }

spec fn have_distinct_names(probes: [Probe]) -> Bool {
  every i, one in probes {
    every j, other in probes { i == j or name_key(one.name) != name_key(other.name) }
  }
}

spec fn are_in_order(visits: [Visit]) -> Bool {
  every j in 0..visits.size {
    every i in 0..j { visits[i].date < visits[j].date }
  }
}

pub Survey is Json

pub fn Survey.new(quarter: Quarter) -> Survey { Survey { quarter } }

// Each probe has its own name, and each visit comes after the ones before it.
pub fn Survey.is_unambiguous(self) -> Bool {
  claim if have_distinct_names(@probes) and are_in_order(@visits) { result }

  (every i, one in @probes {
    every j, other in @probes { i == j or one.name != other.name }
  })
    and (every j, visit in @visits {
      every i in 0..j { @visits[i].date < visit.date }
    })
}

// The same probes and limits, with no visits yet.
pub fn Survey.for_next_quarter(self) -> Survey? {
  claim if result is some(next) {
    every spot: Spot { next.reading(spot) == :unread(:missing) }
  }

  Survey {
    quarter: try @quarter.next(),
    limits: @limits,
    probes: @probes,
    next_probe_id: @next_probe_id,
    first_names: @first_names,
  }
}

pub fn Survey.reading(self, spot: Spot) -> Reading { @readings.get(spot) else :unread(:missing) }

pub fn Survey.record(edit self, spot: Spot, reading: Reading) {
  claim @reading(spot) == reading
  claim every other: Spot {
    other == spot or @reading(other) == (old self).reading(other)
  }

  if reading == :unread(:missing) { @readings.swap_remove(spot) } else { @readings[spot] = reading }
}

pub fn Survey.rechecks_of(self, spot: Spot) -> Rechecks { @rechecks.get(spot) else Rechecks() }

// What has been entered for the recheck at this spot, whether or not it counts.
pub fn Survey.entered_at(self, spot: Spot) -> Recheck? {
  :recheck(id) = spot.kind() else return none
  @rechecks_of(spot.followed()).all.first_where(recheck => recheck.id == id)
}

pub fn Survey.record_recheck(edit self, spot: Spot, recheck: Recheck) {
  var changed = @rechecks_of(spot)
  if not changed.put(recheck) { fail Refusal.recheck_date_taken }
  @rechecks[spot] = changed
}

pub spec fn Survey.differs_only_in_rechecks(self, other: Survey) -> Bool {
  @quarter == other.quarter
    and @limits == other.limits
    and identical(@probes, other.probes)
    and identical(@visits, other.visits)
    and identical(@carried, other.carried)
    and identical(@readings, other.readings)
}

pub fn Survey.remove_recheck(edit self, spot: Spot, id: Int) {
  if edit @rechecks.get(spot) is some(entered) { entered.remove(id) }
}

pub fn Survey.refuse_future_rechecks(edit self, today: Date) {
  claim @has_no_recheck_after(today)
  claim every spot: Spot {
    @rechecks_of(spot).are_checked((old self).rechecks_of(spot), today)
  }

  for _, edit entered in @rechecks { entered.refuse_dates_after(today) }
}

pub spec fn Survey.has_no_recheck_after(self, today: Date) -> Bool {
  every spot: Spot {
    every recheck in @rechecks_of(spot).all {
      if recheck.date is some(date) { date <= today }
    }
  }
}

// A reading's rechecks that count, in date order.
pub fn Survey.recheck_cells(self, cell: Cell) -> List<Cell> {
  claim every found: Cell { result.has(found) == @is_recheck_of(found, cell) }
  claim every j in 0..result.size {
    every i in 0..j { result[i].date < result[j].date }
  }

  counted = @rechecks_of(cell.spot).all.filter_map(it => counted_cell(it, cell))
  prove every j in 0..counted.size {
    every i in 0..j { counted[i].date != counted[j].date }
  }

  counted.sorted_by(it => it.date)
}

// A recheck counts while its reading has a passage, once it has been filled in and is no earlier.
pub spec fn Survey.is_recheck_of(self, found: Cell, cell: Cell) -> Bool {
  was_entered = any recheck in @rechecks_of(cell.spot).all {
    found.spot == cell.spot.for_recheck(recheck.id)
      and recheck.date == found.date
      and recheck.reading == found.reading
  }

  was_entered
    and cell.needs_follow_up()
    and found.reading != :unread(:missing)
    and found.date >= cell.date
    and found.probe == cell.probe
    and found.limit == cell.limit
}

// The rechecks that count and are dated within the quarter, of one probe or of them all.
pub fn Survey.rechecks_in_quarter(self, probe: Int? = none) -> List<Cell> {
  claim every found: Cell {
    result.has(found)
      == (@has_recheck_in_quarter(found) and (probe is none or probe == found.spot.probe))
  }

  spots = @rechecks.keys().filter(spot => probe is none or probe == spot.probe)
  rechecked = spots.filter_map(spot => @cell_at(spot))
  prove every cell in rechecked {
    @cell_at(cell.spot) == cell
      and not cell.is_recheck()
      and (probe is none or probe == cell.spot.probe)
  }

  counted = rechecked.flat_map(cell => @recheck_cells(cell))
  prove every found: Cell {
    counted.has(found) == any cell in rechecked { @is_recheck_of(found, cell) }
  }

  counted.filter(recheck => @quarter.has(recheck.date))
}

pub spec fn Survey.has_recheck_in_quarter(self, found: Cell) -> Bool {
  @quarter.has(found.date)
    and @cell_at(found.spot.followed()) is some(cell)
    and @is_recheck_of(found, cell)
}

// A reading's latest recheck that has a number.
pub fn Survey.latest_recheck(self, cell: Cell) -> Cell? {
  claim if result is some(latest) { @is_recheck_of(latest, cell) and latest.is_read() }
  claim every other in @recheck_cells(cell) {
    if other.is_read() { result is some(latest) and other.date <= latest.date }
  }

  @recheck_cells(cell).last_where(recheck => recheck.is_read())
}

pub fn Survey.standing(self, cell: Cell) -> Standing {
  claim (result == :closed) == @is_last_rechecked(cell, is_over: false)
  claim (result == :still_over) == @is_last_rechecked(cell, is_over: true)

  latest = @latest_recheck(cell) else return :unchecked
  if latest.is_high() { :still_over } else { :closed }
}

// A recheck on or after the reading's day has a number on that side of the limit, and no later one
// has a number.
pub spec fn Survey.is_last_rechecked(self, cell: Cell, is_over: Bool) -> Bool {
  entered = @rechecks_of(cell.spot).all
  cell.needs_follow_up() and any last in entered {
    last.reading is :measured(level)
      and (level > cell.limit) == is_over
      and last.date is some(date)
      and date >= cell.date
      and every other in entered {
        if other.reading is :measured(_) and other.date is some(day) { day <= date }
      }
  }
}

// The recheck at this spot if it counts, or for a reading's spot, its latest that has a number.
pub fn Survey.recheck_at(self, spot: Spot) -> Cell? {
  claim match @cell_at(spot.followed()) {
    none => result is none
    some(cell) if not spot.is_recheck() => result == @latest_recheck(cell)
    some(cell) => every found: Cell {
      (result == found) == (@is_recheck_of(found, cell) and found.spot == spot)
    }
  }

  cell = try @cell_at(spot.followed())
  if not spot.is_recheck() { return @latest_recheck(cell) }
  @recheck_cells(cell).first_where(recheck => recheck.spot == spot)
}

pub fn Survey.cell(self, probe: Probe, visit: Visit) -> Cell {
  spot = Spot(probe.id, visit.id)
  Cell {
    spot,
    probe: probe.name,
    date: visit.date,
    reading: @reading(spot),
    limit: @limits.of(probe.zone),
  }
}

pub fn Survey.cell_at(self, spot: Spot) -> Cell? {
  claim (result is not none) == @has_reading_at(spot)
  claim if result is some(cell) { cell.spot == spot and @agrees_with(cell) }

  match spot.kind() {
    :own => @cell(try @probe(spot.probe), try @visit(spot.visit))
    :carried(_) => @carried_cell(try @carried_at(spot))
    :recheck(_) => none
  }
}

pub fn Survey.carried_at(self, spot: Spot) -> Carried? {
  @carried.first_where(it => it.spot() == spot)
}

pub fn Survey.carried_cells(self) -> List<Cell> { @carried.map(it => @carried_cell(it)) }

// It goes by this survey's name and limit for the probe.
fn Survey.carried_cell(self, carried: Carried) -> Cell {
  probe = @probe(carried.probe) else panic("a carried reading's probe is in the survey")
  Cell {
    spot: carried.spot(),
    probe: probe.name,
    date: carried.date,
    reading: :measured(carried.level),
    limit: @limits.of(probe.zone),
  }
}

pub fn Survey.add_carried(edit self, carried: Carried, take entered: Rechecks) {
  proved require @quarter.starts_after(carried.date) and @has_probe(carried.probe)
  proved require @carried.all(other => other.probe != carried.probe or other.date != carried.date)
  claim every other: Carried {
    @carried.has(other) == (other == carried or (old @carried).has(other))
  }

  claim @keeps_all_of(old self) and @rechecks_of(carried.spot()) == entered

  @rechecks[carried.spot()] = entered
  @carried.push(carried)
  @carried.sort_by(it => it.date)
}

// Each carried reading takes the highest number that's given for its spot, if any is.
pub fn Survey.correct_carried(edit self, given: [Carried]) {
  claim identical(self, Survey { ..old self, carried: @carried })
  claim @carried.map(kept => kept.spot()) == (old @carried).map(kept => kept.spot())
  claim every one in given {
    if any kept in old @carried { kept.spot() == one.spot() } {
      any now in @carried {
        now.spot() == one.spot()
          and now.level >= one.level
          and any top in given { top.spot() == now.spot() and top.level == now.level }
      }
    }
  }

  claim every kept in old @carried {
    @carried.has(kept) or any one in given { one.spot() == kept.spot() }
  }

  @carried = @carried.map(kept => kept.corrected(given))
}

pub fn Survey.origin_of(self, cell: Cell) -> Origin {
  redated_from = if cell.spot.is_carried() { none } else { @first_dates.get(cell.spot.visit) }
  Origin {
    spot: cell.spot,
    first_name: @first_names.get(cell.spot.probe) else cell.probe,
    first_date: redated_from else cell.date,
  }
}

// Records that one of last quarter's readings has its passage at this spot.
pub fn Survey.tie(edit self, origin: Origin, spot: Spot) { @copies[origin] = spot }

pub fn Survey.spot_of(self, origin: Origin) -> Spot? { @copies.get(origin) }

pub fn Survey.copy_of(self, origin: Origin) -> Carried? { @carried_at(try @spot_of(origin)) }

// A passage has more than one origin if two reports for last quarter have its reading.
pub fn Survey.origins_of(self, spot: Spot) -> List<Origin> {
  @copies.filter((_, tied) => tied == spot).keys()
}

pub fn Survey.remove_carried(edit self, spot: Spot) {
  require spot.is_carried()
  claim @lacks_only(spot, old self)

  @carried.retain(it => it.spot() != spot)
  @copies.retain((_, tied) => tied != spot)

  // The reading may be carried in again, and its rechecks mustn't then take these ones' citations.
  if edit @rechecks.get(spot) is some(entered) { entered.clear() }
}

// It has lost that carried reading and its rechecks, and nothing else has changed.
pub spec fn Survey.lacks_only(self, spot: Spot, before: Survey) -> Bool {
  identical(self, Survey { ..before, carried: @carried, rechecks: @rechecks, copies: @copies })
    and @carried == before.carried.filter(one => one.spot() != spot)
    and (every origin, tied in before.copies { tied == spot or @copies.get(origin) == tied })
    and @rechecks_of(spot).all.is_empty()
    and @rechecks_of(spot).next_id == before.rechecks_of(spot).next_id
    and every other: Spot {
      other == spot or @rechecks_of(other) == before.rechecks_of(other)
    }
}

pub spec fn Survey.has_reading_at(self, spot: Spot) -> Bool {
  match spot.kind() {
    :own => @has_probe(spot.probe) and @has_visit(spot.visit)
    :carried(_) => any one in @carried { one.spot() == spot }
    :recheck(_) => false
  }
}

pub spec fn Survey.has_probe(self, id: Int) -> Bool {
  any probe in @probes { probe.id == id }
}

pub spec fn Survey.has_visit(self, id: Int) -> Bool {
  any visit in @visits { visit.id == id }
}

// The cell has its own spot's reading, name, limit and date.
pub spec fn Survey.agrees_with(self, cell: Cell) -> Bool {
  is_of_its_probe = any probe in @probes {
    probe.id == cell.spot.probe
      and cell.probe == probe.name
      and cell.limit == @limits.of(probe.zone)
  }

  is_of_its_probe and match cell.spot.kind() {
    :own => cell.reading == @reading(cell.spot)
      and any visit in @visits { visit.id == cell.spot.visit and cell.date == visit.date }
    :carried(_) => any one in @carried {
      one.spot() == cell.spot and one.date == cell.date and cell.reading == :measured(one.level)
    }
    :recheck(_) => false
  }
}

// The cell is one of this survey's readings, or a recheck that counts in its quarter, as it is now.
pub spec fn Survey.is_current(self, cell: Cell) -> Bool {
  @agrees_with(cell) or @has_recheck_in_quarter(cell)
}

pub spec fn has_no_spot_twice(cells: [Cell]) -> Bool {
  every j in 0..cells.size {
    every i in 0..j { cells[i].spot != cells[j].spot }
  }
}

// Every probe at every visit, whether or not it was read, from the first visit to the last.
pub fn Survey.cells(self) -> List<Cell> {
  claim every cell in result { @agrees_with(cell) and cell.spot.kind() == :own }

  claim every visit in @visits {
    every probe in @probes { result.has(@cell(probe, visit)) }
  }

  claim has_no_spot_twice(result)

  @visits.flat_map(visit => @probes.map(probe => @cell(probe, visit)))
}

// The readings that have a passage, with the carried ones first.
pub fn Survey.high_cells(self) -> List<Cell> {
  spec own = @cells().filter(cell => cell.reading is :measured(level) and level > cell.limit)
  claim result[@carried.size..] == own
  claim every at, one in @carried { result.get(at) is some(cell) and cell.spot == one.spot() }
  claim every cell in result { @cell_at(cell.spot) == cell and cell.needs_follow_up() }
  claim every spot: Spot {
    if @cell_at(spot) is some(cell) and cell.needs_follow_up() { result.has(cell) }
  }

  claim has_no_spot_twice(result)

  @carried_cells() + @cells().filter(cell => cell.is_high())
}

pub fn Survey.probe(self, id: Int) -> Probe? { @probes.first_where(probe => probe.id == id) }

pub fn Survey.probe_named(self, name: Str) -> Probe? {
  wanted = name_key(name)
  @probes.first_where(probe => name_key(probe.name) == wanted)
}

pub fn Survey.add_probe(edit self, name: ProbeName) -> Int {
  if @probe_named(name) is not none { fail Refusal.name_taken }
  id = @next_probe_id
  @probes.push(Probe { id, name })
  @next_probe_id += 1
  id
}

// Adds one of last quarter's probes, with a number after its name if that's taken.
pub fn Survey.take_in_probe(edit self, wanted: Probe, last: Survey) -> Int {
  claim @keeps_all_of(old self)
    and identical(@carried, old @carried)
    and identical(@rechecks, old @rechecks)
    and identical(@copies, old @copies)
  claim not (old self).has_probe(result) and any probe in @probes {
    probe.id == result and identical(@first_name(probe), last.first_name(wanted))
  }

  var name = wanted.name, number = 1
  while @probe_named(name) is not none {
    number += 1
    name = "{wanted.name} ({number})"
  }

  id = @next_probe_id
  @probes.push(Probe { ..wanted, id, name })
  @first_names[id] = last.first_name(wanted)
  @next_probe_id += 1
  id
}

pub fn Survey.first_name(self, probe: Probe) -> Text { @first_names.get(probe.id) else probe.name }

pub fn Survey.older_heir_of(self, last_id: Int) -> Probe? {
  @probe(try @inherited_probes.get(last_id))
}

// All that it may have gained is probes and carried readings.
pub spec fn Survey.keeps_all_of(self, before: Survey) -> Bool {
  @keeps_entries_of(before) and every one in before.carried { @carried.has(one) }
}

// The same, except that a carried reading may have been corrected.
pub spec fn Survey.keeps_entries_of(self, before: Survey) -> Bool {
  @quarter == before.quarter
    and @limits == before.limits
    and identical(@visits, before.visits)
    and identical(@readings, before.readings)
    and (every probe in before.probes { @probes.has(probe) })
    and (every one in before.carried { @has_reading_at(one.spot()) })
    and every spot: Spot {
      if not spot.is_carried() or before.has_reading_at(spot) {
        @rechecks_of(spot) == before.rechecks_of(spot)
      }
    }
}

pub fn Survey.update_probe(edit self, changed: Probe) {
  if @probe_named(changed.name) is some(other) and other.id != changed.id {
    fail Refusal.name_taken
  }

  at = @probes.find_where(probe => probe.id == changed.id) else return
  if changed.name != @probes[at].name { @first_names[changed.id] = @first_name(@probes[at]) }
  @probes[at] = changed
}

pub fn Survey.remove_probe(edit self, id: Int) {
  claim every one in old @carried { @carried.has(one) or one.probe == id }
  claim every spot: Spot {
    spot.probe == id or @reading(spot) == (old self).reading(spot)
  }

  @carried.retain(it => it.probe != id)
  @copies.retain((_, tied) => tied.probe != id)
  @probes.retain(probe => probe.id != id)
  @readings.retain((spot, _) => spot.probe != id)
  @rechecks.retain((spot, _) => spot.probe != id)
}

pub fn Survey.visit(self, id: Int) -> Visit? { @visits.first_where(visit => visit.id == id) }

pub fn Survey.visit_on(self, date: Date) -> Visit? {
  @visits.first_where(visit => visit.date == date)
}

// A visit takes the lowest free id, so that carried prose finds the visit that was added in its
// turn.
pub fn Survey.add_visit(edit self, date: Date) -> Int {
  @check_free(date)
  var id = 1
  while @visit(id) is not none { id += 1 }
  @visits.push(Visit { id, date })
  @visits.sort_by(visit => visit.date)
  id
}

// This tells a visit from the removed ones that had its id.
pub fn Survey.times_reused(self, visit: Int) -> Int { @removed_visits.count(id => id == visit) }

pub fn Survey.update_visit(edit self, changed: Visit) {
  at = @visits.find_where(visit => visit.id == changed.id) else return
  if changed.date != @visits[at].date {
    @check_free(changed.date)
    _ = @first_dates.get_or_insert(changed.id, @visits[at].date)
  }

  @visits[at] = changed
  @visits.sort_by(visit => visit.date)
}

pub fn Survey.remove_visit(edit self, id: Int) {
  claim every spot: Spot {
    spot.visit == id or @reading(spot) == (old self).reading(spot)
  }

  // The next visit to be added takes this id, and mustn't take these along with it.
  claim every spot: Spot {
    if spot.is_at_visit(id) {
      @reading(spot) == :unread(:missing) and @rechecks_of(spot).all.is_empty()
    } else {
      @rechecks_of(spot) == (old self).rechecks_of(spot)
    }
  }

  @visits.retain(visit => visit.id != id)
  @removed_visits.push(id)
  @first_dates.swap_remove(id)
  @readings.retain((spot, _) => spot.visit != id)
  @rechecks.retain((spot, _) => not spot.is_at_visit(id))
}

fn Survey.check_free(self, date: Date) {
  if not @quarter.has(date) { fail Refusal.outside_quarter(@quarter) }
  if @visit_on(date) is not none { fail Refusal.date_taken }
}
