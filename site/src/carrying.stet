// Bringing the high readings that aren't closed into the next quarter, whose report may have been
// started and changed already.
import ./landfill { Probe, name_key }
import ./survey { Carried, Cell, Spot, Survey }

// The same probes and limits, with a passage for each reading that isn't closed.
pub fn next_quarter(last: Survey) -> Survey? {
  claim (result is none) == (last.quarter.next() is none)
  claim if result is some(next) { drops_nothing(last, next) and next.probes == last.probes }
  claim if result is some(next) and last.for_next_quarter() is some(blank) {
    only_gains_copies(last, blank, next)
  }

  var next = try last.for_next_quarter()
  for cell in open_cells(last) { _ = bring_one(cell, cell.spot.probe, last, edit next) }
  next
}

pub fn bring_along(last: Survey, edit next: Survey) {
  require last.quarter.next() == next.quarter
  claim drops_nothing(last, next) and only_gains_copies(last, old next, next)

  open = open_cells(last)
  var passages = pair_up(open, last, next)
  for cell in open {
    invariant keeps_spent_ids(old next, next)

    if passages.get(cell.spot) is some(spot) {
      next.tie(last.origin_of(cell), spot)
    } else {
      probe = probe_for(cell, passages.values(), last, edit next)
      passages[cell.spot] = bring_one(cell, probe, last, edit next)
    }
  }
}

// Brings along what's open in each of last quarter's surveys, and corrects the passages' numbers.
pub fn catch_up(lasts: [Survey], edit next: Survey) {
  require every last in lasts { last.quarter.next() == next.quarter }
  claim next.keeps_entries_of(old next)
  claim every last in lasts { is_caught_up(last, next) }

  // A number that's merely high enough would satisfy that.
  claim every last in lasts {
    every cell in last.high_cells() {
      if not last.is_last_rechecked(cell, is_over: false)
          and next.copy_of(last.origin_of(cell)) is some(kept) {
        any source in lasts { gives_number(source, kept, next) }
      }
    }
  }

  for last in lasts { bring_along(last, edit next) }
  originals = lasts.flat_map(last => open_originals(last, next))
  next.correct_carried(originals)
}

// Each open reading as it is now, at the spot of its passage.
fn open_originals(last: Survey, next: Survey) -> List<Carried> {
  open_cells(last).filter_map(cell => {
    (kept, now) = (try next.copy_of(last.origin_of(cell)), as_carried(cell, last))
    Carried { ..kept, level: now.level, limit: now.limit }
  })
}

// Each reading that isn't closed has a passage, whose number is no lower.
pub spec fn is_caught_up(last: Survey, next: Survey) -> Bool {
  every cell in last.high_cells() {
    last.is_last_rechecked(cell, is_over: false)
      or (next.copy_of(last.origin_of(cell)) is some(kept)
        and cell.reading is :measured(level)
        and kept.level >= level)
  }
}

spec fn gives_number(last: Survey, kept: Carried, next: Survey) -> Bool {
  any cell in last.high_cells() {
    not last.is_last_rechecked(cell, is_over: false)
      and next.copy_of(last.origin_of(cell)) == kept
      and cell.reading == :measured(kept.level)
  }
}

fn open_cells(last: Survey) -> List<Cell> {
  last.high_cells().filter(cell => last.standing(cell) != :closed)
}

// The ways in which a passage can be a reading's own, in the order that they're tried. Names can be
// passed from probe to probe, so neither goes by those. A passage keeps its date when its visit is
// redated, so it's given up if the probe has a new reading for that date.
type Likeness = same_day | same_visit

// The passage that each reading already has, by their spots. One can't stand for two readings, or
// one of them would be dropped.
fn pair_up(open: [Cell], last: Survey, next: Survey) -> Map<Spot, Spot> {
  var passages = Map<Spot, Spot>()
  for likeness in Likeness.all {
    for cell in open {
      if passages.has(cell.spot) { continue }
      own = next.carried.first_where(
        kept => likeness.holds(kept, cell, last, next) and not passages.values().has(kept.spot())
      ) else continue
      passages[cell.spot] = own.spot()
    }
  }

  passages
}

fn Likeness.holds(self, kept: Carried, cell: Cell, last: Survey, next: Survey) -> Bool {
  if self == :same_day and kept.date != cell.date { return false }
  origin = last.origin_of(cell)
  if next.spot_of(origin) is some(own) { return self == :same_visit and own == kept.spot() }
  origins = next.origins_of(kept.spot())
  if not origins.is_empty() {
    return self == :same_day and origins.any(it => it.has_probe_of(origin))
  }

  // An older save has no origins, and so only ids to go by.
  is_same_visit = last.quarter.has(kept.date)
    and cell.spot.is_at_visit(kept.visit)
    and last.times_reused(kept.visit) == kept.times_reused
  next.older_heir_of(cell.spot.probe)?.id == kept.probe and (self == :same_day or is_same_visit)
}

// The probe for a reading that has no passage yet. One is added if there's no heir, or if the
// heir's passage for that date is `taken` by another reading.
fn probe_for(cell: Cell, taken: [Spot], last: Survey, edit next: Survey) -> Int {
  wanted = last.probe(cell.spot.probe) else panic("a reading's probe is in its survey")
  if heir_of(wanted, last, next) is some(heir)
      and not taken.any(spot => spot.probe == heir.id and spot.carried == cell.date) {
    return heir.id
  }

  next.take_in_probe(wanted, last)
}

// The probe of that name, or else the same one, which either report may have renamed.
fn heir_of(wanted: Probe, last: Survey, next: Survey) -> Probe? {
  if next.probe_named(wanted.name) is some(named) { return named }
  names = [name_key(wanted.name), name_key(last.first_name(wanted))]
  renamed = next.probes.filter(probe => last.probe_named(probe.name) is none)
  renamed.first_where(probe => names.has(name_key(next.first_name(probe))))
    else renamed.first_where(
      probe => next.older_heir_of(wanted.id) == probe and has_same_ids(last, next)
    )
}

// An older save doesn't say which report it took its probes from, and another may have other ids.
fn has_same_ids(last: Survey, next: Survey) -> Bool {
  2 * last.probes.count(probe => next.older_heir_of(probe.id)?.name == probe.name)
    >= last.probes.size
}

// Whether one of the next quarter's carried readings stands for one that's high and isn't closed in
// the last. Its probe may have been renamed in either, or removed from the last and added again.
pub fn is_still_open(kept: Carried, last: Survey, next: Survey) -> Bool {
  claim if has_open_original(kept, last, next) { result }
  claim if result {
    any cell in last.high_cells() {
      not last.is_last_rechecked(cell, is_over: false)
        and (next.copy_of(last.origin_of(cell)) == kept
          or cell.date == kept.date
          or cell.spot.is_at_visit(kept.visit))
        and may_share_probe(kept, cell, last, next)
    }
  }

  probe = next.probe(kept.probe) else panic("a carried reading's probe is in the survey")
  open_cells(last).any(
    cell => Likeness.all.any(likeness => likeness.holds(kept, cell, last, next))
      or (cell.date == kept.date and name_key(cell.probe) == name_key(probe.name))
  )
}

spec fn may_share_probe(kept: Carried, cell: Cell, last: Survey, next: Survey) -> Bool {
  next.origins_of(kept.spot()).any(it => it.has_probe_of(last.origin_of(cell)))
    or next.older_heir_of(cell.spot.probe)?.id == kept.probe
    or (next.probe(kept.probe) is some(heir) and name_key(heir.name) == name_key(cell.probe))
}

// It stands for a high reading that the last quarter hasn't closed.
pub spec fn has_open_original(kept: Carried, last: Survey, next: Survey) -> Bool {
  any cell in last.high_cells() {
    next.copy_of(last.origin_of(cell)) == kept and not last.is_last_rechecked(cell, is_over: false)
  }
}

// Ties a reading to the probe's passage for its date, which is made if there's none.
fn bring_one(cell: Cell, probe: Int, last: Survey, edit next: Survey) -> Spot {
  kept = next.carried.first_where(it => it.probe == probe and it.date == cell.date) else {
    carried = Carried { ..as_carried(cell, last), probe }
    entered = last.rechecks_of(cell.spot).numbered_after(next.rechecks_of(carried.spot()))
    next.add_carried(carried, entered)
    carried
  }

  next.tie(last.origin_of(cell), kept.spot())
  kept.spot()
}

pub spec fn drops_nothing(last: Survey, next: Survey) -> Bool {
  every cell in last.high_cells() {
    last.is_last_rechecked(cell, is_over: false) or next.copy_of(last.origin_of(cell)) is not none
  }
}

// It gains nothing but copies of open readings, with their rechecks, and the probes that they need.
spec fn only_gains_copies(last: Survey, before: Survey, next: Survey) -> Bool {
  next.keeps_all_of(before) and every kept in next.carried {
    before.carried.has(kept) or any cell in last.high_cells() {
      not last.is_last_rechecked(cell, is_over: false)
        and is_new_copy(kept, cell, last, before, next)
    }
  }
}

// What a removed passage left behind is untouched until its reading is carried in again.
spec fn keeps_spent_ids(before: Survey, next: Survey) -> Bool {
  every spot: Spot {
    next.rechecks_of(spot) == before.rechecks_of(spot)
      or any kept in next.carried { kept.spot() == spot }
  }
}

spec fn is_new_copy(kept: Carried, cell: Cell, last: Survey, before: Survey, next: Survey) -> Bool {
  kept.date == cell.date
    and cell.reading == :measured(kept.level)
    and next.rechecks_of(kept.spot())
      == last.rechecks_of(cell.spot).numbered_after(before.rechecks_of(kept.spot()))
}

fn as_carried(cell: Cell, last: Survey) -> Carried {
  last.carried_at(cell.spot) else Carried {
    probe: cell.spot.probe,
    visit: cell.spot.visit,
    times_reused: last.times_reused(cell.spot.visit),
    date: cell.date,
    level: cell.reading.level() else panic("a high reading has a number"),
    limit: cell.limit,
  }
}
