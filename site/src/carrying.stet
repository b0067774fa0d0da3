// Bringing the high readings that aren't closed into the next quarter, whose report may have been
// started and changed already.
import ./landfill { Probe, name_key }
import ./methane { Percent }
import ./survey { Carried, Cell, Origin, Spot, Survey }

// The same probes and limits, with a passage for each reading that isn't closed.
pub fn next_quarter(last: Survey) -> Survey? {
  claim (result is none) == (last.quarter.next() is none)
  claim if result is some(next) { drops_nothing(last, next) and next.probes == last.probes }
  claim if result is some(next) and last.for_next_quarter() is some(blank) {
    only_gains_copies(last, blank, next)
  }

  claim if result is some(next) {
    every cell in open_cells(last) {
      next.spot_of(last.origin_of(cell)) is some(spot)
        and spot.probe == cell.spot.probe
        and spot.carried == cell.date
    }
  }

  var next = try last.for_next_quarter()
  spec blank = next
  open = open_cells(last)
  for at, cell in open {
    invariant only_gains_copies(last, blank, next)
    invariant next.probes == last.probes
    invariant every done in open[..at] {
      next.spot_of(last.origin_of(done)) is some(spot)
        and has_passage(spot, next)
        and spot.probe == done.spot.probe
        and spot.carried == done.date
    }

    spec before = next
    spot = bring_one(cell, cell.spot.probe, last, edit next)
    proof gains_add_up(last, blank, before, next)
    prove every done in open[..at] { done.spot != cell.spot or done.date == cell.date }
    prove every one: Spot {
      if has_passage(one, before) { has_passage(one, next) }
    }

    next.tie(last.origin_of(cell), spot)
    prove every done in open[..at] {
      done.spot == cell.spot
        or next.spot_of(last.origin_of(done)) == before.spot_of(last.origin_of(done))
    }
  }

  next
}

pub fn bring_along(last: Survey, edit next: Survey) {
  require last.quarter.next() == next.quarter
  claim drops_nothing(last, next) and only_gains_copies(last, old next, next)
  claim every origin: Origin {
    if has_copy(origin, old next) { has_copy(origin, next) }
  }

  // The harms to rule out are a passage that stands for two readings, and a reading with two.
  claim each_has_its_own(open_cells(last), last, next)
  claim if each_has_its_own(open_cells(last), last, old next) { next.carried == old next.carried }

  // Tying a reading to just any passage would satisfy those.
  claim every cell in open_cells(last) {
    next.spot_of(last.origin_of(cell)) is some(spot) and may_stand_for(spot, cell, last, old next)
  }

  open = open_cells(last)
  passages = give_passages(open, last, edit next)
  spec given = next
  for at, cell in open {
    invariant every origin: Origin {
      if has_copy(origin, given) { has_copy(origin, next) }
    }

    invariant every done in open[..at] {
      next.spot_of(last.origin_of(done)) == passages.get(done.spot)
    }

    next.tie(last.origin_of(cell), passages.get(cell.spot) else panic("each has been given one"))
  }
}

// The passage for each open reading, by their spots, which is added if it has none.
fn give_passages(open: [Cell], last: Survey, edit next: Survey) -> Map<Spot, Spot> {
  proved require last.quarter.next() == next.quarter
  proved require every cell in open {
    is_open(cell, last) and last.cell_at(cell.spot) == cell and last.agrees_with(cell)
  }

  claim every cell in open {
    result.get(cell.spot) is some(spot) and may_stand_for(spot, cell, last, old next)
  }

  claim are_apart(result, next) and only_gains_copies(last, old next, next)
  claim every origin: Origin { next.spot_of(origin) == (old next).spot_of(origin) }
  claim if each_has_its_own(open, last, old next) { next.carried == old next.carried }

  var passages = Map<Spot, Spot>()
  pair_up(:same_day, open, last, next, edit passages)
  pair_up(:same_visit, open, last, next, edit passages)
  for cell in open {
    invariant are_apart(passages, next)
    invariant every other in open {
      if passages.get(other.spot) is some(spot) { may_stand_for(spot, other, last, old next) }
    }

    invariant if each_has_its_own(open, last, old next) {
      next.carried == old next.carried and every other in open { passages.has(other.spot) }
    }

    if passages.has(cell.spot) { continue }
    spec before = next
    probe = probe_for(cell, passages.values(), last, edit next)
    proof gains_add_up(last, old next, before, next)
    prove every _, taken in passages { taken.probe != probe or taken.carried != cell.date }
    spot = bring_one(cell, probe, last, edit next)
    prove are_apart(passages, next)
    passages[cell.spot] = spot
  }

  passages
}

// Brings along what's open in each of last quarter's surveys, and corrects the passages' numbers.
pub fn catch_up(lasts: [Survey], edit next: Survey) {
  require every last in lasts { last.quarter.next() == next.quarter }
  claim next.keeps_entries_of(old next)
  claim every last in lasts { is_caught_up(last, next) }

  // A number that's merely high enough would satisfy that.
  claim every last in lasts {
    every cell in open_cells(last) {
      any kept in next.carried {
        next.spot_of(last.origin_of(cell)) == kept.spot()
          and any source in lasts { gives_number(source, kept.spot(), kept.level, next) }
      }
    }
  }

  for last in lasts { bring_along(last, edit next) }

  spec brought = next
  originals = open_originals(lasts, next)
  next.correct_carried(originals)
  prove every last in lasts {
    every cell in open_cells(last) {
      any one in originals {
        next.spot_of(last.origin_of(cell)) == one.spot()
          and cell.reading == :measured(one.level)
          and has_passage(one.spot(), brought)
      }
    }
  }

  prove every one in originals {
    any source in lasts { gives_number(source, one.spot(), one.level, next) }
  }
}

// Each open reading as it is now, at the spot of its passage.
fn open_originals(lasts: [Survey], next: Survey) -> List<Carried> {
  proved require every last in lasts { drops_nothing(last, next) }
  claim every one in result {
    has_passage(one.spot(), next)
      and any last in lasts { gives_number(last, one.spot(), one.level, next) }
  }

  claim every last in lasts {
    every cell in open_cells(last) {
      any one in result {
        next.spot_of(last.origin_of(cell)) == one.spot() and cell.reading == :measured(one.level)
      }
    }
  }

  lasts.flat_map(last => open_cells(last).map(cell => original(cell, last, next)))
}

fn original(cell: Cell, last: Survey, next: Survey) -> Carried {
  claim next.spot_of(last.origin_of(cell)) == result.spot() and has_passage(result.spot(), next)
  claim if last.agrees_with(cell) { cell.reading == :measured(result.level) }

  kept = next.copy_of(last.origin_of(cell)) else panic("it has been brought along")
  now = as_carried(cell, last)
  Carried { ..kept, level: now.level, limit: now.limit }
}

// Each reading that isn't closed has a passage, whose number is no lower.
pub spec fn is_caught_up(last: Survey, next: Survey) -> Bool {
  every cell in last.high_cells() {
    last.is_last_rechecked(cell, is_over: false) or any kept in next.carried {
      next.spot_of(last.origin_of(cell)) == kept.spot()
        and cell.reading is :measured(level)
        and kept.level >= level
    }
  }
}

spec fn gives_number(last: Survey, spot: Spot, level: Percent, next: Survey) -> Bool {
  any cell in open_cells(last) {
    next.spot_of(last.origin_of(cell)) == spot and cell.reading == :measured(level)
  }
}

fn open_cells(last: Survey) -> List<Cell> {
  claim every cell: Cell { result.has(cell) == is_open(cell, last) }
  claim every cell in result { last.cell_at(cell.spot) == cell and last.agrees_with(cell) }

  last.high_cells().filter(cell => last.standing(cell) != :closed)
}

// The ways in which a passage can be a reading's own, in the order that they're tried. Names can be
// passed from probe to probe, so neither goes by those. A passage keeps its date when its visit is
// redated, so it's given up if the probe has a new reading for that date.
type Likeness = same_day | same_visit

// Gives each reading that lacks one a passage that's like it. One can't stand for two readings, or
// one of them would be dropped.
fn pair_up(
  likeness: Likeness,
  open: [Cell],
  last: Survey,
  next: Survey,
  edit passages: Map<Spot, Spot>,
) {
  proved require every cell in open { last.cell_at(cell.spot) == cell }
  proved require are_paired(passages, open, last, next)
  claim are_paired(passages, open, last, next)
  claim if likeness == :same_visit and each_has_its_own(open, last, next) {
    every cell in open { passages.has(cell.spot) }
  }

  for at, cell in open {
    invariant are_paired(passages, open, last, next)
    invariant if likeness == :same_visit and each_has_its_own(open, last, next) {
      every done in open[..at] { passages.has(done.spot) }
    }

    if passages.has(cell.spot) { continue }
    prove if each_has_its_own(open, last, next) {
      every _, taken in passages { next.spot_of(last.origin_of(cell)) != taken }
    }

    prove if likeness == :same_visit and each_has_its_own(open, last, next) {
      any kept in next.carried {
        likeness.holds(kept, cell, last, next) and not passages.values().has(kept.spot())
      }
    }

    own = next.carried.first_where(
      kept => likeness.holds(kept, cell, last, next) and not passages.values().has(kept.spot())
    ) else continue
    passages[cell.spot] = own.spot()
  }
}

spec fn are_paired(passages: Map<Spot, Spot>, open: [Cell], last: Survey, next: Survey) -> Bool {
  are_apart(passages, next)
    and (every reading, _ in passages {
      any cell in open { cell.spot == reading }
    })
    and every cell in open {
      if passages.get(cell.spot) is some(spot) {
        may_stand_for(spot, cell, last, next)
          and (if next.spot_of(last.origin_of(cell)) is some(own) { own == spot })
      }
    }
}

spec fn are_apart(passages: Map<Spot, Spot>, next: Survey) -> Bool {
  every one, spot in passages {
    has_passage(spot, next)
      and every other, its_spot in passages { one == other or spot != its_spot }
  }
}

fn Likeness.holds(self, kept: Carried, cell: Cell, last: Survey, next: Survey) -> Bool {
  claim if next.spot_of(last.origin_of(cell)) is some(own) {
    result == (self == :same_visit and own == kept.spot())
  } else {
    not result
      or ((kept.date == cell.date or cell.spot.is_at_visit(kept.visit))
        and may_share_probe(kept, cell, last, next))
  }

  if self == :same_day and kept.date != cell.date { return false }
  origin = last.origin_of(cell)
  if next.spot_of(origin) is some(own) { return self == :same_visit and own == kept.spot() }
  origins = next.origins_of(kept.spot())
  if not origins.is_empty() {
    return self == :same_day and origins.any(it => it.has_probe_of(origin))
  }

  // An older save has no origins, and so only ids to go by.
  is_same_visit = last.quarter.has(kept.date)
    and cell.spot.is_at_visit(kept.visit)
    and last.times_reused(kept.visit) == kept.times_reused
  next.older_heir_of(cell.spot.probe)?.id == kept.probe and (self == :same_day or is_same_visit)
}

// The probe for a reading that has no passage yet. One is added if there's no heir, or if the
// heir's passage for that date is `taken` by another reading.
fn probe_for(cell: Cell, taken: [Spot], last: Survey, edit next: Survey) -> Int {
  claim next.has_probe(result) and next.keeps_all_of(old next) and next.carried == old next.carried
  claim every spot: Spot { next.rechecks_of(spot) == (old next).rechecks_of(spot) }
  claim every origin: Origin { next.spot_of(origin) == (old next).spot_of(origin) }
  claim every spot in taken {
    if has_passage(spot, next) { spot.probe != result or spot.carried != cell.date }
  }

  wanted = last.probe(cell.spot.probe) else panic("a reading's probe is in its survey")
  if heir_of(wanted, last, next) is some(heir)
      and not taken.any(spot => spot.probe == heir.id and spot.carried == cell.date) {
    return heir.id
  }

  next.take_in_probe(wanted, last)
}

// The probe of that name, or else the same one, which either report may have renamed.
fn heir_of(wanted: Probe, last: Survey, next: Survey) -> Probe? {
  claim if result is some(heir) { next.probes.has(heir) }

  if next.probe_named(wanted.name) is some(named) { return named }
  names = [name_key(wanted.name), name_key(last.first_name(wanted))]
  renamed = next.probes.filter(probe => last.probe_named(probe.name) is none)
  renamed.first_where(probe => names.has(name_key(next.first_name(probe))))
    else renamed.first_where(
      probe => next.older_heir_of(wanted.id) == probe and has_same_ids(last, next)
    )
}

// An older save doesn't say which report it took its probes from, and another may have other ids.
fn has_same_ids(last: Survey, next: Survey) -> Bool {
  2 * last.probes.count(probe => next.older_heir_of(probe.id)?.name == probe.name)
    >= last.probes.size
}

// Whether one of the next quarter's carried readings stands for one that's high and isn't closed in
// the last. Its probe may have been renamed in either, or removed from the last and added again.
pub fn is_still_open(kept: Carried, last: Survey, next: Survey) -> Bool {
  claim if has_open_original(kept, last, next) { result }
  claim if result {
    any cell in last.high_cells() {
      not last.is_last_rechecked(cell, is_over: false)
        and (next.spot_of(last.origin_of(cell)) == kept.spot()
          or ((cell.date == kept.date or cell.spot.is_at_visit(kept.visit))
            and may_share_probe(kept, cell, last, next)))
    }
  }

  probe = next.probe(kept.probe) else panic("a carried reading's probe is in the survey")
  open_cells(last).any(
    cell => Likeness.all.any(likeness => likeness.holds(kept, cell, last, next))
      or (cell.date == kept.date and name_key(cell.probe) == name_key(probe.name))
  )
}

spec fn may_share_probe(kept: Carried, cell: Cell, last: Survey, next: Survey) -> Bool {
  next.origins_of(kept.spot()).any(it => it.has_probe_of(last.origin_of(cell)))
    or next.older_heir_of(cell.spot.probe)?.id == kept.probe
    or (next.probe(kept.probe) is some(heir) and name_key(heir.name) == name_key(cell.probe))
}

// It stands for a high reading that the last quarter hasn't closed.
pub spec fn has_open_original(kept: Carried, last: Survey, next: Survey) -> Bool {
  any cell in last.high_cells() {
    next.copy_of(last.origin_of(cell)) == kept and not last.is_last_rechecked(cell, is_over: false)
  }
}

// The probe's passage for the reading's date, which is made if there's none.
fn bring_one(cell: Cell, probe: Int, last: Survey, edit next: Survey) -> Spot {
  proved require last.quarter.next() == next.quarter and next.has_probe(probe)
  proved require is_open(cell, last) and last.agrees_with(cell)
  claim has_passage(result, next) and result.probe == probe and result.carried == cell.date
  claim only_gains_copies(last, old next, next) and next.probes == old next.probes
  claim every origin: Origin { next.spot_of(origin) == (old next).spot_of(origin) }

  carried = Carried { ..as_carried(cell, last), probe }
  if next.carried.first_where(it => it.probe == carried.probe and it.date == carried.date)
      is some(kept) {
    return kept.spot()
  }

  entered = last.rechecks_of(cell.spot).numbered_after(next.rechecks_of(carried.spot()))
  next.add_carried(carried, entered)
  carried.spot()
}

spec fn is_open(cell: Cell, last: Survey) -> Bool {
  last.high_cells().has(cell) and not last.is_last_rechecked(cell, is_over: false)
}

spec fn has_passage(spot: Spot, next: Survey) -> Bool {
  any kept in next.carried { kept.spot() == spot }
}

spec fn has_copy(origin: Origin, next: Survey) -> Bool {
  next.spot_of(origin) is some(spot) and has_passage(spot, next)
}

pub spec fn drops_nothing(last: Survey, next: Survey) -> Bool {
  every cell in last.high_cells() {
    last.is_last_rechecked(cell, is_over: false) or has_copy(last.origin_of(cell), next)
  }
}

spec fn each_has_its_own(open: [Cell], last: Survey, next: Survey) -> Bool {
  every cell in open {
    has_copy(last.origin_of(cell), next) and every other in open {
      other.spot == cell.spot
        or next.spot_of(last.origin_of(other)) != next.spot_of(last.origin_of(cell))
    }
  }
}

// The passage was the reading's already, or has its date or its visit.
spec fn may_stand_for(spot: Spot, cell: Cell, last: Survey, before: Survey) -> Bool {
  before.spot_of(last.origin_of(cell)) == spot
    or spot.carried == cell.date
    or cell.spot.is_at_visit(spot.visit)
}

// It gains nothing but copies of open readings, with their rechecks, and the probes that they need.
spec fn only_gains_copies(last: Survey, before: Survey, next: Survey) -> Bool {
  next.keeps_all_of(before) and keeps_spent_ids(before, next) and every kept in next.carried {
    before.carried.has(kept) or any cell in last.high_cells() {
      not last.is_last_rechecked(cell, is_over: false)
        and is_new_copy(kept, cell, last, before, next)
    }
  }
}

proof fn gains_add_up(last: Survey, first: Survey, middle: Survey, next: Survey) {
  require only_gains_copies(last, first, middle) and only_gains_copies(last, middle, next)
  claim only_gains_copies(last, first, next)

  prove every kept in next.carried {
    if middle.carried.has(kept) {
      next.rechecks_of(kept.spot()) == middle.rechecks_of(kept.spot())
    } else {
      not has_passage(kept.spot(), middle)
        and middle.rechecks_of(kept.spot()) == first.rechecks_of(kept.spot())
    }
  }
}

// What a removed passage left behind is untouched until its reading is carried in again.
spec fn keeps_spent_ids(before: Survey, next: Survey) -> Bool {
  every spot: Spot {
    next.rechecks_of(spot) == before.rechecks_of(spot)
      or any kept in next.carried { kept.spot() == spot }
  }
}

spec fn is_new_copy(kept: Carried, cell: Cell, last: Survey, before: Survey, next: Survey) -> Bool {
  kept.date == cell.date
    and cell.reading == :measured(kept.level)
    and next.rechecks_of(kept.spot())
      == last.rechecks_of(cell.spot).numbered_after(before.rechecks_of(kept.spot()))
}

fn as_carried(cell: Cell, last: Survey) -> Carried {
  claim if last.agrees_with(cell) {
    result.date == cell.date and cell.reading == :measured(result.level)
  }

  last.carried_at(cell.spot) else Carried {
    probe: cell.spot.probe,
    visit: cell.spot.visit,
    times_reused: last.times_reused(cell.spot.visit),
    date: cell.date,
    level: cell.reading.level() else panic("a high reading has a number"),
    limit: cell.limit,
  }
}
