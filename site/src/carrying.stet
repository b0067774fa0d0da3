// Bringing the high readings that aren't closed into the next quarter, whose report may have been
// started and changed already.
import ./cells { Cell }
import ./landfill { Probe, name_key }
import ./older_saves
import ./pairing {
  are_apart, each_has_its_own, has_tied_passage, has_passage, is_open, may_stand_for, open_cells,
  pair_up,
}
import ./spots { Spot }
import ./survey { Carried, Origin, Survey }

// The same probes and limits, with a passage for each reading that isn't closed.
pub fn next_quarter(last: Survey) -> Survey? {
  claim (result is none) == (last.quarter.next() is none)
  claim if result is some(next) { drops_nothing(last, next) and next.probes == last.probes }
  claim if result is some(next) and last.for_next_quarter() is some(blank) {
    only_gains_passages(last, blank, next)
  }

  claim if result is some(next) {
    every cell in open_cells(last) {
      next.tied_spot(last.origin_of(cell)) is some(spot)
        and spot.probe == cell.spot.probe
        and spot.kind() == :carried(cell.date)
    }
  }

  var next = try last.for_next_quarter()
  spec blank = next
  open = open_cells(last)
  for at, cell in open {
    invariant only_gains_passages(last, blank, next)
    invariant next.probes == last.probes
    invariant every done in open[..at] {
      next.tied_spot(last.origin_of(done)) is some(spot)
        and has_passage(spot, next)
        and spot.probe == done.spot.probe
        and spot.kind() == :carried(done.date)
    }

    spec before = next
    spot = bring_one(cell, cell.spot.probe, last, edit next)
    proof gains_add_up(last, blank, before, next)
    prove every done in open[..at] { done.spot != cell.spot or done.date == cell.date }
    prove every one: Spot {
      if has_passage(one, before) { has_passage(one, next) }
    }

    next.tie(last.origin_of(cell), spot)
    prove every done in open[..at] {
      done.spot == cell.spot
        or next.tied_spot(last.origin_of(done)) == before.tied_spot(last.origin_of(done))
    }
  }

  next
}

pub fn bring_along(last: Survey, edit next: Survey) {
  require last.quarter.next() == next.quarter
  claim drops_nothing(last, next) and only_gains_passages(last, old next, next)
  claim every origin: Origin {
    if has_tied_passage(origin, old next) { has_tied_passage(origin, next) }
  }

  // The harms to rule out are a passage that stands for two readings, and a reading with two.
  claim each_has_its_own(open_cells(last), last, next)
  claim if each_has_its_own(open_cells(last), last, old next) { next.carried == old next.carried }

  // Tying a reading to just any passage would satisfy those.
  claim every cell in open_cells(last) {
    next.tied_spot(last.origin_of(cell)) is some(spot) and may_stand_for(spot, cell, last, old next)
  }

  // A new passage is on the heir of its reading's probe, and not on just any probe.
  claim every cell in open_cells(last) {
    next.tied_spot(last.origin_of(cell)) is some(spot)
      and (has_passage(spot, old next) or is_on_heir(spot.probe, cell, last, next))
  }

  open = open_cells(last)
  passages = give_passages(open, last, edit next)
  spec given = next
  for at, cell in open {
    invariant every origin: Origin {
      if has_tied_passage(origin, given) { has_tied_passage(origin, next) }
    }

    invariant every done in open[..at] {
      next.tied_spot(last.origin_of(done)) == passages.get(done.spot)
    }

    next.tie(last.origin_of(cell), passages.get(cell.spot) else panic("each has been given one"))
  }
}

// The passage for each open reading, by their spots, which is added if it has none.
fn give_passages(open: [Cell], last: Survey, edit next: Survey) -> Map<Spot, Spot> {
  proved require last.quarter.next() == next.quarter
  proved require every cell in open {
    is_open(cell, last) and last.cell_at(cell.spot) == cell and last.agrees_with(cell)
  }

  claim every cell in open {
    result.get(cell.spot) is some(spot) and may_stand_for(spot, cell, last, old next)
  }

  claim every cell in open {
    result.get(cell.spot) is some(spot)
      and (has_passage(spot, old next) or is_on_heir(spot.probe, cell, last, next))
  }

  claim are_apart(result, next) and only_gains_passages(last, old next, next)
  claim every origin: Origin { next.tied_spot(origin) == (old next).tied_spot(origin) }
  claim if each_has_its_own(open, last, old next) { next.carried == old next.carried }

  var passages = Map<Spot, Spot>()
  pair_up(:same_probe_and_day, open, last, next, edit passages)
  pair_up(:already_tied, open, last, next, edit passages)
  pair_up(:same_name_and_day, open, last, next, edit passages)
  for cell in open {
    invariant are_apart(passages, next)
    invariant every other in open {
      if passages.get(other.spot) is some(spot) { may_stand_for(spot, other, last, old next) }
    }

    invariant every other in open {
      if passages.get(other.spot) is some(spot) {
        has_passage(spot, old next) or is_on_heir(spot.probe, other, last, next)
      }
    }

    invariant if each_has_its_own(open, last, old next) {
      next.carried == old next.carried and every other in open { passages.has(other.spot) }
    }

    if passages.has(cell.spot) { continue }
    spec before = next
    probe = probe_for(cell, passages.values(), last, edit next)
    proof gains_add_up(last, old next, before, next)
    prove every _, taken in passages { taken.probe != probe or taken.kind() != :carried(cell.date) }
    spot = bring_one(cell, probe, last, edit next)
    prove are_apart(passages, next)
    passages[cell.spot] = spot
  }

  passages
}

// The probe for a reading that has no passage yet. One is added if there's no heir, or if the
// heir's passage for that date is `taken` by another reading.
fn probe_for(cell: Cell, taken: [Spot], last: Survey, edit next: Survey) -> Int {
  claim next.has_probe(result) and next.only_adds_to(old next) and next.carried == old next.carried
  claim keeps_heirs(old next, next)
  claim every spot: Spot { next.rechecks_of(spot) == (old next).rechecks_of(spot) }
  claim every origin: Origin { next.tied_spot(origin) == (old next).tied_spot(origin) }
  claim every spot in taken {
    if has_passage(spot, next) { spot.probe != result or spot.kind() != :carried(cell.date) }
  }

  claim is_on_heir(result, cell, last, next)

  wanted = last.probe(cell.spot.probe) else panic("a reading's probe is in its survey")
  found = heir_of(wanted, last, next) else older_saves.renamed_heir_of(wanted, last, next)
  if found is some(heir)
      and not taken.any(spot => spot.probe == heir.id and spot.kind() == :carried(cell.date)) {
    return heir.id
  }

  next.take_in_probe(wanted, last)
}

// The probe of that name, or else the same one, which either report may have renamed.
fn heir_of(wanted: Probe, last: Survey, next: Survey) -> Probe? {
  claim if result is some(heir) { next.probes.has(heir) and is_heir(heir, wanted, last, next) }

  if next.probe_named(wanted.name) is some(named) { return named }
  names = [name_key(wanted.name), name_key(last.first_name(wanted))]
  renamed = next.probes.filter(probe => last.probe_named(probe.name) is none)
  renamed.first_where(probe => names.has(name_key(next.first_name(probe))))
}

spec fn is_on_heir(id: Int, cell: Cell, last: Survey, next: Survey) -> Bool {
  last.probe(cell.spot.probe) is some(was)
    and any probe in next.probes { probe.id == id and is_heir(probe, was, last, next) }
}

spec fn is_heir(probe: Probe, was: Probe, last: Survey, next: Survey) -> Bool {
  name_key(probe.name) == name_key(was.name)
    or name_key(next.first_name(probe)) == name_key(was.name)
    or name_key(next.first_name(probe)) == name_key(last.first_name(was))
    or next.older_heir_of(was.id) == probe
}

// The probe's passage for the reading's date, which is made if there's none.
fn bring_one(cell: Cell, probe: Int, last: Survey, edit next: Survey) -> Spot {
  proved require last.quarter.next() == next.quarter and next.has_probe(probe)
  proved require is_open(cell, last) and last.agrees_with(cell)
  proved require is_on_heir(probe, cell, last, next)
  claim has_passage(result, next) and result.probe == probe and result.kind() == :carried(cell.date)
  claim only_gains_passages(last, old next, next) and next.probes == old next.probes
  claim every origin: Origin { next.tied_spot(origin) == (old next).tied_spot(origin) }

  carried = Carried { ..as_carried(cell, last), probe }
  if next.carried.first_where(it => it.probe == carried.probe and it.date == carried.date)
      is some(kept) {
    return kept.spot()
  }

  entered = last.rechecks_of(cell.spot).numbered_after(next.rechecks_of(carried.spot()))
  next.add_carried(carried, entered)
  carried.spot()
}

pub spec fn drops_nothing(last: Survey, next: Survey) -> Bool {
  every cell in last.high_cells() {
    last.is_last_rechecked(cell, is_over: false) or has_tied_passage(last.origin_of(cell), next)
  }
}

// It gains nothing but passages for open readings, with their rechecks, and the probes they need.
spec fn only_gains_passages(last: Survey, before: Survey, next: Survey) -> Bool {
  next.only_adds_to(before)
    and keeps_heirs(before, next)
    and keeps_spent_ids(before, next)
    and every kept in next.carried {
      before.carried.has(kept) or any cell in last.high_cells() {
        not last.is_last_rechecked(cell, is_over: false)
          and is_new_passage(kept, cell, last, before, next)
      }
    }
}

proof fn gains_add_up(last: Survey, first: Survey, middle: Survey, next: Survey) {
  require only_gains_passages(last, first, middle) and only_gains_passages(last, middle, next)
  claim only_gains_passages(last, first, next)

  prove every kept in next.carried {
    if middle.carried.has(kept) {
      next.rechecks_of(kept.spot()) == middle.rechecks_of(kept.spot())
    } else {
      not has_passage(kept.spot(), middle)
        and middle.rechecks_of(kept.spot()) == first.rechecks_of(kept.spot())
    }
  }
}

// A probe that was another's heir still is.
spec fn keeps_heirs(before: Survey, next: Survey) -> Bool {
  (every probe in before.probes { identical(next.first_name(probe), before.first_name(probe)) })
    and every id: Int {
      if before.older_heir_of(id) is some(heir) { next.older_heir_of(id) == heir }
    }
}

// What a removed passage left behind is untouched until its reading is carried in again.
spec fn keeps_spent_ids(before: Survey, next: Survey) -> Bool {
  every spot: Spot {
    next.rechecks_of(spot) == before.rechecks_of(spot) or has_passage(spot, next)
  }
}

spec fn is_new_passage(
  kept: Carried,
  cell: Cell,
  last: Survey,
  before: Survey,
  next: Survey,
) -> Bool {
  is_on_heir(kept.probe, cell, last, next)
    and kept.date == cell.date
    and cell.reading == :measured(kept.level)
    and next.rechecks_of(kept.spot())
      == last.rechecks_of(cell.spot).numbered_after(before.rechecks_of(kept.spot()))
}

pub fn as_carried(cell: Cell, last: Survey) -> Carried {
  claim if last.agrees_with(cell) {
    result.date == cell.date and cell.reading == :measured(result.level)
  }

  last.carried_at(cell.spot) else Carried {
    probe: cell.spot.probe,
    visit: cell.spot.visit,
    date: cell.date,
    level: cell.reading.level() else panic("a high reading has a number"),
    limit: cell.limit,
  }
}
