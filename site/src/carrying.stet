// Bringing the high readings that aren't closed into the next quarter, whose report may have been
// started and changed already.
import ./landfill { name_key }
import ./survey { Carried, Cell, Spot, Survey }

pub fn bring_along(last: Survey, edit next: Survey) {
  require last.quarter.next() == next.quarter
  claim drops_nothing(last, next)

  // It gains nothing but copies of those, with their rechecks, and the probes that they need.
  claim next.keeps_all_of(old next)
  claim every kept in next.carried {
    (old next.carried).has(kept) or any cell in last.high_cells() {
      not last.is_last_rechecked(cell, is_over: false)
        and is_new_copy(kept, cell, last, old next, next)
    }
  }

  claim if old next.probes == last.probes { next.probes == last.probes }

  open = open_cells(last)
  for cell in open {
    invariant keeps_spent_ids(old next, next)

    next.take_in_probe(cell.spot.probe, last)
  }

  for at, cell in open {
    invariant every done in open[..at] { has_copy(done, last, next) }
    invariant keeps_spent_ids(old next, next)

    bring_one(cell, open, last, edit next)
  }
}

fn open_cells(last: Survey) -> List<Cell> {
  last.high_cells().filter(cell => last.standing(cell) != :closed)
}

// Whether one of the next quarter's carried readings stands for one that's high and isn't closed in
// the last. Its probe may have been renamed in either, or removed from the last and added again.
pub fn is_still_open(kept: Carried, last: Survey, next: Survey) -> Bool {
  claim if has_open_original(kept, last, next) { result }
  claim if result {
    any cell in last.high_cells() {
      not last.is_last_rechecked(cell, is_over: false)
        and (cell.date == kept.date or cell.spot.is_at_visit(kept.visit))
        and (next.heir_of(cell.spot.probe) == kept.probe
          or (next.probe(kept.probe) is some(heir) and name_key(heir.name) == name_key(cell.probe)))
    }
  }

  open = open_cells(last)
  probe = next.probe(kept.probe) else panic("a carried reading's probe is in the survey")
  open.any(
    cell => is_copy_of(kept, cell, open, last)
      and (next.heir_of(cell.spot.probe) == probe.id
        or name_key(cell.probe) == name_key(probe.name))
  )
}

// The last quarter has a high reading for that probe and date, and hasn't closed it.
pub spec fn has_open_original(kept: Carried, last: Survey, next: Survey) -> Bool {
  any cell in last.high_cells() {
    next.heir_of(cell.spot.probe) == kept.probe
      and cell.date == kept.date
      and not last.is_last_rechecked(cell, is_over: false)
  }
}

fn bring_one(cell: Cell, open: [Cell], last: Survey, edit next: Survey) {
  proved require last.agrees_with(cell)
  claim has_copy(cell, last, next) and next.keeps_all_of(old next)
  claim keeps_spent_ids(old next, next)
  claim next.probes == old next.probes
    and every id: Int { next.heir_of(id) == (old next).heir_of(id) }
  claim every kept in next.carried {
    (old next.carried).has(kept) or is_new_copy(kept, cell, last, old next, next)
  }

  probe = next.heir_of(cell.spot.probe) else panic("its probe has been taken in")
  if not next.carried.any(kept => kept.probe == probe and is_copy_of(kept, cell, open, last)) {
    carried = copy_of(cell, probe, last)
    entered = last.rechecks_of(cell.spot).numbered_after(next.rechecks_of(carried.spot()))
    next.add_carried(carried, entered)
  }
}

pub spec fn drops_nothing(last: Survey, next: Survey) -> Bool {
  every cell in last.high_cells() {
    last.is_last_rechecked(cell, is_over: false) or has_copy(cell, last, next)
  }
}

spec fn has_copy(cell: Cell, last: Survey, next: Survey) -> Bool {
  any kept in next.carried {
    is_from_its_visit = last.quarter.has(kept.date) and cell.spot.is_at_visit(kept.visit)
    next.heir_of(cell.spot.probe) == kept.probe and (kept.date == cell.date or is_from_its_visit)
  }
}

// What a removed passage left behind is untouched until its reading is carried in again.
spec fn keeps_spent_ids(before: Survey, next: Survey) -> Bool {
  every spot: Spot {
    next.rechecks_of(spot) == before.rechecks_of(spot)
      or any kept in next.carried { kept.spot() == spot }
  }
}

spec fn is_new_copy(kept: Carried, cell: Cell, last: Survey, before: Survey, next: Survey) -> Bool {
  next.heir_of(cell.spot.probe) == kept.probe
    and kept.date == cell.date
    and cell.reading == :measured(kept.level)
    and next.rechecks_of(kept.spot())
      == last.rechecks_of(cell.spot).numbered_after(before.rechecks_of(kept.spot()))
}

// A copy has its reading's date, unless that visit has been redated since. Even then it can't stand
// for two readings, or one of them would be dropped.
fn is_copy_of(kept: Carried, cell: Cell, open: [Cell], last: Survey) -> Bool {
  if kept.date == cell.date { return true }
  last.quarter.has(kept.date)
    and cell.spot.is_at_visit(kept.visit)
    and last.times_reused(kept.visit) == kept.times_reused
    and not open.any(other => other.spot.probe == cell.spot.probe and other.date == kept.date)
}

fn copy_of(cell: Cell, probe: Int, last: Survey) -> Carried {
  if last.carried_at(cell.spot) is some(earlier) { return Carried { ..earlier, probe } }
  Carried {
    probe,
    visit: cell.spot.visit,
    times_reused: last.times_reused(cell.spot.visit),
    date: cell.date,
    level: cell.reading.level() else panic("a high reading has a number"),
    limit: cell.limit,
  }
}
