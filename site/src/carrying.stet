// Bringing the high readings that aren't closed into the next quarter, whose report may have been
// started and changed already.
import ./survey { Carried, Cell, Survey }

pub fn bring_along(last: Survey, edit next: Survey) {
  require last.quarter.next() == next.quarter

  open = last.high_cells().filter(cell => last.standing(cell) != :closed)
  for cell in open {
    probe = next.take_in_probe(cell.spot.probe, last)
    if not next.carried.any(kept => kept.probe == probe and is_copy_of(kept, cell, open, last)) {
      next.add_carried(copy_of(cell, probe, last), last.rechecks_of(cell.spot))
    }
  }
}

// A copy has its reading's date, unless that visit has been redated since. Even then it can't stand
// for two readings, or one of them would be dropped.
fn is_copy_of(kept: Carried, cell: Cell, open: [Cell], last: Survey) -> Bool {
  if kept.date == cell.date { return true }
  last.quarter.has(kept.date)
    and cell.spot.is_at_visit(kept.visit)
    and last.times_reused(kept.visit) == kept.times_reused
    and not open.any(other => other.spot.probe == cell.spot.probe and other.date == kept.date)
}

fn copy_of(cell: Cell, probe: Int, last: Survey) -> Carried {
  if last.carried_at(cell.spot) is some(earlier) { return Carried { ..earlier, probe } }
  Carried {
    probe,
    visit: cell.spot.visit,
    times_reused: last.times_reused(cell.spot.visit),
    date: cell.date,
    level: cell.reading.level() else panic("a high reading has a number"),
    limit: cell.limit,
  }
}
