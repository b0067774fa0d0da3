// A small survey for the tests of the rules.
import time { Date }
import ./calendar { Quarter }
import ./landfill { Probe }
import ./methane { Percent }
import ./rechecks { Recheck }
import ./survey { Spot, Survey }

pub fn day(month: Int, day_of_month: Int) -> Date {
  Date.of(2026, month, day_of_month) else panic("that isn't a date")
}

pub fn spot(probe: Int, visit: Int) -> Spot { Spot { probe, visit } }

pub fn recheck(id: Int, date: Date?, level: Percent) -> Recheck {
  Recheck { id, date, reading: :measured(level) }
}

//          limit   Oct 5     Nov 9
//   GP-1   5.0     1.0       4.0
//   GP-2   5.0     flooded   2.0
//   B-1    1.25    0.5       (no entry)
pub fn small_survey() -> Survey {
  var made = Survey(Quarter { year: 2026, number: 4 })
  _ = made.add_probe("GP-1")
  _ = made.add_probe("GP-2")
  id = made.add_probe("B-1")
  made.update_probe(Probe { id, name: "B-1", zone: :building })
  _ = made.add_visit(day(10, 5))
  _ = made.add_visit(day(11, 9))
  made.record(spot(1, 1), :measured(1))
  made.record(spot(1, 2), :measured(4))
  made.record(spot(2, 1), :unread(:flooded))
  made.record(spot(2, 2), :measured(2))
  made.record(spot(3, 1), :measured(0.5))
  made
}
