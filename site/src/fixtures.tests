// A small survey for the tests of the rules.
import time { Date }
import ./calendar { Quarter }
import ./landfill { Probe }
import ./methane { Percent }
import ./rechecks { Recheck }
import ./spots { Spot }
import ./survey { Survey }

pub fn day(month: Int, day_of_month: Int) -> Date {
  Date.of(2026, month, day_of_month) else panic("that isn't a date")
}

pub fn spot(probe: Int, visit: Int) -> Spot { Spot(probe, visit) }

pub fn recheck(id: Int, date: Date?, level: Percent) -> Recheck {
  Recheck { id, date, reading: :measured(level) }
}

//          limit   Oct 5     Nov 9
//   GP-1   5.0     1.0       4.0
//   GP-2   5.0     flooded   2.0
//   B-1    1.25    0.5       (no entry)
pub fn small_survey() -> Survey {
  var made = Survey(Quarter { year: 2026, number: 4 })
  _ = made.add_probe("GP-1")
  _ = made.add_probe("GP-2")
  id = made.add_probe("B-1")
  made.update_probe(Probe { id, name: "B-1", zone: :building })
  _ = made.add_visit(day(10, 5))
  _ = made.add_visit(day(11, 9))
  made.record(spot(1, 1), :measured(1))
  made.record(spot(1, 2), :measured(4))
  made.record(spot(2, 1), :unread(:flooded))
  made.record(spot(2, 2), :measured(2))
  made.record(spot(3, 1), :measured(0.5))
  made
}

// Readings to paste for 30 probes at 12 weekly visits, which average 0.5%.
pub fn large_sheet(quarter: Quarter) -> Text {
  first = Date.of(quarter.year, quarter.number * 3 - 2, 3) else panic("that's a date")
  var sheet = ""
  for week in 0..12 {
    date = first.plus_days(7 * week) else panic("that's a date")
    for probe in 1..=30 { sheet += "GP-{probe} {date} 0.{4 + (probe + week) % 3}\n" }
  }

  sheet
}

pub fn ten_sentences(version: Int) -> Text {
  List.filled_by(10, number => "Point {number} of draft {version} was quiet.").join(" ")
}
