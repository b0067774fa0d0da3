import time { Date }
import ./fixtures { day, recheck, small_survey, spot }
import ./landfill { Probe }
import ./rechecks { Recheck }
import ./survey { Visit }

const high = Spot { probe: 1, visit: 2 }
const carried = Spot { probe: 1, visit: 2, carried: day(11, 9) }
const last_title = "Unnamed site, Q4 2026"

// GP-1's and GP-2's readings on November 9 are carried into the first quarter, which is open.
fn early_start() -> Binder {
  var report = Report(small_survey().quarter)
  report.survey = small_survey()
  for probe in 1..=2 { report.survey.record(spot(probe, 2), :measured(6)) }
  var binder = Binder(report)
  binder.turn_to_next_quarter()
  binder
}

fn passages(binder: Binder) -> List<Text> { binder.open().follow_ups().map(it => it.cell.label()) }

type Mend = number | unread | limit | closed | probe_removed | visit_removed | visit_replaced

test "a passage can be removed however its reading stopped being open" {
  var binder = early_start()
  edit last = binder.reports[0]
  match each(Mend.all) {
    :number => last.survey.record(high, :measured(5))
    :unread => last.survey.record(high, :unread(:flooded))
    :limit => last.survey.limits.boundary = 6
    :closed => last.survey.record_recheck(high, recheck(1, day(11, 10), 5))
    :probe_removed => last.remove_probe(1)
    :visit_removed => last.remove_visit(2)
    :visit_replaced => {
      last.remove_visit(2)
      last.survey.record(spot(1, last.survey.add_visit(day(12, 1))), :measured(6))
    }
  }

  binder.remove_carried(carried)
  expect passages(binder) == ["GP-2, Nov 9, 2026"]
}

type Disguise = number | date | flooded_recheck | name_there | name_here | added_again | second_copy

test "but not while it's open, whatever else has changed" {
  var binder = early_start()
  edit last = binder.reports[0]
  match each(Disguise.all) {
    :number => last.survey.record(high, :measured(5.01))
    :date => last.survey.update_visit(Visit { id: 2, date: day(11, 2) })
    :flooded_recheck => last.survey.record_recheck(high, Recheck {
      id: 1,
      date: day(11, 10),
      reading: :unread(:flooded),
    })
    :name_there => last.survey.update_probe(Probe { id: 1, name: "Old" })
    :name_here => binder.reports[1].survey.update_probe(Probe { id: 1, name: "New" })
    :added_again => {
      last.remove_probe(1)
      last.survey.record(spot(last.survey.add_probe("gp1"), 2), :measured(6))
    }
    :second_copy => {
      original = copy last
      last.survey.record(high, :measured(1))
      binder.reports.push(original)
    }
  }

  expect binder.remove_carried(carried) fails :open_in(last_title)
  expect passages(binder).size == 2
}

test "a mistake that was carried twice is removed a quarter at a time" {
  var binder = early_start()
  binder.turn_to_next_quarter()
  binder.reports[0].survey.record(high, :measured(1))
  expect binder.remove_carried(carried) fails :open_in("Unnamed site, Q1 2027")
  for index in 1..=2 {
    binder.turn_to(index)
    binder.remove_carried(carried)
    expect passages(binder) == ["GP-2, Nov 9, 2026"]
  }
}

test "without this site's last report, only a closed passage can be removed" {
  var binder = early_start()
  binder.reports[0].survey.record(high, :measured(1))
  if each(false, true) {
    binder.reports[0].letterhead.site = "Crow Hill"
  } else {
    binder.turn_to(0)
    binder.remove_open()
  }

  expect binder.remove_carried(carried) fails :no_earlier_report
  edit next = binder.reports[binder.open_at]
  next.survey.record_recheck(carried, recheck(1, Date.of(2027, 1, 5), 1))
  binder.remove_carried(carried)
  expect passages(binder) == ["GP-2, Nov 9, 2026"]
}
