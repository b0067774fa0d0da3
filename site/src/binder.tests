import time { Date }
import ./fixtures { day, recheck, small_survey, spot }
import ./landfill { Probe }
import ./methane { Percent }
import ./rechecks { Recheck }
import ./survey { Visit }

const high = Spot(1, 2)
const carried = Spot.carried_from(1, 2, day(11, 9))
const last_title = "Unnamed site, Q4 2026"

// GP-1's and GP-2's readings on November 9 are carried into the first quarter, which is open.
fn with_two_carried() -> Binder {
  var report = Report(small_survey().quarter)
  report.survey = small_survey()
  for probe in 1..=2 { report.survey.record(spot(probe, 2), :measured(6)) }
  var binder = Binder(report)
  binder.turn_to_next_quarter()
  binder
}

fn passage_labels(binder: Binder) -> List<Text> {
  binder.open().follow_ups().map(it => it.cell.label())
}

type Mend = number | unread | limit | closed | probe_removed | visit_removed | visit_replaced

test "a passage can be removed however its reading stopped being open" {
  var binder = with_two_carried()
  edit last = binder.reports[0]
  match each(Mend.all) {
    :number => last.survey.record(high, :measured(5))
    :unread => last.survey.record(high, :unread(:flooded))
    :limit => last.survey.limits.boundary = 6
    :closed => last.survey.record_recheck(high, recheck(1, day(11, 10), 5))
    :probe_removed => last.remove_probe(1)
    :visit_removed => last.remove_visit(2)
    :visit_replaced => {
      last.remove_visit(2)
      last.survey.record(spot(1, last.survey.add_visit(day(12, 1))), :measured(6))
    }
  }

  binder.remove_carried(carried)
  expect passage_labels(binder) == ["GP-2, Nov 9, 2026"]
}

type Disguise =
  | number
  | date
  | flooded_recheck
  | name_there
  | name_here
  | added_again
  | second_report

test "but not while it's open, whatever else has changed" {
  var binder = with_two_carried()
  edit last = binder.reports[0]
  match each(Disguise.all) {
    :number => last.survey.record(high, :measured(5.01))
    :date => last.survey.update_visit(Visit { id: 2, date: day(11, 2) })
    :flooded_recheck => last.survey.record_recheck(high, Recheck {
      id: 1,
      date: day(11, 10),
      reading: :unread(:flooded),
    })
    :name_there => last.survey.update_probe(Probe { id: 1, name: "Old" })
    :name_here => binder.reports[1].survey.update_probe(Probe { id: 1, name: "New" })
    :added_again => {
      last.remove_probe(1)
      last.survey.record(spot(last.survey.add_probe("gp1"), 2), :measured(6))
    }
    :second_report => {
      original = copy last
      last.survey.record(high, :measured(1))
      binder.reports.push(original)
    }
  }

  expect binder.remove_carried(carried) fails :open_in(last_title)
  expect passage_labels(binder).size == 2
}

test "a mistake that was carried twice is removed a quarter at a time" {
  var binder = with_two_carried()
  binder.turn_to_next_quarter()
  binder.reports[0].survey.record(high, :measured(1))
  expect binder.remove_carried(carried) fails :open_in("Unnamed site, Q1 2027")
  for index in 1..=2 {
    binder.turn_to(index)
    binder.remove_carried(carried)
    expect passage_labels(binder) == ["GP-2, Nov 9, 2026"]
  }
}

test "without this site's last report, only a closed passage can be removed" {
  var binder = with_two_carried()
  binder.reports[0].survey.record(high, :measured(1))
  if each(false, true) {
    binder.reports[0].letterhead.site = "Crow Hill"
  } else {
    binder.turn_to(0)
    binder.remove_open()
  }

  expect binder.remove_carried(carried) fails :no_earlier_report
  edit next = binder.reports[binder.open_at]
  next.survey.record_recheck(carried, recheck(1, Date.of(2027, 1, 5), 1))
  binder.remove_carried(carried)
  expect passage_labels(binder) == ["GP-2, Nov 9, 2026"]
}

fn findings(binder: Binder) -> List<Text> { binder.open().follow_ups().map(it => it.finding()) }

test "a passage takes the highest number that's open in any of last quarter's reports" {
  var binder = with_two_carried(), other = Report(small_survey().quarter)

  // Its ids are the other way round, and its GP-2 is higher but closed.
  _ = other.survey.add_visit(day(11, 9))
  for name in ["GP-2", "GP-1", "GP-9"] {
    other.survey.record(spot(other.survey.add_probe(name), 1), :measured(8))
  }

  other.survey.record_recheck(spot(1, 1), recheck(1, day(11, 10), 0))
  if each(false, true) {
    binder.reports.push(other)
  } else {
    binder.reports.insert(0, other)
    binder.turn_to(2)
  }

  binder.catch_up()
  expect binder.open().survey.carried_cells().map(it => "{it.probe} {it.reading.in_words()}")
    == ["GP-1 8.0%", "GP-2 6.0%", "GP-9 8.0%"]
}

test "a number can go down too, with the limit that it's over, and its date and rechecks stay" {
  var binder = with_two_carried()
  edit last = binder.reports[0].survey
  last.limits.boundary = 2
  last.record(high, :measured(3))
  last.record(spot(2, 2), :measured(1))
  last.update_visit(Visit { id: 2, date: day(11, 2) })
  last.record_recheck(high, recheck(1, day(11, 10), 9))
  binder.catch_up()
  expect findings(binder) == [
    "GP-1 read 3.0% on November 9, 2026, over its limit of 2.0%. The limit is now 5.0%.",
    "GP-2 read 6.0% on November 9, 2026, over its limit of 5.0%.",
  ]
  expect binder.open().survey.rechecks_of(carried).all.is_empty()
}

type Few = Int where 0 <= it <= 3
type Edit = read(visit: Few, level: Few) | close(visit: Few) | rename(Few) | turn_to

// There are two reports for the fourth quarter, with the later quarters between them. The model
// has each one's open levels, by probe and visit.
test "after any edits, the open report has each open reading once, at its highest" (
  edits: List<(Edit, Few, Few)>,
) {
  var binder = with_two_carried()
  binder.turn_to_next_quarter()
  binder.reports.push(copy binder.reports[0])
  var open = Map<(Int, Spot), Int>()
  for at in [0, 3] {
    for probe in 1..=2 { open[(at, spot(probe, 2))] = 6 }
  }

  for (change, at, which) in edits {
    (probe, old_at) = (1 + which % 2, if at < 2 { 0 } else { 3 })
    edit last = binder.reports[old_at].survey
    match change {
      :read(visit, level) => {
        last.record(spot(probe, 1 + visit % 2), :measured(Percent.units((5 + level) * 100)))
        last.remove_recheck(spot(probe, 1 + visit % 2), 1)
        open[(old_at, spot(probe, 1 + visit % 2))] = 5 + level
      }
      :close(visit) => {
        last.record_recheck(spot(probe, 1 + visit % 2), recheck(1, day(12, 1), 0))
        open[(old_at, spot(probe, 1 + visit % 2))] = 0
      }
      :rename(name) =>
        binder.reports[at].survey.update_probe(Probe { id: probe, name: "P-{probe}-{name}" })
      :turn_to => {
        binder.turn_to(1 + at % 2)
        binder.catch_up()
        for (_, found), level in open {
          top = max(open.get((0, found)) else 0, open.get((3, found)) else 0)
          passages = binder.open().survey.carried
            .filter(it => (it.probe, it.visit) == (found.probe, found.visit))
          if level > 5 { expect passages.map(it => it.level.units) == [top * 100] }
        }

        // Two tabs would otherwise go on saving over each other.
        before = copy binder
        binder.catch_up()
        expect binder == before and binder.open().survey.probes.size == 3
      }
    }
  }
}

type Removal = passage | probe

fn remove(edit binder: Binder, removal: Removal) {
  if removal == :passage { return binder.remove_carried(carried) }
  var report = copy binder.open()
  report.remove_probe(1)
  binder.replace_open(report)
}

test "either removal is refused just for a recheck that's over the limit, in this quarter or later" {
  var binder = with_two_carried()
  binder.reports[0].survey.record(high, :measured(1))
  (year, month, day_of_month) = each((2026, 12, 31), (2027, 1, 1), (2027, 4, 1))
  level: Percent = if each(false, true) { 5.01 } else { 5 }
  edit next = binder.reports[1].survey
  next.record_recheck(carried, recheck(1, Date.of(year, month, day_of_month), level))
  if each(false, true) {
    next.record_recheck(carried, recheck(2, Date.of(2027, 4, 2), 0))
  }

  if year == 2027 and level > 5 {
    expect remove(edit binder, each(Removal.all)) fails :high_recheck(_)
    expect passage_labels(binder).size == 2
  } else {
    remove(edit binder, each(Removal.all))
    expect passage_labels(binder) == ["GP-2, Nov 9, 2026"]
  }
}

test "a probe whose passage isn't closed stays while last quarter's report is open or missing" {
  var binder = with_two_carried()
  expect remove(edit binder, :probe) fails :open_in(last_title)
  binder.reports[0].letterhead.site = "Crow Hill"
  expect remove(edit binder, :probe) fails :no_earlier_report
  expect passage_labels(binder).size == 2
}
