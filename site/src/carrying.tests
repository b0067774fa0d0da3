import time { Date }
import ./calendar { Quarter }
import ./fixtures { day, recheck, small_survey, spot }
import ./landfill { Probe }
import ./survey { Visit }

// GP-1 is closed, GP-2 has no recheck, and B-1 is still over.
fn last_quarter() -> Survey {
  var last = small_survey()
  for probe in 1..=3 { last.record(spot(probe, 2), :measured(6)) }
  last.record_recheck(spot(1, 2), recheck(1, day(11, 10), 2))
  last.record_recheck(spot(3, 2), recheck(1, day(11, 10), 2))
  last
}

fn started_from(last: Survey) -> Survey {
  var next = last.for_next_quarter() else panic("there's a next quarter")
  bring_along(last, edit next)
  next
}

fn passages(survey: Survey) -> List<Text> {
  survey.high_cells().map(cell => "{cell.label()}: {survey.standing(cell).name}")
}

const both: List<Text> = ["GP-2, Nov 9, 2026: unchecked", "B-1, Nov 9, 2026: still_over"]

test "each reading that isn't closed comes along, for as many quarters as that takes" {
  var survey = last_quarter()
  for _ in 0..5 {
    survey = started_from(survey)
    expect passages(survey) == both and survey.visits.is_empty()
  }

  survey.record_recheck(survey.carried[0].spot(), recheck(1, Date.of(2028, 1, 5), 0))
  expect passages(started_from(survey)) == both[1..]
}

type Correction = number | date | name_there | name_here

test "no run of corrections makes a second copy, or alters the first" (steps: List<Correction>) {
  var last = last_quarter(), next = started_from(last)
  for at, step in steps {
    match step {
      :number => last.record(spot(3, 2), :measured(7))
      :date => last.update_visit(Visit { id: 2, date: day(11, 1 + at % 9) })
      :name_there => last.update_probe(Probe { id: 3, name: "Old {at}", zone: :building })
      :name_here => next.update_probe(Probe { id: 3, name: "New {at}", zone: :building })
    }

    before = copy next
    bring_along(last, edit next)
    expect next == before
  }
}

test "a reading isn't mistaken for an earlier one whose visit had its id or its date" {
  var last = last_quarter(), next = started_from(last)
  if each(false, true) {
    last.remove_visit(2)
    last.record(spot(2, last.add_visit(day(11, 2))), :measured(6))
  } else {
    last.update_visit(Visit { id: 2, date: day(11, 2) })
    last.record(spot(2, last.add_visit(day(11, 9))), :measured(6))
  }

  bring_along(last, edit next)
  expect passages(next) == ["GP-2, Nov 2, 2026: unchecked"] + both
}

test "a report that lacks the probe gains it, with its own limit, whoever has its id" {
  var next = Survey(Quarter { year: 2027, number: 1 })
  for name in ["gp2", "GP-7", "GP-8"] { _ = next.add_probe(name) }
  bring_along(last_quarter(), edit next)
  expect passages(next) == ["gp2, Nov 9, 2026: unchecked", both[1]] and next.probes.size == 4
}
