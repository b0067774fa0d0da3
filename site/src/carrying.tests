import json
import time { Date }
import ./calendar { Quarter }
import ./fixtures { day, recheck, small_survey, spot }
import ./landfill { Probe }
import ./survey { Visit }

// GP-1 is closed, GP-2 has no recheck, and B-1 is still over.
fn last_quarter() -> Survey {
  var last = small_survey()
  for probe in 1..=3 { last.record(spot(probe, 2), :measured(6)) }
  last.record_recheck(spot(1, 2), recheck(1, day(11, 10), 2))
  last.record_recheck(spot(3, 2), recheck(1, day(11, 10), 2))
  last
}

fn started_from(last: Survey) -> Survey { next_quarter(last) else panic("there's a next quarter") }

fn standings(survey: Survey) -> List<Text> {
  survey.high_cells().map(cell => "{cell.label()}: {survey.standing(cell).name}")
}

const both: List<Text> = ["GP-2, Nov 9, 2026: unchecked", "B-1, Nov 9, 2026: still_over"]

test "each reading that isn't closed comes along, for as many quarters as that takes" {
  var survey = last_quarter()
  for _ in 0..5 {
    survey = started_from(survey)
    expect standings(survey) == both and survey.visits.is_empty()
  }

  survey.record_recheck(survey.carried[0].spot(), recheck(1, Date.of(2028, 1, 5), 0))
  expect standings(started_from(survey)) == both[1..]
}

type Correction = number | date | name_there | name_here

test "no run of corrections makes a second passage, or alters the first" (steps: List<Correction>) {
  var last = last_quarter(), next = started_from(last)
  for at, step in steps {
    match step {
      :number => last.record(spot(3, 2), :measured(7))
      :date => last.update_visit(Visit { id: 2, date: day(11, 1 + at % 9) })
      :name_there => last.update_probe(Probe { id: 3, name: "Old {at}", zone: :building })
      :name_here => next.update_probe(Probe { id: 3, name: "New {at}", zone: :building })
    }

    before = copy next
    bring_along(last, edit next)
    expect next == before
  }
}

test "a reading isn't mistaken for an earlier one whose visit had its id or its date" {
  var last = last_quarter(), next = started_from(last)
  if each(false, true) {
    last.remove_visit(2)
    last.record(spot(2, last.add_visit(day(11, 2))), :measured(6))
  } else {
    last.update_visit(Visit { id: 2, date: day(11, 2) })
    last.record(spot(2, last.add_visit(day(11, 9))), :measured(6))
  }

  bring_along(last, edit next)
  expect standings(next) == ["GP-2, Nov 2, 2026: unchecked"] + both
}

test "a report that lacks the probe gains it, with its own limit, whoever has its id" {
  var next = Survey(Quarter { year: 2027, number: 1 })
  for name in ["gp2", "GP-7", "GP-8"] { _ = next.add_probe(name) }
  bring_along(last_quarter(), edit next)
  expect standings(next) == ["gp2, Nov 9, 2026: unchecked", both[1]] and next.probes.size == 4
}

test "a reading gets a probe of its own if its name's passage for that date is another's" {
  var last = last_quarter(), next = started_from(last)
  last.update_probe(Probe { id: 2, name: "Old" })
  last.record(spot(last.add_probe("GP-2"), 2), :measured(7))
  bring_along(last, edit next)
  expect standings(next) == both + ["GP-2 (2), Nov 9, 2026: unchecked"]
  expect next.carried.map(kept => kept.level) == [6, 6, 7]
}

test "a reading that's found later goes to its probe, whichever report has renamed that" {
  var last = last_quarter(), next = started_from(last)
  if each(false, true) { last.update_probe(Probe { id: 1, name: "Old" }) }
  next.update_probe(Probe { id: 1, name: "New" })
  last.record(spot(1, 1), :measured(7))
  bring_along(last, edit next)
  expect standings(next) == ["New, Oct 5, 2026: unchecked"] + both
}

test "another report's reading isn't mistaken for one that has its ids" {
  var next = started_from(last_quarter()), other = Survey(last_quarter().quarter)
  (name, date) = each(("GP-9", 9), ("GP-2", 16))
  for it in ["GP-8", name] { _ = other.add_probe(it) }
  for it in [2, date] { _ = other.add_visit(day(11, it)) }
  other.record(spot(2, 2), :measured(7))
  bring_along(other, edit next)
  expect standings(next) == both + ["{name}, Nov {date}, 2026: unchecked"]
}

test "a reading that two reports have gets one passage, whichever probe now has the name" {
  var next = started_from(last_quarter()), other = Survey(last_quarter().quarter)
  next.update_probe(Probe { id: 2, name: "Old" })
  _ = next.add_probe("GP-2")
  other.record(spot(other.add_probe("gp2"), other.add_visit(day(11, 9))), :measured(7))
  bring_along(other, edit next)
  expect standings(next) == ["Old, Nov 9, 2026: unchecked", both[1]]
}

// The page wrote this before passages had origins. It was started from `last_quarter`, and then
// GP-2 was renamed "Old", and a new GP-2 was added.
const older_survey: Str = embed "older_survey.json"

test "an older save's passages are known for their readings too" {
  var last = last_quarter(), next = json.decode<Survey>(older_survey)
  if each(false, true) { last.update_visit(Visit { id: 2, date: day(11, 2) }) }
  bring_along(last, edit next)
  expect standings(next) == ["Old, Nov 9, 2026: unchecked", both[1]]
}

test "and so is a probe that it had renamed" {
  var last = last_quarter(), next = json.decode<Survey>(older_survey.replace("GP-2", "GP-7"))
  last.record(spot(2, 1), :measured(7))
  bring_along(last, edit next)
  expect standings(next)[0] == "Old, Oct 5, 2026: unchecked"
}

test "but only while half of last quarter's probes have the names that its ids give them" {
  var last = last_quarter(), next = json.decode<Survey>(older_survey.replace("GP-2", "GP-7"))
  last.record(spot(2, 1), :measured(7))
  (added, probe) = each((1, "Old"), (2, "GP-2"))
  for number in 0..added { _ = last.add_probe("New {number}") }
  bring_along(last, edit next)
  expect standings(next)[0] == "{probe}, Oct 5, 2026: unchecked"
}

test "an older save's passage isn't given to a later visit that has its visit's id" {
  var last = last_quarter(), next = json.decode<Survey>(older_survey)
  last.remove_visit(2)
  last.record(spot(3, last.add_visit(day(11, 2))), :measured(6))
  bring_along(last, edit next)
  expect standings(next) == ["B-1, Nov 2, 2026: unchecked", "Old, Nov 9, 2026: unchecked", both[1]]
}

test "a reading keeps its own passage when its visit takes the date of another's" {
  var last = last_quarter()
  last.record(spot(2, 1), :measured(7))
  var next = started_from(last)
  last.update_visit(Visit { id: 2, date: day(11, 5) })
  last.update_visit(Visit { id: 1, date: day(11, 9) })
  bring_along(last, edit next)
  expect standings(next) == ["GP-2, Oct 5, 2026: unchecked"] + both
}

const names: List<Text> = ["GP-1", "GP-2", "B-1", "Old", "New"]

type Side = there | here
type Pick = Int where 0 <= it <= 4

type Step =
  | rename(Side, probe: Pick, name: Pick)
  | trade_names(Side, Pick, Pick)
  | add_probe(Side, name: Pick)
  | add_visit(date: Pick)
  | redate(visit: Pick, date: Pick)
  | find_high(probe: Pick, visit: Pick)

fn picked<T: Copy>(items: [T], pick: Pick) -> T { items[pick % items.size] }

// It fails where the page would refuse the step.
fn take_step(step: Step, edit last: Survey, edit next: Survey) {
  is_here = step is :rename(:here, _, _) | :trade_names(:here, _, _) | :add_probe(:here, _)
  edit survey = if is_here { next } else { last }
  match step {
    :rename(_, probe, name) =>
      survey.update_probe(Probe { ..picked(survey.probes, probe), name: names[name] })
    :trade_names(_, first, second) => {
      (one, other) = (picked(survey.probes, first), picked(survey.probes, second))
      survey.update_probe(Probe { ..one, name: "Spare" })
      survey.update_probe(Probe { ..other, name: one.name })
      survey.update_probe(Probe { ..one, name: other.name })
    }
    :add_probe(_, name) => _ = survey.add_probe(names[name])
    :add_visit(date) => _ = survey.add_visit(day(11, 5 + date))
    :redate(visit, date) =>
      survey.update_visit(Visit { ..picked(survey.visits, visit), date: day(11, 5 + date) })
    :find_high(probe, visit) => survey.record(
      spot(picked(survey.probes, probe).id, picked(survey.visits, visit).id),
      :measured(7),
    )
  }
}

test "each open reading has one passage, however names and dates are passed around" (
  steps: List<(Step, Bool)>,
) {
  var last = last_quarter(), next = started_from(last)
  for (step, is_brought_along) in steps {
    take_step(step, edit last, edit next) catch _ {}
    if not is_brought_along { continue }
    had = next.carried.map(kept => kept.spot())
    bring_along(last, edit next)

    // GP-1's first reading is the only one that's closed.
    expect next.carried.size == last.high_cells().count(cell => cell.spot != spot(1, 2))
    expect had.all(it => next.carried_at(it) is not none)
  }
}
