import ./fixtures { day, recheck, small_survey, spot }
import ./parsing
import ./survey { Visit }

fn reasons_after(change: fn(edit Survey) fails survey.Refusal) -> List<Text> {
  var changed = small_survey()
  sentence = parsing.parse("It peaked at [highest].", changed)[0]
  change(edit changed)
  reasons(sentence, changed)
}

expect reasons_after(it => it.record(spot(1, 2), :measured(4.5))) == ["highest: 4.0% → 4.5%"]
expect reasons_after(it => it.record(spot(2, 2), :measured(4))) == ["GP-2, Nov 9: now 4.0%"]

expect reasons_after(it => it.limits.boundary = 3)
  == ["limit: 5.0% → 3.0%", "GP-1, Nov 9: 4.0% is over its limit of 3.0%"]

expect reasons_after(it => it.update_visit(Visit { id: 2, date: day(11, 10) }))
  == ["GP-1, Nov 9 → GP-1, Nov 10"]

test "a card names every reading that went over its limit, even if the highest changed too" {
  found = reasons_after(it => {
    it.record(spot(1, 2), :measured(4.5))
    it.limits.boundary = 1.5
    it.limits.building = 0.4
  })

  expect found == [
    "highest: 4.0% → 4.5%",
    "B-1, Oct 5: 0.5% is over its limit of 0.4%",
    "GP-1, Nov 9: 4.5% is over its limit of 1.5%",
    "GP-2, Nov 9: 2.0% is over its limit of 1.5%",
  ]
}

test "the highest leans on a lesser recheck's number, and not on its day within the quarter" {
  var survey = small_survey()
  survey.record(spot(3, 1), :measured(2))
  for id in 1..=2 {
    survey.record_recheck(spot(3, 1), recheck(id, day(10, 10 + id), 3))
  }

  sentence = parsing.parse("It peaked at [highest].", survey)[0]
  survey.record_recheck(spot(3, 1), recheck(1, day(10, 20), 3))
  expect not sentence.is_marked(survey)
  survey.record_recheck(spot(3, 1), recheck(1, day(10, 20), 1))
  survey.remove_recheck(spot(3, 1), 2)
  expect reasons(sentence, survey) == [
    "B-1, Oct 5, recheck on Oct 20: 3.0% → 1.0%",
    "B-1, Oct 5, recheck 2: no longer in the report",
  ]
}
