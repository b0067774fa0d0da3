import ./fixtures { day, recheck, small_survey, spot }

fn found(typed: Str, survey: Survey) -> List<Text> {
  search(typed, survey).map(citation => name_of(citation, survey))
}

test "no two citations share a name, even if a probe is named like a figure" {
  var survey = small_survey()
  for name in ["highest", "Oct 5", "quarter"] { _ = survey.add_probe(name) }
  survey.record(spot(1, 1), :measured(6))
  for id, months in [0, 12] {
    survey.record_recheck(spot(1, 1), recheck(id, day(10, 5).plus_months(months), 2))
  }

  expect Set.of(found("", survey)).size == catalog(survey).size
}

test "a search goes by the starts of words, however the probe is spelled" {
  survey = small_survey()
  expect found("hi", survey)[0] == "highest"
  expect found("gp2 nov", survey) == ["GP-2, Nov 9"]
  expect found("B-1 av", survey) == ["average at B-1"]
  expect found("carbon", survey).is_empty()
}

test "a probe's number is preferred to the same digits in a date" {
  var survey = small_survey()
  _ = survey.add_visit(day(12, 2))
  expect found("GP-2, Dec", survey) == ["GP-2, Dec 2", "GP-1, Dec 2"]
}
