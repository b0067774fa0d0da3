import ./fixtures { small_survey, spot }

fn printed(citation: Citation, survey: Survey) -> Text { citation.fact(survey)?.text else "(gone)" }

fn figures(survey: Survey, scope: Scope) -> Text {
  Statistic.all.map(statistic => printed(:figure(statistic, scope), survey)).join(" | ")
}

test "the figures of the quarter, of a probe and of a visit" {
  survey = small_survey()
  expect figures(survey, :quarter)
    == "4.0% | GP-1 | November 9 | 1.88% | 0.5% | no readings | four readings | two readings"
  expect figures(survey, :probe(2))
    == "2.0% | GP-2 | November 9 | 2.0% | 2.0% | no readings | one reading | one reading"
  expect figures(survey, :visit(1))
    == "1.0% | GP-1 | October 5 | 0.75% | 0.5% | no readings | two readings | one reading"
}

test "a probe that was never read has no figures" {
  var survey = small_survey()
  survey.record(spot(2, 2), :unread(:skipped))
  expect printed(:reading(spot(2, 2)), survey) == "unread (skipped)"
  expect figures(survey, :probe(2))
    == "unread | no probe | no date | unread | unread | no readings | no readings | two readings"
}

test "a tie for the highest names every probe and date" {
  var survey = small_survey()
  survey.record(spot(3, 1), :measured(4))
  expect figures(survey, :quarter).starts_with("4.0% | B-1 and GP-1 | October 5 and November 9")
}

test "the facts that aren't readings" {
  cited: List<Citation> = [:limit(:building), :visit_date(2), :visit_count, :probe_count, :quarter]
  expect cited.map(citation => printed(citation, small_survey()))
    == ["1.25%", "November 9", "two visits", "three probes", "fourth quarter of 2026"]
}

test "what has been removed has no fact" {
  var survey = small_survey()
  survey.remove_probe(1)
  survey.remove_visit(2)
  cited: List<Citation> = [
    :reading(spot(1, 1)), :reading(spot(2, 2)), :figure(:taken, :probe(1)),
    :figure(:highest, :visit(2)), :visit_date(2),
  ]
  expect cited.all(citation => citation.fact(survey) is none)
}
