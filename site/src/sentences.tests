import ./citations { Scope, Statistic }
import ./fixtures { small_survey, spot }
import ./landfill { Probe }
import ./methane { Percent, Reading }
import ./parsing

const passage = "[GP-1, Nov 9] is low. It peaked at [highest]. It averaged [average]. It fell to [lowest]. It rained."

fn marks_after(change: fn(edit Survey)) -> List<Bool> {
  var survey = small_survey()
  sentences = parsing.parse(passage, survey)
  change(edit survey)
  sentences.map(sentence => sentence.is_marked(survey))
}

test "a correction marks the sentences that leaned on it, and no others" {
  expect marks_after(it => it.record(spot(1, 2), :measured(4.9)))
    == [true, true, true, false, false]
  expect marks_after(it => it.record(spot(1, 1), :measured(1.1)))
    == [false, false, true, false, false]
  expect marks_after(it => it.record(spot(1, 1), :measured(1)))
    == [false, false, false, false, false]
}

test "a reading that becomes the highest marks a sentence about the highest" {
  expect marks_after(it => it.record(spot(2, 1), :measured(4.5)))
    == [false, true, true, false, false]
}

test "a sentence is marked even if its figure prints the same" {
  expect marks_after(it => it.record(spot(1, 1), :measured(1.01)))[2]
  expect marks_after(it => it.limits.boundary = 4.1) == [true, true, true, false, false]
}

test "a count that opens a sentence gets a capital" {
  survey = small_survey()
  sentence = parsing.parse("[visits made] gave [readings taken].", survey)[0]
  expect [0, 2].map(index => sentence.printed_piece(index, survey))
    == ["Two visits", "four readings"]
}

test "the highest leans on a lower reading just while it's over its limit, and prints the same" {
  readings: List<Reading> = [:unread(:flooded), :measured(1.25), :measured(1.3), :measured(1.4)]
  (first, second) = (each(readings), each(readings))
  limit: Percent = if each(false, true) { 1.3 } else { 1.25 }
  var then = small_survey()
  then.record(spot(1, 1), :measured(3))
  then.record(spot(3, 2), :measured(2))
  then.record(spot(3, 1), first)
  var now = copy then
  now.record(spot(3, 1), second)
  now.limits.building = limit

  matters = (first.is_over(1.25) or second.is_over(limit)) and (first != second or limit != 1.25)
  cases: List<(Scope, Bool)> = [
    (:visit(1), matters),
    (:quarter, matters or limit != 1.25),
    (:probe(3), matters or limit != 1.25),
    (:visit(2), limit != 1.25),
    (:probe(1), false),
  ]
  for statistic in [Statistic.highest, :where_highest, :when_highest] {
    for (scope, is_marked) in cases {
      sentence = Sentence { pieces: [Piece.citing(:figure(statistic, scope), then)] }
      expect sentence.is_marked(now) == is_marked
      expect sentence.printed_piece(0, now) == sentence.printed_piece(0, then)
    }
  }
}

test "it doesn't lean on that reading's name" {
  var survey = small_survey()
  survey.record(spot(3, 1), :measured(2))
  sentence = parsing.parse("It peaked at [highest].", survey)[0]
  survey.update_probe(Probe { id: 3, name: "B-9", zone: :building })
  expect not sentence.is_marked(survey)
}
