import ./fixtures { small_survey, spot }
import ./parsing

const passage = "[GP-1, Nov 9] is low. It peaked at [highest]. It averaged [average]. It fell to [lowest]. It rained."

fn marks_after(change: fn(edit Survey)) -> List<Bool> {
  var survey = small_survey()
  sentences = parsing.parse(passage, survey)
  change(edit survey)
  sentences.map(sentence => sentence.is_marked(survey))
}

test "a correction marks the sentences that leaned on it, and no others" {
  expect marks_after(it => it.record(spot(1, 2), :measured(4.9)))
    == [true, true, true, false, false]
  expect marks_after(it => it.record(spot(1, 1), :measured(1.1)))
    == [false, false, true, false, false]
  expect marks_after(it => it.record(spot(1, 1), :measured(1)))
    == [false, false, false, false, false]
}

test "a reading that becomes the highest marks a sentence about the highest" {
  expect marks_after(it => it.record(spot(2, 1), :measured(4.5)))
    == [false, true, true, false, false]
}

test "a sentence is marked even if its figure prints the same" {
  expect marks_after(it => it.record(spot(1, 1), :measured(1.01)))[2]
  expect marks_after(it => it.limits.boundary = 4.1) == [true, true, true, false, false]
}

test "a count that opens a sentence gets a capital" {
  survey = small_survey()
  sentence = parsing.parse("[visits made] gave [readings taken].", survey)[0]
  expect [0, 2].map(index => sentence.printed_piece(index, survey))
    == ["Two visits", "four readings"]
}
