import ./fixtures { small_survey, spot }
import ./manuscript { Manuscript, Place }
import ./methane { Percent }

const place = Place.section(:summary)

// The passage is words[0], names[0], words[1], names[1] and so on. Two of them cite one reading.
const names: List<Text> = ["[GP-1, Oct 5]", "[GP-2, Oct 5]", "[GP-1, Oct 5]"]
const cited_probes = [0, 1, 0]
const first_words: List<Text> = ["It was ", ", well under ", ". We saw ", " too."]
const keys: List<Text> = [".", " ", "\n", "A", "a", ";", "[", "]", ". A"]

type Slot = Int where 0 <= it <= 2
type Gap = Int where 0 <= it <= 3
type Probe = Int where 0 <= it <= 1
type Level = Int where 1 <= it <= 3

type Step =
  | insert(Gap, at: u8, key: u8)
  | delete(Gap, at: u8)
  | break_or_mend(Slot, at: u8)
  | correct(Probe, Level)
  | reread(u8)

// The model knows nothing of how marks are kept. For each citation it has the level that was
// showing when that was last read, and the position of any character that it has lost.
data Model {
  words: List<Text> = first_words,
  lost: List<Int?> = [none, none, none],
  levels: List<Int> = [1, 1],
  seen: List<Int> = [1, 1, 1],
}

fn Model.text(self) -> Text { @text_up_to(names.size) }

fn Model.text_up_to(self, end: Int) -> Text {
  var text = copy @words[0]
  for slot, name in names[..end] {
    text += if @lost[slot] is some(at) { without(name, at) } else { name }
    text += @words[slot + 1]
  }

  text
}

fn without(text: Str, at: Int) -> Text { "{text[..at]}{text[at + 1..]}" }

// The position of the sentence that a citation is in, whether or not it's whole.
fn Model.sentence_of(self, slot: Int, passage: [Sentence], survey: Survey) -> Size {
  var start = @text_up_to(slot).size
  for index, sentence in passage {
    start -= sentence.source(survey).size
    if start < 0 { return index }
  }

  panic("the passage is too short")
}

// Rereading a sentence vouches for the readings that it prints.
fn Model.reread(edit self, slots: [Int]) {
  printed = slots.filter(slot => @lost[slot] is none).map(slot => cited_probes[slot])
  for slot in slots {
    if printed.has(cited_probes[slot]) { @seen[slot] = @levels[cited_probes[slot]] }
  }
}

fn check_session(steps: [Step]) {
  var model = Model {}, survey = small_survey(), prose = Manuscript()
  survey.record(spot(2, 1), :measured(1))
  prose.rewrite(place, model.text(), survey)
  var was_corrected = false

  for step in steps {
    match step {
      :insert(gap, at, key) => {
        (words, caret) = (copy model.words[gap], at % (model.words[gap].size + 1))
        model.words[gap] = "{words[..caret]}{keys[key % keys.size]}{words[caret..]}"
      }
      :delete(gap, at) => if not model.words[gap].is_empty() {
        model.words[gap] = without(model.words[gap], at % model.words[gap].size)
      }
      :break_or_mend(slot, at) => model.lost[slot] = if model.lost[slot] is none {
        1 + at % 11
      } else {
        none
      }
      :correct(probe, level) => {
        model.levels[probe] = level
        survey.record(spot(probe + 1, 1), :measured(Percent.units(level * 100)))
        was_corrected = true
      }
      :reread(choice) => {
        chosen = choice % prose.at(place).size
        model.reread(
          [0, 1, 2].filter(it => model.sentence_of(it, prose.at(place), survey) == chosen)
        )
        prose.reread(place, chosen, survey)
      }
    }

    prose.rewrite(place, model.text(), survey)
    expect prose.source(place, survey) == model.text()
    marks = prose.at(place).map(sentence => sentence.is_marked(survey))
    expect was_corrected or not marks.has(true)
    for slot, probe in cited_probes {
      if model.lost[slot] is none and model.seen[slot] != model.levels[probe] {
        expect marks[model.sentence_of(slot, prose.at(place), survey)]
      }
    }
  }
}

test "no run of keys leaves a number unmarked that wasn't read" (steps: List<Step>) {
  check_session(steps)
}

// Random steps seldom break a marked citation, edit around it and then mend it.
test "nor does one that's typed while a marked citation is broken" (slot: Slot, steps: List<Step>) {
  toggle = Step.break_or_mend(slot, 0)
  check_session([Step.correct(0, 2), :correct(1, 2), toggle].list() + steps + [toggle])
}

test "a broken citation that was reread by way of its double is marked by the next correction" {
  check_session([
    :break_or_mend(0, 0), :delete(2, 0), :reread(0), :correct(0, 2), :insert(2, 0, 0),
    :break_or_mend(0, 0),
  ])
}
