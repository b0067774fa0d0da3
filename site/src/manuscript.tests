import json
import ./fixtures { day, small_survey, spot }
import ./landfill { Probe }
import ./survey { Visit }
import ./vocabulary

const summary = Place.section(:summary)
const note = Place.probe(1)
const peak = "It peaked at [highest], well under the limit."
const foreign = "It never fell below [lowest]."

// Some prose as it's being edited, and the readings that it cites.
data Session { survey: Survey, prose: Manuscript }

// A summary whose second sentence has just been marked by a correction.
fn corrected() -> Session {
  var session = Session { survey: small_survey(), prose: Manuscript() }
  _ = session.write(summary, "It rained. {peak}")
  session.survey.record(spot(1, 2), :measured(4.9))
  session
}

fn Session.write(edit self, place: Place, text: Str) -> List<Bool> {
  @prose.rewrite(place, text, @survey)
  @marks(place)
}

// Pastes after the words that are `kept`, in place of the rest of the passage.
fn Session.paste(edit self, place: Place, pasted: Str, kept: Str = "") -> List<Bool> {
  text = kept + pasted
  @prose.rewrite(place, text, @survey, Span { from: kept.size, to: text.size })
  @marks(place)
}

fn Session.marks(self, place: Place) -> List<Bool> {
  @prose.at(place).map(sentence => sentence.is_marked(@survey))
}

test "editing doesn't clear a mark, and rereading does" {
  var session = corrected()
  expect session.write(summary, "It poured. It peaked at [highest], just under.") == [false, true]
  session.prose.reread(summary, 1, session.survey)
  expect session.marks(summary) == [false, false]
  expect session.write(summary, "It poured. It peaked at [highest].") == [false, false]
}

test "a new sentence about the corrected figure isn't marked" {
  var session = corrected()
  expect session.write(summary, "We saw [highest]. It rained. {peak}") == [false, false, true]
}

test "a mark survives cutting and pasting, and copying" {
  var session = corrected()
  expect session.write(note, peak) == [true]
  _ = session.write(note, "")
  expect session.write(summary, "It rained. ") == [false]
  expect session.write(note, "Dry.{peak}") == [true]
}

test "a sentence that was on the clipboard during a correction is marked when it's pasted" {
  var session = corrected()
  _ = session.write(note, "It fell to [lowest].")
  _ = session.write(note, "")
  session.survey.record(spot(3, 1), :measured(0.1))
  expect session.write(note, "It fell to [lowest].") == [true]
}

test "deleting a reread sentence doesn't clear one that starts alike" {
  var session = corrected()
  _ = session.write(summary, "It peaked at [highest], they said. {peak}")
  expect session.write(summary, peak) == [true]
}

test "a mark survives any one character's being deleted and typed again" {
  var session = corrected()
  text = "It rained. {peak}"
  at = each(0..text.size)
  _ = session.write(summary, "{text[..at]}{text[at + 1..]}")
  expect session.write(summary, text) == [false, true]
}

test "a citation's name follows its probe and its visit" {
  var session = corrected()
  _ = session.write(note, "[GP-1, Oct 5]")
  session.survey.update_probe(Probe { id: 1, name: "GP-1R" })
  session.survey.update_visit(Visit { id: 1, date: day(10, 6) })
  expect session.prose.source(note, session.survey) == "[GP-1R, Oct 6]"
}

test "a citation of a removed probe stays marked until it's taken out" {
  var session = corrected()
  _ = session.write(note, "It read [GP-2, Nov 9].")
  session.survey.remove_probe(2)
  session.prose.reread(note, 0, session.survey)
  expect session.write(note, "So it read [removed probe 2, Nov 9].") == [true]
  expect session.write(note, "It was abandoned.") == [false]
}

test "it's still a citation after it has been broken and mended" {
  var session = corrected()
  _ = session.write(note, "It read [GP-2, Nov 9].")
  session.survey.remove_probe(2)
  _ = session.write(note, "It read [removed probe 2, Nov 9] then.")
  _ = session.write(note, "It read [removed probe 2, Nov 9 then.")

  // Cuttings don't carry over, so now only the sentence itself knows the name.
  session.prose = session.prose.carried_over()
  session.prose.reread(note, 0, session.survey)
  expect session.write(note, "It read [removed probe 2, Nov 9] then.") == [true]
}

test "a carried sentence is marked, but not one that's typed in front of it" {
  var session = corrected()
  session.prose = session.prose.carried_over()
  expect session.marks(summary) == [true, true]
  for typed in ["O", "Oh", "Oh.", "Oh. "] { _ = session.write(summary, "{typed}It rained. {peak}") }
  expect session.marks(summary) == [false, true, true]
  expect session.write(summary, "Oh. It snowed. {peak}") == [false, false, true]
}

test "a mark survives its citation's being broken while the sentence is edited" {
  var session = corrected()
  expect session.write(summary, "It rained. It peaked at [highest, well under.") == [false, false]
  _ = session.write(summary, "It rained. We saw [highest; far below.")
  expect session.write(summary, "It rained. We saw [highest]; far below.") == [false, true]
  session.survey.record(spot(1, 2), :measured(4))
  expect session.marks(summary) == [false, true]
}

test "mending a citation isn't rewording, so putting its number back still clears the mark" {
  var session = corrected()
  for text in [peak.replace("]", ""), "{peak}"] { _ = session.write(summary, "It rained. {text}") }
  session.survey.record(spot(1, 2), :measured(4))
  expect session.marks(summary) == [false, false]
}

test "a citation that was broken during a correction is marked when it's mended" {
  var session = corrected()
  _ = session.write(note, "It fell to [lowest], or [average].")
  _ = session.write(note, "It fell to [lowest, or [average].")
  session.survey.record(spot(3, 1), :measured(0.1))

  // The lowest isn't printed just now, so this doesn't vouch for it.
  session.prose.reread(note, 0, session.survey)
  expect session.write(note, "We saw [lowest and [average].") == [false]
  expect session.write(note, "We saw [lowest] and [average].") == [true]
  session.prose.reread(note, 0, session.survey)
  expect session.write(note, "We saw [lowest] and [average]!") == [false]
}

test "a broken citation keeps its mark through a cut and a paste" {
  var session = corrected()
  _ = session.write(summary, "It rained. We saw [highest.")
  _ = session.write(summary, "It rained. ")
  _ = session.write(note, "We saw [highest.")
  expect session.write(note, "We saw [highest].") == [true]
}

test "editing a reread sentence doesn't clear another in the same words" {
  var session = corrected()
  _ = session.write(summary, "{peak} {peak}")
  session.prose.reread(summary, 0, session.survey)
  expect session.write(summary, "So {peak} {peak}")[1]
}

test "sentences that were read with different numbers don't swap them by being joined" {
  var session = corrected()
  expect session.write(summary, "It rained. {peak} We saw [highest].") == [false, true, false]
  _ = session.write(summary, "It rained. {peak}We saw [highest].")
  _ = session.write(summary, "It rained. {peak} We saw [highest].")
  session.survey.record(spot(1, 2), :measured(4))
  expect session.marks(summary)[2]
}

test "a sentence that was typed in front of a marked one doesn't mark it again" {
  var session = corrected()
  for typed in ["O", "Oh.", "Oh. "] { _ = session.write(summary, "It rained. {typed}{peak}") }
  session.prose.reread(summary, 2, session.survey)
  expect session.write(summary, "It rained. Oh {peak}") == [false, false]
}

test "a carried sentence is marked after a run of keys that leaves its words as they were" {
  var session = corrected()
  _ = session.write(note, "It rained. It froze.")
  session.prose = session.prose.carried_over()
  run = each(
    ["OIt rained. It froze.", "OIt rined. It froze.", "It rined. It froze."],
    ["It rained.It froze.", "It rained.xIt froze.", "It rained. xIt froze."],
  )
  for text in run { _ = session.write(note, text) }
  expect session.write(note, "It rained. It froze.") == [true, true]
}

test "a stray space doesn't pass last quarter's sentence as reworded" {
  var session = corrected()
  session.prose = session.prose.carried_over()
  expect session.write(summary, "It  rained. {peak}") == [true, true]
}

test "nor does any space or line break that's put in or taken out, or a lost full stop" {
  var session = corrected()
  text = "The gate was locked."
  _ = session.write(note, text)
  session.prose = session.prose.carried_over()
  at = each(1..text.size)
  rest = if text[at] is ' ' | '.' and each(false, true) { text[at + 1..] } else { text[at..] }
  marks = session.write(note, "{text[..at]}{each("", " ", "\t", "\u{a0}", "\n")}{rest}")
  expect not marks.has(false)
  expect session.write(note, "The gate was open.") == [false]
}

test "a mark goes along with a part of its sentence that's cut or copied" {
  var session = corrected()
  if each(false, true) { _ = session.write(summary, "It rained. It .") }
  _ = session.write(note, "Gas  today.")
  part = each("[highest], well under the limit", "peaked at [highest]")
  expect session.write(note, "Gas {part} today.") == [true]
  session.prose.reread(note, 0, session.survey)
  expect session.write(note, "Gas {part} then.") == [false]
  _ = session.write(note, "")
  expect session.write(note, "Gas {part} then.") == [false]
}

test "a cut sentence keeps its mark while another is written about the same figure" {
  var session = corrected()
  _ = session.write(summary, "It rained. ")
  expect session.write(summary, "It rained. We saw [highest].") == [false, false]
  expect session.write(note, peak) == [true]
}

test "a full stop in common doesn't pass a mark to a new sentence" {
  var session = corrected()
  for rest in ["[highest].", ".", ""] { _ = session.write(summary, "It rained. {rest}") }
  expect session.write(note, "We saw [highest].") == [false]
}

test "a carried sentence's words don't mark a new one about another figure" {
  var session = corrected()
  session.prose = session.prose.carried_over()
  expect session.write(note, peak.replace("highest", "lowest")) == [false]
}

test "brackets that were typed before their reading came don't get its number unmarked" {
  var session = corrected()
  _ = session.write(note, "It read [GP-1, Dec 7], well under. It rained")
  session.survey.record(spot(1, session.survey.add_visit(day(12, 7))), :measured(4.9))
  expect session.write(note, "It read [GP-1, Dec 7], well under. It rained.") == [true, false]
}

test "nor do any that come to name something, whichever edit ties them" {
  var session = corrected(), later = copy session.survey
  _ = later.add_visit(day(12, 7))
  later.update_probe(Probe { id: 2, name: "GP-9" })
  later.record(spot(1, 2), :measured(6))
  later.record_recheck(spot(1, 2), fixtures.recheck(1, day(11, 10), 3))
  names = vocabulary.catalog(later).map(it => vocabulary.name_of(it, later))
  at_first = vocabulary.catalog(session.survey).map(it => vocabulary.name_of(it, session.survey))
  text = "We saw [{each(names.filter(name => not at_first.has(name)))}]."

  expect session.write(note, text) == [false]
  session.survey = later
  expect session.write(note, each("{text} Oh", "So {text}", "{text} {text}"))[0]
  for index in 0..2 { session.prose.reread(note, index, session.survey) }
  expect session.write(note, "Then {text}") == [false]
}

test "a pasted sentence stays marked if any one character is deleted and typed again" {
  var session = corrected()
  _ = session.paste(note, foreign)
  at = each(0..foreign.size)
  _ = session.write(note, "{foreign[..at]}{foreign[at + 1..]}")
  expect session.write(note, foreign) == [true] and session.prose.at(note)[0].is_pasted()
}

test "it's cleared by rereading, or by taking its citation out" {
  var session = corrected()
  _ = session.paste(note, "{foreign} It averaged [average].")
  expect session.write(note, "{foreign} It averaged little.") == [true, false]
  session.prose.reread(note, 0, session.survey)
  expect session.write(note, "So {foreign} It averaged little.") == [false, false]
  expect session.paste(summary, foreign) == [false]
}

test "pasting it a second time doesn't make it this report's own" {
  var session = corrected()
  _ = session.paste(note, foreign)
  if each(false, true) { _ = session.write(note, "") }
  expect session.paste(each(note, :probe(2)), each(foreign, "below [lowest]")) == [true]
}

test "a sentence that's typed in the words of a pasted one isn't marked" {
  var session = corrected()
  _ = session.paste(note, foreign)
  _ = session.write(note, each("", "So {foreign}"))
  for end in 1..=foreign.size { expect session.write(:probe(2), foreign[..end]) == [false] }
}

test "words in common beside a citation don't make a paste this report's own" {
  var session = corrected()
  _ = session.write(summary, "It often fell below [lowest].")
  expect session.paste(note, foreign) == [true]
}

test "any part of a sentence can be moved within its report, and is marked just if it was" {
  var session = corrected()
  is_marked = each(false, true)
  if not is_marked { session.prose.reread(summary, 1, session.survey) }
  _ = session.write(note, each("Gas ", "Gas hit [highest]"))
  if each(false, true) { _ = session.write(summary, "It rained. It ") }
  part = "{each("", "at ", "peaked at ")}[highest]{each(", well", ", well under the limit.")}"
  expect session.paste(note, part, kept: "Gas ") == [is_marked]
}

test "putting a number back still clears a marked sentence that has been moved" {
  var session = corrected()
  _ = session.write(summary, "It rained. ")
  expect session.paste(note, peak) == [true]
  session.survey.record(spot(1, 2), :measured(4))
  expect session.marks(note) == [false]
}

const plain_words: List<Text> = ["noon", "3rd", "didn't", "didn’t", "GP-4A", "Coe", "decay"]

const doubtful_words: List<Text> = [
  "a.m", "U.S", "J", "É", "(e.g", "Jan", "May", "Jun", "Jul", "Sept", "mid-Dec", "Rd", "Ave", "Hwy",
  "Co", "Inc", "“Dr", "No", "approx", "at\u{a0}St",
]

const closers: List<Text> = ["", "", ")", "\"", "”", "’", "’”"]
const gaps: List<Text> = [" ", "  ", "\u{a0}", "\u{202f}", " \u{a0}"]

// Some words, up to a full stop and the gap after it.
data Clause { is_doubtful: Bool, starts_small: Bool, cites: Bool, word: u8, closer: u8, gap: u8 }
type Clauses = List<Clause> where it.size <= 6

fn Clause.text(self, number: Int, verb: Str = "seen") -> Text {
  words = if @is_doubtful { doubtful_words } else { plain_words }
  start = if @starts_small { "item" } else { "Item" }
  cited = if @cites { "[GP-1, Oct 5] " } else { "" }
  ending = "{words[@word % words.size]}.{closers[@closer % closers.size]}{gaps[@gap % gaps.size]}"
  "{start} {number} was {verb} {cited}by {ending}"
}

// The clauses' numbers, by sentence and then by side, as the owner's rule groups them.
fn grouped(clauses: [Clause]) -> List<List<List<Int>>> {
  var all = List<List<List<Int>>>()
  for number, clause in clauses {
    if number == 0 or not (clause.starts_small or clauses[number - 1].is_doubtful) { all.push([]) }
    edit sides = all[all.size - 1]
    if number == 0 or not clause.starts_small { sides.push([]) }
    sides[sides.size - 1].push(number)
  }

  all
}

fn Session.marked_text(self, place: Place) -> List<Text> {
  @prose.at(place).filter(it => it.is_marked(@survey)).map(it => it.source(@survey))
}

fn texts_of(sentences: [List<List<Int>>], texts: [Text]) -> List<Text> {
  sentences.map(sides => sides.flat_map(side => side).map(number => texts[number]).join(""))
}

test "a correction marks all the words that may be in its sentence, and no others" (
  clauses: Clauses,
) {
  var session = Session { survey: small_survey(), prose: Manuscript() }
  texts = List.filled_by(clauses.size, number => clauses[number].text(number))
  _ = session.write(note, texts.join(""))
  session.survey.record(spot(1, 1), :measured(2))
  citing = grouped(clauses).filter(sides => sides.any(side => side.any(it => clauses[it].cites)))
  expect session.marked_text(note) == texts_of(citing, texts)
}

test "carried words are marked just while any side of their sentence is as it came" (
  clauses: Clauses,
  edits: List<u8>,
) {
  var session = Session { survey: small_survey(), prose: Manuscript() }
  at_first = List.filled_by(clauses.size, number => clauses[number].text(number))
  var texts = copy at_first
  _ = session.write(note, texts.join(""))
  session.prose = session.prose.carried_over()
  for choice in edits {
    if clauses.is_empty() { break }

    // This rewords a clause, or puts it back.
    at = choice % clauses.size
    texts[at] = clauses[at].text(at, if texts[at] == at_first[at] { "lost" } else { "seen" })
    _ = session.write(note, texts.join(""))
    unread =
      grouped(clauses).filter(sides => sides.any(side => side.all(it => texts[it] == at_first[it])))
    expect session.marked_text(note) == texts_of(unread, texts)
  }
}

test "a carried side keeps its mark when it's moved, and an initial doesn't pass one on" {
  var session = corrected()
  _ = session.write(note, "Dr. Oh left at 3 p.m. No odor was noticed.")
  session.prose = session.prose.carried_over()
  if each(false, true) { _ = session.write(note, "Dr. Oh left at 3 p.m.") }
  expect session.paste(:probe(2), "No odor was noticed.") == [true]
  expect session.write(:probe(3), "Dr. Li came.") == [false]
}

test "carried sentences that come to share a doubtful stop each keep their mark" {
  var session = corrected()
  _ = session.write(note, "We left at 3 p.m.\nThe sign read “Closed.”")
  session.prose = session.prose.carried_over()
  _ = session.write(note, "We left at 3 p.m. The sign read “Closed.”")
  expect session.write(note, "We left at 4 p.m. The sign read \"Closed.\"") == [true]
  expect session.write(note, "We left at 4 p.m. The sign read \"Open.\"") == [false]
}

// The page wrote this while "a.m." ended a sentence and a curly quote didn't.
const older_prose: Str = embed "older_prose.json"

test "an older save is divided by today's rule, and loses no mark" {
  var session = Session { survey: small_survey(), prose: json.decode<Manuscript>(older_prose) }
  expect session.marked_text(summary) == ["We left at 3 p.m. No odor was noticed."]
  expect session.marks(:section(:visits)) == [true, true]
  expect session.write(:section(:visits), "The gate read “Open.” It rained.") == [false, true]

  session.survey.limits.boundary = 4
  expect session.marked_text(note)
    == ["It read [GP-1, Oct 5] at 9 a.m. Thursday, well under the limit. "]
  session.prose.reread(note, 0, session.survey)
  expect session.write(note, "It read [GP-1, Oct 5], under the [boundary limit].") == [true]
}

test "wherever a save had cut its sentences, they open as they'd be typed, with all of their marks" (
  clauses: Clauses,
  choices: [(Bool, Bool); 6],
) {
  survey = small_survey()
  texts = List.filled_by(clauses.size, number => clauses[number].text(number))
  var saved = List<Sentence>(), carried = List<Text>()
  for number, text in texts {
    (is_cut, is_carried) = choices[number]
    var sentence = parsing.parse(text, survey)[0]
    if is_carried {
      sentence.carried = sentence.outline()
      carried.push(text)
    }

    saved.push(if is_cut { sentence } else { saved.pop()?.followed_by(sentence) else sentence })
  }

  opened = redivided(saved)
  expect opened.map(it => it.pieces) == parsing.parse(texts.join(""), survey).map(it => it.pieces)
  for text in carried {
    expect opened.any(it => it.is_marked(survey) and it.source(survey).contains(text))
  }

  expect redivided(opened) == opened
}

test "a citation that was taken out last quarter is marked if it's put back" {
  var session = corrected()
  for text in ["It fell to [lowest].", "It fell."] { _ = session.write(note, text) }
  session.prose = session.prose.carried_over()
  expect session.write(note, "It sank.") == [false]
  expect session.write(note, "It sank to [lowest].") == [true]
}

test "but one that was put back last quarter doesn't keep its sentence marked" {
  var session = corrected()
  for text in ["It's [boundary limit].", "It's.", "It's [boundary limit]."] {
    _ = session.write(note, text)
  }

  session.prose = session.prose.carried_over()
  expect session.write(note, "We allow [boundary limit].") == [false]
}
