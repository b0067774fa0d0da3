// Help for someone who's in the middle of typing a passage.
import ./sentences { Sentence }

// A citation that has been begun: what's been typed since its "[", and the text on each side.
pub data Opening { before: Text, typed: Text, after: Text }

pub fn opening_at(text: Str, caret: Size) -> Opening? {
  start = text.first_bytes(caret)
  (before, some(typed)) = start.cut_last('[') else return none
  if typed.has(']') or typed.has('\n') { return none }

  // If the caret is inside an old citation, the new one replaces the rest of it too.
  var after = text[start.size..]
  if after.cut(']') is (inside, some(rest)) and not inside.has('[') and not inside.has('\n') {
    after = rest
  }

  Opening { before, typed, after }
}

expect opening_at("At [gp 4 today", 8) == Opening { before: "At ", typed: "gp 4", after: " today" }
expect opening_at("[highest] [x]", 3) == Opening { before: "", typed: "hi", after: " [x]" }
expect opening_at("[ and [x]", 1)?.after == " and [x]"
expect opening_at("[highest] is", 12) is none

// Some of a passage's text, in bytes.
pub data Span { from: Int = 0, to: Int = 0 }

// What the span covers of `text`, which begins at `start` in the passage.
pub fn Span.part_of(self, text: Str, start: Int) -> Text {
  leading = text.first_bytes(max(@to - start, 0))
  leading[leading.first_bytes(max(@from - start, 0)).size..]
}

// Where an edit put its text, given the selection that it left. Comparing `before` with `after`
// would miss what a paste has in common with the words that it replaced, and the browser's
// `reported` text is empty for some edits, such as a drop. So this covers what either shows.
pub fn inserted(before: Str, after: Str, reported: Str, selection: (Int, Int)?) -> Span {
  (start, end) = selection else (0, after.size)
  var shared = 0
  while shared < min(before.size, after.size) and before[shared] == after[shared] { shared += 1 }
  Span { from: min(min(start, end - reported.size), shared), to: end }
}

expect inserted("ab", "aab", "a", (2, 2)) == Span { from: 1, to: 2 }
expect inserted("abc", "ac", "", (1, 1)) == Span { from: 1, to: 1 }
expect inserted("xabc", "xadc", "adc", (4, 4)) == Span { from: 1, to: 4 }
expect inserted("ab", "abab", "", (0, 2)) == Span { from: 0, to: 2 }
expect inserted("ad", "abcd", "", (3, 3)) == Span { from: 1, to: 3 }

// Percentages that were typed by hand, and brackets that name nothing. Neither will follow the
// readings, though its author may think that it does.
pub fn untied(passage: [Sentence]) -> List<Text> {
  var found = List<Text>()
  for piece in passage.flat_map(sentence => sentence.pieces) {
    :words(words) = piece else continue
    for word in words.words() {
      if word.cut('%') is (number, some(_)) and number.bytes.any(byte => byte.is_digit()) {
        found.push("{number.strip_prefix("(") else number}%")
      }
    }

    for part in words.split('[').list()[1..] {
      found.push(if part.cut(']') is (name, some(_)) { "[{name}]" } else { "[" })
    }
  }

  found
}

expect untied([Sentence { pieces: [:words("Up (4.2%), in % of [hihgest] or [")] }])
  == ["4.2%", "[hihgest]", "["]
