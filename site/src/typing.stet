// Help for someone who's in the middle of typing a passage.
import ./sentences { Sentence }

// A citation that has been begun: what's been typed since its "[", and the text on each side.
pub data Opening { before: Text, typed: Text, after: Text }

pub fn opening_at(text: Str, caret: Size) -> Opening? {
  start = text.first_bytes(caret)
  (before, some(typed)) = start.cut_last('[') else return none
  if typed.has(']') or typed.has('\n') { return none }

  // If the caret is inside an old citation, the new one replaces the rest of it too.
  var after = text[start.size..]
  if after.cut(']') is (inside, some(rest)) and not inside.has('[') and not inside.has('\n') {
    after = rest
  }

  Opening { before, typed, after }
}

expect opening_at("At [gp 4 today", 8) == Opening { before: "At ", typed: "gp 4", after: " today" }
expect opening_at("[highest] [x]", 3) == Opening { before: "", typed: "hi", after: " [x]" }
expect opening_at("[ and [x]", 1)?.after == " and [x]"
expect opening_at("[highest] is", 12) is none

// Percentages that were typed by hand, and brackets that name nothing. Neither will follow the
// readings, though its author may think that it does.
pub fn untied(passage: [Sentence]) -> List<Text> {
  var found = List<Text>()
  for piece in passage.flat_map(sentence => sentence.pieces) {
    :words(words) = piece else continue
    for word in words.words() {
      if word.cut('%') is (number, some(_)) and number.bytes.any(byte => byte.is_digit()) {
        found.push("{number.strip_prefix("(") else number}%")
      }
    }

    for part in words.split('[').list()[1..] {
      found.push(if part.cut(']') is (name, some(_)) { "[{name}]" } else { "[" })
    }
  }

  found
}

expect untied([Sentence { pieces: [:words("Up (4.2%), in % of [hihgest] or [")] }])
  == ["4.2%", "[hihgest]", "["]
