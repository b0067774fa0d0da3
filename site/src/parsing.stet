// Turns what's typed into sentences and citations, and keeps every character of it.
import ./citations { Citation }
import ./sentences { Piece, Sentence }
import ./survey { Survey }
import ./vocabulary

const abbreviations: List<Text> = [
  "approx", "dr", "mr", "mrs", "ms", "no", "st", "vs", "e.g", "i.e", "fig", "bldg", "jan", "feb",
  "mar", "apr", "aug", "sep", "sept", "oct", "nov", "dec",
]

const spaces = ascii_set(" \t\r\n")
const closers = ascii_set(")\"'")

// Every citation in the result has just been seen. `also_known` has any that may be named though
// they've left the catalog, such as a removed probe's.
pub fn parse(text: Str, survey: Survey, also_known: [Citation] = []) -> List<Sentence> {
  var names = Map<Text, Citation>()
  for citation in also_known + vocabulary.catalog(survey) {
    names[vocabulary.name_of(citation, survey)] = citation
  }

  var sentences = List<Sentence>(), pieces = List<Piece>()
  for piece in find_citations(text, names, survey) {
    :words(words) = piece else {
      pieces.push(piece)
      continue
    }

    var rest = words[..]
    while sentence_end(rest) is some(end) {
      pieces.push(:words(rest[..end]))
      sentences.push(Sentence { pieces: replace(edit pieces, []) })
      rest = rest[end..]
    }

    if not rest.is_empty() { pieces.push(:words(rest)) }
  }

  if not pieces.is_empty() { sentences.push(Sentence { pieces }) }
  sentences
}

// Brackets that don't hold a citation's name are ordinary words.
fn find_citations(text: Str, names: Map<Text, Citation>, survey: Survey) -> List<Piece> {
  parts = text.split('[').list()
  var pieces = List<Piece>(), words = "{parts[0]}"
  for part in parts[1..] {
    if part.cut(']') is (name, some(after)) and names.get(name) is some(citation) {
      pieces.extend([:words(words), Piece.citing(citation, survey)])
      words = after
    } else {
      words += "[{part}"
    }
  }

  pieces.push(:words(words))
  pieces
}

// Where the next sentence starts, if one ends in these words.
fn sentence_end(words: Str) -> Size? {
  for at, byte in words.bytes {
    if byte == '\n' { return words.bytes.skip(at, spaces) }
    if byte is not '.' | '!' | '?' or ends_in_abbreviation(words[..at]) { continue }

    closed = words.bytes.skip(at + 1, closers)
    next = words.bytes.skip(closed, spaces)
    if next > closed and words.bytes.get(next) is not some('a'..='z') { return next }
  }

  none
}

fn ends_in_abbreviation(words: Str) -> Bool {
  last = words.cut_last(' ').1 else words
  abbreviations.has((last.strip_prefix("(") else last).lower_ascii())
}
