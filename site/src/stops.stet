// Where a sentence ends. A full stop after an abbreviation is doubtful: the words on each side of
// it may be one sentence or two. So they're marked as one, and have to be reworded as two.
import unicode

const abbreviations: List<Text> = [
  "jan", "feb", "mar", "apr", "may", "jun", "jul", "aug", "sep", "sept", "oct", "nov", "dec", "rd",
  "ave", "hwy", "co", "inc", "approx", "dr", "mr", "mrs", "ms", "no", "st", "vs", "fig", "bldg",
]

// Where the next sentence starts, if one surely ends in these words.
pub fn sentence_end(words: Str) -> Size? { first_end(words, takes_doubtful: false) }

// The words, cut wherever a sentence may end.
pub fn sides(words: Str) -> List<Text> {
  var found = List<Text>(), rest = unicode.trim(words)
  while not rest.is_empty() {
    end = first_end(rest, takes_doubtful: true) else rest.size
    found.push(unicode.trim(rest[..end]))
    rest = rest[end..]
  }

  found
}

fn first_end(words: Str, takes_doubtful: Bool = false) -> Size? {
  for at, byte in words.bytes {
    if byte == '\n' { return words.size - cut_gap(words[at..]).1.size }
    if byte is not '.' | '!' | '?' { continue }
    if byte == '.' and not takes_doubtful and ends_in_abbreviation(words[..at]) { continue }

    (_, closed) =
      unicode.split_prefix_where(words[at + 1..], char => char is ')' | '"' | '\'' | '”' | '’')
    (gap, next) = cut_gap(closed)
    if not gap.is_empty() and not starts_small(next) { return words.size - next.size }
  }

  none
}

fn cut_gap(words: Str) -> (Str, Str) { unicode.split_prefix_where(words, char => char.is_space()) }

fn starts_small(words: Str) -> Bool {
  not unicode.split_prefix_where(words, unicode.is_lower).0.is_empty()
}

// The last word of "a.m" is a single letter, and that of "didn't" isn't.
fn ends_in_abbreviation(words: Str) -> Bool {
  (_, last) =
    unicode.split_suffix_where(words, char => unicode.is_word_char(char) or is_apostrophe(char))
  word = unicode.trim_where(last, is_apostrophe)
  abbreviations.has(word.lower_ascii())
    or (word.char_count() == 1 and word.chars.all(unicode.is_letter))
}

fn is_apostrophe(char: Char) -> Bool { char is '\'' | '’' }

expect sides("We left at 3 p.m. No odor was seen by 4 p.m. that day.\nDr. Oh came. ")
  == ["We left at 3 p.m.", "No odor was seen by 4 p.m. that day.", "Dr.", "Oh came."]

expect sentence_end("Was it Plan A? Yes.") == 15
expect sentence_end("At 3 p.m.\nWe left.") == 10
