// A sentence remembers what each of its citations said when it was last read. Its mark isn't
// stored, but found by comparing that with the survey, so no way of changing a number can skip it.
import unicode
import ./citations { Citation, Fact }
import ./spots { Spot }
import ./survey { Survey }
import ./vocabulary
import ./wording

// It's in doubt if some of the words around it weren't written for what was `seen`. Then no number
// makes them all true, so it has to be reread. So does one that was pasted in with words from
// outside the report.
pub data Cite {
  citation: Citation,
  seen: Fact?,
  is_in_doubt: Bool = false,
  is_pasted: Bool = false,
}

pub type Piece = words(Text) | cite(Cite)

// The pieces include any spaces and line breaks that follow the sentence. If it was written for an
// earlier quarter and hasn't been reread for this one, `carried` is the outline that it came with,
// or a line for each if several were joined.
// `dropped` has the citations that were taken out of it, perhaps just by a lost bracket. They don't
// mark it, but one that's put back is as stale as if it had stayed.
pub data Sentence { pieces: List<Piece>, carried: Text? = none, dropped: List<Cite> = [] }

pub fn Cite.is_stale(self, survey: Survey) -> Bool {
  @is_in_doubt or @seen is none or @seen != @citation.fact(survey)
}

pub fn Sentence.is_marked(self, survey: Survey) -> Bool {
  @carried is not none
    or @is_pasted()
    or @pieces.any(piece => piece is :cite(cite) and cite.is_stale(survey))
}

pub fn Sentence.is_pasted(self) -> Bool {
  @pieces.any(piece => piece is :cite(cite) and cite.is_pasted)
}

// The sentence as it would be if it had been typed, and not pasted in.
pub fn Sentence.as_typed(self) -> Sentence {
  Sentence { ..self, pieces: @pieces.map(piece => piece.as_typed()) }
}

fn Piece.as_typed(self) -> Piece {
  if self is :cite(cite) { :cite(Cite { ..cite, is_pasted: false }) } else { self }
}

// Whether it cites something that the survey doesn't have, which no rereading can make true.
pub fn Sentence.has_gap(self, survey: Survey) -> Bool {
  @pieces.any(piece => piece is :cite(cite) and cite.citation.fact(survey) is none)
}

// The sentence once its author has said that it's still true.
pub fn Sentence.reread(self, survey: Survey) -> Sentence {
  claim result.is_marked(survey) == @has_gap(survey)
  claim result.reads_like(self)

  // She hasn't vouched for a number that wasn't printed.
  claim every cite in @dropped { @has_citation(cite.citation) or result.dropped.has(cite) }

  Sentence {
    pieces: @pieces.map(piece => piece.reread(survey)),
    dropped: @dropped.map(cite => if @has_citation(cite.citation) {
      cite.reread(survey)
    } else {
      cite
    }),
  }
}

fn Piece.reread(self, survey: Survey) -> Piece {
  match self {
    :words(_) => self
    :cite(cite) => :cite(cite.reread(survey))
  }
}

fn Cite.reread(self, survey: Survey) -> Cite {
  Cite { ..self, seen: @citation.fact(survey), is_in_doubt: false, is_pasted: false }
}

pub fn Piece.citing(citation: Citation, survey: Survey) -> Piece {
  :cite(Cite { citation, seen: citation.fact(survey) })
}

pub fn Sentence.cites(self) -> List<Cite> {
  claim every cite: Cite { result.has(cite) == @pieces.has(:cite(cite)) }

  @pieces.filter_map(piece => if piece is :cite(cite) { some(cite) } else { none })
}

pub fn Sentence.has_citation(self, citation: Citation) -> Bool {
  @pieces.any(piece => piece is :cite(cite) and cite.citation == citation)
}

pub spec fn Sentence.remembers(self, cite: Cite) -> Bool {
  @pieces.has(:cite(cite)) or @dropped.has(cite)
}

pub fn Sentence.memories(self) -> List<Cite> {
  claim every cite: Cite { result.has(cite) == @remembers(cite) }

  @cites() + @dropped
}

// The two as one sentence, with the marks of both.
pub fn Sentence.followed_by(self, next: Sentence) -> Sentence {
  pieces = if @pieces is [.., :words(end)] and next.pieces is [:words(start), ..] {
    @pieces[..@pieces.size - 1] + [Piece.words(end + start)] + next.pieces[1..]
  } else {
    @pieces + next.pieces
  }

  Sentence {
    pieces,
    carried: carried_by([self, next]),
    dropped: wording.distinct(@dropped + next.dropped),
  }
}

pub fn carried_by(sentences: [Sentence]) -> Text? {
  claim (result is none) == sentences.all(sentence => sentence.carried is none)

  outlines = sentences.filter_map(sentence => sentence.carried)
  if outlines.is_empty() { return none }
  wording.distinct(outlines.join("\n").lines()).join("\n")
}

// Whether the two have the same words and citations, whatever their marks.
pub fn Sentence.reads_like(self, other: Sentence) -> Bool {
  @pieces.size == other.pieces.size
    and every at, piece in @pieces { piece.reads_like(other.pieces[at]) }
}

fn Piece.reads_like(self, other: Piece) -> Bool {
  match self {
    :words(ours) => other is :words(theirs) and ours.trim() == theirs.trim()
    :cite(ours) => other is :cite(theirs) and ours.citation == theirs.citation
  }
}

// The piece as it's typed in the editor.
pub fn Piece.source(self, survey: Survey) -> Text {
  match self {
    :words(words) => words
    :cite(cite) => "[{vocabulary.name_of(cite.citation, survey)}]"
  }
}

pub fn Sentence.source(self, survey: Survey) -> Text {
  @pieces.map(piece => piece.source(survey)).join("")
}

// The words alone, which stay the same when a citation's name changes.
pub fn Sentence.outline(self) -> Text {
  unicode.trim(@pieces.map(piece => if piece is :words(words) { words } else { "[]" }).join(""))
}

// The piece as the report prints it, which is always from the survey and never from what was seen.
pub fn Sentence.printed_piece(self, index: Size, survey: Survey) -> Text {
  claim match @pieces[index] {
    :words(words) => result == words
    :cite(cite) => if cite.citation.fact(survey) is some(fact) {
      result == fact.text or (index == 0 and result == wording.capitalized(fact.text))
    }
  }

  piece = @pieces[index]
  :cite(cite) = piece else return piece.source(survey)
  fact = cite.citation.fact(survey) else return piece.source(survey)
  is_name = cite.citation is :figure(:where_highest, _)
  if index == 0 and not is_name { wording.capitalized(fact.text) } else { fact.text }
}

// The positions of each paragraph's sentences. Any line break starts a new paragraph.
pub fn paragraphs(passage: [Sentence]) -> List<List<Size>> {
  // Each sentence that isn't blank is printed once, and in order.
  claim result.flat_map(paragraph => paragraph).map(index => Int(index))
    == range_list(0, passage.size).filter(index => not passage[index].outline().is_empty())

  var all = List<List<Size>>(), current = List<Size>()
  for index, sentence in passage {
    invariant (all.flat_map(paragraph => paragraph) + current).map(it => Int(it))
      == range_list(0, index).filter(it => not passage[it].outline().is_empty())

    if not sentence.outline().is_empty() { current.push(index) }
    if sentence.pieces.last() is some(:words(words)) and words.has('\n') {
      all.push(replace(edit current, []))
    }
  }

  all.push(current)
  proof filter_flat_map(all, paragraph => not paragraph.is_empty(), paragraph => paragraph)
  all.filter(paragraph => not paragraph.is_empty())
}
