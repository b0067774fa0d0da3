// Words that are pasted in with a citation were written for another report's numbers, unless they
// can be found in this one.
import unicode
import ./citations { Citation }
import ./keeping
import ./sentences { Cite, Piece, Sentence }
import ./survey { Survey }
import ./typing { Span }

// Marks what an edit has pasted into a passage. `inserted` is the part of the passage's text that
// the edit put in, and `known` has the sentences that the report had before it.
pub fn mark_pasted(
  passage: [Sentence],
  inserted: Span,
  known: [Sentence],
  survey: Survey,
) -> List<Sentence> {
  claim keeping.only_adds_marks(passage, result)

  var marked = List<Sentence>(), start = 0
  for sentence in passage {
    marked.push(Arrival(sentence, start, inserted, survey).mark(sentence, known, survey))
    start += sentence.source(survey).size
  }

  marked
}

// What one edit brought to one sentence. A single key can't bring both a citation and words.
data Arrival { text: Text = "", citations: List<Citation> = [], has_words: Bool = false }

fn Arrival.new(sentence: Sentence, start: Int, inserted: Span, survey: Survey) -> Arrival {
  var arrival = Arrival {}, at = start
  for piece in sentence.pieces {
    source = piece.source(survey)
    part = inserted.part_of(source, at)
    arrival.text += part
    match piece {
      :words(_) => if part.chars.any(unicode.is_word_char) { arrival.has_words = true }
      :cite(cite) => if not part.is_empty() { arrival.citations.push(cite.citation) }
    }

    at += source.size
  }

  arrival
}

fn Arrival.mark(self, sentence: Sentence, known: [Sentence], survey: Survey) -> Sentence {
  claim result.reads_like(sentence) and keeping.is_no_fresher(result, sentence)
  claim if not @has_words or @citations.is_empty() { result == sentence }

  // The harm to rule out is another report's words passing with this one's numbers, whatever those
  // are or become.
  spec is_foreign = every source in known { not source.source(survey).contains(@text.trim()) }
  claim every citation in @citations {
    if @has_words and is_foreign and sentence.has_citation(citation) {
      every later: Survey { result.is_marked(later) }
    }
  }

  if not @has_words or @citations.is_empty() { return sentence }
  sources = known.filter(source => source.source(survey).contains(@text.trim()))
  Sentence { ..sentence, pieces: sentence.pieces.map(piece => @mark_piece(piece, sources)) }
}

fn Arrival.mark_piece(self, piece: Piece, sources: [Sentence]) -> Piece {
  :cite(cite) = piece else return piece
  if not @citations.has(cite.citation) or sources.any(it => vouches_for(it, cite)) { return piece }
  :cite(Cite { ..cite, is_pasted: true })
}

// A source is no use if it was itself pasted in, or if the paste has come without its mark.
fn vouches_for(source: Sentence, arrived: Cite) -> Bool {
  source.cites().any(cite => {
    cite.citation == arrived.citation
      and not cite.is_pasted
      and (cite == arrived or arrived.is_in_doubt)
  })
}
