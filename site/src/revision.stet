// A passage is parsed afresh at every key. The work here is to carry each sentence's mark across
// that, so that fixing a typo or moving a sentence doesn't clear it.
import ./citations { Citation }
import ./sentences { Cite, Piece, Sentence }
import ./survey { Survey }
import ./wording

const punctuation = ascii_set(".,;:!?()")

// Gives the newly parsed `drafts` the marks of the sentences that they may have come from. Those
// were in the passage `before`, or were pasted from among the `known`.
pub fn revise(
  before: [Sentence],
  drafts: [Sentence],
  known: [Sentence],
  survey: Survey,
) -> List<Sentence> {
  replaced = surplus(before, drafts)
  written = surplus(drafts, before)
  taken_out = outnumbering(replaced, written)
  put_in = outnumbering(written, replaced)
  drafts.map(draft => {
    twins = before.filter(sentence => sentence.reads_like(draft))
    if not written.has(draft) { return inherit(draft, twins, []) }
    pasted = originals(draft, known, survey) + quoted(draft, put_in, known)
    inherit(draft, twins + copy replaced + pasted, taken_out)
  })
}

// The sentences that `these` has more of than `those`. If several read alike, that's all of them,
// since there's no telling which one was edited.
pub fn surplus(these: [Sentence], those: [Sentence]) -> List<Sentence> {
  these.filter(sentence => copies(sentence, these) > copies(sentence, those))
}

fn copies(sentence: Sentence, passage: [Sentence]) -> Int {
  passage.count(other => other.reads_like(sentence))
}

// The citations that `these` makes more often than `those`.
fn outnumbering(these: [Sentence], those: [Sentence]) -> List<Cite> {
  ours = these.flat_map(sentence => sentence.cites())
  theirs = those.flat_map(sentence => sentence.cites())
  ours.filter(cite => times_cited(cite.citation, ours) > times_cited(cite.citation, theirs))
}

fn times_cited(citation: Citation, cites: [Cite]) -> Int {
  cites.count(cite => cite.citation == citation)
}

fn inherit(draft: Sentence, origins: [Sentence], taken_out: [Cite]) -> Sentence {
  memories = origins.flat_map(origin => origin.memories())
  outline = draft.outline()
  Sentence {
    pieces: draft.pieces.map(piece => recall(piece, memories)),
    carried: origins.filter_map(origin => origin.carried).first_where(it => outline.contains(it)),
    dropped: wording.distinct(origins.flat_map(origin => origin.dropped) + taken_out),
  }
}

// If the memories of a citation disagree, no number makes them all true, so it has to be reread.
fn recall(piece: Piece, memories: [Cite]) -> Piece {
  :cite(cite) = piece else return piece
  first = memories.first_where(memory => memory.citation == cite.citation) else return piece
  is_agreed = memories.all(memory => memory.citation != cite.citation or memory == first)
  :cite(if is_agreed { first } else { Cite { ..cite, seen: none } })
}

// The sentences that a draft may have been pasted from, or typed back into.
pub fn originals(draft: Sentence, known: [Sentence], survey: Survey) -> List<Sentence> {
  (text, outline) = (draft.source(survey), draft.outline())
  known.filter(sentence => {
    is_back_as_carried =
      sentence.carried == outline and draft.cites().all(it => sentence.has_citation(it.citation))
    is_back_as_carried or repeats(text, sentence.source(survey))
  })
}

// A whole sentence may have been pasted hard against another, but a fragment has to match exactly.
fn repeats(text: Str, source: Str) -> Bool {
  original = source.trim()
  is_whole = original.size > 1 and original.ends_with(".")
  text.trim() == original or (is_whole and text.contains(original))
}

// The sentences that a part of the draft may have been pasted from, going by the words beside a
// citation that has just been put in.
fn quoted(draft: Sentence, put_in: [Cite], known: [Sentence]) -> List<Sentence> {
  wanted = phrases(draft).filter(phrase => times_cited(phrase.citation, put_in) > 0)
  if wanted.is_empty() or copies(draft, known) > 0 { return [] }
  known.filter(sentence => phrases(sentence).any(phrase => wanted.has(phrase)))
}

// A citation, and the two words on one side of it.
data Phrase { citation: Citation, words: List<Text> }

fn phrases(sentence: Sentence) -> List<Phrase> {
  var found = List<Phrase>()
  for at, piece in sentence.pieces {
    :cite(Cite { citation, .. }) = piece else continue
    found.push(Phrase { citation, words: words_at(at - 1, sentence).last_items(2) })
    found.push(Phrase { citation, words: words_at(at + 1, sentence).first_items(2) })
  }

  found.filter(phrase => phrase.words.size == 2)
}

fn words_at(at: Int, sentence: Sentence) -> List<Text> {
  some(:words(text)) = sentence.pieces.get(at) else return []
  words = text.words().list().map(word => "{word.trim_chars(punctuation)}")
  words.filter(word => not word.is_empty())
}
