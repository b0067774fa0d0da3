// A passage is parsed afresh at every key. The work here is to carry each sentence's mark across
// that, so that fixing a typo or moving a sentence doesn't clear it.
import unicode
import ./citations { Citation }
import ./keeping
import ./sentences { Cite, Piece, Sentence, carried_by }
import ./stops
import ./survey { Survey }
import ./wording

const punctuation = ascii_set(".,;:!?()")

// Gives the newly parsed `drafts` the marks of the sentences that they may have come from. Those
// were in the passage `before`, or were pasted from among the `known`.
pub fn revise(
  before: [Sentence],
  drafts: [Sentence],
  known: [Sentence],
  survey: Survey,
) -> List<Sentence> {
  claim keeping.read_alike(result, drafts)
  claim keeping.keeps_marks(before, result)

  // New words were written for the numbers as they are now, so a later change has to mark them.
  claim every at, draft in drafts {
    if keeping.is_new(draft, before, known) { keeping.honors_all(result[at], draft) }
  }

  replaced = surplus(before, drafts)
  written = surplus(drafts, before)
  change = Change {
    replaced,
    written,
    taken_out: outnumbering(replaced, written),
    put_in: outnumbering(written, replaced),
  }

  after = drafts.map(draft => change.revised(draft, before, known, survey))

  // The claim is about `after` and the code went by the drafts, which differ only in their marks.
  prove keeping.read_alike(after, drafts)
  prove every was in before {
    keeping.is_surplus(was, before, after) == change.replaced.has(was)
  } by {
    keeping.occurrences_agree(was, was, after, drafts)
  }

  prove every at, draft in drafts {
    keeping.is_surplus(after[at], after, before) == change.written.has(draft)
  } by {
    keeping.occurrences_agree(after[at], draft, after, drafts)
    keeping.occurrences_agree(after[at], draft, before, before)
  }

  prove every at, draft in drafts {
    every was in before { was.reads_like(after[at]) == was.reads_like(draft) }
  }

  prove every at, draft in drafts {
    every citation: Citation {
      after[at].has_citation(citation) == draft.has_citation(citation)
    }
  }

  // A citation that wasn't taken out is in a sentence that has inherited it.
  prove every was in change.replaced {
    every cite: Cite {
      if was.pieces.has(:cite(cite)) and keeping.is_cited(cite.citation, change.written) {
        keeping.has_heir(cite, before, after)
      }
    }
  } by {
    prove any draft in drafts {
      change.written.has(draft) and draft.has_citation(cite.citation)
    }

    if drafts.find_where(it => change.written.has(it) and it.has_citation(cite.citation))
        is some(at) {
      prove after[at].has_citation(cite.citation) and keeping.honors(after[at], cite)
    }
  }

  after
}

// What one edit did to a passage.
data Change {
  replaced: List<Sentence>,
  written: List<Sentence>,
  taken_out: List<Cite>,
  put_in: List<Cite>,
}

fn Change.revised(
  self,
  draft: Sentence,
  before: [Sentence],
  known: [Sentence],
  survey: Survey,
) -> Sentence {
  proved require every was in @replaced { before.has(was) }
  claim result.reads_like(draft)
  claim every was in before {
    if was.reads_like(draft) { keeping.takes_after(result, was) }
  }

  claim if @written.has(draft) {
    every was in @replaced { keeping.takes_after(result, was) }
  }

  claim if @written.has(draft) {
    every cite in @taken_out { result.dropped.has(cite) }
  }

  claim if @written.has(draft) and keeping.is_new(draft, before, known) {
    keeping.honors_all(result, draft)
  }

  twins = before.filter(sentence => sentence.reads_like(draft))
  if not @written.has(draft) { return inherit(draft, twins, []) }
  pasted = originals(draft, known, survey) + quoted(draft, @put_in, known)
  var origins = twins + @replaced + pasted

  // New words lean on the numbers that are showing, as well as on those that were read.
  if not origins.any(it => it.reads_like(draft)) {
    origins += [draft, never_shown(draft, origins, survey)]
  }

  inherit(draft, origins, @taken_out)
}

// The draft's citations that were only words in an origin, since they were typed before there was
// anything by that name. Each is in doubt, as the words around it were written with no number.
fn never_shown(draft: Sentence, origins: [Sentence], survey: Survey) -> Sentence {
  were_words = draft.cites().filter(cite => {
    typed = Piece.cite(cite).source(survey)
    origins.any(origin => origin.outline().contains(typed))
  })

  Sentence { pieces: were_words.map(cite => Piece.cite(Cite { ..cite, is_in_doubt: true })) }
}

// The sentences that `these` has more of than `those`. If several read alike, that's all of them,
// since there's no telling which one was edited.
pub fn surplus(these: [Sentence], those: [Sentence]) -> List<Sentence> {
  claim every sentence in result { these.has(sentence) }
  claim every sentence in these {
    result.has(sentence) == keeping.is_surplus(sentence, these, those)
  }

  these.filter(sentence => occurrences(sentence, these) > occurrences(sentence, those))
}

fn occurrences(sentence: Sentence, passage: [Sentence]) -> Int {
  passage.count(other => other.reads_like(sentence))
}

// The citations that `these` makes more often than `those`.
fn outnumbering(these: [Sentence], those: [Sentence]) -> List<Cite> {
  claim every sentence in these {
    every cite: Cite {
      if sentence.pieces.has(:cite(cite)) {
        result.has(cite) or keeping.is_cited(cite.citation, those)
      }
    }
  }

  (ours, theirs) = (cites_in(these), cites_in(those))
  prove every cite in theirs {
    any other in those { other.pieces.has(:cite(cite)) }
  }

  ours.filter(cite => times_cited(cite.citation, ours) > times_cited(cite.citation, theirs))
}

fn cites_in(passage: [Sentence]) -> List<Cite> {
  claim every cite: Cite {
    result.has(cite) == any sentence in passage { sentence.pieces.has(:cite(cite)) }
  }

  passage.flat_map(sentence => sentence.cites())
}

fn times_cited(citation: Citation, cites: [Cite]) -> Int {
  claim result >= 0 and (result > 0) == any cite in cites { cite.citation == citation }

  cites.count(cite => cite.citation == citation)
}

fn inherit(draft: Sentence, origins: [Sentence], taken_out: [Cite]) -> Sentence {
  claim result.reads_like(draft)
  claim every origin in origins { keeping.takes_after(result, origin) }
  claim every cite in taken_out { result.dropped.has(cite) }

  memories = origins.flat_map(origin => origin.memories())
  heir = Sentence {
    pieces: draft.pieces.map(piece => recall(piece, memories)),
    carried: still_carried(draft.outline(), origins),
    dropped: wording.distinct(origins.flat_map(origin => origin.dropped) + taken_out),
  }

  prove every memory in memories { keeping.honors(heir, memory) }
  prove every origin in origins { keeping.honors_all(heir, origin) }
  prove heir.outline() == draft.outline()
  heir
}

fn still_carried(outline: Str, origins: [Sentence]) -> Text? {
  claim every origin in origins {
    if origin.carried is some(words) and keeping.keeps_a_side(outline, words) { result is not none }
  }

  carried_by(origins.filter(it => it.carried is some(words) and still_says(outline, words)))
}

// Whether an outline has a whole side of the old words, or a side that's nothing but a run of them.
fn still_says(outline: Str, old_words: Str) -> Bool {
  claim if keeping.keeps_a_side(outline, old_words) { result }

  if outline.contains(old_words) { return true }
  (now, then) = (plain(outline), plain(old_words))
  stops.sides(old_words).any(side => outline.contains(side) or now.contains(plain(side)))
    or stops.sides(outline).any(side => then.contains(plain(side)))
}

// Respacing words, or curling their quotes, isn't rewording them.
fn plain(words: Str) -> Text {
  unspaced = unicode.words(words).join("")
  unspaced.replace("“", "\"").replace("”", "\"").replace("‘", "'").replace("’", "'")
}

fn recall(piece: Piece, memories: [Cite]) -> Piece {
  :cite(cite) = piece else return piece
  own = memories.filter(memory => memory.citation == cite.citation)
  first = own.first() else return piece
  :cite(Cite {
    ..first,
    is_in_doubt: own.any(memory => memory.is_in_doubt or memory.seen != first.seen),
    is_pasted: own.any(memory => memory.is_pasted),
  })
}

// The sentences that a draft may have been pasted from, or typed back into.
pub fn originals(draft: Sentence, known: [Sentence], survey: Survey) -> List<Sentence> {
  claim every sentence in result { known.has(sentence) }

  (text, outline) = (draft.source(survey), draft.outline())

  // A side such as "Dr." could be in any sentence.
  parts = stops.sides(outline).filter(side => side.has(' ')) + [outline]
  known.filter(it => is_back_as_carried(draft, parts, it) or repeats(text, it, survey))
}

// Whether one of the draft's `parts` came over in that sentence, with citations that it makes.
fn is_back_as_carried(draft: Sentence, parts: [Text], sentence: Sentence) -> Bool {
  carried = sentence.carried else return false
  came = stops.sides(carried) + [carried]
  in_common = draft.cites().count(cite => sentence.has_citation(cite.citation))
  parts.any(part => came.has(part) and part.split_text("[]").list().size - 1 <= in_common)
}

// A whole sentence may have been pasted hard against another, but a fragment has to match exactly.
fn repeats(text: Str, sentence: Sentence, survey: Survey) -> Bool {
  source = sentence.source(survey)
  original = unicode.trim(source)
  unicode.trim(text) == original or (text.contains(original) and is_whole(sentence.outline()))
}

fn is_whole(outline: Str) -> Bool {
  outline.ends_with(".") and outline.bytes.any(byte => byte is not '[' | ']' | ' ' | '.')
}

// The sentences that a part of the draft may have been pasted from, going by the words beside a
// citation that has just been put in.
fn quoted(draft: Sentence, put_in: [Cite], known: [Sentence]) -> List<Sentence> {
  claim every sentence in result { known.has(sentence) }

  wanted = phrases(draft).filter(phrase => times_cited(phrase.citation, put_in) > 0)
  if wanted.is_empty() or occurrences(draft, known) > 0 { return [] }
  known.filter(sentence => phrases(sentence).any(phrase => wanted.has(phrase)))
}

// A citation, and the two words on one side of it.
data Phrase { citation: Citation, words: List<Text> }

fn phrases(sentence: Sentence) -> List<Phrase> {
  var found = List<Phrase>()
  for at, piece in sentence.pieces {
    :cite(Cite { citation, .. }) = piece else continue
    found.push(Phrase { citation, words: words_at(at - 1, sentence).last_items(2) })
    found.push(Phrase { citation, words: words_at(at + 1, sentence).first_items(2) })
  }

  found.filter(phrase => phrase.words.size == 2)
}

fn words_at(at: Int, sentence: Sentence) -> List<Text> {
  some(:words(text)) = sentence.pieces.get(at) else return []
  words = text.words().list().map(word => "{word.trim_chars(punctuation)}")
  words.filter(word => not word.is_empty())
}
