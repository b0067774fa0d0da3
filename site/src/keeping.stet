// What it means for an edit to keep a passage's marks. Only proofs use this.
import ./citations { Citation }
import ./sentences { Cite, Sentence }
import ./stops
import ./survey { Survey }

// This is about one edit, and leaves what the next one needs. It says nothing of a sentence that's
// cut out whole, or pasted in.
pub spec fn keeps_marks(before: [Sentence], after: [Sentence]) -> Bool {
  every was in before {
    every now in after {
      is_rewritten = is_surplus(was, before, after) and is_surplus(now, after, before)
      (if was.reads_like(now) or is_rewritten { takes_after(now, was) })
        and (if is_rewritten { accounts_for(now, was, before, after) })
    }
  }
}

// Whether `these` has more sentences in these words than `those` has.
pub spec fn is_surplus(sentence: Sentence, these: [Sentence], those: [Sentence]) -> Bool {
  occurrences(sentence, these) > occurrences(sentence, those)
}

pub spec fn occurrences(sentence: Sentence, passage: [Sentence]) -> Int {
  passage.count(other => other.reads_like(sentence))
}

pub spec fn is_new(sentence: Sentence, before: [Sentence], known: [Sentence]) -> Bool {
  not before.any(it => it.reads_like(sentence)) and not known.any(it => it.reads_like(sentence))
}

// `now` is no fresher than `was` in anything that it cites, and remembers all that `was` dropped.
pub spec fn takes_after(now: Sentence, was: Sentence) -> Bool {
  honors_all(now, was)
    and (every cite in was.dropped { now.dropped.has(cite) })
    and (if was.carried is some(words) and keeps_a_side(now.outline(), words) {
      now.carried is not none
    })
}

// It has all of the old words, or all that were on one side of a doubtful stop.
pub spec fn keeps_a_side(outline: Str, old_words: Str) -> Bool {
  opaque

  outline.contains(old_words) or any side in stops.sides(old_words) { outline.contains(side) }
}

// Each citation in `was` is no fresher in a sentence that the edit wrote, or `now` remembers it.
pub spec fn accounts_for(
  now: Sentence,
  was: Sentence,
  before: [Sentence],
  after: [Sentence],
) -> Bool {
  every cite: Cite {
    if was.pieces.has(:cite(cite)) { now.dropped.has(cite) or has_heir(cite, before, after) }
  }
}

pub spec fn has_heir(cite: Cite, before: [Sentence], after: [Sentence]) -> Bool {
  any heir in after {
    is_surplus(heir, after, before) and heir.has_citation(cite.citation) and honors(heir, cite)
  }
}

pub spec fn is_cited(citation: Citation, passage: [Sentence]) -> Bool {
  any sentence in passage { sentence.has_citation(citation) }
}

pub spec fn honors_all(now: Sentence, was: Sentence) -> Bool {
  every memory: Cite {
    if was.remembers(memory) { honors(now, memory) }
  }
}

// Wherever the sentence makes this citation, it's marked in any survey in which `memory` is.
pub spec fn honors(sentence: Sentence, memory: Cite) -> Bool {
  every piece in sentence.pieces {
    if piece is :cite(cite) and cite.citation == memory.citation {
      cite == memory or cite.is_in_doubt or cite.is_pasted
    }
  }
}

// The harm to rule out is a changed number that's printed without a mark, whether it changed before
// the edit or after it.
pub proof fn an_edit_hides_no_change(now: Sentence, was: Sentence, cite: Cite, survey: Survey) {
  require takes_after(now, was) and was.remembers(cite) and now.has_citation(cite.citation)
  claim if cite.seen != cite.citation.fact(survey) { now.is_marked(survey) }
  claim if cite.is_pasted { now.is_marked(survey) }
}

pub spec fn only_adds_marks(before: [Sentence], after: [Sentence]) -> Bool {
  read_alike(after, before) and every at, now in after { is_no_fresher(now, before[at]) }
}

pub spec fn is_no_fresher(now: Sentence, was: Sentence) -> Bool {
  now.carried == was.carried
    and now.dropped == was.dropped
    and now.outline() == was.outline()
    and every memory: Cite {
      if honors(was, memory) { honors(now, memory) }
    }
}

pub spec fn read_alike(these: [Sentence], those: [Sentence]) -> Bool {
  these.size == those.size and every at, sentence in these { sentence.reads_like(those[at]) }
}

pub proof fn occurrences_agree(
  one: Sentence,
  other: Sentence,
  these: [Sentence],
  those: [Sentence],
) {
  require one.reads_like(other) and read_alike(these, those)
  claim occurrences(one, these) == occurrences(other, those)

  if these.size > 0 {
    last = these.size - 1
    occurrences_agree(one, other, these[..last], those[..last])
    prove these[last].reads_like(one) == those[last].reads_like(other)
  }
}

pub proof fn adding_marks_keeps_them(before: [Sentence], revised: [Sentence], after: [Sentence]) {
  require keeps_marks(before, revised) and only_adds_marks(revised, after)
  claim keeps_marks(before, after)

  prove every was in before {
    is_surplus(was, before, after) == is_surplus(was, before, revised)
  } by {
    occurrences_agree(was, was, after, revised)
  }

  prove every at, now in after {
    is_surplus(now, after, before) == is_surplus(revised[at], revised, before)
  } by {
    occurrences_agree(now, revised[at], after, revised)
    occurrences_agree(now, revised[at], before, before)
  }

  prove every at, now in after {
    every was in before { was.reads_like(now) == was.reads_like(revised[at]) }
  }

  prove every at, now in after {
    every citation: Citation {
      now.has_citation(citation) == revised[at].has_citation(citation)
    }
  }

  prove every cite: Cite {
    if has_heir(cite, before, revised) { has_heir(cite, before, after) }
  }
}
