// Prose as it's saved. A fact can have hundreds of readings behind it, and many sentences may
// remember the same one, so each is written once, in a list that their citations point into.
part of manuscript

pub Manuscript is Json

// What's written in a save or a copy.
pub data Saved {
  passages: Map<Place, List<PackedSentence>> = Map(),
  cuttings: List<PackedSentence> = [],
  facts: List<Fact> = [],
}

pub data PackedSentence {
  pieces: List<PackedPiece>,
  carried: Text? = none,
  dropped: List<PackedCite> = [],
}

pub type PackedPiece = words(Text) | cite(PackedCite)

pub data PackedCite {
  citation: Citation,
  seen_at: Size? = none,
  seen: Fact? = none,  // Only an older save has the fact itself here.
  is_in_doubt: Bool = false,
  is_pasted: Bool = false,
}

pub Manuscript is StandIn {
  fn stand_in(self) -> Saved {
    var saved = Saved {}, facts = List<Fact>()
    for place, passage in @passages { saved.passages[place] = pack(passage, edit facts) }
    saved.cuttings = pack(@cuttings, edit facts)
    Saved { ..saved, facts }
  }

  fn from_stand_in(take saved: Saved) -> Manuscript? {
    cuttings = unpack(saved.cuttings, saved.facts)
    var prose = Manuscript { cuttings: cuttings.flat_map(it => redivided([it])) }
    for place, passage in saved.passages {
      prose.passages[place] = redivided(unpack(passage, saved.facts))
    }

    prose
  }
}

// Adds to `facts` any that the passage remembers and it lacks.
fn pack(passage: [Sentence], edit facts: List<Fact>) -> List<PackedSentence> {
  passage.map(sentence => PackedSentence {
    pieces: sentence.pieces.map(piece => match piece {
      :words(words) => PackedPiece.words(words)
      :cite(cite) => :cite(pack_cite(cite, edit facts))
    }),
    carried: sentence.carried,
    dropped: sentence.dropped.map(cite => pack_cite(cite, edit facts)),
  })
}

fn pack_cite(cite: Cite, edit facts: List<Fact>) -> PackedCite {
  claim result.unpack(facts) == cite

  PackedCite {
    citation: cite.citation,
    seen_at: cite.seen.map(fact => facts.find(fact) else {
      facts.push(fact)
      facts.size - 1
    }),
    is_in_doubt: cite.is_in_doubt,
    is_pasted: cite.is_pasted,
  }
}

fn unpack(passage: [PackedSentence], facts: [Fact]) -> List<Sentence> {
  passage.map(sentence => Sentence {
    pieces: sentence.pieces.map(piece => match piece {
      :words(words) => Piece.words(words)
      :cite(cite) => :cite(cite.unpack(facts))
    }),
    carried: sentence.carried,
    dropped: sentence.dropped.map(cite => cite.unpack(facts)),
  })
}

// If a copy has been edited so that a fact is missing, its sentence is marked.
fn PackedCite.unpack(self, facts: [Fact]) -> Cite {
  seen = if @seen_at is some(at) { facts.get(at) } else { @seen }
  Cite { citation: @citation, seen, is_in_doubt: @is_in_doubt, is_pasted: @is_pasted }
}

// A saved passage may have been divided by an older rule. This divides it as `parsing.parse` would,
// and each sentence has the marks of those that its words were in.
fn redivided(passage: [Sentence]) -> List<Sentence> {
  parts = passage.flat_map(was => parsing.divide(was.pieces)
    .map(it => Sentence { ..was, pieces: it.pieces }))
  var sentences = List<Sentence>()
  for part in parts {
    if sentences.last() is some(last) and parsing.divide(last.followed_by(part).pieces).size == 1 {
      sentences[sentences.size - 1] = last.followed_by(part)
    } else {
      sentences.push(part)
    }
  }

  sentences
}

test "any passage is unpacked as it was, though others share its facts" (
  passages: List<List<Sentence>>,
) {
  var facts = List<Fact>()
  packed = passages.map(passage => pack(passage, edit facts))
  expect packed.map(passage => unpack(passage, facts)) == passages
}
