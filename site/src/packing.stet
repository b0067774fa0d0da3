// Sentences as they're saved. A fact can have hundreds of readings behind it, and many sentences
// may remember the same one, so each is written once, in a list that their citations point into.
import ./citations { Citation, Fact }
import ./sentences { Cite, Piece, Sentence }

pub data PackedSentence {
  pieces: List<PackedPiece>,
  carried: Text? = none,
  dropped: List<PackedCite> = [],
}

pub type PackedPiece = words(Text) | cite(PackedCite)

pub data PackedCite {
  citation: Citation,
  seen_at: Size? = none,
  seen: Fact? = none,  // Only an older save has the fact itself here.
  is_in_doubt: Bool = false,
  is_pasted: Bool = false,
}

// Adds to `facts` any that the passage remembers and it lacks.
pub fn pack(passage: [Sentence], edit facts: List<Fact>) -> List<PackedSentence> {
  passage.map(sentence => PackedSentence {
    pieces: sentence.pieces.map(piece => match piece {
      :words(words) => PackedPiece.words(words)
      :cite(cite) => :cite(pack_cite(cite, edit facts))
    }),
    carried: sentence.carried,
    dropped: sentence.dropped.map(cite => pack_cite(cite, edit facts)),
  })
}

fn pack_cite(cite: Cite, edit facts: List<Fact>) -> PackedCite {
  claim result.unpack(facts) == cite

  PackedCite {
    citation: cite.citation,
    seen_at: cite.seen.map(fact => facts.find(fact) else {
      facts.push(fact)
      facts.size - 1
    }),
    is_in_doubt: cite.is_in_doubt,
    is_pasted: cite.is_pasted,
  }
}

pub fn unpack(passage: [PackedSentence], facts: [Fact]) -> List<Sentence> {
  passage.map(sentence => Sentence {
    pieces: sentence.pieces.map(piece => match piece {
      :words(words) => Piece.words(words)
      :cite(cite) => :cite(cite.unpack(facts))
    }),
    carried: sentence.carried,
    dropped: sentence.dropped.map(cite => cite.unpack(facts)),
  })
}

// If a copy has been edited so that a fact is missing, its sentence is marked.
fn PackedCite.unpack(self, facts: [Fact]) -> Cite {
  seen = if @seen_at is some(at) { facts.get(at) } else { @seen }
  Cite { citation: @citation, seen, is_in_doubt: @is_in_doubt, is_pasted: @is_pasted }
}

test "any passage is unpacked as it was, though others share its facts" (
  passages: List<List<Sentence>>,
) {
  var facts = List<Fact>()
  packed = passages.map(passage => pack(passage, edit facts))
  expect packed.map(passage => unpack(passage, facts)) == passages
}
