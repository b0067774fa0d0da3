// All of the prose, and the sentences that have been cut from it.
import json { Json }
import ./citations { Citation, Fact }
import ./keeping
import ./parsing
import ./provenance
import ./revision
import ./sentences { Cite, Piece, Sentence }
import ./spots { Spot }
import ./survey { Survey }
import ./typing { Span }
import ./wording

part packing

pub table Section | title: Str {
  summary         | "Summary"
  visits          | "Site visits"
  probes          | "Probes"
  follow_up       | "Follow-up"
}

// Where a passage goes: at the head of a section, under a probe, or after a high reading.
pub type Place = section(Section) | probe(Int) | action(Spot)

// A name for the place, to use in an element's id.
pub fn Place.key(self) -> Text {
  match self {
    :section(section) => section.name
    :probe(id) => "probe-{id}"
    :action(spot) if spot.kind() is :carried(date) => "action-{spot.probe}-{date}"
    :action(spot) => "action-{spot.probe}-{spot.visit}"
  }
}

pub fn Place.probe_id(self) -> Int? {
  match self {
    :section(_) => none
    :probe(id) => id
    :action(spot) => spot.probe
  }
}

pub type Manuscript {
  passages: Map<Place, List<Sentence>> = Map(),
  // Sentences that have been cut, in case they're pasted back.
  cuttings: List<Sentence> = [],
}

pub fn Manuscript.new() -> Manuscript { Manuscript {} }

pub fn Manuscript.at(self, place: Place) -> List<Sentence> { @passages.get(place) else [] }

pub fn Manuscript.is_written(self, place: Place) -> Bool {
  @at(place).any(sentence => not sentence.outline().is_blank())
}

pub fn Manuscript.source(self, place: Place, survey: Survey) -> Text {
  @at(place).map(sentence => sentence.source(survey)).join("")
}

// `inserted` is the part of the text that may have been pasted.
pub fn Manuscript.rewrite(
  edit self,
  place: Place,
  text: Str,
  survey: Survey,
  inserted: Span = Span {},
) {
  claim keeping.keeps_marks((old self).at(place), @at(place))
  claim every other: Place { other == place or @at(other) == (old self).at(other) }

  before = @at(place)
  drafts = parsing.parse(text, survey, @citations())
  known = @all_sentences()

  // Typing a sentence that's like a pasted one isn't pasting it.
  revised = revision.revise(before, drafts, known.map(sentence => sentence.as_typed()), survey)
  after = provenance.mark_pasted(revised, inserted, known, survey)
  proof keeping.adding_marks_keeps_them(before, revised, after)

  written = revision.surplus(after, before)
  pasted_back = written.flat_map(sentence => revision.originals(sentence, @cuttings, survey))
  @cuttings.retain(cutting => not (pasted_back.has(cutting) and lives_on_in(cutting, written)))
  @cuttings.extend(revision.surplus(before, after).filter(it => not lives_on_in(it, written)))
  @passages[place] = after
}

pub fn Manuscript.reread(edit self, place: Place, index: Size, survey: Survey) {
  claim every other: Place { other == place or @at(other) == (old self).at(other) }
  claim every at, sentence in (old self).at(place) {
    @at(place).get(at) == if at == index { sentence.reread(survey) } else { sentence }
  }

  if edit @passages.get(place) is some(passage) and index < passage.size {
    passage[index] = passage[index].reread(survey)
  }
}

pub fn Manuscript.retain(edit self, is_kept: fn(Place) -> Bool) {
  @passages.retain((place, _) => is_kept(place))
}

// The prose for the next quarter, with every sentence marked. Actions stay with their own quarter.
pub fn Manuscript.carried_over(self) -> Manuscript {
  claim every place: Place {
    every sentence in result.at(place) { sentence.carried == sentence.outline() }
  }

  claim every spot: Spot { result.at(:action(spot)).is_empty() }
  claim every place: Place {
    place is :action(_)
      or result.at(place).map(it => it.pieces)
        == @at(place).filter(it => not it.outline().is_empty()).map(it => it.pieces)
  }

  cited = @passages.values().flat_map(passage => passage.flat_map(sentence => sentence.cites()))
  var next = Manuscript()
  for place, passage in @passages {
    if place is :action(_) { continue }
    written = passage.filter(sentence => not sentence.outline().is_empty())
    next.passages[place] = written.map(sentence => Sentence {
      ..sentence,
      carried: sentence.outline(),
      dropped: still_dropped(sentence, cited),
    })
  }

  next
}

// What a dropped citation said is forgotten, unless the prose still says it, or each quarter would
// keep the readings of all the earlier ones. If it's put back, it's then marked whatever it says.
fn still_dropped(sentence: Sentence, cited: [Cite]) -> List<Cite> {
  claim every cite in sentence.dropped {
    result.has(cite) or result.has(Cite { ..cite, seen: none })
  }

  wording.distinct(sentence.dropped.map(cite => if cited.has(cite) {
    cite
  } else {
    Cite { ..cite, seen: none }
  }))
}

fn Manuscript.all_sentences(self) -> List<Sentence> {
  @passages.values().flat_map(passage => passage) + @cuttings
}

fn Manuscript.citations(self) -> List<Citation> {
  @all_sentences().flat_map(sentence => sentence.memories().map(cite => cite.citation))
}

fn lives_on_in(sentence: Sentence, successors: [Sentence]) -> Bool {
  kept = successors.flat_map(successor => successor.cites().map(cite => cite.citation))
  sentence.cites().all(cite => kept.has(cite.citation))
    and (sentence.dropped.is_empty() or not successors.is_empty())
    and (sentence.carried is none or successors.any(it => it.carried == sentence.carried))
}
