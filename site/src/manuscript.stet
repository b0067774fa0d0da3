// All of the prose. A passage is parsed afresh at every key, and the work here is to carry each
// sentence's mark across that, so that fixing a typo or moving a sentence doesn't clear it.
import json { Json }
import ./citations { Citation }
import ./parsing
import ./sentences { Cite, Sentence }
import ./survey { Spot, Survey }

pub table Section | title: Str {
  summary         | "Summary"
  visits          | "Site visits"
  probes          | "Probes"
  follow_up       | "Follow-up"
}

// Where a passage goes: at the head of a section, under a probe, or after a high reading.
pub type Place = section(Section) | probe(Int) | action(Spot)

// A name for the place, to use in an element's id.
pub fn Place.key(self) -> Text {
  match self {
    :section(section) => section.name
    :probe(id) => "probe-{id}"
    :action(spot) => "action-{spot.probe}-{spot.visit}"
  }
}

pub fn Place.probe_id(self) -> Int? {
  match self {
    :section(_) => none
    :probe(id) => id
    :action(spot) => spot.probe
  }
}

pub type Manuscript {
  passages: Map<Place, List<Sentence>> = Map(),
  // Sentences that have been cut, in case they're pasted back.
  cuttings: List<Sentence> = [],
}

pub Manuscript is Json

pub fn Manuscript.new() -> Manuscript { Manuscript {} }

pub fn Manuscript.at(self, place: Place) -> List<Sentence> { @passages.get(place) else [] }

pub fn Manuscript.is_written(self, place: Place) -> Bool {
  @at(place).any(sentence => not sentence.outline().is_empty())
}

pub fn Manuscript.source(self, place: Place, survey: Survey) -> Text {
  @at(place).map(sentence => sentence.source(survey)).join("")
}

pub fn Manuscript.rewrite(edit self, place: Place, text: Str, survey: Survey) {
  var drafts = parsing.parse(text, survey, @citations())
  var replaced = @at(place), changed = List<Size>()
  for at in 0..drafts.size {
    source = drafts[at].source(survey)
    match replaced.find_where(other => other.source(survey).trim() == source.trim()) {
      some(twin) => inherit(edit drafts[at], [replaced.remove(twin)], survey)
      none => changed.push(at)
    }
  }

  for at in changed {
    var origins = @take_originals(drafts[at].source(survey), survey)
    origins.extend(replaced)
    inherit(edit drafts[at], origins, survey)
  }

  successors = changed.map(at => drafts[at])
  @cuttings.extend(replaced.filter(sentence => not lives_on_in(sentence, successors)))
  @passages[place] = drafts
}

pub fn Manuscript.reread(edit self, place: Place, index: Size, survey: Survey) {
  claim every other: Place { other == place or @at(other) == (old self).at(other) }
  claim every at, sentence in (old self).at(place) {
    @at(place).get(at) == if at == index { sentence.reread(survey) } else { sentence }
  }

  if edit @passages.get(place) is some(passage) and index < passage.size {
    passage[index] = passage[index].reread(survey)
  }
}

pub fn Manuscript.retain(edit self, is_kept: fn(Place) -> Bool) {
  @passages.retain((place, _) => is_kept(place))
}

// The prose for the next quarter, with every sentence marked. Actions stay with their own quarter.
pub fn Manuscript.carried_over(self) -> Manuscript {
  var next = Manuscript()
  for place, passage in @passages {
    if place is :action(_) { continue }
    written = passage.filter(sentence => not sentence.outline().is_empty())
    next.passages[place] =
      written.map(sentence => Sentence { ..sentence, carried: sentence.outline() })
  }

  next
}

fn Manuscript.all_sentences(self) -> List<Sentence> {
  @passages.values().flat_map(passage => passage) + @cuttings
}

fn Manuscript.citations(self) -> List<Citation> {
  @all_sentences().flat_map(sentence => sentence.cites().map(cite => cite.citation))
}

// The sentences that this text repeats, as it would after a paste. A cutting is used only once.
fn Manuscript.take_originals(edit self, text: Str, survey: Survey) -> List<Sentence> {
  originals = @all_sentences().filter(sentence => repeats(text, sentence.source(survey)))
  @cuttings.retain(cutting => not originals.has(cutting))
  originals
}

// A whole sentence may have been pasted hard against another, but a fragment has to match exactly.
fn repeats(text: Str, source: Str) -> Bool {
  original = source.trim()
  text.trim() == original or (original.ends_with(".") and text.contains(original))
}

// Gives a newly parsed sentence the marks of those that it may have come from.
fn inherit(edit draft: Sentence, origins: [Sentence], survey: Survey) {
  stale = origins.flat_map(origin => origin.cites()).filter(cite => cite.is_stale(survey))
  for edit piece in draft.pieces {
    if piece is :cite(cite)
        and stale.first_where(it => it.citation == cite.citation) is some(older) {
      piece = :cite(older)
    }
  }

  outline = draft.outline()
  draft.carried =
    origins.filter_map(origin => origin.carried).first_where(it => outline.contains(it))
}

fn lives_on_in(sentence: Sentence, successors: [Sentence]) -> Bool {
  kept = successors.flat_map(successor => successor.cites().map(cite => cite.citation))
  sentence.cites().all(cite => kept.has(cite.citation))
    and (sentence.carried is none or successors.any(it => it.carried == sentence.carried))
}
