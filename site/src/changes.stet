// Why a sentence is marked.
import ./calendar
import ./cells { Cell }
import ./citations { Excess, Fact }
import ./methane { percent }
import ./sentences { Cite, Sentence }
import ./spots { Spot }
import ./survey { Survey }
import ./vocabulary
import ./wording

// A new quarter changes every reading behind an average, and nobody would read that list.
const most_per_citation = 2

pub fn reasons(sentence: Sentence, survey: Survey) -> List<Text> {
  var found = List<Text>()
  if sentence.carried is not none { found.push("Carried over from last quarter") }
  if sentence.is_pasted() { found.push("Pasted in") }
  for cite in sentence.cites().filter(it => it.is_stale(survey)) {
    found.extend(reasons_for(cite, survey))
  }

  wording.distinct(found)
}

fn reasons_for(cite: Cite, survey: Survey) -> List<Text> {
  name = vocabulary.name_of(cite.citation, survey)
  now = cite.citation.fact(survey) else return ["There’s nothing to print for [{name}]"]
  seen = cite.seen else now
  found = figure_changes(name, seen, now, survey) + excess_changes(seen, now, survey)
  if found.is_empty() { ["{name}: now {now.text}"] } else { found }
}

fn figure_changes(name: Str, seen: Fact, now: Fact, survey: Survey) -> List<Text> {
  if seen.text != now.text { return [arrow(name, seen.text, now.text)] }

  left = seen.basis.filter(cell => not now.basis.has(cell))
  joined = now.basis.filter(cell => seen.basis.all(earlier => earlier.spot != cell.spot))
  var found = wording.distinct(left.map(cell => fate_of(cell, survey)))
  found.extend(joined.map(cell => "{cell.label()}: now {cell.reading.in_words()}"))
  if seen.date != now.date {
    found.push("{name}: now {now.date.map(it => "dated {calendar.full_date(it)}") else "undated"}")
  }

  if found.size <= most_per_citation { return found }
  found[..most_per_citation] + ["and {found.size - most_per_citation} more"]
}

fn fate_of(then: Cell, survey: Survey) -> Text {
  now = found_at(then.spot, survey) else return "{then.label()}: no longer in the report"
  if then.reading != now.reading {
    arrow(now.label(), then.reading.in_words(), now.reading.in_words())
  } else if then.limit != now.limit {
    arrow("limit", percent(then.limit), percent(now.limit))
  } else {
    "{then.label()} → {now.label()}"
  }
}

// Every one is named, even if the figure has changed too, since the sentence doesn't print them.
fn excess_changes(seen: Fact, now: Fact, survey: Survey) -> List<Text> {
  (before, after) = (seen.excesses else [], now.excesses else [])
  changed = before.filter(excess => not after.has(excess))
  gone_over = after.filter(excess => before.all(earlier => earlier.spot != excess.spot))
  changed.map(excess => fate_of_excess(excess, survey))
    + gone_over.map(excess => new_excess(excess, survey))
}

fn new_excess(excess: Excess, survey: Survey) -> Text {
  name = vocabulary.name_at(excess.spot, survey)
  "{name}: {excess.reading.in_words()} is over its limit of {percent(excess.limit)}"
}

fn fate_of_excess(then: Excess, survey: Survey) -> Text {
  name = vocabulary.name_at(then.spot, survey)
  now = found_at(then.spot, survey) else return "{name}: no longer in the report"
  if then.reading != now.reading {
    arrow(name, then.reading.in_words(), now.reading.in_words())
  } else if not survey.quarter.has(now.date) {
    "{name}: now outside the quarter"
  } else {
    arrow("limit for {name}", percent(then.limit), percent(now.limit))
  }
}

fn found_at(spot: Spot, survey: Survey) -> Cell? {
  if spot.is_recheck() { survey.recheck_at(spot) } else { survey.cell_at(spot) }
}

fn arrow(subject: Str, before: Str, after: Str) -> Text { "{subject}: {before} → {after}" }
