// Why a sentence is marked.
import ./calendar
import ./methane { percent }
import ./sentences { Cite, Sentence }
import ./survey { Cell, Survey }
import ./vocabulary
import ./wording

// A new quarter changes every reading behind an average, and nobody would read that list.
const most_per_citation = 2

pub fn reasons(sentence: Sentence, survey: Survey) -> List<Text> {
  var found = List<Text>()
  if sentence.carried is not none { found.push("Carried over from last quarter") }
  if sentence.is_pasted() { found.push("Pasted in") }
  for cite in sentence.cites().filter(it => it.is_stale(survey)) {
    found.extend(reasons_for(cite, survey))
  }

  wording.distinct(found)
}

fn reasons_for(cite: Cite, survey: Survey) -> List<Text> {
  name = vocabulary.name_of(cite.citation, survey)
  now = cite.citation.fact(survey) else return ["There’s nothing to print for [{name}]"]
  seen = cite.seen else now
  if seen == now { return ["{name}: now {now.text}"] }
  if seen.text != now.text { return [arrow(name, seen.text, now.text)] }

  left = seen.basis.filter(cell => not now.basis.has(cell))
  joined = now.basis.filter(cell => seen.basis.all(earlier => earlier.spot != cell.spot))
  var found = wording.distinct(left.map(cell => fate_of(cell, survey)))
  found.extend(joined.map(cell => "{cell.label()}: now {cell.reading.in_words()}"))
  if seen.date != now.date {
    found.push("{name}: now {now.date.map(it => "dated {calendar.full_date(it)}") else "undated"}")
  }

  if found.size <= most_per_citation { return found }
  found[..most_per_citation] + ["and {found.size - most_per_citation} more"]
}

fn fate_of(then: Cell, survey: Survey) -> Text {
  now = survey.cell_at(then.spot) else return "{then.label()}: no longer in the report"
  if then.reading != now.reading {
    arrow(now.label(), then.reading.in_words(), now.reading.in_words())
  } else if then.limit != now.limit {
    arrow("limit", percent(then.limit), percent(now.limit))
  } else {
    "{then.label()} → {now.label()}"
  }
}

fn arrow(subject: Str, before: Str, after: Str) -> Text { "{subject}: {before} → {after}" }
