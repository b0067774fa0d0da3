// The names that citations go by between square brackets, such as [highest at GP-4]. Sentences keep
// ids and not names, so a citation follows a probe that's renamed or a visit that's redated.
import ./calendar
import ./citations { Citation, Statistic }
import ./landfill { Zone }
import ./spots { Spot }
import ./survey { Survey }

pub fn name_of(citation: Citation, survey: Survey) -> Text {
  match citation {
    :reading(spot) => "{probe_name(spot.probe, survey)}, {day_name(spot, survey)}"
    :recheck(spot) => "{name_of(:reading(spot), survey)}, {recheck_name(spot, survey)}"
    :figure(statistic, :quarter) => statistic.label
    :figure(statistic, :probe(id)) => "{statistic.label} at {probe_name(id, survey)}"
    :figure(statistic, :visit(id)) => "{statistic.label} on {visit_name(id, survey)}"
    :limit(zone) => "{zone.name} limit"
    :visit_date(id) => visit_name(id, survey)
    :visit_count => "visits made"
    :probe_count => "probes on site"
    :quarter => "quarter"
  }
}

pub fn name_at(spot: Spot, survey: Survey) -> Text {
  name_of(if spot.is_recheck() { :recheck(spot) } else { :reading(spot) }, survey)
}

pub fn probe_name(id: Int, survey: Survey) -> Text {
  (survey.probe(id) else return "removed probe {id}").name
}

fn visit_name(id: Int, survey: Survey) -> Text {
  calendar.short_date((survey.visit(id) else return "visit {id}").date)
}

fn day_name(spot: Spot, survey: Survey) -> Text {
  :carried(date) = spot.followed().kind() else return visit_name(spot.visit, survey)
  calendar.short_date_with_year(date)
}

fn recheck_name(spot: Spot, survey: Survey) -> Text {
  :recheck(id) = spot.kind() else return "recheck"
  date = survey.entered_at(spot)?.date else return "recheck {id}"
  if date.year == survey.quarter.year { return "recheck on {calendar.short_date(date)}" }
  "recheck on {calendar.short_date_with_year(date)}"
}

// All that can be cited, with the likeliest first.
pub fn catalog(survey: Survey) -> List<Citation> {
  var all = Statistic.all.map(statistic => Citation.figure(statistic, :quarter))
  for zone in Zone.all { all.push(:limit(zone)) }
  all.extend([:quarter, :visit_count, :probe_count])
  for visit in survey.visits { all.push(:visit_date(visit.id)) }
  for cell in survey.carried_cells() + survey.cells() {
    all.push(:reading(cell.spot))
    if not cell.needs_follow_up() { continue }
    if survey.latest_recheck(cell) is not none { all.push(:recheck(cell.spot)) }
    for recheck in survey.recheck_cells(cell) { all.push(:recheck(recheck.spot)) }
  }

  for statistic in Statistic.all {
    if statistic != :where_highest {
      for probe in survey.probes { all.push(:figure(statistic, :probe(probe.id))) }
    }

    if statistic != :when_highest {
      for visit in survey.visits { all.push(:figure(statistic, :visit(visit.id))) }
    }
  }

  all
}

// The citations whose names have a word that starts with each typed one. Those that have them
// side by side come first, so that "GP-2 nov" offers GP-2 before GP-1's reading on Nov 2.
pub fn search(typed: Str, survey: Survey) -> List<Citation> {
  wanted = landfill.name_key(typed.replace(",", " "))
  var found = List<(Bool, Citation)>()
  for citation in catalog(survey) {
    name = " {landfill.name_key(name_of(citation, survey).replace(",", " "))} "
    if wanted.words().list().all(word => name.contains(" {word}")) {
      found.push((not name.contains(" {wanted}"), citation))
    }
  }

  found.sorted_by(entry => entry.0).map(entry => entry.1)
}
