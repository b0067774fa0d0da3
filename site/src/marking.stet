// The proofs that a correction marks the sentences that leaned on it.
import time { Date }
import ./cells { Cell }
import ./citations { Citation, Excess, Scope, Statistic }
import ./sentences { Cite, Sentence }
import ./spots { Spot }
import ./survey { Survey }

spec fn leans_on(citation: Citation, cell: Cell, survey: Survey) -> Bool {
  citation.fact(survey) is some(fact) and fact.basis.has(cell)
}

// However the survey has changed, a sentence without a mark prints what its author last read, and
// each reading behind it is what it was then, and has the same probe, date and limit.
pub proof fn unmarked_means_unchanged(sentence: Sentence, cite: Cite, survey: Survey) {
  require not sentence.is_marked(survey) and sentence.pieces.has(:cite(cite))
  claim cite.seen is some(seen)
    and cite.citation.fact(survey) is some(now)
    and now.text == seen.text
  claim cite.seen is some(seen) and every cell in seen.basis { survey.is_current(cell) }
}

// That would say nothing if a basis were empty, so these say what has to be in one.
pub proof fn a_reading_leans_on_itself(spot: Spot, survey: Survey) {
  claim if Citation.reading(spot).fact(survey) is some(fact) {
    any cell in fact.basis {
      cell.spot == spot and survey.agrees_with(cell) and fact.text == cell.reading.in_words()
    }
  }
}

// "It was back under the limit" depends on the reading that was rechecked, and on its limit.
pub proof fn a_recheck_leans_on_its_reading(spot: Spot, survey: Survey) {
  claim if Citation.recheck(spot).fact(survey) is some(fact) {
    fact.basis.size == 1 and fact.basis[0].spot == spot.followed()
  }
}

pub proof fn figures_lean_on_their_readings(
  statistic: Statistic,
  scope: Scope,
  cell: Cell,
  survey: Survey,
) {
  require statistic.cells(survey, scope).has(cell)
  claim leans_on(:figure(statistic, scope), cell, survey)
    == statistic.leans_on(cell, statistic.cells(survey, scope))
}

spec fn covers(highest: Citation, cell: Cell, survey: Survey) -> Bool {
  survey.cells().has(cell)
    or (highest is not :figure(_, :visit(_)) and survey.has_recheck_in_quarter(cell))
}

// The harm to rule out is "so every probe was within its limit" passing unmarked, when a reading
// that's far below the highest crosses its own limit. Either survey may be the earlier one.
pub proof fn the_highest_hides_no_high_reading(
  citation: Citation,
  cell: Cell,
  one: Survey,
  other: Survey,
) {
  require citation is :figure(:highest | :where_highest | :when_highest, scope)
    and scope.has(cell.spot)
  require covers(citation, cell, one) and cell.reading is :measured(level) and level > cell.limit
  require citation.fact(one) is not none and citation.fact(one) == citation.fact(other)
  claim citation is :figure(figure, within) and any same in figure.cells(other, within) {
    other.is_current(same)
      and same.spot == cell.spot
      and same.reading == cell.reading
      and same.limit == cell.limit
  }

  :figure(statistic, covered) = citation else return
  (ours, theirs) = (statistic.cells(one, covered), statistic.cells(other, covered))
  excess = Excess { spot: cell.spot, reading: cell.reading, limit: cell.limit }
  prove statistic.excesses(ours) == statistic.excesses(theirs)
  prove statistic.excesses(ours) is some(found) and found.has(excess)
}

spec fn day_of(citation: Citation, survey: Survey) -> Date? {
  match citation {
    :reading(spot) if spot.kind() is :carried(date) => date
    :reading(spot) => survey.visit(spot.visit)?.date
    :recheck(spot) => survey.recheck_at(spot)?.date
    :figure(_, :visit(id)) => survey.visit(id)?.date
    else => none
  }
}

// The harm to rule out is a number that passes unmarked for another day's, because it prints alike.
pub proof fn a_number_leans_on_its_day(citation: Citation, then: Survey, now: Survey) {
  require citation.fact(then) is not none and citation.fact(then) == citation.fact(now)
  claim day_of(citation, then) == day_of(citation, now)
}
