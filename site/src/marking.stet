// The proofs that a correction marks the sentences that leaned on it.
import ./citations { Citation, Scope }
import ./sentences { Cite, Sentence }
import ./statistics
import ./survey { Cell, Spot, Survey }

spec fn leans_on(citation: Citation, cell: Cell, survey: Survey) -> Bool {
  citation.fact(survey) is some(fact) and fact.basis.has(cell)
}

// However the survey has changed, a sentence without a mark prints what its author last read, and
// each reading behind it is what it was then, and has the same limit.
pub proof fn unmarked_means_unchanged(sentence: Sentence, cite: Cite, survey: Survey) {
  require not sentence.is_marked(survey) and sentence.pieces.has(:cite(cite))
  claim cite.seen is some(seen)
    and cite.citation.fact(survey) is some(now)
    and now.text == seen.text
  claim cite.seen is some(seen) and every cell in seen.basis { survey.agrees_with(cell) }
}

// That would say nothing if a basis were empty, so these say what has to be in one.
pub proof fn a_reading_leans_on_itself(spot: Spot, survey: Survey) {
  claim if Citation.reading(spot).fact(survey) is some(fact) {
    fact.text == survey.reading(spot).in_words() and any cell in fact.basis { cell.spot == spot }
  }
}

pub proof fn figures_lean_on_their_readings(scope: Scope, cell: Cell, survey: Survey) {
  require survey.cells().has(cell) and scope.has(cell.spot)

  spec cells = citations.cells_in(survey, scope)
  claim if cell.reading is :measured(_) { leans_on(:figure(:average, scope), cell, survey) }
  claim if cell.reading.level() == statistics.highest(cells) {
    leans_on(:figure(:highest, scope), cell, survey)
  }

  claim if cell.reading.level() == statistics.lowest(cells) {
    leans_on(:figure(:lowest, scope), cell, survey)
  }

  claim if cell.reading is :measured(level) and level > cell.limit {
    leans_on(:figure(:over_limit, scope), cell, survey)
  }
}
