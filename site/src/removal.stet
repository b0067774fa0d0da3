// When a carried passage may be removed, by itself or with its probe. No high reading may be
// dropped, and only last quarter's report can show that one was a mistake.
import ./calendar
import ./cells { Cell }
import ./pairing
import ./report { Report }
import ./spots { Spot }
import ./survey { Carried, Survey }

pub type Objection = open_in(report_title: Text) | no_earlier_report | high_recheck(Cell)

pub fn Objection.message(self) -> Text {
  match self {
    :open_in(title) =>
      "This reading is still open in {title}. Correct, close or remove it there first."
    :no_earlier_report => "Last quarter’s report isn’t here under this site’s name, so this reading may still be open. Open a copy of that report, or close the reading here first."
    :high_recheck(recheck) => "{recheck.probe}’s carried passage has a recheck of {recheck.reading.in_words()} on {calendar.full_date(recheck.date)}, over the limit, which would be lost. If that’s a mistake, correct it first."
  }
}

// Fails if the passage at this spot can't be removed from `report`, which is one of `all`.
pub fn check(spot: Spot, report: Report, all: [Report]) {
  claim if report.survey.carried_at(spot) is some(kept) {
    fails == is_refused(kept, report, all)
  } else {
    succeeds
  }

  next = report.survey
  (some(kept), some(cell)) = (next.carried_at(spot), next.cell_at(spot)) else return
  earlier = all.filter(it => it.precedes(report))
  if earlier.first_where(it => pairing.looks_open(kept, it.survey, next)) is some(last) {
    fail Objection.open_in(last.title())
  }

  if earlier.is_empty() and next.standing(cell) != :closed { fail Objection.no_earlier_report }

  if new_high_recheck(cell, next) is some(recheck) { fail Objection.high_recheck(recheck) }
}

fn new_high_recheck(cell: Cell, next: Survey) -> Cell? {
  proved require cell.spot.is_carried() and next.quarter.starts_after(cell.date)
  claim (result is not none) == has_new_high_recheck(cell, next)

  next.recheck_cells(cell)
    .first_where(it => it.is_high() and not next.quarter.starts_after(it.date))
}

// To be safe, it's also refused if last quarter has an open reading that only looks like its own.
pub spec fn is_refused(kept: Carried, report: Report, all: [Report]) -> Bool {
  must_stay(kept, report, all) or any last in all {
    last.precedes(report) and pairing.looks_open(kept, last.survey, report.survey)
  }
}

// Removing the passage would lose something high, or there's no report to show that it wouldn't.
pub spec fn must_stay(kept: Carried, report: Report, all: [Report]) -> Bool {
  next = report.survey
  cell = next.cell_at(kept.spot()) else return false
  is_open_there = any last in all {
    last.precedes(report) and pairing.has_open_original(kept, last.survey, next)
  }

  has_last_quarter = any last in all { last.precedes(report) }
  is_closed_here = next.is_last_rechecked(cell, is_over: false)
  is_open_there or not (has_last_quarter or is_closed_here) or has_new_high_recheck(cell, next)
}

spec fn has_new_high_recheck(cell: Cell, next: Survey) -> Bool {
  any recheck in next.rechecks_of(cell.spot).all {
    recheck.reading is :measured(level)
      and level > cell.limit
      and recheck.date is some(date)
      and not next.quarter.starts_after(date)
  }
}
