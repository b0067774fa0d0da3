// All of a technician's reports, of which one is open.
import json { Json }
import time { Date }
import ./carrying
import ./catching_up
import ./cells { Cell }
import ./pairing
import ./report { Report }
import ./spots { Spot }
import ./survey { Carried, Refusal, Survey }

pub type Binder { pub readonly reports: List<Report>, pub readonly open_at: Size = 0 }
  where open_at < reports.size

pub Binder is Json { is_saved = true }

pub fn Binder.new(take report: Report) -> Binder { Binder { reports: [report] } }

pub fn Binder.open(self) -> read Report { @reports[@open_at] }

// Whether it has the same report open under the same title, as it does after an ordinary edit.
pub fn Binder.is_open_as(self, other: Binder) -> Bool {
  @open_at == other.open_at
    and @reports.size == other.reports.size
    and @open().has_title_of(other.open())
}

pub fn Binder.replace_open(edit self, take report: Report) {
  claim every at, kept in old @reports { at == @open_at or @reports.get(at) == kept }
  claim @loses_no_high_reading(old self)
  claim if fails { identical(self, old self) } else { @open() == report }

  // Refusing every time would satisfy those.
  claim if fails {
    any kept in (old self).open().survey.carried {
      not report.survey.has_reading_at(kept.spot()) and (old self).may_need(kept)
    }
  }

  for kept in @open().survey.carried {
    if report.survey.carried_at(kept.spot()) is none { @check_removable(kept.spot()) }
  }

  @reports[@open_at] = report
}

pub fn Binder.refuse_future_rechecks(edit self, today: Date) {
  claim @open().survey.has_no_recheck_after(today)

  @reports[@open_at].survey.refuse_future_rechecks(today)
}

pub fn Binder.name_site(edit self, name: Str) {
  @reports[@open_at].letterhead.site = name
  @catch_up()
}

pub fn Binder.turn_to(edit self, index: Size) {
  if index < @reports.size { @open_at = index }
}

pub fn Binder.add(edit self, take report: Report) {
  claim @reports == old @reports + [report] and @open() == report

  @reports.push(report)
  @open_at = @reports.size - 1
}

pub fn Binder.remove_open(edit self) {
  claim every at, kept in old @reports { at == old @open_at or @reports.has(kept) }

  if @reports.size == 1 { return }
  index = @open_at
  @open_at = max(index - 1, 0)
  _ = @reports.remove(index)
}

// Opens this site's report for the next quarter, and begins one if there isn't one yet.
pub fn Binder.turn_to_next_quarter(edit self) {
  claim every at, kept in old @reports { at == @open_at or @reports.get(at) == kept }
  claim if (old @reports).get(@open_at) is some(was) {
    @open().prose == was.prose and @open().survey.keeps_all_of(was.survey)
  }

  claim if (old self).open().survey.quarter.next() is not none {
    carrying.drops_nothing((old self).open().survey, @open().survey)
  }

  last = copy @open().survey
  next = @open().for_next_quarter() else return
  match @reports.find_where(report => report.has_title_of(next)) {
    some(index) => {
      carrying.bring_along(last, edit @reports[index].survey)
      @turn_to(index)
    }
    none => @add(next)
  }
}

// The open report takes what's open in last quarter's, once the earlier ones have done the same.
pub fn Binder.catch_up(edit self) {
  claim @keeps_entries_of(old self)

  // The harm to rule out is a report that lacks one of last quarter's open readings, or has it low.
  claim every last in @reports {
    if last.precedes(@open()) { catching_up.is_caught_up(last.survey, @open().survey) }
  }

  var earlier = List<Size>()
  for index, report in @reports {
    is_earlier = report.survey.quarter < @open().survey.quarter
    if is_earlier and report.has_site_of(@open()) { earlier.push(index) }
  }

  for index in earlier.sorted_by(it => @reports[it].survey.quarter) { @catch_up_one(index) }
  @catch_up_one(@open_at)
}

fn Binder.catch_up_one(edit self, index: Size) {
  lasts = @reports.filter(it => it.precedes(@reports[index])).map(it => it.survey)
  catching_up.catch_up(lasts, edit @reports[index].survey)
}

// Each report has its words, its answers, its readings and its rechecks, and has lost nothing.
spec fn Binder.keeps_entries_of(self, before: Binder) -> Bool {
  @open_at == before.open_at
    and @reports.size == before.reports.size
    and every at, was in before.reports {
      @reports[at].differs_only_in_survey(was) and @reports[at].survey.keeps_entries_of(was.survey)
    }
}

// The harm to rule out is losing a passage that holds the only record of something high.
spec fn Binder.loses_no_high_reading(self, before: Binder) -> Bool {
  every kept in before.open().survey.carried {
    @open().survey.has_reading_at(kept.spot()) or not before.needs(kept)
  }
}

// Last quarter left its reading open, or may have, or it has a high recheck since then.
spec fn Binder.needs(self, kept: Carried) -> Bool {
  next = @open().survey
  cell = next.cell_at(kept.spot()) else return false
  (any last in @reports {
    last.precedes(@open()) and pairing.has_open_original(kept, last.survey, next)
  })
    or not (next.is_last_rechecked(cell, is_over: false)
      or any last in @reports { last.precedes(@open()) })
    or has_new_high_recheck(cell, next)
}

// The same, except that a reading which is merely like its own counts too.
spec fn Binder.may_need(self, kept: Carried) -> Bool {
  @needs(kept) or any last in @reports {
    last.precedes(@open()) and pairing.is_still_open(kept, last.survey, @open().survey)
  }
}

spec fn has_new_high_recheck(cell: Cell, next: Survey) -> Bool {
  any recheck in next.rechecks_of(cell.spot).all {
    recheck.reading is :measured(level)
      and level > cell.limit
      and recheck.date is some(date)
      and not next.quarter.starts_after(date)
  }
}

// No high reading may be dropped, and only last quarter's report can show that one was a mistake.
pub fn Binder.check_removable(self, spot: Spot) {
  claim if @open().survey.carried_at(spot) is some(kept) {
    fails == @may_need(kept)
  } else {
    succeeds
  }

  next = @open().survey
  (some(kept), some(cell)) = (next.carried_at(spot), next.cell_at(spot)) else return
  earlier = @reports.filter(report => report.precedes(@open()))
  if earlier.first_where(it => pairing.is_still_open(kept, it.survey, next)) is some(last) {
    fail Refusal.open_in(last.title())
  }

  if earlier.is_empty() and next.standing(cell) != :closed { fail Refusal.no_earlier_report }

  if new_high_recheck(cell, next) is some(recheck) { fail Refusal.high_recheck(recheck) }
}

fn new_high_recheck(cell: Cell, next: Survey) -> Cell? {
  proved require cell.spot.is_carried() and next.quarter.starts_after(cell.date)
  claim (result is not none) == has_new_high_recheck(cell, next)

  next.recheck_cells(cell)
    .first_where(it => it.is_high() and not next.quarter.starts_after(it.date))
}

pub fn Binder.remove_carried(edit self, spot: Spot) {
  require spot.is_carried()
  spec was = (old self).open()
  claim if fails { identical(self, old self) } else { @open().lacks_only(spot, was) }
  claim @open_at == old @open_at and @reports.size == (old @reports).size
  claim every at, kept in old @reports { at == @open_at or @reports.get(at) == kept }
  claim @loses_no_high_reading(old self)

  // Refusing every time would satisfy those.
  claim fails == (was.survey.carried_at(spot) is some(kept) and (old self).may_need(kept))

  @check_removable(spot)
  @reports[@open_at].remove_carried(spot)
}
