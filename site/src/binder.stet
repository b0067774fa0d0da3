// All of a technician's reports, of which one is open.
import json { Json }
import time { Date }
import ./carrying
import ./catching_up
import ./removal
import ./report { Report }
import ./spots { Spot }

pub type Binder { pub readonly reports: List<Report>, pub readonly open_at: Size = 0 }
  where open_at < reports.size

pub Binder is Json { is_saved = true }

pub fn Binder.new(take report: Report) -> Binder { Binder { reports: [report] } }

pub fn Binder.open(self) -> read Report { @reports[@open_at] }

// Whether it has the same report open under the same title, as it does after an ordinary edit.
pub fn Binder.is_open_as(self, other: Binder) -> Bool {
  @open_at == other.open_at
    and @reports.size == other.reports.size
    and @open().has_title_of(other.open())
}

pub fn Binder.replace_open(edit self, take report: Report) {
  claim every at, kept in old @reports { at == @open_at or @reports.get(at) == kept }
  claim @loses_no_high_reading(old self)
  claim if fails { identical(self, old self) } else { @open() == report }

  // Refusing every time would satisfy those.
  claim if fails {
    any kept in (old self).open().survey.carried {
      not report.survey.has_reading_at(kept.spot())
        and removal.is_refused(kept, (old self).open(), old @reports)
    }
  }

  for kept in @open().survey.carried {
    if report.survey.carried_at(kept.spot()) is none {
      removal.check(kept.spot(), @open(), @reports)
    }
  }

  @reports[@open_at] = report
}

pub fn Binder.remove_carried(edit self, spot: Spot) {
  require spot.is_carried()
  spec was = (old self).open()
  claim if fails { identical(self, old self) } else { @open().lacks_only(spot, was) }
  claim @open_at == old @open_at and @reports.size == (old @reports).size
  claim every at, kept in old @reports { at == @open_at or @reports.get(at) == kept }
  claim @loses_no_high_reading(old self)

  // Refusing every time would satisfy those.
  claim fails
    == (was.survey.carried_at(spot) is some(kept) and removal.is_refused(kept, was, old @reports))

  removal.check(spot, @open(), @reports)
  @reports[@open_at].remove_carried(spot)
}

// The harm to rule out is losing a passage that holds the only record of something high.
spec fn Binder.loses_no_high_reading(self, before: Binder) -> Bool {
  every kept in before.open().survey.carried {
    @open().survey.has_reading_at(kept.spot())
      or not removal.must_stay(kept, before.open(), before.reports)
  }
}

pub fn Binder.refuse_future_rechecks(edit self, today: Date) {
  claim @open().survey.has_no_recheck_after(today)

  @reports[@open_at].survey.refuse_future_rechecks(today)
}

pub fn Binder.name_site(edit self, name: Str) { @reports[@open_at].letterhead.site = name }

pub fn Binder.turn_to(edit self, index: Size) {
  if index < @reports.size { @open_at = index }
}

pub fn Binder.add(edit self, take report: Report) {
  claim @reports == old @reports + [report] and @open() == report

  @reports.push(report)
  @open_at = @reports.size - 1
}

pub fn Binder.remove_open(edit self) {
  claim every at, kept in old @reports { at == old @open_at or @reports.has(kept) }

  if @reports.size == 1 { return }
  index = @open_at
  @open_at = max(index - 1, 0)
  _ = @reports.remove(index)
}

// Opens this site's report for the next quarter, and begins one if there isn't one yet.
pub fn Binder.turn_to_next_quarter(edit self) {
  claim every at, kept in old @reports { at == @open_at or @reports.get(at) == kept }
  claim if (old @reports).get(@open_at) is some(was) {
    @open().prose == was.prose and @open().survey.only_adds_to(was.survey)
  }

  claim if (old self).open().survey.quarter.next() is not none {
    carrying.drops_nothing((old self).open().survey, @open().survey)
  }

  last = copy @open().survey
  next = @open().for_next_quarter() else return
  match @reports.find_where(report => report.has_title_of(next)) {
    some(index) => {
      carrying.bring_along(last, edit @reports[index].survey)
      @turn_to(index)
    }
    none => @add(next)
  }
}

// The open report takes what's open in last quarter's, once the earlier ones have done the same.
pub fn Binder.catch_up(edit self) {
  claim @only_corrects_or_adds_to(old self)

  // The harm to rule out is a report that lacks one of last quarter's open readings, or has it low.
  claim every last in @reports {
    if last.precedes(@open()) { catching_up.is_caught_up(last.survey, @open().survey) }
  }

  var earlier = List<Size>()
  for index, report in @reports {
    is_earlier = report.survey.quarter < @open().survey.quarter
    if is_earlier and report.has_site_of(@open()) { earlier.push(index) }
  }

  for index in earlier.sorted_by(it => @reports[it].survey.quarter) { @catch_up_one(index) }
  @catch_up_one(@open_at)
}

fn Binder.catch_up_one(edit self, index: Size) {
  lasts = @reports.filter(it => it.precedes(@reports[index])).map(it => it.survey)
  catching_up.catch_up(lasts, edit @reports[index].survey)
}

// Each report has its words, its answers, its readings and its rechecks, and has lost nothing.
spec fn Binder.only_corrects_or_adds_to(self, before: Binder) -> Bool {
  @open_at == before.open_at
    and @reports.size == before.reports.size
    and every at, was in before.reports {
      @reports[at].differs_only_in_survey(was)
        and @reports[at].survey.only_corrects_or_adds_to(was.survey)
    }
}
