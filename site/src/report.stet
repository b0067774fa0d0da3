// A quarter's whole report, and the rule for when it's a draft.
import json { Json }
import ./calendar { Quarter }
import ./carrying
import ./cells { Cell }
import ./citations { Citation, Scope, Statistic }
import ./follow_up { FollowUp }
import ./keeping
import ./landfill { Letterhead }
import ./manuscript { Manuscript, Place, Section }
import ./sentences { Sentence }
import ./spots { Spot }
import ./survey { Survey }
import ./typing { Span }
import ./vocabulary

pub type Report {
  pub letterhead: Letterhead = Letterhead {},
  pub survey: Survey,
  pub readonly prose: Manuscript,
  // The reading that each action was first written for, or last confirmed for.
  actions_for: Map<Spot, Cell> = Map(),
  // Any others that it has been reworded for since.
  rewordings_for: Map<Spot, List<Cell>> = Map(),
  // The readings that have Carry forward on.
  to_carry: Set<Spot> = Set(),
}

// A downloaded copy is kept for years, so it has to be upgraded as a save is.
pub Report is Json { is_saved = true }

// A sentence that needs rereading, and where it is.
pub data Mark { place: Place, index: Size, sentence: Sentence }

pub fn Report.new(quarter: Quarter) -> Report {
  Report { survey: Survey(quarter), prose: Manuscript() }
}

// Reads a downloaded copy, which may have been edited by hand.
pub fn Report.from_copy(text: Str) -> Report? {
  claim if result is some(report) { report.survey.is_unambiguous() }

  report = try json.try_decode<Report>(text)
  if report.survey.is_unambiguous() { report } else { none }
}

pub fn Report.for_next_quarter(self) -> Report? {
  // The harm to rule out is last quarter's words or numbers going out as this quarter's.
  claim if result is some(next) {
    every place: Place {
      every sentence in next.prose.at(place) {
        every survey: Survey { sentence.is_marked(survey) }
      }
    }
  }

  claim if result is some(next) {
    every spot: Spot {
      next.survey.reading(spot) == :unread(:missing)
        and (spot.is_carried() or next.survey.rechecks_of(spot).all.is_empty())
        and not next.to_carry.has(spot)
        and not next.prose.is_written(:action(spot))
    }
  }

  // An empty report would satisfy those.
  claim if result is some(next) { carrying.drops_nothing(@survey, next.survey) }
  claim if result is some(next) {
    next.survey.probes == @survey.probes and next.survey.limits == @survey.limits
  }

  claim if result is some(next) {
    every place: Place { next.prose.at(place) == @prose.carried_over().at(place) }
  }

  survey = try carrying.next_quarter(@survey)
  Report { letterhead: @letterhead, survey, prose: @prose.carried_over() }
}

pub fn Report.title(self) -> Text { "{@letterhead.site_name()}, {@survey.quarter.label()}" }

pub fn Report.has_site_of(self, other: Report) -> Bool {
  @letterhead.site_name() == other.letterhead.site_name()
}

pub fn Report.has_title_of(self, other: Report) -> Bool {
  @has_site_of(other) and @survey.quarter == other.survey.quarter
}

// Whether this is the same site's report for the quarter before the other's.
pub fn Report.precedes(self, other: Report) -> Bool {
  @has_site_of(other) and @survey.quarter.next() == other.survey.quarter
}

pub spec fn Report.differs_only_in_survey(self, other: Report) -> Bool {
  identical(self, Report { ..other, survey: @survey })
}

pub fn Report.is_draft(self) -> Bool {
  spec has_marked_sentence = any place in @places() {
    any sentence in @prose.at(place) { sentence.is_marked(@survey) }
  }

  spec has_unanswered_reading = any cell in @survey.high_cells() { not @answers(cell) }

  claim result == (has_marked_sentence or has_unanswered_reading)

  not @marks().is_empty() or not @unanswered().is_empty()
}

spec fn Report.answers(self, cell: Cell) -> Bool {
  @prose.is_written(:action(cell.spot))
    and @written_for(cell.spot).size > 0
    and (every then in @written_for(cell.spot) {
      then.reading == cell.reading and then.limit == cell.limit and then.date == cell.date
    })
    and @closes_or_carries(cell)
}

spec fn Report.closes_or_carries(self, cell: Cell) -> Bool {
  @survey.is_last_rechecked(cell, is_over: false)
    or (@survey.is_last_rechecked(cell, is_over: true) and @to_carry.has(cell.spot))
}

// The harm to rule out is a final report that passes over a dangerous reading.
pub proof fn a_final_report_hides_no_high_reading(report: Report) {
  require not report.is_draft()
  claim every visit in report.survey.visits {
    every probe in report.survey.probes {
      spot = Spot(probe.id, visit.id)
      if report.survey.reading(spot) is :measured(level)
          and level > report.survey.limits.of(probe.zone) {
        report.prose.is_written(:action(spot))
          and any recheck in report.survey.rechecks_of(spot).all {
            recheck.reading is :measured(found)
              and recheck.date is some(date)
              and date >= visit.date
              and (found <= report.survey.limits.of(probe.zone) or report.to_carry.has(spot))
          }
      }
    }
  }

  prove every visit in report.survey.visits {
    every probe in report.survey.probes {
      cell = report.survey.cell(probe, visit)
      not cell.is_high() or report.answers(cell)
    }
  }
}

// Nor may it fall silent about one that's still over, whichever quarter that came from.
pub proof fn a_final_report_closes_or_carries_each(report: Report, spot: Spot, cell: Cell) {
  require not report.is_draft() and report.survey.cell_at(spot) == cell
  require cell.is_high() or spot.is_carried()
  claim any item in report.follow_ups() {
    item.cell == cell
      and (report.survey.is_last_rechecked(cell, is_over: false)
        or (item.standing == :still_over and item.is_to_carry))
  }
}

// Nor may it say that something was done about a number, a limit or a day that she never saw.
pub proof fn a_final_report_has_no_outdated_action(report: Report, cell: Cell) {
  require not report.is_draft() and report.survey.high_cells().has(cell)
  claim report.actions_for.get(cell.spot) is some(then)
    and (then.reading, then.limit, then.date) == (cell.reading, cell.limit, cell.date)
  claim every then in report.rewordings_for.get(cell.spot) else [] {
    (then.reading, then.limit, then.date) == (cell.reading, cell.limit, cell.date)
  }
}

// The harm to rule out is a highest of 6.8% in a report that prints 30% further down.
pub proof fn nothing_printed_is_above_the_highest(report: Report, cell: Cell, scope: Scope) {
  require report.survey.cells() returns _ and report.follow_ups() returns _
  require Statistic.highest.cells(report.survey, scope) returns _
  require report.may_print(cell) and report.survey.quarter.has(cell.date)
  require scope == :quarter or scope == :probe(cell.spot.probe)
  claim if cell.reading is :measured(level) {
    citations.highest_in(report.survey, scope) is some(top) and level <= top
  }

  prove report.survey.is_current(cell)
  prove report.survey.cells().has(cell) or report.survey.has_recheck_in_quarter(cell)
}

// It's in a table or a passage, or can be cited.
spec fn Report.may_print(self, cell: Cell) -> Bool {
  @survey.cells().has(cell)
    or (any item in @follow_ups() { item.cell == cell or item.rechecks.has(cell) })
    or (any spot: Spot {
      @survey.cell_at(spot) == cell or @survey.recheck_at(spot) == cell
    })
}

// The passages that the report prints, in order. The action for a reading that's no longer high is
// left out, but is kept in case that correction was itself a slip.
pub fn Report.places(self) -> List<Place> {
  claim every section: Section { result.has(:section(section)) }
  claim every probe in @survey.probes { result.has(:probe(probe.id)) }
  claim every follow_up in @follow_ups() { result.has(:action(follow_up.cell.spot)) }

  // With any other, a sentence that nobody can see could keep the report a draft.
  claim every place in result { @prints(place) }
  claim every j in 0..result.size {
    every i in 0..j { result[i] != result[j] }
  }

  var places: List<Place> = [:section(:summary), :section(:visits), :section(:probes)]
  places.extend(@survey.probes.map(probe => Place.probe(probe.id)))
  places.push(:section(:follow_up))
  places.extend(@follow_ups().map(follow_up => Place.action(follow_up.cell.spot)))
  places
}

spec fn Report.prints(self, place: Place) -> Bool {
  match place {
    :section(_) => true
    :probe(id) => @survey.has_probe(id)
    :action(spot) if spot.is_carried() => @survey.has_reading_at(spot)
    :action(spot) => @survey.has_visit(spot.visit) and any probe in @survey.probes {
      probe.id == spot.probe
        and @survey.reading(spot) is :measured(level)
        and level > @survey.limits.of(probe.zone)
    }
  }
}

pub fn Report.title_of(self, place: Place) -> Text {
  match place {
    :section(section) => section.title
    :probe(id) => vocabulary.probe_name(id, @survey)
    :action(spot) => "the action for {vocabulary.name_of(:reading(spot), @survey)}"
  }
}

pub fn Report.marks(self) -> List<Mark> {
  claim result.is_empty() == every place in @places() { @marks_at(place).is_empty() }

  @places().flat_map(place => @marks_at(place))
}

pub fn Report.marks_at(self, place: Place) -> List<Mark> {
  claim result.size == @prose.at(place).count(sentence => sentence.is_marked(@survey))

  // "Still true" goes by the place and the index, so those have to be of the sentence on the card.
  claim every mark in result {
    mark.place == place
      and @prose.at(place).get(mark.index) == mark.sentence
      and mark.sentence.is_marked(@survey)
  }

  var marks = List<Mark>()
  for index, sentence in @prose.at(place) {
    if sentence.is_marked(@survey) { marks.push(Mark { place, index, sentence }) }
  }

  marks
}

pub fn Report.follow_ups(self) -> List<FollowUp> {
  claim result.map(follow_up => follow_up.cell) == @survey.high_cells()
  claim every follow_up in result {
    follow_up.rechecks == @survey.recheck_cells(follow_up.cell)
      and follow_up.standing == @survey.standing(follow_up.cell)
      and follow_up.is_to_carry == @to_carry.has(follow_up.cell.spot)
      and follow_up.has_action == @prose.is_written(:action(follow_up.cell.spot))
  }

  @survey.high_cells().map(cell => @follow_up(cell))
}

fn Report.follow_up(self, cell: Cell) -> FollowUp {
  claim (result.stage() == :answered) == @answers(cell)

  FollowUp {
    cell,
    first_limit: @survey.carried_at(cell.spot)?.limit else cell.limit,
    has_action: @prose.is_written(:action(cell.spot)),
    rechecks: @survey.recheck_cells(cell),
    standing: @survey.standing(cell),
    is_to_carry: @to_carry.has(cell.spot),
    written_for: @written_for(cell.spot),
  }
}

fn Report.written_for(self, spot: Spot) -> List<Cell> {
  first = @actions_for.get(spot) else return []
  (@rewordings_for.get(spot) else []) + [first]
}

pub fn Report.unanswered(self) -> List<FollowUp> {
  claim result.is_empty() == every cell in @survey.high_cells() { @answers(cell) }

  @follow_ups().filter(follow_up => follow_up.stage() != :answered)
}

pub fn Report.write(edit self, place: Place, text: Str, inserted: Span = Span {}) {
  claim keeping.keeps_marks((old @prose).at(place), @prose.at(place))

  // Typing doesn't confirm an answer whose reading has changed.
  claim every spot, cell in old @actions_for { @actions_for.get(spot) == cell }
  claim if place is :action(spot) and not (old @actions_for).has(spot) {
    @actions_for.get(spot) == @survey.cell_at(spot)
  }

  // The new words were written for the reading as it is now, and the old ones still count.
  claim if place is :action(spot) and @survey.cell_at(spot) is some(cell) {
    @actions_for.get(spot) == cell or (@rewordings_for.get(spot) else []).has(cell)
  }

  claim every spot: Spot {
    every cell in (old self).written_for(spot) { @written_for(spot).has(cell) }
  }

  @prose.rewrite(place, text, @survey, inserted)
  :action(spot) = place else return
  cell = @survey.cell_at(spot) else return
  if not @actions_for.has(spot) { @confirm_action(spot) }
  if not @written_for(spot).has(cell) { @rewordings_for.get_or_insert(spot, []).push(cell) }
}

pub fn Report.reread(edit self, place: Place, index: Size) {
  claim every other: Place { other == place or @prose.at(other) == (old @prose).at(other) }
  claim every at, sentence in (old @prose).at(place) {
    @prose.at(place).get(at) == if at == index { sentence.reread(@survey) } else { sentence }
  }

  claim identical(self, Report { ..old self, prose: @prose })

  @prose.reread(place, index, @survey)
}

pub fn Report.confirm_action(edit self, spot: Spot) {
  @actions_for[spot] = @survey.cell_at(spot) else return
  @rewordings_for.swap_remove(spot)
}

pub fn Report.carry_forward(edit self, spot: Spot, is_on: Bool) {
  if is_on { @to_carry.add(spot) } else { @to_carry.swap_remove(spot) }
}

pub fn Report.remove_probe(edit self, id: Int) {
  claim every place: Place {
    place.probe_id() == id or @prose.at(place) == (old @prose).at(place)
  }

  @survey.remove_probe(id)
  @prose.retain(place => place != :probe(id))
  @remove_actions(spot => spot.probe == id)
}

pub fn Report.remove_visit(edit self, id: Int) {
  claim every place: Place {
    if place is :action(spot) and spot.is_at_visit(id) {
      @prose.at(place).is_empty()
    } else {
      @prose.at(place) == (old @prose).at(place)
    }
  }

  @survey.remove_visit(id)
  @remove_actions(spot => spot.is_at_visit(id))
}

pub fn Report.remove_carried(edit self, spot: Spot) {
  require spot.is_carried()
  claim @lacks_only(spot, old self)

  @survey.remove_carried(spot)
  @remove_actions(other => other == spot)
}

// It has lost that passage, and every other has its words, its rechecks and its Carry forward.
pub spec fn Report.lacks_only(self, spot: Spot, before: Report) -> Bool {
  @survey.lacks_only(spot, before.survey)
    and @prose.at(:action(spot)).is_empty()
    and @written_for(spot).is_empty()
    and not @to_carry.has(spot)
    and (every place: Place {
      place == :action(spot) or @prose.at(place) == before.prose.at(place)
    })
    and every other: Spot {
      other == spot
        or (@written_for(other) == before.written_for(other)
          and @to_carry.has(other) == before.to_carry.has(other))
    }
}

// The harm to rule out is a removed number that lingers in a sentence, or as the highest.
pub proof fn a_removed_passage_prints_nothing(survey: Survey, before: Survey, cited: Spot) {
  require cited.followed().is_carried() and survey.lacks_only(cited.followed(), before)
  claim Citation.reading(cited).fact(survey) is none
    and Citation.recheck(cited).fact(survey) is none
  claim every cell: Cell { cell.spot != cited or not survey.is_current(cell) }
}

fn Report.remove_actions(edit self, is_removed: fn(Spot) -> Bool) {
  @prose.retain(place => not (place is :action(spot) and is_removed(spot)))
  @actions_for.retain((spot, _) => not is_removed(spot))
  @rewordings_for.retain((spot, _) => not is_removed(spot))
  @to_carry.retain(spot => not is_removed(spot))
}
