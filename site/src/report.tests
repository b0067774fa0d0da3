import time
import ./fixtures { day, recheck, small_survey, spot }
import ./follow_up { Stage }
import ./rechecks { Recheck, Rechecks }
import ./survey { Carried, Visit }
import ./methane
import ./pasting
import ./wording

const high = Spot(1, 2)

fn with_high_reading() -> Report {
  var report = Report(small_survey().quarter)
  report.survey = small_survey()
  report.survey.record(high, :measured(6))
  report
}

fn answered() -> Report {
  var report = with_high_reading()
  report.write(:action(high), "We opened the well.")
  report.survey.record_recheck(high, recheck(1, day(11, 9), 0))
  report
}

fn stages(report: Report) -> List<Stage> { report.follow_ups().map(it => it.stage()) }

test "a high reading needs words, and a whole recheck that doesn't come before it" {
  var report = with_high_reading()
  report.write(:action(high), " \n ")
  expect stages(report) == [:awaiting_both]
  report.write(:action(high), "We opened the well.")
  partial = each(
    Recheck { id: 1, date: day(11, 12), reading: :unread(each(methane.Reason.all)) },
    recheck(1, none, 2),
    recheck(1, day(11, 8), 2),
  )
  report.survey.record_recheck(high, partial)
  expect stages(report) == [:awaiting_recheck] and report.is_draft()
  expect stages(answered()) == [:answered] and not answered().is_draft()
}

test "the latest recheck with a number decides, and neither an unread one nor a visit closes" {
  var report = answered()
  report.survey.record_recheck(high, recheck(2, day(11, 10), 5.01))
  unread = Recheck { id: 3, date: day(11, 11), reading: :unread(each(methane.Reason.all)) }
  report.survey.record_recheck(high, unread)
  report.survey.record(spot(1, report.survey.add_visit(day(12, 7))), :measured(0))
  expect stages(report) == [:still_over] and report.is_draft()
  report.survey.record_recheck(high, recheck(2, day(11, 10), 5))
  expect stages(report) == [:answered]
}

test "carrying forward stands in for neither a recheck nor a confirmed action" {
  var report = with_high_reading()
  report.survey.record_recheck(high, recheck(1, day(11, 10), 7))
  report.carry_forward(high, true)
  expect stages(report) == [:awaiting_action]
  report.write(:action(high), "We opened the well.")
  report.survey.record(high, :measured(60))
  expect stages(report) == [:outdated]
  report.confirm_action(high)
  expect stages(report) == [:answered]
  report.survey.remove_recheck(high, 1)
  expect stages(report) == [:awaiting_recheck]
}

test "a space isn't an action, whatever its kind" {
  var report = answered()
  report.write(:action(high), each("\u{a0}", "\u{3000}\n", " \u{200b}"))
  expect stages(report) == [:awaiting_action] and report.is_draft()
}

test "correcting a high reading reopens its answer, even after the action is edited" {
  var report = answered()
  report.survey.record(high, :measured(60))
  report.write(:action(high), "We opened the well!")
  expect stages(report) == [:outdated] and report.is_draft()
  report.confirm_action(high)
  expect not report.is_draft()
}

test "an action that's no longer printed doesn't keep the report a draft, and isn't lost" {
  var report = answered()
  report.write(:action(high), "We saw [GP-1, Nov 9], and then [GP-1, Nov 9, recheck].")
  report.survey.record(high, :measured(0.6))
  expect stages(report).is_empty() and not report.is_draft()
  report.survey.record(high, :measured(6))
  expect stages(report) == [:answered] and not report.is_draft()
  report.survey.record_recheck(high, recheck(1, day(11, 9), 4))
  expect report.marks().size == 1
}

test "a new visit doesn't inherit the answer of one that was removed" {
  var report = answered()
  report.carry_forward(high, true)
  report.remove_visit(2)
  report.survey.record(spot(1, report.survey.add_visit(day(11, 2))), :measured(6))
  expect stages(report) == [:awaiting_both] and not report.follow_ups()[0].is_to_carry
}

test "a marked sentence makes a draft wherever it's printed" {
  var report = answered()
  place = each(Place.section(each(manuscript.Section.all)), :probe(3), :action(high))
  report.write(place, "It fell to [lowest].")
  expect not report.is_draft()
  report.survey.record(spot(3, 1), :unread(:flooded))
  expect report.is_draft()
}

type ProbeId = Int where 1 <= it <= 3
type Level = Int where 0 <= it <= 3
type Which = Int where 0 <= it <= 1
type Step = correct(ProbeId, Level?) | reword(Which) | cut_and_paste | reread(Which)

// The model knows nothing of citations. It keeps the three readings of October 5, and a copy of
// them from when each sentence was last reread, and from each time that it was reworded since.
test "marks match a plain model through any session" (steps: List<Step>) {
  var report = with_high_reading()
  for probe in 1..=3 { report.survey.record(spot(probe, 1), :measured(1)) }
  place = Place.section(:summary)
  var texts: List<Text> = ["It was [GP-1, Oct 5].", "It averaged [average on Oct 5]."]
  report.write(place, texts.join(" "))
  var levels: List<Int?> = [1, 1, 1]
  var seen: List<List<List<Int?>>> = [[copy levels], [copy levels]]

  for step in steps {
    match step {
      :correct(probe, level) => {
        levels[probe - 1] = level
        report.survey.record(
          spot(probe, 1),
          if level is some(units) {
            :measured(methane.Percent.units(units * 100))
          } else {
            :unread(:flooded)
          },
        )
      }
      :reword(which) => {
        texts[which] = "And {texts[which]}"
        seen[which].push(copy levels)
      }
      :cut_and_paste => report.write(place, "")
      :reread(which) => {
        seen[which] = [copy levels]
        report.reread(place, which)
      }
    }

    report.write(place, texts.join(" "))
    marks = report.prose.at(place).map(sentence => sentence.is_marked(report.survey))
    expect marks == [seen[0].any(it => it[0] != levels[0]), seen[1].any(it => it != levels)]
  }

  expect json.try_decode<Report>(json.encode(report)) == report
}

type AnswerStep = flip_number | flip_limit | flip_date | flip_recheck | reword | confirm

// The model has the number, the limit and the day for which the action was last confirmed, and for
// each time that it has been reworded since.
test "an answer stands just while its words were all written for the reading as it is" (
  steps: List<AnswerStep>,
) {
  var report = answered(), number = 6, limit = 5, date = 9, delay = 0
  var text = "We opened the well."
  var written_for: List<(Int, Int, Int)> = [(number, limit, date)]

  for step in steps {
    match step {
      :flip_number => number = 13 - number
      :flip_limit => limit = 9 - limit
      :flip_date => date = 17 - date
      :flip_recheck => delay = 1 - delay
      :reword => {
        text = "And {text}"
        report.write(:action(high), text)
        written_for.push((number, limit, date))
      }
      :confirm => {
        report.confirm_action(high)
        written_for = [(number, limit, date)]
      }
    }

    report.survey.record(high, :measured(methane.Percent.units(number * 100)))
    report.survey.limits.boundary = methane.Percent.units(limit * 100)
    report.survey.update_visit(Visit { id: 2, date: day(11, date) })
    report.survey.record_recheck(high, recheck(1, day(11, 9 + delay), methane.Percent.units(delay)))

    expect report.is_draft() == written_for.any(it => it != (number, limit, date))
  }
}

test "next quarter keeps the site's limits, but not last quarter's answers" {
  var report = answered()
  report.survey.limits.boundary = 2.5
  var next = report.for_next_quarter() else panic("there's a next quarter")
  for month in 1..=2 {
    _ = next.survey.add_visit(time.Date { year: 2027, month, day: 5 })
  }

  next.survey.record(high, :measured(3))
  expect stages(next) == [:awaiting_both]
}

test "a report that was saved before sentences had dropped citations still opens" {
  saved = json.encode(answered())
  older = saved.replace(`,"dropped":[]`, "")
  expect older != saved and json.try_decode<Report>(older) == answered()
}

test "one from before citations had dates opens too, and asks once about a cited recheck" {
  var report = answered()
  report.write(:probe(1), "It was [GP-1, Nov 9]. It fell to [GP-1, Nov 9, recheck].")
  older = json.encode(report)
    .replace(`,"is_in_doubt":false`, "")
    .replace(`],"date":null`, "]")
    .replace(`],"date":"2026-11-09"`, "]")
  var opened = json.decode<Report>(older)
  expect opened.marks().map(mark => mark.index) == [1]
  opened.reread(:probe(1), 1)
  expect opened == report
}

test "one from before pastes and excesses keeps its marks, and asks once about the highest" {
  var report = answered()
  report.write(:probe(2), "It was [GP-1, Oct 5]. It hit [highest at GP-2]. It fell to [lowest].")
  report.survey.record(spot(1, 1), :measured(1.1))
  older = json.encode(report)
    .replace(`,"is_pasted":false`, "")
    .replace(`,"excesses":null`, "")
    .replace(`,"excesses":[]`, "")
  expect not older.contains("is_pasted") and not older.contains("excesses")
  var opened = json.decode<Report>(older)
  expect opened.marks().map(mark => mark.index) == [0, 1]
  opened.reread(:probe(2), 1)
  expect opened == report
}

test "an action whose reading wasn't recorded, as in a hand-edited copy, has to be confirmed" {
  var report = answered()
  report.actions_for = Map()
  expect stages(report) == [:outdated]
  report.confirm_action(high)
  expect not report.is_draft()
}

// Its visit had the id that November's has here.
const carried = Carried { probe: 1, visit: 2, date: day(9, 20), level: 9, limit: 5 }

fn with_carried_reading() -> Report {
  var report = answered()
  report.survey.add_carried(carried, Rechecks())
  report.survey.record_recheck(carried.spot(), recheck(1, day(9, 25), 8))
  report.write(:action(carried.spot()), "We drilled a well for that [GP-1, Sep 20, 2026].")
  report
}

test "a carried reading comes first, and is closed by this report's limit" {
  var report = with_carried_reading()
  expect stages(report) == [:still_over, :answered]
  report.survey.limits.boundary = each(8, 9)
  expect stages(report) == [:outdated] and report.marks().size == 1
}

test "raising the limit above a carried reading doesn't drop it" {
  var report = with_carried_reading()
  report.survey.record_recheck(carried.spot(), recheck(1, day(9, 25), 30))
  report.survey.limits.boundary = 10
  expect stages(report) == [:still_over]
  expect report.follow_ups()[0].finding()
    == "GP-1 read 9.0% on September 20, 2026, over its limit of 5.0%. The limit is now 10.0%."
}

test "nor does removing a visit, though removing its probe does" {
  var report = with_carried_reading()
  report.carry_forward(carried.spot(), true)
  report.remove_visit(2)
  expect stages(report) == [:answered]
  report.remove_probe(1)
  expect stages(report).is_empty()
}

type Chore = paste_over | cite_average | cite_in_a_note | cut | reread_all
type Routine = List<Chore> where it.size <= 6

fn do_chore(chore: Chore, version: Int, edit report: Report) {
  summary = Place.section(:summary)
  text = report.prose.source(summary, report.survey)
  match chore {
    :paste_over => report.write(summary, fixtures.ten_sentences(version))
    :cite_average => report.write(summary, "{text} The average was [average].")
    :cite_in_a_note => report.write(:probe(1 + version % 6), "It beat [average] in the [quarter].")
    :cut => report.write(summary, "")
    :reread_all => for mark in report.marks() { report.reread(mark.place, mark.index) }
  }
}

test "whatever is done to the prose each quarter, a large report's save stays small" (
  routine: Routine,
) {
  set_time_limit(2m)
  var report = Report(Quarter { year: 2025, number: 1 })
  for quarter in 0..6 {
    pasting.apply(fixtures.large_sheet(report.survey.quarter), edit report.survey, day(12, 31))

    // A sentence that has gone unread for longer than a quarter still has its own average's
    // readings.
    came = report.marks().flat_map(mark => mark.sentence.cites()).filter_map(cite => cite.seen)
    averages = wording.distinct(came.filter(fact => not fact.basis.is_empty())).size
    for at, chore in routine { do_chore(chore, quarter * 6 + at, edit report) }
    saved = json.encode(report)
    expect saved.size < 200_000 + 50_000 * max(averages - 1, 0)
    expect json.try_decode<Report>(saved) == report
    report = report.for_next_quarter() else panic("there's a next quarter")
  }
}
