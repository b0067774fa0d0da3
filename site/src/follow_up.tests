// A plain model of the rules on rechecks, which shares no code with them.
import json
import time { Date }
import ./citations { Citation, Statistic }
import ./fixtures { day, small_survey, spot }
import ./methane { Reading }
import ./pasting
import ./rechecks { Recheck }
import ./report { Report }

// The reading is GP-1's on November 9, which is day 1. Day 4 is in the next quarter.
const days: List<Date> = [
  day(11, 8),
  day(11, 9),
  day(12, 1),
  day(12, 31),
  Date { year: 2027, month: 1, day: 1 },
]

type Day = Int where 0 <= it <= 4
type Level = Int where 4 <= it <= 8

type Step =
  | typed(Day, Level?)
  | pasted(Day, Level?)
  | removed(Day)
  | corrected(Level)
  | flip_limit
  | flip_carry

// `found` has the recheck for each day, which is none if it was flooded.
data Model { level: Int = 7, limit: Int = 5, is_to_carry: Bool = false, found: Map<Int, Int?> }

fn Model.take_step(edit self, step: Step) {
  match step {
    :typed(on, level) => @found[on] = level
    :pasted(on, level) => if @level > @limit and on > 0 { @found[on] = level }
    :removed(on) => _ = @found.swap_remove(on)
    :corrected(level) => @level = level
    :flip_limit => @limit = 11 - @limit
    :flip_carry => @is_to_carry = not @is_to_carry
  }
}

fn Model.numbers(self, first: Int, last: Int) -> List<Int> {
  var numbers = List<Int>()
  for on in first..=last {
    if @level > @limit and @found.get(on) is some(some(number)) { numbers.push(number) }
  }

  numbers
}

fn reading_of(level: Level?) -> Reading {
  :measured(Percent.units((level else return :unread(:flooded)) * 100))
}

fn take_step(step: Step, model: Model, edit report: Report) {
  high = spot(1, 2)
  entered = report.survey.rechecks_of(high)
  match step {
    :typed(on, level) => {
      recheck = Recheck { id: entered.id_for(days[on]), date: days[on], reading: reading_of(level) }
      report.survey.record_recheck(high, recheck)
    }
    :pasted(on, level) => {
      line = "GP-1 {days[on]} {reading_of(level).as_typed()} recheck"
      pasting.apply(line, edit report.survey, days[4])
    }
    :removed(on) => report.survey.remove_recheck(high, entered.id_for(days[on]))
    :corrected(level) => report.survey.record(high, reading_of(level))
    :flip_limit => report.survey.limits.boundary = Percent.units(model.limit * 100)
    :flip_carry => report.carry_forward(high, model.is_to_carry)
  }

  report.confirm_action(high)
}

fn figure(statistic: Statistic, report: Report) -> Text? {
  Citation.figure(statistic, :probe(1)).fact(report.survey)?.text
}

test "Draft, the figures and next quarter match the model through any session" (steps: List<Step>) {
  var model = Model { found: Map() }, report = Report(small_survey().quarter)
  report.survey = small_survey()
  report.survey.record(spot(1, 2), :measured(7))
  report.write(:action(spot(1, 2)), "We opened the well.")

  for step in steps {
    model.take_step(step)
    take_step(step, model, edit report)

    latest = model.numbers(1, 4).last()
    is_open = model.level > model.limit and not (latest is some(last) and last <= model.limit)
    expect report.is_draft() == (is_open and (latest is none or not model.is_to_carry))

    top = max(model.level, model.numbers(1, 3).max() else 0)
    expect figure(:highest, report) == "{top}.0%"
    expect Statistic.highest.text_in_table(report.survey, :probe(1)).ends_with("(recheck)")
      == (top > model.level)
    expect figure(:average, report) == "{(model.level + 1) / 2}.{(model.level + 1) % 2 * 5}%"

    next = report.for_next_quarter() else panic("there's a next quarter")
    expect next.follow_ups().map(it => it.rechecks.size)
      == if is_open { [model.found.count((on, _) => on > 0)] } else { [] }
    january = if is_open { model.numbers(4, 4).first() } else { none }
    expect figure(:highest, next) == (january.map(number => "{number}.0%") else "unread")
    expect figure(:lowest, next) == "unread" and figure(:over_limit, next) == "no readings"
    expect json.try_decode<Report>(json.encode(next)) == next
  }

  expect json.try_decode<Report>(json.encode(report)) == report
}
