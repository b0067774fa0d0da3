// A high reading, and how far it has been answered.
import ./calendar
import ./methane { percent }
import ./survey { Cell }
import ./wording

// `written_for` has the reading as it stood when the action was first written, or last confirmed,
// and at each rewording since. `rechecks` has those that count, in date order.
pub data FollowUp { cell: Cell, has_action: Bool, rechecks: List<Cell>, written_for: List<Cell> }

pub table Stage    | label: Str {
  awaiting_both    | "Awaiting the action taken and a recheck"
  awaiting_action  | "Awaiting the action taken"
  awaiting_recheck | "Awaiting a recheck"
  outdated         | "Changed since it was answered"
  answered         | "Answered"
}

pub fn FollowUp.stage(self) -> Stage { stage_of(@has_action, @is_rechecked(), @is_outdated()) }

table stage_of(has_action: Bool, is_rechecked: Bool, is_outdated: Bool) -> Stage {
  false | false | _     => :awaiting_both
  false | true  | _     => :awaiting_action
  true  | false | _     => :awaiting_recheck
  true  | true  | true  => :outdated
  true  | true  | false => :answered
}

pub fn FollowUp.is_rechecked(self) -> Bool { @rechecks.any(recheck => recheck.is_read()) }

// An action that was enough for 5.1% may not be for 51%, and "that day" may have become another,
// even if its words cite nothing.
fn FollowUp.is_outdated(self) -> Bool {
  @written_for.is_empty()
    or @written_for.any(then => @has_other_numbers(then) or then.date != @cell.date)
}

fn FollowUp.has_other_numbers(self, then: Cell) -> Bool {
  then.reading != @cell.reading or then.limit != @cell.limit
}

pub fn FollowUp.why_outdated(self) -> Text? {
  var found = List<Text>()
  for then in @written_for {
    if then.date != @cell.date { found.push("for {calendar.long_date(then.date)}") }
    if @has_other_numbers(then) {
      found.push("for {then.reading.in_words()} against a limit of {percent(then.limit)}")
    }
  }

  "This was written {try wording.listed(found)}."
}

pub fn FollowUp.finding(self) -> Text {
  when = calendar.long_date(@cell.date)
  "{@cell.probe} read {@cell.reading.in_words()} on {when}, over its limit of {percent(@cell.limit)}."
}

// What a recheck found.
pub fn outcome(recheck: Cell) -> Text {
  (when, found) = (calendar.full_date(recheck.date), recheck.reading.in_words())
  if not recheck.is_read() { return "A recheck on {when} was {found}." }
  verdict = if recheck.is_high() { "still over the limit" } else { "within the limit" }
  "A recheck on {when} read {found}, {verdict}."
}
