// A high reading, and how far it has been answered.
import ./calendar
import ./cells { Cell }
import ./methane { Percent, percent }
import ./survey { Standing }
import ./wording

pub data FollowUp {
  cell: Cell,
  // The limit that the reading was over in its own quarter.
  first_limit: Percent,
  has_action: Bool,
  // The reading as it stood when the action was first written, or last confirmed, and at each
  // rewording since.
  written_for: List<Cell>,
  // The rechecks that count, in date order.
  rechecks: List<Cell>,
  standing: Standing,
  // Whether Carry forward is on, which only matters while the reading is still over.
  is_to_carry: Bool,
}

pub table Stage    | label: Str {
  awaiting_both    | "Awaiting the action taken and a recheck"
  awaiting_action  | "Awaiting the action taken"
  awaiting_recheck | "Awaiting a recheck"
  still_over       | "Still over the limit"
  outdated         | "Changed since it was answered"
  answered         | "Answered"
}

pub fn FollowUp.stage(self) -> Stage {
  stage_of(@standing, @is_to_carry, @has_action, @is_outdated())
}

table stage_of(
  standing: Standing,
  is_to_carry: Bool,
  has_action: Bool,
  is_outdated: Bool,
) -> Stage {
  :unchecked  | _     | false | _     => :awaiting_both
  :unchecked  | _     | true  | _     => :awaiting_recheck
  :still_over | false | _     | _     => :still_over
  _           | _     | false | _     => :awaiting_action
  _           | _     | true  | true  => :outdated
  _           | _     | true  | false => :answered
}

pub fn FollowUp.needs_confirming(self) -> Bool {
  @has_action and @standing != :unchecked and @is_outdated()
}

// An action that was enough for 5.1% may not be for 51%, and "that day" may have become another,
// even if its words cite nothing.
fn FollowUp.is_outdated(self) -> Bool {
  @written_for.is_empty()
    or @written_for.any(then => @has_other_numbers(then) or then.date != @cell.date)
}

fn FollowUp.has_other_numbers(self, then: Cell) -> Bool {
  then.reading != @cell.reading or then.limit != @cell.limit
}

pub fn FollowUp.why_outdated(self) -> Text? {
  var found = List<Text>()
  for then in @written_for {
    if then.date != @cell.date { found.push("for {calendar.long_date(then.date)}") }
    if @has_other_numbers(then) {
      found.push("for {then.reading.in_words()} against a limit of {percent(then.limit)}")
    }
  }

  "This was written {try wording.listed(found)}."
}

pub fn FollowUp.finding(self) -> Text {
  when = if @cell.spot.is_carried() {
    calendar.full_date(@cell.date)
  } else {
    calendar.long_date(@cell.date)
  }

  found = "{@cell.probe} read {@cell.reading.in_words()} on {when}, over its limit of {percent(@first_limit)}."
  if @cell.limit == @first_limit {
    found
  } else {
    "{found} The limit is now {percent(@cell.limit)}."
  }
}

// What a recheck found.
pub fn outcome(recheck: Cell) -> Text {
  (when, found) = (calendar.full_date(recheck.date), recheck.reading.in_words())
  if not recheck.is_read() { return "A recheck on {when} was {found}." }
  verdict = if recheck.is_high() { "still over the limit" } else { "within the limit" }
  "A recheck on {when} read {found}, {verdict}."
}
