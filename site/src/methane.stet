// What a gas meter gives for one probe, and how that's read and written.

pub type Hundredths = Decimal(2)

// Methane as a percentage by volume.
pub type Percent = Hundredths where 0 <= it <= 100

// An unread probe holds no number, so no sum or chart can take it for zero.
pub type Reading = measured(Percent) | unread(Reason)

pub table Reason | label: Str {
  flooded        | "flooded"
  skipped        | "skipped"
  missing        | "no entry"
}

pub fn Reading.level(self) -> Percent? {
  match self {
    :measured(level) => level
    :unread(_) => none
  }
}

// A reading that's exactly at the limit isn't over it.
pub fn Reading.is_over(self, limit: Percent) -> Bool { self is :measured(level) and level > limit }

// The reading as a sentence gives it.
pub fn Reading.in_words(self) -> Text {
  claim match self {
    :measured(level) => result == percent(level)
    :unread(_) => result.starts_with("unread")
  }

  match self {
    :measured(level) => percent(level)
    :unread(reason) => "unread ({reason.label})"
  }
}

// The reading as it's typed in a cell.
pub fn Reading.as_typed(self) -> Text {
  match self {
    :measured(level) => digits(level)
    :unread(:missing) => ""
    :unread(reason) => reason.label
  }
}

// Nothing is rounded, or 5.04 would look as if it were within a limit of 5.0.
pub fn digits(level: Percent) -> Text {
  claim result == spelled(level)

  (whole, part) = (level.units / 100, level.units % 100)
  if part % 10 == 0 { "{whole}.{part / 10}" } else { "{whole}.{part.zero_pad(2)}" }
}

pub fn percent(level: Percent) -> Text {
  claim result == spelled(level) + "%"

  "{digits(level)}%"
}

// The whole percent, a point, the tenths, and the hundredths if there are any.
pub spec fn spelled(level: Percent) -> [u8] {
  (tenths, hundredths) = (level.units / 10 % 10, level.units % 10)
  start = signed_decimal(level.units / 100) + "." + signed_decimal(tenths)
  if hundredths == 0 { start } else { start + signed_decimal(hundredths) }
}

pub fn parse_percent(text: Str) -> Percent? {
  number = (text.trim().strip_suffix("%") else text).trim()
  if not number.bytes.any(byte => byte.is_digit()) { return none }
  if not number.bytes.all(byte => byte is '0'..='9' | '.') { return none }

  // The zero lets ".4" through.
  Percent.of(try Hundredths.read("0{number}"))
}

pub fn parse_reading(text: Str) -> Reading? {
  match text.trim().lower_ascii() {
    "" => :unread(:missing)
    "f" | "flooded" | "water" | "watered in" => :unread(:flooded)
    "s" | "skip" | "skipped" | "unread" | "not read" | "nr" | "n/a" | "-" | "–" | "—" =>
      :unread(:skipped)
    else => :measured(try parse_percent(text))
  }
}

pub fn not_a_reading(typed: Str) -> Text {
  "“{typed.trim()}” isn’t a reading. Give 0 to 100 with up to two decimals, or flooded or skipped."
}

pub fn reading_complaint(typed: Str) -> Text? {
  if parse_reading(typed) is none { not_a_reading(typed) } else { none }
}

pub fn limit_complaint(typed: Str) -> Text? {
  if parse_percent(typed) is not none { return none }
  "A limit has to be a number from 0 to 100, with up to two decimals."
}
