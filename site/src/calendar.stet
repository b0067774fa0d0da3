// Quarters, and dates as an American field sheet has them.
import time { Date }

const months: List<Text> = [
  "January", "February", "March", "April", "May", "June", "July", "August", "September", "October",
  "November", "December",
]

const ordinals: List<Text> = ["first", "second", "third", "fourth"]

pub type Year = Int where 1 <= it <= 9999
pub type QuarterNumber = Int where 1 <= it <= 4

pub data Quarter { year: Year, number: QuarterNumber }
pub Quarter is Ordered

pub fn Quarter.has(self, date: Date) -> Bool {
  date.year == @year and (date.month + 2) / 3 == @number
}

pub fn Quarter.starts_after(self, date: Date) -> Bool {
  date.year < @year or (date.year == @year and (date.month + 2) / 3 < @number)
}

pub fn Quarter.next(self) -> Quarter? {
  if @number < 4 { return Quarter { year: @year, number: @number + 1 } }
  Quarter { year: try Year.of(@year + 1), number: 1 }
}

pub fn Quarter.label(self) -> Text { "Q{@number} {@year}" }

pub fn Quarter.in_words(self) -> Text { "{ordinals[@number - 1]} quarter of {@year}" }

pub fn Quarter.span(self) -> Text {
  "{months[@number * 3 - 3]} to {months[@number * 3 - 1]} {@year}"
}

pub fn short_date(date: Date) -> Text { "{months[date.month - 1].first_bytes(3)} {date.day}" }

pub fn short_date_with_year(date: Date) -> Text { "{short_date(date)}, {date.year}" }

pub fn long_date(date: Date) -> Text { "{months[date.month - 1]} {date.day}" }

pub fn full_date(date: Date) -> Text { "{long_date(date)}, {date.year}" }

// Reads 2026-11-12, 11/12/26, 11/12 or Nov 12. The month comes first, and a date that gives no year
// is in `usual_year`.
pub fn parse_date(text: Str, usual_year: Int) -> Date? {
  if Date.parse(text.trim()) is some(date) { return date }

  parts = text.replace("/", " ").replace(",", " ").words().list().map(part => "{part}")
  if parts.size is not 2 | 3 { return none }
  month = try if text.has('/') { parts[0].to_int() } else { parse_month(parts[0]) }
  year = if parts.get(2) is some(given) { try parse_year(given) } else { usual_year }
  Date.of(year, month, try parts[1].to_int())
}

pub fn parse_month(word: Str) -> Int? {
  start = (word.strip_suffix(".") else word).lower_ascii()
  if start.size < 3 { return none }
  (try months.find_where(month => month.lower_ascii().starts_with(start))) + 1
}

fn parse_year(word: Str) -> Int? {
  year = try word.to_int()
  if 0 <= year < 100 { 2000 + year } else { year }
}
