// Small pieces of English.

const small_numbers: List<Text> = [
  "no", "one", "two", "three", "four", "five", "six", "seven", "eight", "nine",
]

// A count brings its noun along, so that a correction can't leave "one readings" in a sentence.
pub fn counted(count: Size, noun: Str) -> Text {
  number = small_numbers.get(count) else "{count}"
  if count == 1 { "{number} {noun}" } else { "{number} {noun}s" }
}

// Gives each name once, as in "A, B and C".
pub fn listed(names: [Text]) -> Text? {
  var others = distinct(names)
  last = try others.pop()
  if others.is_empty() { last } else { "{others.join(", ")} and {last}" }
}

pub fn distinct<T: Equal + Copy>(items: [T]) -> List<T> {
  claim every item in items { result.has(item) }
  claim every item in result { items.has(item) }

  var found = List<T>()
  for item in items {
    if not found.has(item) { found.push(item) }
  }

  found
}

pub fn capitalized(text: Str) -> Text {
  first = text.first_bytes(1)
  "{first.upper_ascii()}{text[first.size..]}"
}

expect [0, 1, 9, 10].map(count => counted(count, "day"))
  == ["no days", "one day", "nine days", "10 days"]

expect listed(["A", "B", "A", "C"]) == "A, B and C"
expect listed([]) is none
expect capitalized("one day") == "One day" and capitalized("") == "" and capitalized("é") == "é"
