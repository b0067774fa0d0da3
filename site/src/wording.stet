// Small pieces of English.

const small_numbers: List<Text> = [
  "no", "one", "two", "three", "four", "five", "six", "seven", "eight", "nine",
]

// A count brings its noun along, so that a correction can't leave "one readings" in a sentence.
pub fn counted(count: Size, noun: Str) -> Text {
  claim result == spelled(count) + " " + noun + if count == 1 { "" } else { "s" }

  number = small_numbers.get(count) else "{count}"
  if count == 1 { "{number} {noun}" } else { "{number} {noun}s" }
}

spec fn spelled(count: Int) -> [u8] {
  match count {
    0 => "no"
    1 => "one"
    2 => "two"
    3 => "three"
    4 => "four"
    5 => "five"
    6 => "six"
    7 => "seven"
    8 => "eight"
    9 => "nine"
    else => signed_decimal(count)
  }
}

// Gives each name once, as in "A, B and C".
pub fn listed(names: [Text]) -> Text? {
  claim (result is none) == names.is_empty()
  claim if names.first() is some(only) and names.all(name => name == only) { result == only }

  var others = distinct(names)
  last = try others.pop()
  if others.is_empty() { last } else { "{others.join(", ")} and {last}" }
}

pub fn distinct<T: Equal + Copy>(items: [T]) -> List<T> {
  claim every item in items { result.has(item) }
  claim every item in result { items.has(item) }
  claim every j in 0..result.size {
    every i in 0..j { result[i] != result[j] }
  }

  var found = List<T>()
  for item in items {
    if not found.has(item) { found.push(item) }
  }

  found
}

pub fn capitalized(text: Str) -> Text {
  first = text.first_bytes(1)
  "{first.upper_ascii()}{text[first.size..]}"
}

expect [0, 1, 9, 10].map(count => counted(count, "day"))
  == ["no days", "one day", "nine days", "10 days"]

expect listed(["A", "B", "A", "C"]) == "A, B and C"
expect listed([]) is none
expect capitalized("one day") == "One day" and capitalized("") == "" and capitalized("é") == "é"
