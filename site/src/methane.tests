expect percent(0) == "0.0%"
expect percent(5.04) == "5.04%"
expect percent(12.5) == "12.5%"

expect parse_reading(" 4.2 % ") == :measured(4.2)
expect parse_reading(".4") == :measured(0.4)
expect parse_reading("0") == :measured(0)
expect parse_reading("100") == :measured(100)
expect parse_reading("Flooded") == :unread(:flooded)
expect parse_reading("-") == :unread(:skipped)
expect parse_reading(" ") == :unread(:missing)

test "what isn't plainly a reading is refused" {
  expect parse_reading(each("-1", "100.01", "4,2", "5.004", "<0.1", "ND", "%", ".", "1e1")) is none
}

test "a reading reads back as it's typed" (reading: Reading) {
  expect parse_reading(reading.as_typed()) == reading
}

test "only a number above the limit is over it" {
  expect Reading.measured(5.01).is_over(5)
  expect not Reading.measured(5).is_over(5)
  expect not Reading.unread(:flooded).is_over(0)
}

test "every level prints as a number that reads back exactly" {
  for units in 0..=10_000 {
    expect Hundredths.read(digits(Percent.units(units)))?.units == units
  }
}
