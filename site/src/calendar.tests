const autumn = Quarter { year: 2026, number: 4 }

expect autumn.in_words() == "fourth quarter of 2026"
expect autumn.span() == "October to December 2026"
expect autumn.next() == Quarter { year: 2027, number: 1 }
expect Quarter { year: 2027, number: 3 }.next() == Quarter { year: 2027, number: 4 }

test "a quarter runs from its first day to its last" {
  expect autumn.has(Date { year: 2026, month: 10, day: 1 })
  expect autumn.has(Date { year: 2026, month: 12, day: 31 })
  expect not autumn.has(Date { year: 2026, month: 9, day: 30 })
  expect not autumn.has(Date { year: 2025, month: 11, day: 12 })
}

test "a date is read however a field sheet writes it" {
  text = each("2026-11-02", "11/2/2026", "11/02/26", "11/2", "Nov 2", "nov. 2", "November 2, 2026")
  expect parse_date(text, 2026) == Date { year: 2026, month: 11, day: 2 }
}

test "nothing else is taken for a date" {
  expect parse_date(each("", "4.2", "1 2", "GP 4", "Ma 4", "11/31", "13/1", "n/a"), 2026) is none
}

test "each month and each quarter goes by its own name" {
  firsts = List.filled_by(12, at => Date { year: 2026, month: at + 1, day: 1 })
  expect firsts.map(date => long_date(date).replace(" 1", "")).join(" ")
    == "January February March April May June July August September October November December"
  expect [1, 2, 3].map(number => Quarter { year: 2026, number }.in_words())
    == ["first quarter of 2026", "second quarter of 2026", "third quarter of 2026"]
}
