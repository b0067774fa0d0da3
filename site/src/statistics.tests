import ./fixtures { small_survey }

test "unread probes pull neither the lowest nor the average down" {
  cells = small_survey().cells()
  expect highest(cells) == 4
  expect lowest(cells) == 0.5
  expect average(cells) == 1.88
}

test "there are no figures where nothing was read" {
  cells = small_survey().cells().filter(cell => not cell.is_read())
  expect highest(cells) is none and lowest(cells) is none and average(cells) is none
}
