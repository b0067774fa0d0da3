// The figures that are worked out from readings. Each is none, and not zero, if nothing was read.
import ./cells { Cell }
import ./methane { Percent }

pub fn highest(cells: [Cell]) -> Percent? {
  claim (result is none) == (every cell in cells { cell.reading is :unread(_) })
  claim if result is some(top) {
    (any cell in cells { cell.reading == :measured(top) })
      and (every cell in cells {
        if cell.reading is :measured(level) { level <= top }
      })
  }

  var found: Percent? = none
  for cell in cells {
    if cell.reading is :measured(level) and level >= (found else level) { found = level }
  }

  found
}

pub fn lowest(cells: [Cell]) -> Percent? {
  claim (result is none) == (every cell in cells { cell.reading is :unread(_) })
  claim if result is some(bottom) {
    (any cell in cells { cell.reading == :measured(bottom) })
      and (every cell in cells {
        if cell.reading is :measured(level) { level >= bottom }
      })
  }

  var found: Percent? = none
  for cell in cells {
    if cell.reading is :measured(level) and level <= (found else level) { found = level }
  }

  found
}

// The mean of the readings that were taken, to the nearest hundredth.
pub fn average(cells: [Cell]) -> Percent? {
  spec taken = cells.count(cell => cell.reading is :measured(_))
  spec sum = cells.sum(cell => if cell.reading is :measured(level) { level.units } else { 0 })
  claim (result is none) == (taken == 0)
  claim if result is some(mean) { -taken < 2 * (mean.units * taken - sum) <= taken }

  var count = 0, total = 0
  for cell in cells {
    :measured(level) = cell.reading else continue
    count += 1
    total += level.units
  }

  if count == 0 { return none }
  Percent.units((2 * total + count) / (2 * count))
}

// The harm to rule out is a flooded probe that makes the site look safer than it is.
pub proof fn an_unread_probe_moves_no_figure(cells: [Cell], with_unread: [Cell], unread: Cell) {
  claim if unread.reading is :unread(_) and with_unread == cells + [unread] {
    highest(with_unread) == highest(cells)
      and lowest(with_unread) == lowest(cells)
      and average(with_unread) == average(cells)
  }
}
