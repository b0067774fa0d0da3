// Where a chart puts its readings and its limit.
import ./methane { Percent, Reading }

// This is fine enough that readings a hundredth apart get different heights.
pub const full_scale = 10_000

// Heights run from 0 to `full_scale`. An unread probe has none, and so leaves a gap.
pub data Plot { heights: List<Int?>, limit_height: Int }

pub fn plot(readings: [Reading], limit: Percent) -> Plot {
  claim result.heights.size == readings.size
  claim every at, reading in readings {
    match reading {
      :unread(_) => result.heights[at] is none
      :measured(level) => result.heights[at] is some(height)
        and 0 <= height <= full_scale
        and (height > result.limit_height) == (level > limit)
    }
  }

  var top = limit
  for reading in readings {
    if reading is :measured(level) and level > top { top = level }
  }

  // Scaling rounds down, but never so far that a high reading lands on the limit's line.
  prove every level: Percent { (scaled(level, top) > scaled(limit, top)) == (level > limit) } by {
    scaling_keeps_order(level, limit, top)
  }

  Plot {
    heights: readings.map(reading => reading.level().map(level => scaled(level, top))),
    limit_height: scaled(limit, top),
  }
}

pub fn scaled(level: Percent, top: Percent) -> Int { level.units * full_scale / max(top.units, 1) }

proof fn scaling_keeps_order(level: Percent, limit: Percent, top: Percent) {
  claim (scaled(level, top) > scaled(limit, top)) == (level > limit)
}

test "the scale reaches the limit or the highest reading, whichever is greater" {
  expect plot([:measured(0), :unread(:flooded), :measured(1)], 5)
    == Plot { heights: [0, none, 2000], limit_height: 10_000 }
  expect plot([:measured(20)], 5) == Plot { heights: [10_000], limit_height: 2500 }
  expect plot([:measured(0)], 0) == Plot { heights: [0], limit_height: 0 }
}
