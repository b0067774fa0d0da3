// Where a chart puts its readings and its limit.
import ./methane { Percent, Reading }

// This is fine enough that readings a hundredth apart get different heights.
pub const full_scale = 10_000

// Heights run from 0 to `full_scale`. An unread probe has none, and so leaves a gap.
pub data Plot { heights: List<Int?>, limit_height: Int }

pub fn plot(readings: [Reading], limit: Percent) -> Plot {
  claim result.heights.size == readings.size
  claim every at, reading in readings {
    match reading {
      :unread(_) => result.heights[at] is none
      :measured(level) => result.heights[at] is some(height)
        and 0 <= height <= full_scale
        and (height > result.limit_height) == (level > limit)
    }
  }

  claim every at, reading in readings {
    if reading is :measured(level) {
      result.heights[at] is some(height) and is_to_scale(height, level, top_of(readings, limit))
    }
  }

  claim is_to_scale(result.limit_height, limit, top_of(readings, limit))

  // The harm to rule out is gas that seems to fall while it rises.
  claim every i, one in readings {
    every j, other in readings {
      if one is :measured(low) and other is :measured(high) and low < high {
        result.heights[i] is some(lower) and result.heights[j] is some(higher) and lower < higher
      }
    }
  }

  top = top_of(readings, limit)

  // Scaling rounds down, but never so far that two levels meet.
  prove every level: Percent {
    every other: Percent { (scaled(level, top) > scaled(other, top)) == (level > other) }
  } by {
    scaling_keeps_order(level, other, top)
  }

  Plot {
    heights: readings.map(reading => reading.level().map(level => scaled(level, top))),
    limit_height: scaled(limit, top),
  }
}

fn top_of(readings: [Reading], limit: Percent) -> Percent {
  claim result >= limit and every reading in readings {
    if reading is :measured(level) { level <= result }
  }

  claim result == limit or readings.has(:measured(result))

  var top = limit
  for reading in readings {
    if reading is :measured(level) and level > top { top = level }
  }

  top
}

pub fn scaled(level: Percent, top: Percent) -> Int {
  claim if level <= top { is_to_scale(result, level, top) }

  level.units * full_scale / max(top.units, 1)
}

// The height is to `full_scale` as the level is to `top`, rounded down.
pub spec fn is_to_scale(height: Int, level: Percent, top: Percent) -> Bool {
  whole = max(top.units, 1)
  0 <= height <= full_scale and height * whole <= level.units * full_scale < (height + 1) * whole
}

proof fn scaling_keeps_order(level: Percent, other: Percent, top: Percent) {
  claim (scaled(level, top) > scaled(other, top)) == (level > other)
}

test "the scale reaches the limit or the highest reading, whichever is greater" {
  expect plot([:measured(0), :unread(:flooded), :measured(1)], 5)
    == Plot { heights: [0, none, 2000], limit_height: 10_000 }
  expect plot([:measured(20)], 5) == Plot { heights: [10_000], limit_height: 2500 }
  expect plot([:measured(0)], 0) == Plot { heights: [0], limit_height: 0 }
}
