// Keeping a survey's carried readings up to date with the quarter that they came from.
import ./carrying { as_carried, bring_along, drops_nothing }
import ./cells { Cell }
import ./methane { Percent }
import ./pairing { has_passage, open_cells }
import ./spots { Spot }
import ./survey { Carried, Survey }

// Brings along what's open in each of last quarter's surveys, and corrects the passages' numbers.
pub fn catch_up(lasts: [Survey], edit next: Survey) {
  require every last in lasts { last.quarter.next() == next.quarter }
  claim next.only_corrects_or_adds_to(old next)
  claim every last in lasts { is_caught_up(last, next) }

  // A number that's merely high enough would satisfy that.
  claim every last in lasts {
    every cell in open_cells(last) {
      any kept in next.carried {
        next.tied_spot(last.origin_of(cell)) == kept.spot()
          and any source in lasts { gives_number(source, kept.spot(), kept.level, next) }
      }
    }
  }

  for last in lasts { bring_along(last, edit next) }

  spec brought = next
  originals = open_originals(lasts, next)
  next.correct_carried(originals)
  prove every last in lasts {
    every cell in open_cells(last) {
      any one in originals {
        next.tied_spot(last.origin_of(cell)) == one.spot()
          and cell.reading == :measured(one.level)
          and has_passage(one.spot(), brought)
      }
    }
  }

  prove every one in originals {
    any source in lasts { gives_number(source, one.spot(), one.level, next) }
  }
}

// Each open reading as it is now, at the spot of its passage.
fn open_originals(lasts: [Survey], next: Survey) -> List<Carried> {
  proved require every last in lasts { drops_nothing(last, next) }
  claim every one in result {
    has_passage(one.spot(), next)
      and any last in lasts { gives_number(last, one.spot(), one.level, next) }
  }

  claim every last in lasts {
    every cell in open_cells(last) {
      any one in result {
        next.tied_spot(last.origin_of(cell)) == one.spot() and cell.reading == :measured(one.level)
      }
    }
  }

  lasts.flat_map(last => open_cells(last).map(cell => original(cell, last, next)))
}

fn original(cell: Cell, last: Survey, next: Survey) -> Carried {
  claim next.tied_spot(last.origin_of(cell)) == result.spot() and has_passage(result.spot(), next)
  claim if last.agrees_with(cell) { cell.reading == :measured(result.level) }

  kept = next.tied_passage(last.origin_of(cell)) else panic("it has been brought along")
  now = as_carried(cell, last)
  Carried { ..kept, level: now.level, limit: now.limit }
}

// Each reading that isn't closed has a passage, whose number is no lower.
pub spec fn is_caught_up(last: Survey, next: Survey) -> Bool {
  every cell in last.high_cells() {
    last.is_last_rechecked(cell, is_over: false) or any kept in next.carried {
      next.tied_spot(last.origin_of(cell)) == kept.spot()
        and cell.reading is :measured(level)
        and kept.level >= level
    }
  }
}

spec fn gives_number(last: Survey, spot: Spot, level: Percent, next: Survey) -> Bool {
  any cell in open_cells(last) {
    next.tied_spot(last.origin_of(cell)) == spot and cell.reading == :measured(level)
  }
}
