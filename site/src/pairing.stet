// Which of the next quarter's passages stands for which of the last one's open readings. A
// passage is tied to its reading's Origin when it's made, so usually that tie is the answer.
import ./cells { Cell }
import ./landfill { name_key }
import ./older_saves
import ./spots { Spot }
import ./survey { Carried, Origin, Survey }

pub fn open_cells(last: Survey) -> List<Cell> {
  claim every cell: Cell { result.has(cell) == is_open(cell, last) }
  claim every cell in result { last.cell_at(cell.spot) == cell and last.agrees_with(cell) }

  last.high_cells().filter(cell => last.standing(cell) != :closed)
}

// The ways in which a passage can be a reading's own, in the order that they're tried. None goes by
// its probe's present name, which may have been passed on.
pub type Likeness =
  // The reading isn't tied yet, and the passage has its date and came from its probe. This outranks
  // a tie, since a passage keeps its date when its own reading's visit is redated.
  | same_probe_and_day
  | already_tied
  // As the first, but going by the probe's first name, since a second report for last quarter may
  // have given it another id.
  | same_name_and_day

// `tied` is the spot that the reading is tied to. It's looked up once, and not for each passage.
fn Likeness.holds(
  self,
  kept: Carried,
  cell: Cell,
  tied: Spot?,
  last: Survey,
  next: Survey,
) -> Bool {
  if self == :already_tied { return tied == kept.spot() }
  if tied is not none or kept.date != cell.date { return false }
  origin = last.origin_of(cell)
  next.origins_of(kept.spot()).any(it => if self == :same_probe_and_day {
    it.has_probe_of(origin)
  } else {
    it.has_name_of(origin)
  })
}

// A passage from an older save has no tie, and so has a rule of its own.
fn is_like(
  likeness: Likeness,
  kept: Carried,
  cell: Cell,
  tied: Spot?,
  last: Survey,
  next: Survey,
) -> Bool {
  proved require tied == next.tied_spot(last.origin_of(cell))
  claim if tied is some(own) {
    result == (likeness == :already_tied and own == kept.spot())
  } else {
    not result or resembles(kept, cell, last, next)
  }

  likeness.holds(kept, cell, tied, last, next)
    or (tied is none and older_saves.is_like(likeness, kept, cell, last, next))
}

// Gives each reading that lacks one a passage that's like it. One can't stand for two readings, or
// one of them would be dropped.
pub fn pair_up(
  likeness: Likeness,
  open: [Cell],
  last: Survey,
  next: Survey,
  edit passages: Map<Spot, Spot>,
) {
  proved require every cell in open { last.cell_at(cell.spot) == cell }
  proved require are_paired(passages, open, last, next)
  claim are_paired(passages, open, last, next)
  claim every reading, _ in old passages { passages.has(reading) }
  claim if likeness == :already_tied and each_has_its_own(open, last, next) {
    every cell in open { passages.has(cell.spot) }
  }

  for at, cell in open {
    invariant are_paired(passages, open, last, next)
    invariant if likeness == :already_tied and each_has_its_own(open, last, next) {
      every done in open[..at] { passages.has(done.spot) }
    }

    if passages.has(cell.spot) { continue }
    tied = next.tied_spot(last.origin_of(cell))
    prove if each_has_its_own(open, last, next) {
      every _, taken in passages { tied != taken }
    }

    prove if likeness == :already_tied and each_has_its_own(open, last, next) {
      any kept in next.carried {
        is_like(likeness, kept, cell, tied, last, next) and not passages.values().has(kept.spot())
      }
    }

    own = next.carried.first_where(
      kept => is_like(likeness, kept, cell, tied, last, next)
        and not passages.values().has(kept.spot())
    ) else continue
    passages[cell.spot] = own.spot()
  }
}

spec fn are_paired(passages: Map<Spot, Spot>, open: [Cell], last: Survey, next: Survey) -> Bool {
  are_apart(passages, next)
    and (every reading, _ in passages {
      any cell in open { cell.spot == reading }
    })
    and every cell in open {
      if passages.get(cell.spot) is some(spot) {
        may_stand_for(spot, cell, last, next)
          and (if next.tied_spot(last.origin_of(cell)) is some(own) { own == spot })
      }
    }
}

pub spec fn are_apart(passages: Map<Spot, Spot>, next: Survey) -> Bool {
  every one, spot in passages {
    has_passage(spot, next)
      and every other, its_spot in passages { one == other or spot != its_spot }
  }
}

// Whether one of the next quarter's carried readings stands for one that's high and isn't closed in
// the last. Its probe may have been renamed in either, or removed from the last and added again.
pub fn looks_open(kept: Carried, last: Survey, next: Survey) -> Bool {
  claim if has_open_original(kept, last, next) { result }
  claim if result {
    any cell in open_cells(last) { resembles(kept, cell, last, next) }
  }

  open_cells(last).any(cell => could_be(kept, cell, last, next))
}

fn could_be(kept: Carried, cell: Cell, last: Survey, next: Survey) -> Bool {
  claim if next.tied_spot(last.origin_of(cell)) == kept.spot() { result }
  claim if result { resembles(kept, cell, last, next) }

  probe = next.probe(kept.probe) else panic("a carried reading's probe is in the survey")
  tied = next.tied_spot(last.origin_of(cell))
  Likeness.all.any(likeness => is_like(likeness, kept, cell, tied, last, next))
    or (cell.date == kept.date and name_key(cell.probe) == name_key(probe.name))
}

spec fn resembles(kept: Carried, cell: Cell, last: Survey, next: Survey) -> Bool {
  next.tied_spot(last.origin_of(cell)) == kept.spot()
    or ((cell.date == kept.date or cell.spot.is_at_visit(kept.visit))
      and may_share_probe(kept, cell, last, next))
}

spec fn may_share_probe(kept: Carried, cell: Cell, last: Survey, next: Survey) -> Bool {
  next.origins_of(kept.spot()).any(it => it.has_name_of(last.origin_of(cell)))
    or next.older_heir_of(cell.spot.probe)?.id == kept.probe
    or (next.probe(kept.probe) is some(heir) and name_key(heir.name) == name_key(cell.probe))
}

// It stands for a high reading that the last quarter hasn't closed.
pub spec fn has_open_original(kept: Carried, last: Survey, next: Survey) -> Bool {
  any cell in last.high_cells() {
    next.tied_passage(last.origin_of(cell)) == kept
      and not last.is_last_rechecked(cell, is_over: false)
  }
}

pub spec fn is_open(cell: Cell, last: Survey) -> Bool {
  last.high_cells().has(cell) and not last.is_last_rechecked(cell, is_over: false)
}

pub spec fn has_passage(spot: Spot, next: Survey) -> Bool {
  any kept in next.carried { kept.spot() == spot }
}

pub spec fn has_tied_passage(origin: Origin, next: Survey) -> Bool {
  next.tied_spot(origin) is some(spot) and has_passage(spot, next)
}

pub spec fn each_has_its_own(open: [Cell], last: Survey, next: Survey) -> Bool {
  every cell in open {
    has_tied_passage(last.origin_of(cell), next) and every other in open {
      other.spot == cell.spot
        or next.tied_spot(last.origin_of(other)) != next.tied_spot(last.origin_of(cell))
    }
  }
}

// The passage was the reading's already, or has its date or its visit.
pub spec fn may_stand_for(spot: Spot, cell: Cell, last: Survey, before: Survey) -> Bool {
  before.tied_spot(last.origin_of(cell)) == spot
    or spot.kind() == :carried(cell.date)
    or cell.spot.is_at_visit(spot.visit)
}
