// Where a reading or a recheck belongs.
import json { Json }
import time { Date }

// A spot goes by the ids of a probe and a visit. The other two fields are its `kind`, as it's
// saved.
pub type Spot {
  pub readonly probe: Int,
  pub readonly visit: Int,
  carried: Date? = none,
  recheck: Int? = none,
}

pub Spot is Json

pub type Kind =
  // A reading at one of this quarter's visits.
  | own
  // A reading from an earlier quarter, with its date there. Its visit isn't one of this quarter's.
  | carried(Date)
  // A recheck of either, with its own id.
  | recheck(Int)

pub fn Spot.new(probe: Int, visit: Int) -> Spot { Spot { probe, visit } }

pub fn Spot.carried_from(probe: Int, visit: Int, date: Date) -> Spot {
  Spot { probe, visit, carried: date }
}

// The spot of one of this reading's rechecks.
pub fn Spot.for_recheck(self, id: Int) -> Spot { Spot { ..self, recheck: id } }

// The spot of the reading that a recheck follows. A reading's is its own.
pub fn Spot.followed(self) -> Spot { Spot { ..self, recheck: none } }

pub fn Spot.kind(self) -> Kind {
  if @recheck is some(id) { return :recheck(id) }
  if @carried is some(date) { :carried(date) } else { :own }
}

pub fn Spot.is_carried(self) -> Bool { @kind() is :carried(_) }

pub fn Spot.is_recheck(self) -> Bool { @kind() is :recheck(_) }

// Whether it's a reading at that visit of this quarter, or a recheck of one.
pub fn Spot.is_at_visit(self, id: Int) -> Bool { @visit == id and @carried is none }

// An order that no corrected date or name can change.
pub fn Spot.rank(self) -> (Int, Int, Int, Text) {
  (@visit, @probe, @recheck else 0, @carried.map(date => "{date}") else "")
}

// Claims elsewhere use these two functions to get from a recheck to its reading, and back.
pub proof fn a_recheck_follows_just_its_reading(reading: Spot, id: Int) {
  require not reading.is_recheck()
  claim reading.for_recheck(id).kind() == :recheck(id)
  claim reading.for_recheck(id).followed() == reading and reading.followed() == reading
}
