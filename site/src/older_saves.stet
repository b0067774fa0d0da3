// Pairing for a report that was saved before passages were tied to their origins. It has only ids
// to go by: each probe's in last quarter's report, and the visit that each passage came from. Once
// a passage has been paired, it's tied like any other, and this no longer applies to it.
import ./cells { Cell }
import ./landfill { Probe }
import ./pairing { Likeness }
import ./survey { Carried, Survey }

// The reading is one that isn't tied to any passage yet.
pub fn is_like(likeness: Likeness, kept: Carried, cell: Cell, last: Survey, next: Survey) -> Bool {
  is_alike = match likeness {
    :same_probe_and_day => kept.date == cell.date
    :already_tied => is_from_its_visit(kept, cell, last)  // That's the only tie that it has.
    :same_name_and_day => false                           // It has no first names.
  }

  is_alike
    and next.older_heir_of(cell.spot.probe)?.id == kept.probe
    and next.origins_of(kept.spot()).is_empty()
}

// A removed visit's id is used again, so the id alone doesn't say.
fn is_from_its_visit(kept: Carried, cell: Cell, last: Survey) -> Bool {
  last.quarter.has(kept.date)
    and cell.spot.is_at_visit(kept.visit)
    and last.times_reused(kept.visit) == kept.times_reused
}

// The probe that came from `wanted`, if its name is no longer one of last quarter's.
pub fn renamed_heir_of(wanted: Probe, last: Survey, next: Survey) -> Probe? {
  heir = try next.older_heir_of(wanted.id)
  if last.probe_named(heir.name) is none and seems_started_from(last, next) { heir } else { none }
}

// The save doesn't say which report its ids came from, and a second one for that quarter may have
// given them to other probes. The right report has the same name under each id, except for probes
// that were renamed or added since, and a wrong one has only by chance. Asking for all of them
// would miss the very renaming that's being looked for, and asking for one would trust a chance. So
// half is a guess between the two. Where it says no, the reading gets a new probe, and isn't lost.
fn seems_started_from(last: Survey, next: Survey) -> Bool {
  agreeing = last.probes.count(probe => next.older_heir_of(probe.id)?.name == probe.name)
  2 * agreeing >= last.probes.size
}
