// What a survey remembers about which of last quarter's readings each carried passage stands for.
part of survey

// Tells a reading from any other, whatever its probe and its visit are called later. Its ids alone
// wouldn't, since two reports for one quarter may have given those to different probes and visits.
pub data Origin { spot: Spot, first_name: Text, first_date: Date }

pub fn Origin.has_probe_of(self, other: Origin) -> Bool {
  @spot.probe == other.spot.probe and @has_name_of(other)
}

pub fn Origin.has_name_of(self, other: Origin) -> Bool {
  name_key(@first_name) == name_key(other.first_name)
}

pub fn Survey.origin_of(self, cell: Cell) -> Origin {
  redated_from = if cell.spot.is_carried() { none } else { @first_dates.get(cell.spot.visit) }
  Origin {
    spot: cell.spot,
    first_name: @first_names.get(cell.spot.probe) else cell.probe,
    first_date: redated_from else cell.date,
  }
}

pub fn Survey.first_name(self, probe: Probe) -> Text { @first_names.get(probe.id) else probe.name }

// Records that one of last quarter's readings has its passage at this spot.
pub fn Survey.tie(edit self, origin: Origin, spot: Spot) { @ties[origin] = spot }

pub fn Survey.tied_spot(self, origin: Origin) -> Spot? { @ties.get(origin) }

pub fn Survey.tied_passage(self, origin: Origin) -> Carried? { @carried_at(try @tied_spot(origin)) }

// A passage has more than one origin if two reports for last quarter have its reading.
pub fn Survey.origins_of(self, spot: Spot) -> List<Origin> {
  @ties.filter((_, tied) => tied == spot).keys()
}

// The probe that came from last quarter's with that id. Only an older save has recorded this.
pub fn Survey.older_heir_of(self, last_id: Int) -> Probe? {
  @probe(try @inherited_probes.get(last_id))
}

// This tells a visit from the removed ones that had its id.
pub fn Survey.times_reused(self, visit: Int) -> Int { @removed_visits.count(id => id == visit) }
