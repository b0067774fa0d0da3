// The readings that a survey has carried in from earlier quarters. Each has a passage of its own.
part of survey

// A high reading that an earlier quarter left open, with the limit that it was over.
// `visit` is the id that its visit had there.
pub data Carried {
  probe: Int,
  visit: Int,
  times_reused: Int = 0,  // Only older_saves.stet reads this.
  date: Date,
  level: Percent,
  limit: Percent,
}

pub fn Carried.spot(self) -> Spot { Spot.carried_from(@probe, @visit, @date) }

pub fn Survey.carried_at(self, spot: Spot) -> Carried? {
  @carried.first_where(it => it.spot() == spot)
}

pub fn Survey.carried_cells(self) -> List<Cell> { @carried.map(it => @carried_cell(it)) }

// It goes by this survey's name and limit for the probe.
fn Survey.carried_cell(self, carried: Carried) -> Cell {
  probe = @probe(carried.probe) else panic("a carried reading's probe is in the survey")
  Cell {
    spot: carried.spot(),
    probe: probe.name,
    date: carried.date,
    reading: :measured(carried.level),
    limit: @limits.of(probe.zone),
  }
}

pub fn Survey.add_carried(edit self, carried: Carried, take entered: Rechecks) {
  proved require @quarter.starts_after(carried.date) and @has_probe(carried.probe)
  proved require @carried.all(other => other.probe != carried.probe or other.date != carried.date)
  claim every other: Carried {
    @carried.has(other) == (other == carried or (old @carried).has(other))
  }

  claim @only_adds_to(old self) and @rechecks_of(carried.spot()) == entered

  @rechecks[carried.spot()] = entered
  @carried.push(carried)
  @carried.sort_by(it => it.date)
}

// Adds one of last quarter's probes, with a number after its name if that's taken.
pub fn Survey.take_in_probe(edit self, wanted: Probe, last: Survey) -> Int {
  claim @only_adds_to(old self)
    and identical(@carried, old @carried)
    and identical(@rechecks, old @rechecks)
    and identical(@ties, old @ties)
  claim not (old self).has_probe(result) and any probe in @probes {
    probe.id == result and identical(@first_name(probe), last.first_name(wanted))
  }

  var name = wanted.name, number = 1
  while @probe_named(name) is not none {
    number += 1
    name = "{wanted.name} ({number})"
  }

  id = @next_probe_id
  @probes.push(Probe { ..wanted, id, name })
  @first_names[id] = last.first_name(wanted)
  @next_probe_id += 1
  id
}

// Each carried reading takes the highest number that's given for its spot, if any is.
pub fn Survey.correct_carried(edit self, given: [Carried]) {
  claim identical(self, Survey { ..old self, carried: @carried })
  claim @carried.map(kept => kept.spot()) == (old @carried).map(kept => kept.spot())
  claim every one in given {
    if any kept in old @carried { kept.spot() == one.spot() } {
      any now in @carried {
        now.spot() == one.spot()
          and now.level >= one.level
          and any top in given { top.spot() == now.spot() and top.level == now.level }
      }
    }
  }

  claim every kept in old @carried {
    @carried.has(kept) or any one in given { one.spot() == kept.spot() }
  }

  @carried = @carried.map(kept => kept.corrected(given))
}

// A new number brings its own limit, or the passage could say that 0.4% was over 1.25%.
fn Carried.corrected(self, given: [Carried]) -> Carried {
  claim result.spot() == @spot() and result.is_corrected(self, given)

  top = given.filter(it => it.spot() == @spot()).max_by(it => it.level) else return self
  if top.level == @level { self } else { Carried { ..self, level: top.level, limit: top.limit } }
}

pub spec fn Carried.is_corrected(self, was: Carried, given: [Carried]) -> Bool {
  if every one in given { one.spot() != was.spot() } { return self == was }
  (any one in given { one.spot() == was.spot() and one.level == @level })
    and every one in given { one.spot() != was.spot() or one.level <= @level }
}

pub fn Survey.remove_carried(edit self, spot: Spot) {
  require spot.is_carried()
  claim @lacks_only(spot, old self)

  @carried.retain(it => it.spot() != spot)
  @ties.retain((_, tied) => tied != spot)

  // The reading may be carried in again, and its rechecks mustn't then take these ones' citations.
  if edit @rechecks.get(spot) is some(entered) { entered.clear() }
}

// It has lost that carried reading and its rechecks, and nothing else has changed.
pub spec fn Survey.lacks_only(self, spot: Spot, before: Survey) -> Bool {
  identical(self, Survey { ..before, carried: @carried, rechecks: @rechecks, ties: @ties })
    and @carried == before.carried.filter(one => one.spot() != spot)
    and (every origin, tied in before.ties { tied == spot or @ties.get(origin) == tied })
    and @rechecks_of(spot).all.is_empty()
    and @rechecks_of(spot).next_id == before.rechecks_of(spot).next_id
    and every other: Spot {
      other == spot or @rechecks_of(other) == before.rechecks_of(other)
    }
}

// It may have gained probes and carried readings, and has all that it had, unchanged.
pub spec fn Survey.only_adds_to(self, before: Survey) -> Bool {
  @only_corrects_or_adds_to(before) and every one in before.carried { @carried.has(one) }
}

// The same, except that a carried reading may also have taken a new number and limit.
pub spec fn Survey.only_corrects_or_adds_to(self, before: Survey) -> Bool {
  @quarter == before.quarter
    and @limits == before.limits
    and identical(@visits, before.visits)
    and identical(@readings, before.readings)
    and (every probe in before.probes { @probes.has(probe) })
    and (every one in before.carried { @has_reading_at(one.spot()) })
    and every spot: Spot {
      if not spot.is_carried() or before.has_reading_at(spot) {
        @rechecks_of(spot) == before.rechecks_of(spot)
      }
    }
}
