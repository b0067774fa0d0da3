// The rechecks of a survey's high readings: which have been entered, and which of those count.
part of survey

// What a high reading's latest recheck with a number says of it.
pub type Standing = unchecked | still_over | closed

pub fn Survey.rechecks_of(self, spot: Spot) -> Rechecks { @rechecks.get(spot) else Rechecks() }

// What has been entered for the recheck at this spot, whether or not it counts.
pub fn Survey.entered_at(self, spot: Spot) -> Recheck? {
  :recheck(id) = spot.kind() else return none
  @rechecks_of(spot.followed()).all.first_where(recheck => recheck.id == id)
}

pub fn Survey.record_recheck(edit self, spot: Spot, recheck: Recheck) {
  var changed = @rechecks_of(spot)
  if not changed.put(recheck) { fail Refusal.recheck_date_taken }
  @rechecks[spot] = changed
}

pub spec fn Survey.differs_only_in_rechecks(self, other: Survey) -> Bool {
  @quarter == other.quarter
    and @limits == other.limits
    and identical(@probes, other.probes)
    and identical(@visits, other.visits)
    and identical(@carried, other.carried)
    and identical(@readings, other.readings)
}

pub fn Survey.remove_recheck(edit self, spot: Spot, id: Int) {
  if edit @rechecks.get(spot) is some(entered) { entered.remove(id) }
}

pub fn Survey.refuse_future_rechecks(edit self, today: Date) {
  claim @has_no_recheck_after(today)
  claim every spot: Spot {
    @rechecks_of(spot).are_checked((old self).rechecks_of(spot), today)
  }

  for _, edit entered in @rechecks { entered.refuse_dates_after(today) }
}

pub spec fn Survey.has_no_recheck_after(self, today: Date) -> Bool {
  every spot: Spot {
    every recheck in @rechecks_of(spot).all {
      if recheck.date is some(date) { date <= today }
    }
  }
}

// A reading's rechecks that count, in date order.
pub fn Survey.recheck_cells(self, cell: Cell) -> List<Cell> {
  claim every found: Cell { result.has(found) == @is_recheck_of(found, cell) }
  claim every j in 0..result.size {
    every i in 0..j { result[i].date < result[j].date }
  }

  counted = @rechecks_of(cell.spot).all.filter_map(it => counted_cell(it, cell))
  prove every j in 0..counted.size {
    every i in 0..j { counted[i].date != counted[j].date }
  }

  counted.sorted_by(it => it.date)
}

// The cell of one of a reading's rechecks, if that counts.
fn counted_cell(recheck: Recheck, cell: Cell) -> Cell? {
  date = try recheck.date
  if not cell.needs_follow_up() or date < cell.date or recheck.reading == :unread(:missing) {
    return none
  }

  Cell { ..cell, spot: cell.spot.for_recheck(recheck.id), date, reading: recheck.reading }
}

// A recheck counts while its reading has a passage, once it has been filled in and is no earlier.
pub spec fn Survey.is_recheck_of(self, found: Cell, cell: Cell) -> Bool {
  was_entered = any recheck in @rechecks_of(cell.spot).all {
    found.spot == cell.spot.for_recheck(recheck.id)
      and recheck.date == found.date
      and recheck.reading == found.reading
  }

  was_entered
    and cell.needs_follow_up()
    and found.reading != :unread(:missing)
    and found.date >= cell.date
    and found.probe == cell.probe
    and found.limit == cell.limit
}

// The rechecks that count and are dated within the quarter, of one probe or of them all.
pub fn Survey.rechecks_in_quarter(self, probe: Int? = none) -> List<Cell> {
  claim every found: Cell {
    result.has(found)
      == (@has_recheck_in_quarter(found) and (probe is none or probe == found.spot.probe))
  }

  spots = @rechecks.keys().filter(spot => probe is none or probe == spot.probe)
  rechecked = spots.filter_map(spot => @cell_at(spot))
  prove every cell in rechecked {
    @cell_at(cell.spot) == cell
      and not cell.is_recheck()
      and (probe is none or probe == cell.spot.probe)
  }

  counted = rechecked.flat_map(cell => @recheck_cells(cell))
  prove every found: Cell {
    counted.has(found) == any cell in rechecked { @is_recheck_of(found, cell) }
  }

  counted.filter(recheck => @quarter.has(recheck.date))
}

pub spec fn Survey.has_recheck_in_quarter(self, found: Cell) -> Bool {
  @quarter.has(found.date)
    and @cell_at(found.spot.followed()) is some(cell)
    and @is_recheck_of(found, cell)
}

// A reading's latest recheck that has a number.
pub fn Survey.latest_recheck(self, cell: Cell) -> Cell? {
  claim if result is some(latest) { @is_recheck_of(latest, cell) and latest.is_read() }
  claim every other in @recheck_cells(cell) {
    if other.is_read() { result is some(latest) and other.date <= latest.date }
  }

  @recheck_cells(cell).last_where(recheck => recheck.is_read())
}

pub fn Survey.standing(self, cell: Cell) -> Standing {
  claim (result == :closed) == @is_last_rechecked(cell, is_over: false)
  claim (result == :still_over) == @is_last_rechecked(cell, is_over: true)

  latest = @latest_recheck(cell) else return :unchecked
  if latest.is_high() { :still_over } else { :closed }
}

// A recheck on or after the reading's day has a number on that side of the limit, and no later one
// has a number.
pub spec fn Survey.is_last_rechecked(self, cell: Cell, is_over: Bool) -> Bool {
  entered = @rechecks_of(cell.spot).all
  cell.needs_follow_up() and any last in entered {
    last.reading is :measured(level)
      and (level > cell.limit) == is_over
      and last.date is some(date)
      and date >= cell.date
      and every other in entered {
        if other.reading is :measured(_) and other.date is some(day) { day <= date }
      }
  }
}

// The recheck at this spot if it counts, or for a reading's spot, its latest that has a number.
pub fn Survey.recheck_at(self, spot: Spot) -> Cell? {
  claim match @cell_at(spot.followed()) {
    none => result is none
    some(cell) if not spot.is_recheck() => result == @latest_recheck(cell)
    some(cell) => every found: Cell {
      (result == found) == (@is_recheck_of(found, cell) and found.spot == spot)
    }
  }

  cell = try @cell_at(spot.followed())
  if not spot.is_recheck() { return @latest_recheck(cell) }
  @recheck_cells(cell).first_where(recheck => recheck.spot == spot)
}
