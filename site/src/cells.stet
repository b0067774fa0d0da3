import time { Date }
import ./calendar
import ./methane { Percent, Reading }
import ./spots { Spot }

// A reading or a recheck, with all that a sentence about it might rely on.
pub data Cell { key spot: Spot, probe: Text, date: Date, reading: Reading, limit: Percent }

pub fn Cell.is_high(self) -> Bool { @reading.is_over(@limit) }

// A carried reading has to be closed even if its limit has since been raised above it.
pub fn Cell.needs_follow_up(self) -> Bool { @is_high() or @spot.is_carried() }

pub fn Cell.is_read(self) -> Bool { @reading is :measured(_) }

pub fn Cell.is_recheck(self) -> Bool { @spot.is_recheck() }

pub fn Cell.label(self) -> Text {
  match @spot.kind() {
    :own => "{@probe}, {calendar.short_date(@date)}"
    :carried(_) => "{@probe}, {calendar.short_date_with_year(@date)}"
    :recheck(_) => "{@probe}, recheck on {calendar.short_date_with_year(@date)}"
  }
}
