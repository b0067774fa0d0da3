// What a sentence can cite, and which readings each citation leans on.
import time { Date }
import ./calendar
import ./cells { Cell }
import ./landfill { Zone }
import ./methane { Percent, Reading, percent }
import ./spots { Spot }
import ./statistics
import ./survey { Survey, has_no_spot_twice }
import ./wording { counted, listed }

pub type Citation =
  | reading(Spot)
  | recheck(Spot)
  | figure(Statistic, Scope)
  | limit(Zone)
  | visit_date(Int)
  | visit_count
  | probe_count
  | quarter

pub fn Citation.is_about(self, probe: Int) -> Bool {
  match self {
    :reading(spot) | :recheck(spot) => spot.probe == probe
    :figure(_, scope) => scope == :probe(probe)
    else => false
  }
}

pub table Statistic | label: Str {
  highest           | "highest"
  where_highest     | "where highest"
  when_highest      | "when highest"
  average           | "average"
  lowest            | "lowest"
  over_limit        | "readings over limit"
  taken             | "readings taken"
  missed            | "readings missed"
}

// Which readings decide a figure. The `peak` figures also count rechecks, and lean on excesses.
type Ground = peak | trough | all_read | all_high | all_unread | nothing

fn Statistic.ground(self) -> Ground {
  match self {
    :highest | :where_highest | :when_highest => :peak
    :lowest => :trough
    :average => :all_read
    :over_limit => :all_high
    :missed => :all_unread
    :taken => :nothing
  }
}

pub type Scope = quarter | probe(Int) | visit(Int)

pub fn Scope.has(self, spot: Spot) -> Bool {
  claim result == (self == :quarter or self == :probe(spot.probe) or self == :visit(spot.visit))

  match self {
    :quarter => true
    :probe(id) => spot.probe == id
    :visit(id) => spot.visit == id
  }
}

// What a citation prints, and the readings behind it. Facts that print alike can still differ, as
// when the highest moves to another probe, or a limit is lowered under a reading. A recheck has its
// own `date`, and so does a visit's figure, which may have no readings behind it.
pub data Fact {
  text: Text,
  basis: List<Cell> = [],
  date: Date? = none,
  // A figure about the highest also has each over-limit reading that it covers. One that was saved
  // without these differs from any that has them, even if there are none, and so is read again.
  excesses: List<Excess>? = none,
}

pub data Excess { spot: Spot, reading: Reading, limit: Percent }

// Returns none if the survey doesn't have the probe, the visit or the recheck that's cited.
pub fn Citation.fact(self, survey: Survey) -> Fact? {
  claim (result is not none) == @is_in(survey)
  claim if result is some(fact) { @prints(fact.text, survey) }
  claim if result is some(fact) {
    every cell in fact.basis { survey.is_current(cell) }
  }

  match self {
    :reading(spot) => {
      cell = try survey.cell_at(spot)
      Fact { text: cell.reading.in_words(), basis: [cell] }
    }
    :recheck(spot) => {
      cell = try survey.cell_at(spot.followed())
      recheck = try survey.recheck_at(spot)
      Fact { text: recheck.reading.in_words(), basis: [cell], date: recheck.date }
    }
    :figure(statistic, scope) => {
      if scope is :probe(id) and survey.probe(id) is none { return none }
      date = if scope is :visit(id) { some((try survey.visit(id)).date) } else { none }
      cells = statistic.cells(survey, scope)
      excesses = statistic.excesses(cells)
      Fact { text: statistic.text(cells), basis: statistic.basis(cells), date, excesses }
    }
    :limit(zone) => Fact { text: percent(survey.limits.of(zone)) }
    :visit_date(id) => Fact { text: calendar.long_date((try survey.visit(id)).date) }
    :visit_count => Fact { text: counted(survey.visits.size, "visit") }
    :probe_count => Fact { text: counted(survey.probes.size, "probe") }
    :quarter => Fact { text: survey.quarter.in_words() }
  }
}

spec fn Citation.is_in(self, survey: Survey) -> Bool {
  match self {
    :reading(spot) => survey.has_reading_at(spot)
    :recheck(spot) => survey.recheck_at(spot) is not none
    :figure(_, :probe(id)) => survey.has_probe(id)
    :figure(_, :visit(id)) | :visit_date(id) => survey.has_visit(id)
    else => true
  }
}

spec fn Citation.prints(self, text: Str, survey: Survey) -> Bool {
  match self {
    :reading(spot) if spot.is_carried() => any one in survey.carried {
      one.spot() == spot and gives(text, one.level)
    }
    :reading(spot) => text == survey.reading(spot).in_words()
    :recheck(spot) => survey.recheck_at(spot) is some(it) and text == it.reading.in_words()
    :figure(statistic, scope) => text == statistic.text(statistic.cells(survey, scope))
    :limit(:boundary) => gives(text, survey.limits.boundary)
    :limit(:building) => gives(text, survey.limits.building)
    :visit_date(id) => any visit in survey.visits {
      visit.id == id and text == calendar.long_date(visit.date)
    }
    :visit_count => text == counted(survey.visits.size, "visit")
    :probe_count => text == counted(survey.probes.size, "probe")
    :quarter => text == survey.quarter.in_words()
  }
}

pub fn cells_in(survey: Survey, scope: Scope) -> List<Cell> {
  claim every cell in survey.cells() { result.has(cell) == scope.has(cell.spot) }
  claim every cell in result {
    survey.cells().has(cell) and survey.agrees_with(cell) and scope.has(cell.spot)
  }

  claim has_no_spot_twice(result)

  survey.cells().filter(cell => scope.has(cell.spot))
}

// What a figure is worked out from, by date. Only the quarter's or a probe's highest has rechecks.
pub fn Statistic.cells(self, survey: Survey, scope: Scope) -> List<Cell> {
  claim if self is :highest | :where_highest | :when_highest and scope is :quarter | :probe(_) {
    every cell: Cell {
      result.has(cell)
        == (scope.has(cell.spot)
          and (survey.cells().has(cell) or survey.has_recheck_in_quarter(cell)))
    }
  } else {
    identical(result, cells_in(survey, scope))
  }

  readings = cells_in(survey, scope)
  if @ground() != :peak or scope is :visit(_) { return readings }
  rechecks = survey.rechecks_in_quarter(if scope is :probe(id) { id } else { none })
  (readings + rechecks).sorted_by(cell => (cell.date, cell.spot.probe))
}

pub fn highest_in(survey: Survey, scope: Scope) -> Percent? {
  statistics.highest(Statistic.highest.cells(survey, scope))
}

// A figure as a table gives it, which says so if no reading in that table reached it.
pub fn Statistic.text_in_table(self, survey: Survey, scope: Scope) -> Text {
  spec plain = @text(@cells(survey, scope))
  spec is_raised =
    statistics.highest(@cells(survey, scope)) != statistics.highest(cells_in(survey, scope))
  claim if self == :highest and is_raised {
    result == plain + " (recheck)"
  } else {
    result == plain
  }

  cells = @cells(survey, scope)
  if self != :highest { return @text(cells) }
  top = statistics.highest(cells) else return @text(cells)
  is_reached = cells.any(cell => not cell.is_recheck() and cell.reading == :measured(top))
  if is_reached { @text(cells) } else { "{@text(cells)} (recheck)" }
}

// The cells that decide this figure. The highest leans on every reading that ties for it.
pub fn Statistic.basis(self, cells: [Cell]) -> List<Cell> {
  claim every cell in result { cells.has(cell) }
  claim every cell in cells { result.has(cell) == @leans_on(cell, cells) }

  match @ground() {
    :peak => at_level(cells, statistics.highest(cells))
    :trough => at_level(cells, statistics.lowest(cells))
    :all_read => cells.filter(cell => cell.is_read())
    :all_high => cells.filter(cell => cell.is_high())
    :all_unread => cells.filter(cell => not cell.is_read())
    :nothing => []
  }
}

pub spec fn Statistic.leans_on(self, cell: Cell, cells: [Cell]) -> Bool {
  match cell.reading {
    :measured(level) => match self {
      :highest | :where_highest | :when_highest => statistics.highest(cells) == level
      :lowest => statistics.lowest(cells) == level
      :average => true
      :over_limit => level > cell.limit
      :missed | :taken => false
    }
    :unread(_) => match self {
      :highest | :where_highest | :when_highest | :lowest => every other in cells {
        other.reading is :unread(_)
      }
      :missed => true
      :average | :over_limit | :taken => false
    }
  }
}

// A building can be over its own limit while it's far below the highest. These go by their ids, so
// that a corrected date doesn't reorder them.
pub fn Statistic.excesses(self, cells: [Cell]) -> List<Excess>? {
  claim (result is not none) == (self is :highest | :where_highest | :when_highest)
  claim if result is some(found) {
    every excess: Excess {
      found.has(excess) == any cell in cells {
        cell.is_high()
          and excess == Excess { spot: cell.spot, reading: cell.reading, limit: cell.limit }
      }
    }
  }

  if @ground() != :peak { return none }
  cells
    .filter(cell => cell.is_high())
    .map(cell => Excess { spot: cell.spot, reading: cell.reading, limit: cell.limit })
    .sorted_by(excess => excess.spot.rank())
}

fn at_level(cells: [Cell], level: Percent?) -> List<Cell> {
  cells.filter(cell => cell.reading.level() == level)
}

pub fn Statistic.text(self, cells: [Cell]) -> Text {
  spec top = statistics.highest(cells)
  spec at_top = cells.filter(cell => cell.reading is :measured(level) and top == level)
  spec high = cells.count(cell => cell.reading is :measured(level) and level > cell.limit)
  claim match self {
    :highest => gives(result, top)
    :lowest => gives(result, statistics.lowest(cells))
    :average => gives(result, statistics.average(cells))
    :where_highest => result == (listed(at_top.map(cell => cell.probe)) else "no probe")
    :when_highest =>
      result == (listed(at_top.map(cell => calendar.long_date(cell.date))) else "no date")
    :over_limit => result == counted(high, "reading")
    :taken => result == counted(cells.count(cell => cell.reading is :measured(_)), "reading")
    :missed => result == counted(cells.count(cell => cell.reading is :unread(_)), "reading")
  }

  basis = @basis(cells)
  taken = basis.filter(cell => cell.is_read())
  prove if self is :where_highest | :when_highest { identical(taken, at_top) }
  match self {
    :highest => level_or_unread(statistics.highest(cells))
    :lowest => level_or_unread(statistics.lowest(cells))
    :average => level_or_unread(statistics.average(cells))
    :where_highest => listed(taken.map(cell => cell.probe)) else "no probe"
    :when_highest => listed(taken.map(cell => calendar.long_date(cell.date))) else "no date"
    :over_limit | :missed => counted(basis.size, "reading")
    :taken => counted(cells.count(cell => cell.is_read()), "reading")
  }
}

spec fn gives(text: Str, figure: Percent?) -> Bool {
  if figure is some(level) { text == methane.spelled(level) + "%" } else { text == "unread" }
}

fn level_or_unread(level: Percent?) -> Text { percent(level else return "unread") }
