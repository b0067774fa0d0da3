// The rechecks of one high reading, as they were entered.
import json { Json }
import time { Date }
import ./methane { Percent, Reading }

// Its two halves are entered one at a time. A date that hadn't come when it was given is kept as
// `refused_date`, only so that the editor can show it.
pub data Recheck {
  key id: Int,
  date: Date? = none,
  reading: Reading = :unread(:missing),
  refused_date: Date? = none,
}

pub fn Recheck.is_blank(self) -> Bool { self == Recheck { id: @id } }

// An id is never used again, or a citation of a removed recheck would move to the next one.
pub type Rechecks { pub readonly all: List<Recheck> = [], pub readonly next_id: Int = 1 }
  claim every recheck in @all { recheck.id < @next_id }
  // allow(slow-guard): A reading has at most a recheck a day.
  claim every i, one in @all {
    every j, other in @all {
      i == j or (one.id != other.id and (one.date is none or one.date != other.date))
    }
  }

pub Rechecks is Json {
  version = 2
  fn upgrade(take old: OnlyRecheck) -> Rechecks {
    reading: Reading = if old.level is some(level) { :measured(level) } else { :unread(:missing) }
    only = Recheck { id: 1, date: old.date, reading, refused_date: old.refused_date }
    Rechecks { all: [only], next_id: 2 }
  }
}

// What was saved while a reading had room for one recheck.
data OnlyRecheck { date: Date? = none, level: Percent? = none, refused_date: Date? = none }
pub OnlyRecheck is Json

pub fn Rechecks.new() -> Rechecks { Rechecks {} }

// The id of the recheck on that date, or else a new one.
pub fn Rechecks.id_for(self, date: Date) -> Int {
  @all.first_where(recheck => recheck.date == date)?.id else @next_id
}

// Whether another recheck has this one's date.
pub fn Rechecks.clash_with(self, recheck: Recheck) -> Bool {
  recheck.date is not none
    and @all.any(other => other.id != recheck.id and other.date == recheck.date)
}

// Adds a recheck, or replaces the one that has its id. Returns false if its date is taken.
pub fn Rechecks.put(edit self, recheck: Recheck) -> Bool {
  claim result == not (old self).clash_with(recheck)
  claim if result { @all.has(recheck) } else { identical(self, old self) }
  claim every other: Recheck {
    other.id == recheck.id or @all.has(other) == (old @all).has(other)
  }

  if @clash_with(recheck) { return false }
  @next_id = max(@next_id, recheck.id + 1)
  match @all.find_where(other => other.id == recheck.id) {
    some(at) => @all[at] = recheck
    none => @all.push(recheck)
  }

  true
}

pub fn Rechecks.remove(edit self, id: Int) {
  claim every other: Recheck {
    @all.has(other) == ((old @all).has(other) and other.id != id)
  }

  @all.retain(recheck => recheck.id != id)
}

pub fn Rechecks.clear(edit self) { @all.clear() }

// The same rechecks, under ids that `earlier` has never given out.
pub fn Rechecks.numbered_after(self, earlier: Rechecks) -> Rechecks {
  claim result.all.size == @all.size and every at, was in @all {
    result.all[at] == Recheck { ..was, id: result.all[at].id }
      and (was.id < 1 or result.all[at].id >= earlier.next_id)
  }

  claim if earlier == Rechecks() { result == self }

  used = earlier.next_id - 1
  Rechecks { all: @all.map(it => Recheck { ..it, id: it.id + used }), next_id: @next_id + used }
}

pub fn Rechecks.refuse_dates_after(edit self, today: Date) {
  claim @are_checked(old self, today)

  for edit recheck in @all {
    if recheck.date is some(date) and date > today { recheck.refused_date = recheck.date.take() }
  }
}

// These are the rechecks from `before`, less each date that's after today.
pub spec fn Rechecks.are_checked(self, before: Rechecks, today: Date) -> Bool {
  @all.size == before.all.size and every at, was in before.all {
    if was.date is some(date) and date > today {
      @all[at] == Recheck { ..was, date: none, refused_date: date }
    } else {
      @all[at] == was
    }
  }
}
