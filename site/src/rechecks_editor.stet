// The fields in which a high reading's rechecks are added, corrected and removed.
import icons { Icon }
import time { Date }
import ./calendar { full_date }
import ./cells { Cell }
import ./checked_input { CheckedInput }
import ./desk
import ./manuscript { Place }
import ./methane
import ./rechecks { Recheck }
import ./spots { Spot }

// The rows stay in the order that they were added, so that none moves while its date is typed.
pub view RechecksEditor(cell: Cell) {
  entered = desk.survey.rechecks_of(cell.spot)
  blank = Recheck { id: entered.next_id }
  rows: List<Recheck> = if entered.all.is_empty() { [blank] } else { entered.all }

  for index, recheck in rows {
    name = if index == 0 { "Recheck" } else { "Recheck {index + 1}" }
    <RecheckFields cell={cell} recheck={recheck} name={name}/>
  }
  <div class="row">
    <button
      class="small"
      aria-label="Add a recheck for {cell.label()}"
      disabled={rows.any(recheck => recheck.is_blank())}
      on.click={add(cell.spot, blank)}
    >
      <Icon name={icons.plus}/>"Add a recheck"
    </button>
  </div>
}

view RecheckFields(cell: Cell, recheck: Recheck, name: Str) {
  var today = desk.today()

  // A date passes through other dates as it's typed. So one that's `taken` stays in the field until
  // that's left, and meanwhile the report has what it had `before`.
  var taken: Date? = none
  var before: Recheck? = none

  fn set_date(date: Date?) {
    dated = Recheck { ..recheck, date, refused_date: none }
    @taken = if desk.survey.rechecks_of(cell.spot).clash_with(dated) { date } else { none }
    if @before is none { @before = recheck }
    if @taken is none {
      record(cell.spot, dated)
    } else if @before is some(was) {
      record(cell.spot, Recheck { ..was, reading: recheck.reading })
    }
  }

  fn set_reading(typed: Str) {
    reading = methane.parse_reading(typed) else panic("the field has checked it")
    record(cell.spot, Recheck { ..recheck, reading }, typed_in: "recheck")
  }

  // A refused date stays in the field to be corrected, and leaves it once it can be given again.
  is_ahead = recheck.refused_date is some(refused) and refused > @today
  saved = if is_ahead { recheck.refused_date } else { recheck.date }

  <div class="fields">
    <label>
      "{name} date"
      <input
        type="date"
        id="recheck-{key_of(cell.spot, recheck)}"
        aria-label="{name} date for {cell.label()}"
        value={if @before is not none and @taken is not none { @taken } else { saved }}
        on.focus={@today = desk.today()}
        on.change={set_date(value)}
        on.blur={@before = none}
      />
    </label>
    <label>
      "Methane, %"
      <CheckedInput
        aria-label="{name} methane for {cell.label()}"
        placeholder="or F, or S"
        saved={recheck.reading.as_typed()}
        complaint={methane.reading_complaint}
        on.store={set_reading(value)}
      />
    </label>
    <button
      class="ghost icon"
      aria-label="Remove {name.lower_ascii()} for {cell.label()}"
      data-tip="Remove this recheck"
      on.click={desk.change(report => report.survey.remove_recheck(cell.spot, recheck.id))}
    >
      <Icon name={icons.trash_2}/>
    </button>
  </div>
  if @taken is some(date) {
    <p class="hint danger">"There is already a recheck on {full_date(date)}."</p>
  } else if recheck.date is some(date) and date < cell.date {
    <p class="hint danger">"A recheck can’t come before {full_date(cell.date)}."</p>
  } else if is_ahead {
    <p class="hint danger">"That date hasn’t come yet."</p>
  } else if recheck.refused_date is some(date) {
    <p class="hint danger">
      "{full_date(date)} hadn’t come when it was given. Give the date again."
    </p>
  } else if (recheck.date is none) != (recheck.reading == :unread(:missing)) {
    <p class="hint warning">"This recheck won’t count until it has a date and a reading."</p>
  }
}

fn key_of(spot: Spot, recheck: Recheck) -> Text { "{Place.action(spot).key()}-{recheck.id}" }

fn add(spot: Spot, blank: Recheck) {
  record(spot, blank)
  Window.focus("recheck-{key_of(spot, blank)}")
}

fn record(spot: Spot, recheck: Recheck, typed_in: Text? = none) {
  desk.change(report => report.survey.record_recheck(spot, recheck), typed_in)
}
