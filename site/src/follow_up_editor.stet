// Where each high reading gets its action and its recheck.
import time { Date }
import ./calendar
import ./checked_input { CheckedInput }
import ./desk
import ./follow_up { FollowUp }
import ./methane
import ./prose_editor { ProseField }
import ./rechecks { Recheck }
import ./survey { Cell, Spot }

pub view FollowUpEditor() {
  live follow_ups = desk.report.follow_ups()

  <ProseField place={:section(:follow_up)} label="About the follow-up"/>
  for item in @follow_ups key item.cell.spot { <Answer item={item}/> }
  if @follow_ups.is_empty() {
    <p class="empty">"No reading is over its limit. One that is will open a passage here."</p>
  }
}

view Answer(item: FollowUp) {
  cell = item.cell
  is_answered = item.stage() == :answered

  <section class="stack part">
    <header class="row">
      <h2>"{cell.label()}: {cell.reading.in_words()}"</h2>
      <span class="badge end" class.success={is_answered} class.danger={not is_answered}>
        {item.stage().label}
      </span>
    </header>
    <ProseField
      place={:action(cell.spot)}
      label="Action taken for {cell.label()}"
      placeholder="What was done about it?"
    />
    <RecheckFields cell={cell} recheck={desk.survey.rechecks_of(cell.spot).get(1)}/>
    if item.stage() == :outdated {
      <div class="row">
        if item.why_outdated() is some(reason) { <p class="hint warning">{reason}</p> }
        <button class="small end" on.click={confirm_action(cell.spot)}>"It still applies"</button>
      </div>
    }
  </section>
}

view RecheckFields(cell: Cell, recheck: Recheck) {
  var today = desk.today()

  // A refused date stays in the field to be corrected, and leaves it once it can be given again.
  is_ahead = recheck.refused_date is some(refused) and refused > @today

  <div class="fields">
    <label>
      "Recheck date"
      <input
        type="date"
        aria-label="Recheck date for {cell.label()}"
        value={if is_ahead { recheck.refused_date } else { recheck.date }}
        on.focus={@today = desk.today()}
        on.change={set_date(cell.spot, recheck.id, value)}
      />
    </label>
    <label>
      "Recheck methane, %"
      <CheckedInput
        aria-label="Recheck methane for {cell.label()}"
        saved={recheck.reading.as_typed()}
        complaint={reading_complaint}
        on.store={set_reading(cell.spot, recheck.id, value)}
      />
    </label>
  </div>
  if recheck.date is some(date) and date < cell.date {
    <p class="hint danger">"A recheck can’t come before {calendar.full_date(cell.date)}."</p>
  } else if is_ahead {
    <p class="hint danger">"That date hasn’t come yet."</p>
  } else if recheck.refused_date is some(date) {
    <p class="hint danger">
      "{calendar.full_date(date)} hadn’t come when it was given. Give the date again."
    </p>
  }
}

fn confirm_action(spot: Spot) { desk.change(report => report.confirm_action(spot)) }

fn set_date(spot: Spot, id: Int, date: Date?) {
  recheck = Recheck { ..desk.survey.rechecks_of(spot).get(id), date, refused_date: none }
  desk.change(report => report.survey.record_recheck(spot, recheck))
}

fn set_reading(spot: Spot, id: Int, typed: Str) {
  reading = methane.parse_reading(typed) else panic("the field has checked it")
  recheck = Recheck { ..desk.survey.rechecks_of(spot).get(id), reading }
  desk.change(report => report.survey.record_recheck(spot, recheck), typed_in: "recheck")
}

fn reading_complaint(typed: Str) -> Text? {
  if methane.parse_reading(typed) is none { methane.complaint(typed) } else { none }
}
