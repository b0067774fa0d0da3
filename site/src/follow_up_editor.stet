// Where each high reading gets its action and its rechecks.
import icons { Icon }
import ./desk
import ./follow_up { FollowUp }
import ./prose_editor { ProseField }
import ./rechecks_editor { RechecksEditor }
import ./removal_dialog
import ./spots { Spot }

pub view FollowUpEditor() {
  live follow_ups = desk.report.follow_ups()

  <ProseField place={:section(:follow_up)} label="About the follow-up"/>
  for item in @follow_ups key item.cell.spot { <Answer item={item}/> }
  if @follow_ups.is_empty() {
    <p class="empty">"No reading is over its limit. One that is will open a passage here."</p>
  }
}

view Answer(item: FollowUp) {
  cell = item.cell
  is_answered = item.stage() == :answered

  <section class="stack part">
    <header class="row">
      <h2>"{cell.label()}: {cell.reading.in_words()}"</h2>
      <span class="badge end" class.success={is_answered} class.danger={not is_answered}>
        {item.stage().label}
      </span>
    </header>
    if cell.spot.is_carried() {
      <div class="row">
        <p class="hint">"Carried in from an earlier quarter"</p>
        <button
          class="small end"
          aria-label="Remove {cell.label()}"
          on.click={await removal_dialog.remove(:passage(cell))}
        >
          <Icon name={icons.trash_2}/>"Remove"
        </button>
      </div>
    }
    <ProseField
      place={:action(cell.spot)}
      label="Action taken for {cell.label()}"
      placeholder="What was done about it?"
    />
    <RechecksEditor cell={cell}/>
    if item.standing == :still_over { <CarryForward item={item}/> }
    if item.needs_confirming() {
      <div class="row">
        if item.why_outdated() is some(reason) { <p class="hint warning">{reason}</p> }
        <button class="small end" on.click={confirm_action(cell.spot)}>"It still applies"</button>
      </div>
    }
  </section>
}

view CarryForward(item: FollowUp) {
  <div class="row">
    <p class="hint warning">
      if item.is_to_carry {
        "Still over the limit"
      } else {
        "Recheck it again, or carry it forward."
      }
    </p>
    <label class="end">
      <input
        type="checkbox"
        aria-label="Carry forward {item.cell.label()}"
        checked={item.is_to_carry}
        on.change={desk.change(report => report.carry_forward(item.cell.spot, checked))}
      />
      "Carry forward"
    </label>
  </div>
}

fn confirm_action(spot: Spot) { desk.change(report => report.confirm_action(spot)) }
