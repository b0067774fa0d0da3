import icons { Icon }
import time { Date }
import ./calendar { long_date }
import ./desk
import ./prose_editor { ProseField }
import ./survey { Visit }

pub view VisitsEditor() {
  <ProseField place={:section(:visits)} label="About the visits"/>
  <section class="stack part" tabindex="-1">
    <h2>"Visits from {desk.survey.quarter.span()}"</h2>
    for visit in desk.survey.visits { <VisitFields visit={visit}/> }
    if desk.survey.visits.is_empty() {
      <p class="hint">"There are none yet. Pasting readings adds their visits."</p>
    }
  </section>
  <NewVisit/>
}

view VisitFields(visit: Visit) {
  <div class="fields">
    <DateField visit={visit} key={visit.date}/>
    <label class="longer">
      "Conditions"
      <input
        aria-label="Conditions on {long_date(visit.date)}"
        placeholder="Weather and barometer"
        value={visit.conditions}
        on.input={update(Visit { ..visit, conditions: value }, typed_in: "conditions-{visit.id}")}
      />
    </label>
    <button
      class="ghost icon"
      aria-label="Remove {long_date(visit.date)}"
      data-tip="Remove this visit"
      on.click={await remove(visit)}
    >
      <Icon name={icons.trash_2}/>
    </button>
  </div>
}

// A date passes through other dates as it's typed, so it's only stored once the field is left.
view DateField(visit: Visit) {
  var typed: Date? = visit.date

  fn store() {
    is_stored = @typed is some(date) and update(Visit { ..visit, date })
    if not is_stored { @typed = visit.date }
  }

  <label class="fitted">
    "Date"
    <input
      type="date"
      aria-label="Date of {long_date(visit.date)}"
      value={edit @typed}
      on.blur={store()}
      on.keydown.enter={store()}
    />
  </label>
}

view NewVisit() {
  var typed: Date? = none

  fn add() {
    date = @typed else return
    if desk.change(report => _ = report.survey.add_visit(date)) { @typed = none }
  }

  <form class="part" on.submit={add()}>
    <div class="fields">
      <label>"Date of another visit"<input type="date" value={edit @typed}/></label>
      <button disabled={@typed is none}><Icon name={icons.plus}/>"Add visit"</button>
    </div>
  </form>
}

fn update(visit: Visit, typed_in: Text? = none) -> ignorable Bool {
  desk.change(report => report.survey.update_visit(visit), typed_in)
}

fn remove(visit: Visit) {
  question = "Remove the visit on {long_date(visit.date)}?"
  detail = "Its readings go too, and the sentences that cite them will be marked."
  if await desk.confirm(question, "Remove", detail) {
    desk.change(report => report.remove_visit(visit.id))
  }
}
