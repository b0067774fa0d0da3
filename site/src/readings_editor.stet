// The table in which readings are typed and corrected.
import widgets/toasts
import ./desk
import ./methane
import ./survey { Cell, Spot }
import ./tables { ReadingsTable }

pub view ReadingsEditor() {
  <section class="stack">
    <header class="row"><h2>"Methane, % by volume"</h2></header>
    <ReadingsTable label="Readings to edit">
      view reading(cell) { <ReadingField cell={cell}/> }
    </ReadingsTable>
    <p class="hint">"Type over a reading to correct it. Type F for flooded or S for skipped."</p>
  </section>
}

view ReadingField(cell: Cell) {
  <input
    id="reading-{cell.spot.probe}-{cell.spot.visit}"
    class.over={cell.is_high()}
    class.unread={not cell.is_read()}
    aria-label={cell.label()}
    placeholder="unread"
    autocomplete="off"
    value={cell.reading.as_typed()}
    on.change={correct(cell, value)}
    on.keydown.enter={move_down(cell.spot)}
  />
}

fn correct(cell: Cell, typed: Str) {
  if methane.parse_reading(typed) is some(reading) {
    desk.change(report => report.survey.record(cell.spot, reading))
  } else {
    toasts.show("{cell.label()} wasn’t changed. {methane.complaint(typed)}", kind: :warning)
  }
}

fn move_down(from: Spot) {
  at = desk.survey.probes.find_where(probe => probe.id == from.probe) else return
  next = desk.survey.probes.get(at + 1) else return
  Window.focus("reading-{next.id}-{from.visit}")
}
