// The table in which readings are typed and corrected.
import browser
import icons { Icon }
import ./attention
import ./cells { Cell }
import ./checked_input { CheckedInput }
import ./desk
import ./methane
import ./paste_dialog { PasteDialog }
import ./pasting
import ./spots { Spot }
import ./tables { ReadingsTable }

pub view ReadingsEditor() {
  // This has the dialog's first text while it's open.
  var pasted: Text? = none

  fn catch_sheet(paste: TextEvent, spot: Spot) {
    if pasting.is_one_value(paste.text) { return }
    paste.prevent_default()
    if paste.text.is_blank() { return }
    @pasted = pasting.label_block(paste.text, spot, desk.survey) else paste.text
  }

  if @pasted is some(text) { <PasteDialog pasted={text} on.close={@pasted = none}/> }
  <section class="stack">
    <header class="row">
      <h2>"Methane, % by volume"</h2>
      <button class="primary end" on.click={@pasted = ""}>
        <Icon name={icons.clipboard_paste}/>"Paste readings"
      </button>
    </header>
    <ReadingsTable label="Readings to edit" visits={desk.survey.visits}>
      view reading(cell) {
        <ReadingField cell={cell} on.paste={catch_sheet(event, cell.spot)}/>
      }
    </ReadingsTable>
    if desk.is_empty {
      <p class="hint">
        "Paste in this quarter’s readings, or add visits and probes and type them here."
      </p>
    } else {
      <p class="hint">"Type over a reading to correct it. F is for flooded, and S for skipped."</p>
    }
  </section>
}

view ReadingField(cell: Cell, ...input) {
  <CheckedInput
    ...
    id="reading-{cell.spot.probe}-{cell.spot.visit}"
    class.over={cell.is_high()}
    class.unread={not cell.is_read()}
    class.lit={attention.lit_readings.has(cell.spot)}
    aria-label={cell.label()}
    placeholder="unread"
    saved={cell.reading.as_typed()}
    complaint={why_unchanged(_, cell.label())}
    on.store={record(cell.spot, value)}
    on.done={move_down(cell.spot)}
    on.focus={begin_editing(cell.spot)}
    on.blur={attention.edit_reading(none)}
  />
}

fn why_unchanged(typed: Str, label: Text) -> Text? {
  "{label} wasn’t changed. {try methane.reading_complaint(typed)}"
}

// Typing replaces what's in a cell, as it does in a spreadsheet.
fn begin_editing(spot: Spot) {
  attention.edit_reading(spot)
  if document.active_element?.as<HTMLInputElement>() is some(field) { field.select() }
}

fn record(spot: Spot, typed: Str) {
  reading = methane.parse_reading(typed) else panic("the field has checked it")
  field = "reading-{spot.probe}-{spot.visit}"
  desk.change(report => report.survey.record(spot, reading), typed_in: field)
}

fn move_down(from: Spot) {
  at = desk.survey.probes.find_where(probe => probe.id == from.probe) else return
  next = desk.survey.probes.get(at + 1) else return
  Window.focus("reading-{next.id}-{from.visit}")
}
