// The table in which readings are typed and corrected.
import browser
import icons { Icon }
import widgets/toasts
import ./attention
import ./desk
import ./methane { Reading }
import ./paste_dialog { PasteDialog }
import ./pasting
import ./survey { Cell, Spot }
import ./tables { ReadingsTable }

pub view ReadingsEditor() {
  // This has the dialog's first text while it's open.
  var pasted: Text? = none

  fn catch_sheet(paste: TextEvent, spot: Spot) {
    if pasting.is_one_value(paste.text) { return }
    paste.prevent_default()
    if paste.text.is_blank() { return }
    @pasted = pasting.label_block(paste.text, spot, desk.survey) else paste.text
  }

  if @pasted is some(text) { <PasteDialog pasted={text} on.close={@pasted = none}/> }
  <section class="stack">
    <header class="row">
      <h2>"Methane, % by volume"</h2>
      <button class="primary end" on.click={@pasted = ""}>
        <Icon name={icons.clipboard_paste}/>"Paste readings"
      </button>
    </header>
    <ReadingsTable label="Readings to edit" visits={desk.survey.visits}>
      view reading(cell) {
        <ReadingField cell={cell} on.paste={catch_sheet(event, cell.spot)}/>
      }
    </ReadingsTable>
    if desk.is_empty {
      <p class="hint">
        "Paste in this quarter’s readings, or add visits and probes and type them here."
      </p>
    } else {
      <p class="hint">"Type over a reading to correct it. F is for flooded, and S for skipped."</p>
    }
  </section>
}

// The report follows every key. If it waited for the field to be left, the cards below would move
// just as one was being clicked. While the text isn't a reading, the cell has what it had before.
view ReadingField(cell: Cell, ...input) {
  var typed: Text? = none
  var before = cell.reading

  fn follow(text: Str) {
    if @typed is none { @before = cell.reading }
    @typed = text
    record(cell.spot, methane.parse_reading(text) else @before)
  }

  fn finish() {
    if @typed.take() is some(text) and methane.parse_reading(text) is none {
      toasts.show("{cell.label()} wasn’t changed. {methane.complaint(text)}", kind: :warning)
    }
  }

  fn cancel() {
    if @typed.take() is not none { record(cell.spot, @before) }
  }

  <input
    ...
    id="reading-{cell.spot.probe}-{cell.spot.visit}"
    class.over={cell.is_high()}
    class.unread={not cell.is_read()}
    class.lit={attention.lit_readings.has(cell.spot)}
    aria-label={cell.label()}
    placeholder="unread"
    autocomplete="off"
    value={@typed else cell.reading.as_typed()}
    on.focus={begin_editing(cell.spot)}
    on.blur={
      finish()
      attention.edit_reading(none)
    }
    on.input={follow(value)}
    on.keydown.escape={cancel()}
    on.keydown.enter={
      finish()
      move_down(cell.spot)
    }
  />
}

// Typing replaces what's in a cell, as it does in a spreadsheet.
fn begin_editing(spot: Spot) {
  attention.edit_reading(spot)
  if document.active_element?.as<HTMLInputElement>() is some(field) { field.select() }
}

fn record(spot: Spot, reading: Reading) {
  field = "reading-{spot.probe}-{spot.visit}"
  desk.change(report => report.survey.record(spot, reading), typed_in: field)
}

fn move_down(from: Spot) {
  at = desk.survey.probes.find_where(probe => probe.id == from.probe) else return
  next = desk.survey.probes.get(at + 1) else return
  Window.focus("reading-{next.id}-{from.visit}")
}
