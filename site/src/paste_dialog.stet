// Pasting readings, with a preview of what each one will do.
import fields
import extra/data_table
import widgets/dialog
import widgets/toasts
import ./calendar
import ./cells { Cell }
import ./desk
import ./pasting { Paste }
import ./survey { Survey }
import ./tables
import ./vocabulary
import ./wording { counted, listed }

pub data Change { label: Text, reading: Text, effect: Text, is_high: Bool }
pub Change is fields.Fields

pub view PasteDialog(pasted: Str, on.close) {
  var text: Text = pasted
  var today = desk.today()
  live paste = pasting.try_out(@text, desk.survey, @today)
  live is_ready = @paste.problems.is_empty() and @paste.spots.size > 0

  fn accept() {
    toasts.show("Entered {tally(@paste.cells())}.", kind: :success)
    (sheet, day) = (copy @text, @today)
    desk.change(report => pasting.apply(sheet, edit report.survey, day))
    on.close()
  }

  <dialog.AlertDialog aria-label="Paste in readings" class="paste" on.close={on.close()}>
    <form on.submit={accept()}>
      <h2>"Paste in readings"</h2>
      <label>
        "Readings to paste"
        <textarea
          autofocus
          spellcheck="false"
          placeholder={example()}
          value={edit @text}
          on.input={@today = desk.today()}
        ></textarea>
      </label>
      <p class="hint">
        "Give a probe, a date and a reading on each line, or paste a table with dates across the top. "
        "A meter’s export works too, if its columns include Probe, Date and CH4. "
        "For a recheck of a high reading, end its line with “recheck”."
      </p>
      if not @paste.problems.is_empty() {
        <ul class="problems" role="alert">
          for index, problem in @paste.problems key index {
            <li>"Line {problem.line}: {problem.message}"</li>
          }
        </ul>
      }
      if @is_ready { <Preview paste={@paste}/> }
      <footer>
        if @text.is_blank() {
          <button type="button" class="ghost example" on.click={@text = example()}>
            "Try the example"
          </button>
        }
        <button type="button" on.click={on.close()}>"Cancel"</button>
        <button class="primary" disabled={not @is_ready}>"Enter readings"</button>
      </footer>
    </form>
  </dialog.AlertDialog>
}

fn tally(cells: [Cell]) -> Text {
  rechecks = cells.count(cell => cell.is_recheck())
  readings = counted(cells.size - rechecks, "reading")
  if rechecks == 0 { return readings }
  if rechecks == cells.size { return counted(rechecks, "recheck") }
  "{readings} and {counted(rechecks, "recheck")}"
}

fn example() -> Text {
  date = "{desk.survey.quarter.number * 3}/21"
  "GP-1  {date}  0.2\nGP-2  {date}  5.4\nGP-3  {date}  flooded"
}

view Preview(paste: Paste) {
  live changes = paste.cells().map(cell => change_of(cell, paste.survey))
  live columns = [
    data_table.column("label", "Reading", sortable: false),
    data_table.column("reading", "Methane", sortable: false),
    data_table.column("effect", "Change", sortable: false),
  ]
  live table = data_table.table(@changes, change => change.label, @columns, tables.every_row)

  <data_table.Table table={@table} label="Preview" cards={false} class="preview">
    view cell(change, field) {
      {@table.cell_text(change, field)}
      if field == "reading" and change.is_high {
        " " <span class="badge danger">"over limit"</span>
      }
    }
  </data_table.Table>
  <Additions paste={paste}/>
}

view Additions(paste: Paste) {
  visits = paste.survey.visits.filter(visit => desk.survey.visit(visit.id) is none)
  probes = paste.survey.probes.filter(probe => desk.survey.probe(probe.id) is none)

  if listed(visits.map(visit => calendar.long_date(visit.date))) is some(dates) {
    <p class="addition">"This adds {counted(visits.size, "visit")}, on {dates}."</p>
  }
  if listed(probes.map(probe => "{probe.name}")) is some(names) {
    <p class="addition warning">
      "This adds {names} to the site, with the boundary limit. You can change that under Probes."
    </p>
  }
}

fn change_of(cell: Cell, after: Survey) -> Change {
  before = desk.survey.entered_at(cell.spot)?.reading else desk.survey.reading(cell.spot)
  effect = match before {
    :unread(:missing) => "new"
    _ if before == cell.reading => "none"
    else => "was {before.in_words()}"
  }

  label = vocabulary.name_at(cell.spot, after)
  Change { label, reading: cell.reading.in_words(), effect, is_high: cell.is_high() }
}
