// The report's tables. The editor draws the table of readings too, with a field in each cell.
import fields
import extra/data_table { Column, Query }
import ./calendar
import ./cells { Cell }
import ./citations { Scope, Statistic }
import ./desk
import ./methane { percent }
import ./spots { Spot }
import ./survey { Visit }
import ./wording

// A row stands for a probe or a visit. Its numbers are read from the survey as they're drawn.
pub data Row { id: Int, title: Text, detail: Text }
pub Row is fields.Fields

// A report has no pages to turn.
pub const every_row = Query { page_size: 0xffff_ffff }

fn number_column(field: Str, label: Str) -> Column {
  data_table.column(field, label, numeric: true, has_data: false)
}

fn figure(statistic: Statistic, scope: Scope) -> Text {
  statistic.text_in_table(desk.survey, scope)
}

// A row for each probe, with a column for each visit and then one for each of `figures`.
pub view ReadingsTable(
  label: Str,
  visits: List<Visit>,
  reading: view(Cell),
  figures: List<Statistic> = [],
) {
  live rows = desk.survey.probes.map(probe => Row {
    id: probe.id,
    title: probe.name,
    detail: percent(desk.survey.limits.of(probe.zone)),
  })

  live columns = reading_columns(visits, figures)
  live table = data_table.table(@rows, row => "{row.id}", @columns, every_row)

  <data_table.Table
    table={@table}
    label={label}
    cards={false}
    empty="There are no probes yet."
    class="readings pin-first"
  >
    view cell(row, field) {
      if field.to_int() is some(visit) {
        if desk.survey.cell_at(Spot(row.id, visit)) is some(found) { reading(found) }
      } else if Statistic.from_name(field) is some(statistic) {
        <span class="figure">{figure(statistic, :probe(row.id))}</span>
      } else {
        {@table.cell_text(row, field)}
      }
    }
  </data_table.Table>
}

fn reading_columns(visits: [Visit], figures: [Statistic]) -> List<Column> {
  var columns: List<Column> = [
    data_table.column("title", "Probe", sortable: false),
    data_table.column("detail", "Limit", sortable: false, numeric: true),
  ]
  for visit in visits {
    columns.push(number_column("{visit.id}", calendar.short_date(visit.date)))
  }

  for statistic in figures {
    columns.push(number_column(statistic.name, wording.capitalized(statistic.label)))
  }

  columns
}

pub view VisitsTable() {
  live rows = desk.survey.visits.map(visit => Row {
    id: visit.id,
    title: calendar.long_date(visit.date),
    detail: visit.conditions,
  })

  live columns = [
    data_table.column("title", "Date", sortable: false),
    data_table.column("detail", "Conditions", sortable: false, cell_class: "wrap"),
    number_column("read", "Probes read"),
    number_column("highest", "Highest"),
  ]
  live table = data_table.table(@rows, row => "{row.id}", @columns, every_row)

  <data_table.Table table={@table} label="Site visits" cards={false} class="visits">
    view cell(row, field) {
      match field {
        "read" => "{probes_read(row.id)} of {desk.survey.probes.size}"
        "highest" => "{figure(:highest, :visit(row.id))}"
        else => "{@table.cell_text(row, field)}"
      }
    }
  </data_table.Table>
}

fn probes_read(visit: Int) -> Int {
  citations.cells_in(desk.survey, :visit(visit)).count(cell => cell.is_read())
}
