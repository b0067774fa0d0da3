// Reads readings that were copied from a spreadsheet, a meter's export or a notebook.
import csv
import time { Date }
import unicode
import ./calendar
import ./methane { Reading }

pub data Entry { line: Int, probe: Text, date: Date, reading: Reading, is_recheck: Bool = false }
pub data Problem { line: Int, message: Text }
pub data Sheet { entries: List<Entry> = [], problems: List<Problem> = [] }

// A heading sets the layout of the lines below it.
type Layout = plain | named(Columns) | by_date(List<Date>)

data Columns { probe: Size, date: Size, methane: Size, count: Size }
data Complaint { message: Text }

const probe_headings: List<Text> = [
  "probe", "probe id", "probe name", "well", "well id", "id", "point",
]

const plain_words: List<Text> = ["date", "time", "ch4", "methane", "by", "volume", "vol", "v"]

pub fn read_sheet(text: Str, year: Int) -> Sheet {
  // No line is passed over in silence.
  claim every index, line in text.lines() {
    result.problems.any(problem => problem.line == index + 1)
      or is_read(line, index + 1, separator_of(text), year, result.entries)
  }

  claim every entry in result.entries { entry.reading != :unread(:missing) }

  separator = separator_of(text)
  var sheet = Sheet {}, layout = Layout.plain
  for index, line in text.lines() {
    {
      cells = split(line, separator)
      if cells.all(cell => cell.is_empty()) { continue }
      if heading(cells, year) is some(found) {
        layout = found
      } else {
        sheet.entries.extend(entries_of(cells, layout, index + 1, year))
      }
    } catch complaint {
      sheet.problems.push(Problem { line: index + 1, message: complaint.message })
    }
  }

  // A blank cell says nothing, so it mustn't wipe out a reading that's already there.
  sheet.entries.retain(entry => entry.reading != :unread(:missing))
  sheet
}

// The line is blank, or is a heading, or has each of its readings among the entries.
spec fn is_read(
  line: Str,
  number: Int,
  separator: csv.Separator?,
  year: Int,
  entries: [Entry],
) -> Bool {
  split(line, separator) returns cells
    and (cells.all(cell => cell.is_empty())
      or heading(cells, year) returns some(_)
      or any layout: Layout {
        entries_of(cells, layout, number, year) returns found
          and every entry in found { entry.reading == :unread(:missing) or entries.has(entry) }
      })
}

// The first line decides, so that a stray "4,2" further down is refused and not split in two.
fn separator_of(text: Str) -> csv.Separator? {
  lines = text.lines()
  first = try lines.first_where(line => not line.is_blank())
  candidates: List<csv.Separator> = ['\t', ';', ',']
  candidates.first_where(candidate => first.has(candidate))
}

fn split(line: Str, separator: csv.Separator?) -> List<Text> {
  rows = csv.rows(line, separator else return split_at_spaces(line)) catch _ {
    fail Complaint { message: "A quotation mark is out of place." }
  }

  (rows.first() else return []).map(cell => "{cell.trim()}")
}

// A date such as Nov 12 stays in one cell.
fn split_at_spaces(line: Str) -> List<Text> {
  var cells = List<Text>()
  for word in line.words() {
    if edit cells.last() is some(last) and calendar.parse_month(last) is not none {
      last += " {word}"
    } else {
      cells.push(word)
    }
  }

  cells
}

fn heading(cells: [Text], year: Int) -> Layout? {
  names = cells.map(cell => cell.lower_ascii())
  dates = cells[1..].filter_map(cell => date_of(cell, year))
  if (names[0].is_empty() or probe_headings.has(names[0]))
      and 0 < dates.size
      and dates.size == cells.size - 1 {
    return :by_date(dates)
  }

  probes = cells.filter(cell => probe_headings.has(cell.lower_ascii()))
  days = cells.filter(cell => cell.lower_ascii().starts_with("date"))
  levels = cells.filter(cell => is_methane_by_volume(cell.lower_ascii()))
  if probes.is_empty() or days.is_empty() or levels.is_empty() { return none }
  :named(Columns {
    probe: choose(probes, "probe", cells),
    date: choose(days, "date", cells),
    methane: choose(levels, "reading", cells),
    count: cells.size,
  })
}

// "CH4" wins over "Peak CH4". Without such a reason nothing is guessed, since a wrong column's
// numbers look just as good in the preview.
fn choose(candidates: [Text], what: Str, cells: [Text]) -> Size {
  [chosen] = candidates.filter(it => candidates.size == 1 or is_plain(it)) else {
    quoted = candidates.map(it => "“{it}”").join(" or ")
    fail Complaint { message: "The {what} could be under {quoted}. Rename the one that isn’t." }
  }

  cells.find(chosen) else panic("the candidates are among the cells")
}

fn is_plain(name: Str) -> Bool {
  lowered = name.lower_ascii()

  // A bare "ID" may only be the row's number.
  if probe_headings.has(lowered) { return lowered != "id" }
  words = unicode.split_where(lowered, char => not unicode.is_word_char(char))
  words.all(word => word.is_empty() or plain_words.has(word))
}

// Meters also give methane in ppm, and as a share of its lower explosive limit.
fn is_methane_by_volume(name: Str) -> Bool {
  (name.contains("ch4") or name.contains("methane"))
    and not ["lel", "limit", "ppm", "ppb"].any(word => name.contains(word))
}

fn entries_of(cells: [Text], layout: Layout, line: Int, year: Int) -> List<Entry> {
  claim if succeeds {
    result.size == if layout is :by_date(_) { cells.size - 1 } else { 1 }
  }

  match layout {
    :plain => {
      (given, is_recheck) = strip_recheck(cells)
      if given.size != 3 {
        fail Complaint { message: "Give a probe, a date and a reading." }
      }

      (probe, date) = if date_of(given[0], year) is none { (0, 1) } else { (1, 0) }
      entry = entry_of(given, Columns { probe, date, methane: 2, count: 3 }, line, year)
      [Entry { ..entry, is_recheck }]
    }
    :named(columns) => [entry_of(cells, columns, line, year)]
    :by_date(dates) => {
      check_count(cells, dates.size + 1)
      List.filled_by(dates.size, at => Entry {
        line,
        probe: cells[0],
        date: dates[at],
        reading: reading_of(cells[at + 1]),
      })
    }
  }
}

// The word may share the reading's cell, or have a column that the other lines leave blank.
fn strip_recheck(cells: [Text]) -> (List<Text>, Bool) {
  if cells.size == 4 and cells[3].lower_ascii() is "recheck" | "" {
    return (cells[..3], not cells[3].is_empty())
  }

  if cells is [first, second, third]
      and third.cut_last(' ') is (reading, some(word))
      and word.lower_ascii() == "recheck" {
    return ([first, second, reading], true)
  }

  (cells, false)
}

fn entry_of(cells: [Text], columns: Columns, line: Int, year: Int) -> Entry {
  check_count(cells, columns.count)
  date = date_of(cells[columns.date], year)
    else fail Complaint { message: "“{cells[columns.date]}” isn’t a date such as 11/12/{year}." }
  Entry { line, probe: cells[columns.probe], date, reading: reading_of(cells[columns.methane]) }
}

fn check_count(cells: [Text], count: Int) {
  if cells.size != count {
    fail Complaint { message: "Its heading has {count} columns, but it has {cells.size}." }
  }
}

fn reading_of(cell: Str) -> Reading {
  methane.parse_reading(cell) else fail Complaint { message: methane.not_a_reading(cell) }
}

// A meter puts the time of day after the date.
fn date_of(cell: Str, year: Int) -> Date? {
  calendar.parse_date(if cell.has(':') { cell.cut(':').0.cut_last(' ').0 } else { cell }, year)
}
