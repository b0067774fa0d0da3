import ./fixtures { small_survey, spot }
import ./methane { Reading }
import ./vocabulary

const today = Date { year: 2027, month: 1, day: 8 }

fn outcome(text: Str) -> List<Text> {
  paste = try_out(text, small_survey(), today)
  cells = paste.cells()
  cells.map(cell => "{vocabulary.name_at(cell.spot, paste.survey)}: {cell.reading.as_typed()}")
    + paste.problems.map(problem => "{problem.line}: {problem.message}")
}

test "the same readings come out of each layout" {
  text = each(
    "GP-1\t2026-12-07\t4.2\r\nGP-2\t2026-12-07\tflooded\r\n",
    "\ngp1 Dec 7 4.2%\n\nGP02  12/7  F",
    "12/7/26; GP-1; 4.2\n12/7/26; GP-2; flooded",
    "Probe Dec 7\nGP-1 4.2\nGP-2 f",
    "\t10/5\t12/7\nGP-1\t\t4.2\nGP-2\t\tflooded",
    "Date/Time,ID,CH4 %LEL,CO2,CH4 %\n12/7/2026 9:14 AM,GP-1,84,9,4.2\n\"Dec 7, 2026\",GP-2,,,water",
  )
  expect outcome(text) == ["GP-1, Dec 7: 4.2", "GP-2, Dec 7: flooded"]
}

test "a column of limits isn't taken for the readings" {
  expect outcome("Probe,Date,Methane limit,Methane\nGP-1,12/7,5.0,9.9") == ["GP-1, Dec 7: 9.9"]
}

const decoys: List<(Text, Text)> = [
  ("ID", "17"), ("Well", "EW-7"), ("Date calibrated", "12/1"), ("Date", "12/1"), ("CH4 %", "1"),
  ("Peak CH4", "12"), ("Methane alarm", "5"), ("CH4 (ppb)", "3"), ("CO2", "8"),
]

test "another column, wherever it is, either changes nothing or holds the paste back" {
  var columns: List<(Text, Text)> = [("Probe", "GP-1"), ("Date/Time", "12/7"), ("CH4 (% v/v)", "9")]
  columns[0].0 = each("Probe", "Probe ID")
  decoy = each(decoys)
  columns.insert(each(0..=3), decoy)
  found = outcome("{columns.map(it => it.0).join(",")}\n{columns.map(it => it.1).join(",")}")
  if decoy.0 is "Well" | "Date" | "CH4 %" {
    expect found[0].starts_with("1: ") and found[0].contains("“{decoy.0}”")
  } else {
    expect found == ["GP-1, Dec 7: 9.0"]
  }
}

test "methane in another unit is refused, and so are its limits" {
  other = each("CH4 ppm", "CH4 (ppb)", "CH4 %LEL", "Methane (% of explosive limit)", "CH4 limit")
  expect outcome("Probe,Date,{other}\nGP-1,12/7,5").any(line => line.starts_with("1: "))
}

test "each line that can't be read is named" {
  expect outcome("GP-1 9/30 1\nGP-1 12/32 1\nGP-1 1") == [
    "1: This report covers October to December 2026.",
    "2: “12/32” isn’t a date such as 11/12/2026.",
    "3: Give a probe, a date and a reading.",
  ]
  expect outcome("Probe,10/5\nGP-1,4,2") == ["2: Its heading has 2 columns, but it has 3."]
  expect outcome("Probe 10/5 11/9\nGP-1 4") == ["2: Its heading has 3 columns, but it has 2."]
  expect outcome("GP-1 10/5 9\nGP-1 10/5 1")[1]
    == "2: GP-1 has two different readings for that date."
}

test "one bad line keeps the whole paste out" {
  var survey = small_survey()
  apply("GP-7 12/7 1\nGP-1 12/7 6,8", edit survey, today)
  expect survey == small_survey()
}

test "a paste changes what it names and nothing else" (reading: Reading) {
  var pasted = small_survey(), typed = small_survey()
  apply("GP-2\t11/9\t{reading.as_typed()}", edit pasted, today)
  if reading != :unread(:missing) { typed.record(spot(2, 2), reading) }
  expect pasted == typed
}

test "no text makes it panic" (text: Text) { _ = try_out(text, small_survey(), today) }

test "a block can be pasted at a probe of any name" {
  var survey = small_survey()
  id = survey.add_probe(each(`GP-7 2"`, `"Old" gate`, `"7"`, "=7", "A; B", "A\tB", "Nov 9"))
  var typed = copy survey
  typed.record(spot(id, 1), :measured(3))
  apply(label_block("3\t\n", spot(id, 1), survey) else "", edit survey, today)
  expect survey == typed
}

test "a name that was copied from a typeset page finds its probe, and so its limit" {
  var survey = small_survey()
  apply("{each("B-1\u{a0}", "B–1")}\t11/9\t2", edit survey, today)
  expect survey.probes.size == 3 and survey.cell_at(spot(3, 2))?.is_high() == true
}

test "a line may end with recheck, however its cells are separated" {
  text = each(
    "gp1 Dec 7 f Recheck\nGP-1 11/9 6",
    "GP-1\t12/7\tflooded\trecheck\r\nGP-1\t11/9\t6\t\r\n",
    "12/7/26, GP-1, watered in recheck\n11/9, GP-1, 6",
  )
  expect outcome(text) == ["GP-1, Nov 9: 6.0", "GP-1, Nov 9, recheck on Dec 7: flooded"]
}

test "a recheck goes to the latest high reading that isn't after it, once the paste is in" {
  expect outcome("GP-1 11/8 1 recheck\nGP-1 11/9 2 recheck\nGP-1 10/5 6\nGP-1 11/9 7")[2..]
    == ["GP-1, Oct 5, recheck on Nov 8: 1.0", "GP-1, Nov 9, recheck on Nov 9: 2.0"]

  var survey = small_survey()
  apply("GP-1 10/5 6\nGP-1 11/9 7", edit survey, today)
  apply("GP-1 12/1 2 recheck\nGP-1 11/9 0.7", edit survey, today)
  expect [1, 2].map(visit => survey.rechecks_of(spot(1, visit)).all.size) == [1, 0]
}

test "a recheck adds no probe, and can't disagree with another in the paste" {
  expect outcome("GP-9 12/7 1 recheck")
    == ["1: GP-9 has no high reading on or before December 7, 2026."]
  expect outcome(
    "GP-1 11/9 6\nGP-1 12/7 1 recheck\nGP-1 12/7 1.0 recheck\nGP-1 12/7 9 recheck"
  )[2..] == ["4: GP-1 has two different rechecks for that date."]
}

test "the word means nothing in a meter's export" {
  expect outcome("Probe,Date,CH4,Note\nGP-1,12/7,6,recheck") == ["GP-1, Dec 7: 6.0"]
}
