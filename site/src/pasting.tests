import ./fixtures { small_survey, spot }
import ./methane { Reading }

fn outcome(text: Str) -> List<Text> {
  paste = try_out(text, small_survey())
  cells = paste.survey.cells().filter(cell => paste.spots.has(cell.spot))
  cells.map(cell => "{cell.label()}: {cell.reading.as_typed()}")
    + paste.problems.map(problem => "{problem.line}: {problem.message}")
}

test "the same readings come out of each layout" {
  text = each(
    "GP-1\t2026-12-07\t4.2\r\nGP-2\t2026-12-07\tflooded\r\n",
    "\ngp1 Dec 7 4.2%\n\nGP02  12/7  F",
    "12/7/26; GP-1; 4.2\n12/7/26; GP-2; flooded",
    "Probe Dec 7\nGP-1 4.2\nGP-2 f",
    "\t10/5\t12/7\nGP-1\t\t4.2\nGP-2\t\tflooded",
    "Date/Time,ID,CH4 %LEL,CO2,CH4 %\n12/7/2026 9:14 AM,GP-1,84,9,4.2\n\"Dec 7, 2026\",GP-2,,,water",
  )
  expect outcome(text) == ["GP-1, Dec 7: 4.2", "GP-2, Dec 7: flooded"]
}

test "a column of limits isn't taken for the readings" {
  expect outcome("Probe,Date,Methane limit,Methane\nGP-1,12/7,5.0,9.9") == ["GP-1, Dec 7: 9.9"]
}

test "each line that can't be read is named" {
  expect outcome("GP-1 9/30 1\nGP-1 12/32 1\nGP-1 1") == [
    "1: This report covers October to December 2026.",
    "2: “12/32” isn’t a date such as 11/12/2026.",
    "3: Give a probe, a date and a reading.",
  ]
  expect outcome("Probe,10/5\nGP-1,4,2") == ["2: Its heading has 2 columns, but it has 3."]
  expect outcome("Probe 10/5 11/9\nGP-1 4") == ["2: Its heading has 3 columns, but it has 2."]
  expect outcome("GP-1 10/5 9\nGP-1 10/5 1")[1]
    == "2: GP-1 has two different readings for that date."
}

test "one bad line keeps the whole paste out" {
  var survey = small_survey()
  apply("GP-7 12/7 1\nGP-1 12/7 6,8", edit survey)
  expect survey == small_survey()
}

test "a paste changes what it names and nothing else" (reading: Reading) {
  var pasted = small_survey(), typed = small_survey()
  apply("GP-2\t11/9\t{reading.as_typed()}", edit pasted)
  if reading != :unread(:missing) { typed.record(spot(2, 2), reading) }
  expect pasted == typed
}

test "no text makes it panic" (text: Text) { _ = try_out(text, small_survey()) }
