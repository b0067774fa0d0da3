import ./fixtures { day, recheck, small_survey, spot }

test "every probe has a cell at every visit" {
  expect small_survey().cells().map(cell => "{cell.label()}: {cell.reading.in_words()}") == [
    "GP-1, Oct 5: 1.0%", "GP-2, Oct 5: unread (flooded)", "B-1, Oct 5: 0.5%",
    "GP-1, Nov 9: 4.0%", "GP-2, Nov 9: 2.0%", "B-1, Nov 9: unread (no entry)",
  ]
}

test "a probe is held to its own zone's limit" {
  var survey = small_survey()
  survey.record(spot(3, 2), :measured(2))
  expect survey.cells().filter(cell => cell.is_high()).map(cell => cell.label()) == ["B-1, Nov 9"]
}

test "visits stay in order, and take their readings along when a date is corrected" {
  var survey = small_survey()
  survey.update_visit(Visit { id: 1, date: day(12, 5) })
  _ = survey.add_visit(day(10, 1))
  expect survey.visits.map(visit => visit.id) == [3, 2, 1]
  expect survey.cells()[6].reading == :measured(1)
}

test "a date has to be free and in the quarter, and a name has to be free" {
  var survey = small_survey()
  expect survey.add_visit(day(9, 30)) fails :outside_quarter(_)
  expect survey.update_visit(Visit { id: 1, date: day(11, 9) }) fails :date_taken
  expect survey.add_probe("gp 01") fails :name_taken
  expect survey.update_probe(Probe { id: 1, name: "GP-2" }) fails :name_taken
  expect survey == small_survey()
}

test "a new visit doesn't inherit the readings of one that was removed" {
  var survey = small_survey()
  survey.remove_visit(1)
  expect survey.add_visit(day(12, 1)) == 1
  expect survey.reading(spot(1, 1)) == :unread(:missing)
}

test "a high reading's rechecks go by date, one to a day, and count only while it's high" {
  var survey = small_survey()
  survey.record(spot(1, 2), :measured(6))
  survey.record_recheck(spot(1, 2), recheck(1, day(11, 20), 2))
  survey.record_recheck(spot(1, 2), Recheck { id: 2, date: day(12, 1), reading: :unread(:flooded) })
  survey.record_recheck(spot(1, 2), recheck(3, day(11, 9), 7))
  survey.record_recheck(spot(1, 2), recheck(4, day(11, 8), 9))
  expect survey.record_recheck(
    spot(1, 2),
    recheck(each(3, 5), day(11, 20), 1),
  ) fails :recheck_date_taken

  high = survey.cells()[3]
  expect survey.recheck_cells(high).map(it => it.reading.as_typed()) == ["7.0", "2.0", "flooded"]
  expect survey.latest_recheck(high)?.date == day(11, 20)
  survey.limits.boundary = 6
  expect survey.recheck_cells(survey.cells()[3]).is_empty()
}
