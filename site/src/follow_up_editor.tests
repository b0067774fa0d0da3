import test_tabs { css, open_tab }
import ./steps {
  action_field, add_recheck, date_field, enter, go_to, january_8, last_passage, level_field,
  open_finished_at, passage_headings, reread_all, says_draft,
}

with Clock = january_8(), test_tabs

test "an answered reading is printed with its action and its recheck" {
  tab = open_tab("/")
  tab.click("Still true")
  tab.click("Answer SH-1, Dec 10")
  expect tab.is_focused(action_field)
  tab.type(action_field, "We ran the fan.")
  enter(tab, date_field, "2026-12-11")
  expect says_draft(tab)
  enter(tab, level_field, "1.25")
  expect not says_draft(tab)
  expect last_passage(tab) == [
    "SH-1 read 1.4% on December 10, over its limit of 1.25%.",
    "We ran the fan.",
    "A recheck on December 11, 2026 read 1.25%, within the limit.",
  ]
  expect tab.texts(css("#report-follow_up .value")) == ["6.8", "3.1", "1.4", "1.25"]
  enter(tab, level_field, "1.3")
  expect last_passage(tab)[2] == "A recheck on December 11, 2026 read 1.3%, still over the limit."
}

test "taking away any part of an answer makes the report a draft again" {
  tab = open_finished_at("Follow-up")
  enter(tab, each(action_field, date_field, level_field), "")
  expect says_draft(tab) and tab.texts(css(".remaining")) == ["One high reading to answer"]
}

test "a recheck can't be just any word or come first, and one in the future is pointed out" {
  tab = open_finished_at("Follow-up")
  enter(tab, level_field, "high")
  expect tab.value(level_field) == "0.3"
  enter(tab, date_field, "2026-12-09")
  expect says_draft(tab) and last_passage(tab)[2] == "Awaiting a recheck."
  expect tab.is_visible("A recheck can’t come before December 10, 2026.")
  enter(tab, date_field, "2062-12-11")
  expect tab.is_visible("That date hasn’t come yet.")
}

test "a flooded or skipped recheck is printed as unread, and answers nothing" {
  tab = open_finished_at("Follow-up")
  reason = each("flooded", "skipped")
  enter(tab, level_field, reason)
  expect last_passage(tab)[2..]
    == ["A recheck on December 11, 2026 was unread ({reason}).", "Awaiting a recheck."]
  expect tab.texts(css("#report-follow_up .value")) == ["6.8", "3.1", "1.4"] and says_draft(tab)
}

test "a reading over the limit opens a passage, and one at the limit doesn't" {
  tab = open_tab("/")
  enter(tab, "GP-5, Dec 10", "5.01")
  expect passage_headings(tab) == ["GP-3, Nov 12", "GP-5, Dec 10", "SH-1, Dec 10"]
  expect last_passage(tab)[1..] == ["Awaiting the action taken.", "Awaiting a recheck."]
  expect tab.texts(css(".remaining")) == ["Five sentences to reread, two high readings to answer"]
  expect tab.texts(css(".count")) == ["2", "1", "2", "2"]
  enter(tab, "GP-5, Dec 10", "5")
  expect passage_headings(tab) == ["GP-3, Nov 12", "SH-1, Dec 10"]
}

test "a marked sentence alone makes a final report a draft" {
  tab = open_finished_at("Readings")
  enter(tab, "GP-3, Oct 14", "3.5")
  expect says_draft(tab)
  tab.click("Still true")
  expect not says_draft(tab)
}

test "an answer has to be confirmed once its reading is corrected" {
  tab = open_finished_at("Readings")
  enter(tab, "SH-1, Dec 10", "14")
  reread_all(tab)
  expect says_draft(tab)
  tab.click("Answer SH-1, Dec 10")
  expect tab.is_visible("This was written for 1.4% against a limit of 1.25%.")
  tab.click("It still applies")
  expect not says_draft(tab)
}

test "correcting a recheck's date marks a sentence that cites it" {
  tab = open_finished_at("Follow-up")
  tab.type(action_field, "By the next morning it was down to [SH-1, Dec 10, recheck].")
  enter(tab, date_field, "2026-12-21")
  expect says_draft(tab)
  expect tab.texts(css(".reread li")) == ["SH-1, Dec 10, recheck: now dated December 21, 2026"]
  tab.click("Still true")
  expect not says_draft(tab)
}

test "a recheck that's the last thing typed isn't lost" {
  tab = open_finished_at("Follow-up")
  tab.type(level_field, "3.5")
  tab.reload()
  expect last_passage(tab)[2] == "A recheck on December 11, 2026 read 3.5%, still over the limit."
}

test "an answer has to be confirmed once its visit's date is corrected" {
  tab = open_finished_at("Visits")
  enter(tab, "Date of November 12", "2026-11-05")
  go_to(tab, "Readings")
  reread_all(tab)
  expect says_draft(tab)
  go_to(tab, "Follow-up")
  expect tab.texts(css(".part .badge")) == ["Changed since it was answered", "Answered"]
  expect tab.is_visible("This was written for November 12.")
  tab.click("It still applies")
  expect not says_draft(tab)
}

test "but not if the date is put straight back" {
  tab = open_finished_at("Visits")
  enter(tab, "Date of November 12", "2026-11-05")
  enter(tab, "Date of November 5", "2026-11-12")
  expect not says_draft(tab)
}

test "an action that was reworded for a mistaken date has to be confirmed when that's put back" {
  tab = open_finished_at("Visits")
  enter(tab, "Date of November 12", "2026-11-05")
  go_to(tab, "Follow-up")
  tab.type("Action taken for GP-3, Nov 5", "We called a week later.")
  go_to(tab, "Visits")
  enter(tab, "Date of November 5", "2026-11-12")
  go_to(tab, "Follow-up")
  expect says_draft(tab) and tab.is_visible("This was written for November 5.")
  expect tab.texts(css(".awaiting"))
    == ["The reading, its limit or its date has changed since this was answered."]
}

const carry_box = "Carry forward SH-1, Dec 10"

test "a reading that's still over is answered only while it's carried forward" {
  tab = open_finished_at("Follow-up")
  expect not tab.is_visible(carry_box)
  enter(tab, level_field, "30")
  go_to(tab, "Readings")
  reread_all(tab)
  go_to(tab, "Follow-up")
  expect says_draft(tab) and tab.texts(css(".part .badge")) == ["Answered", "Still over the limit"]
  tab.click(carry_box)
  expect last_passage(tab)[3..] == ["This is carried forward to the next quarter."]
  expect not says_draft(tab) and tab.is_visible("Still over the limit")
  tab.click(carry_box)
  expect last_passage(tab)[3..] == ["Awaiting another recheck."] and says_draft(tab)
}

test "Carry forward lapses while a later recheck closes the reading, and returns if that's removed" {
  forward = "This is carried forward to the next quarter."
  tab = open_finished_at("Follow-up")
  enter(tab, level_field, "2")
  tab.click(carry_box)
  add_recheck(tab, "SH-1, Dec 10", 2, "2026-12-18", "0.4")
  expect not last_passage(tab).has(forward)
  tab.click("Remove recheck 2 for SH-1, Dec 10")
  expect last_passage(tab).last() == forward
  expect tab.texts(css(".part .badge")) == ["Answered", "Answered"]
}
