import test_tabs { BrowserTab, css, open_tab }
import ./steps {
  action_field, carried, choose, closed_answer, correct_fourth_quarter, date_field, enter, findings,
  first_quarter, fourth_quarter, go_to, january_8, last_passage, level_field, marked, next_quarter,
  open_at, open_closed_start, open_early_start, passage_headings, paste_readings, printed, rows,
}

with Clock = january_8(), test_tabs

// SH-1's reading was carried in, and has since been corrected to one within the limit.
fn open_corrected_start() -> BrowserTab {
  tab = open_early_start()
  correct_fourth_quarter(tab, "SH-1, Dec 10", "0.4")
  tab
}

fn remove_passage(tab: BrowserTab, label: Str) {
  go_to(tab, "Follow-up")
  tab.click("Remove {label}")
  tab.click(css("dialog button", text: "Remove"))
}

test "a passage that was carried in by mistake is removed after a yes, and stays away" {
  tab = open_corrected_start()
  choose(tab, fourth_quarter)
  old_report = printed(tab)
  choose(tab, first_quarter)
  before = printed(tab)
  go_to(tab, "Follow-up")
  tab.click("Remove {carried}")
  expect tab.is_visible("Remove SH-1’s passage for December 10, 2026?")
  tab.click("Cancel")
  expect printed(tab) == before and passage_headings(tab) == [carried]

  remove_passage(tab, carried)
  expect tab.is_visible("No reading over a limit has been recorded.")
  expect tab.texts(css(".remaining")) == ["18 sentences to reread"] and tab.count(css(".peak")) == 6
  after = printed(tab)
  tab.reload()
  expect printed(tab) == after
  choose(tab, fourth_quarter)
  expect printed(tab) == old_report
  choose(tab, next_quarter)
  expect printed(tab) == after
}

test "one Undo brings a removed passage back, with its action and its recheck" {
  tab = open_early_start()
  choose(tab, fourth_quarter)
  go_to(tab, "Follow-up")
  tab.type(action_field, "We vented the building.")
  enter(tab, date_field, "2026-12-11")
  enter(tab, level_field, "0.3")
  choose(tab, first_quarter)
  tab.type("Action taken for {carried}", "We sealed the floor.")
  go_to(tab, "Readings")
  paste_readings(tab, "SH-1 1/5 0.2 recheck")
  remove_passage(tab, carried)
  expect passage_headings(tab).is_empty()
  if each(false, true) { tab.press("ctrl+z") } else { tab.click("Undo") }
  expect last_passage(tab)[1..] == closed_answer
  expect tab.texts(css(".part .badge")) == ["Answered"]
}

test "the highest is worked out again without a removed passage's rechecks" {
  tab = open_corrected_start()
  paste_readings(tab, "SH-1 1/5 0.9 recheck\nSH-1 1/7 0.2")
  expect marked(tab)[1] == "The highest methane level was 0.9%, at SH-1 on January 5."
  tab.click(css(".reread:nth-of-type(2) button", text: "Still true"))
  expect not marked(tab)[1].starts_with("The highest")
  remove_passage(tab, carried)
  expect marked(tab)[1] == "The highest methane level was 0.2%, at SH-1 on January 7."
  expect rows(tab, ".paper .readings", 5)[6] == "SH-1 | 1.25% | 0.2% | 0.2% | 0.2%"
  expect tab.texts(css(".peak"))[5] == "0.2%"
}

test "a citation of a removed reading, or of its recheck, has nothing to print" {
  (cited, figure, gap) = each(
    (carried, "1.4%", carried),
    ("{carried}, recheck", "0.9%", "{carried}, recheck"),
    ("{carried}, recheck on Jan 5", "0.9%", "{carried}, recheck 1"),
  )
  tab = open_corrected_start()
  if cited != carried { paste_readings(tab, "SH-1 1/5 0.9 recheck") }
  go_to(tab, "Summary")
  tab.type("The quarter in brief", "It had read [{cited}].")
  expect tab.texts(css("#prose-summary span.sentence")) == ["It had read {figure}."]
  remove_passage(tab, carried)
  go_to(tab, "Summary")
  expect marked(tab)[0] == "It had read [{gap}]."
  expect tab.is_disabled(css(".reread button", text: "Still true"))
}

test "only a carried passage can be removed, and the others stay as they were" {
  tab = open_tab("/")
  enter(tab, "GP-5, Oct 14", "9")
  choose(tab, next_quarter)
  correct_fourth_quarter(tab, "GP-5, Oct 14", "0.3")
  paste_readings(tab, "GP-1 1/4 7")
  go_to(tab, "Follow-up")
  tab.type("Action taken for {carried}", "We sealed the floor.")
  expect tab.count(css(".part button", text: "Remove")) == 2
    and not tab.is_visible("Remove GP-1, Jan 4")
  remove_passage(tab, "GP-5, Oct 14, 2026")
  expect passage_headings(tab) == [carried, "GP-1, Jan 4"]
  expect tab.texts(css("#report-follow_up .entry .sentence")) == ["We sealed the floor."]
}

const still_open =
  "This reading is still open in {fourth_quarter}. Correct, close or remove it there first."

test "a passage can't be removed while its reading is still open in last quarter's report" {
  tab = open_early_start()
  if each(false, true) { paste_readings(tab, "SH-1 1/5 0.2 recheck") }
  go_to(tab, "Follow-up")
  tab.click("Remove {carried}")
  expect tab.is_visible(still_open) and not tab.is_visible("Cancel")
  expect passage_headings(tab) == [carried]
}

test "without last quarter's report, a passage and its probe stay until it's closed" {
  why = "Last quarter’s report isn’t here under this site’s name, so this reading may still be open. Open a copy of that report, or close the reading here first."
  tab = open_early_start()
  choose(tab, fourth_quarter)
  choose(tab, "Delete this report…")
  tab.click("Delete")
  go_to(tab, "Follow-up")
  tab.click("Remove {carried}")
  expect tab.is_visible(why) and not tab.is_visible("Cancel")
  go_to(tab, "Probes")
  tab.click("Remove SH-1")
  expect tab.is_visible(
    "This probe can’t be removed until its reading from an earlier quarter is closed. {why}"
  )
  expect passage_headings(tab) == [carried] and not tab.is_visible("Cancel")

  go_to(tab, "Readings")
  paste_readings(tab, "SH-1 1/5 0.2 recheck")
  remove_passage(tab, carried)
  expect passage_headings(tab).is_empty()
}

test "a yes removes nothing if another tab has changed either report meanwhile" {
  (tab, other) = (open_corrected_start(), open_tab("/"))
  go_to(tab, "Follow-up")
  tab.click("Remove {carried}")
  why = if each(false, true) {
    correct_fourth_quarter(other, "SH-1, Dec 10", "1.4")
    still_open
  } else {
    paste_readings(other, "SH-1 1/5 0.2 recheck")
    "Another tab changed the report meanwhile, so nothing was removed."
  }

  tab.click(css("dialog button", text: "Remove"))
  expect tab.is_visible(why) and passage_headings(tab) == [carried]
}

test "a removed reading that's high again comes back afresh, and no citation moves to its recheck" {
  tab = open_corrected_start()
  paste_readings(tab, "SH-1 1/5 2 recheck")
  go_to(tab, "Follow-up")
  tab.type("Action taken for {carried}", "We sealed the floor.")
  tab.click("Carry forward {carried}")
  enter(tab, "Recheck methane for {carried}", "0.2")
  tab.type("About the follow-up", "It went from [{carried}] to [{carried}, recheck on Jan 5].")
  remove_passage(tab, carried)
  choose(tab, fourth_quarter)
  go_to(tab, "Readings")
  paste_readings(tab, "SH-1 12/10 1.4\nSH-1 12/11 3 recheck")
  choose(tab, next_quarter)
  expect last_passage(tab)[1..] == [
    "Awaiting the action taken.",
    "A recheck on December 11, 2026 read 3.0%, still over the limit.",
    "Awaiting another recheck.",
  ]
  expect marked(tab).last() == "It went from 1.4% to [{carried}, recheck 1]."
}

test "a passage can't be removed while it has a high recheck in this quarter" {
  tab = open_early_start()
  paste_readings(tab, "SH-1 1/5 30 recheck")
  correct_fourth_quarter(tab, "SH-1, Dec 10", "0.4")
  (part, button) = each(("Follow-up", "Remove {carried}"), ("Probes", "Remove SH-1"))
  go_to(tab, part)
  tab.click(button)
  expect tab.has_text(css(".toast"), "30.0% on January 5, 2027") and not tab.is_visible("Cancel")
  expect passage_headings(tab) == [carried]

  go_to(tab, "Follow-up")
  enter(tab, "Recheck methane for {carried}", "0.3")
  go_to(tab, part)
  tab.click(button)
  tab.click(css("dialog button", text: "Remove"))
  expect passage_headings(tab).is_empty()
}

test "a probe whose carried reading is open can't be removed, and the editor says why" {
  tab = open_early_start()
  go_to(tab, "Probes")
  tab.click("Remove SH-1")
  expect tab.is_visible(
    "This probe can’t be removed until its reading from an earlier quarter is closed. This reading is still open in {fourth_quarter}. Correct, close or remove it there first."
  )
  tab.click("Remove GP-3")
  tab.click("Remove")
  expect tab.count(css(".peak")) == 5 and passage_headings(tab) == [carried]
}

test "a probe stays while last quarter has its reading open, and then its question names the passage" {
  tab = open_closed_start()
  go_to(tab, "Probes")
  tab.click("Remove SH-1")
  expect tab.has_text(css(".toast"), fourth_quarter) and not tab.is_visible("Cancel")
  expect passage_headings(tab) == [carried]

  correct_fourth_quarter(tab, "SH-1, Dec 10", "0.4")
  go_to(tab, "Probes")
  tab.click("Remove SH-1")
  expect tab.has_text(css("dialog"), "its passage for December 10, 2026")
  tab.click(css("dialog button", text: "Remove"))
  expect passage_headings(tab).is_empty() and tab.count(css(".peak")) == 5
}

test "Undo brings back a removed probe's passage, which still follows its reading" {
  tab = open_closed_start()
  correct_fourth_quarter(tab, "SH-1, Dec 10", "0.4")
  go_to(tab, "Probes")
  tab.click("Remove SH-1")
  tab.click(css("dialog button", text: "Remove"))
  expect passage_headings(tab).is_empty()
  tab.click("Undo")
  expect last_passage(tab)[1..] == closed_answer

  enter(tab, "Name of SH-1", "Scale house")
  correct_fourth_quarter(tab, "SH-1, Dec 10", "2")
  expect findings(tab) == ["Scale house read 2.0% on December 10, 2026, over its limit of 1.25%."]
  expect last_passage(tab)[1..3] == closed_answer
  go_to(tab, "Follow-up")
  expect tab.texts(css(".part .badge")) == ["Changed since it was answered"]
}

test "a probe's question names each of its carried passages" {
  tab = open_tab("/")
  enter(tab, "SH-1, Nov 12", "2")
  choose(tab, next_quarter)
  correct_fourth_quarter(tab, "SH-1, Nov 12", "0.2")
  correct_fourth_quarter(tab, "SH-1, Dec 10", "0.4")
  go_to(tab, "Probes")
  tab.click("Remove SH-1")
  expect tab.has_text(
    css("dialog"),
    "It also takes its passage for November 12, 2026 (2.0%) and its passage for December 10, 2026 (1.4%), with any action and rechecks.",
  )
}

test "a removal that's confirmed after another tab has turned the page removes nothing" {
  (part, button) = each(("Probes", "Remove GP-3"), ("Visits", "Remove October 14"))
  (tab, other) = (open_at(part), open_tab("/"))
  tab.click(button)
  choose(other, next_quarter)
  paste_readings(other, "GP-3 1/12 2.1")
  before = printed(other)
  tab.click("Remove")
  expect printed(other) == before
  expect tab.is_visible("Another tab changed the report meanwhile, so nothing was removed.")
}
