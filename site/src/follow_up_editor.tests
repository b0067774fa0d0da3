import test_tabs { BrowserTab, css, open_tab, wait }
import ./steps {
  action_field, carried, choose, correct_fourth_quarter, date_field, download_copy, enter,
  first_quarter, fourth_quarter, go_to, january_8, last_passage, level_field, marked, next_quarter,
  open_closed_start, open_copy, open_early_start, open_finished_at, passage_headings,
  paste_readings, printed, reread_all, rows, says_draft, store_key,
}

with Clock = january_8(), test_tabs

test "an answered reading is printed with its action and its recheck" {
  tab = open_tab("/")
  tab.click("Still true")
  tab.click("Answer SH-1, Dec 10")
  expect tab.is_focused(action_field)
  tab.type(action_field, "We ran the fan.")
  enter(tab, date_field, "2026-12-11")
  expect says_draft(tab)
  enter(tab, level_field, "1.25")
  expect not says_draft(tab)
  expect last_passage(tab) == [
    "SH-1 read 1.4% on December 10, over its limit of 1.25%.",
    "We ran the fan.",
    "A recheck on December 11, 2026 read 1.25%, within the limit.",
  ]
  expect tab.texts(css("#report-follow_up .value")) == ["6.8", "3.1", "1.4", "1.25"]
  enter(tab, level_field, "1.3")
  expect last_passage(tab)[2] == "A recheck on December 11, 2026 read 1.3%, still over the limit."
}

test "taking away any part of an answer makes the report a draft again" {
  tab = open_finished_at("Follow-up")
  enter(tab, each(action_field, date_field, level_field), "")
  expect says_draft(tab) and tab.texts(css(".remaining")) == ["One high reading to answer"]
}

test "a recheck can't be just any word or come first, and one in the future is pointed out" {
  tab = open_finished_at("Follow-up")
  enter(tab, level_field, "high")
  expect tab.value(level_field) == "0.3"
  enter(tab, date_field, "2026-12-09")
  expect says_draft(tab) and last_passage(tab)[2] == "Awaiting a recheck."
  expect tab.is_visible("A recheck can’t come before December 10, 2026.")
  enter(tab, date_field, "2062-12-11")
  expect tab.is_visible("That date hasn’t come yet.")
}

test "a flooded or skipped recheck is printed as unread, and answers nothing" {
  tab = open_finished_at("Follow-up")
  reason = each("flooded", "skipped")
  enter(tab, level_field, reason)
  expect last_passage(tab)[2..]
    == ["A recheck on December 11, 2026 was unread ({reason}).", "Awaiting a recheck."]
  expect tab.texts(css("#report-follow_up .value")) == ["6.8", "3.1", "1.4"] and says_draft(tab)
}

test "a reading over the limit opens a passage, and one at the limit doesn't" {
  tab = open_tab("/")
  enter(tab, "GP-5, Dec 10", "5.01")
  expect passage_headings(tab) == ["GP-3, Nov 12", "GP-5, Dec 10", "SH-1, Dec 10"]
  expect last_passage(tab)[1..] == ["Awaiting the action taken.", "Awaiting a recheck."]
  expect tab.texts(css(".remaining")) == ["Five sentences to reread, two high readings to answer"]
  expect tab.texts(css(".count")) == ["2", "1", "2", "2"]
  enter(tab, "GP-5, Dec 10", "5")
  expect passage_headings(tab) == ["GP-3, Nov 12", "SH-1, Dec 10"]
}

test "a marked sentence alone makes a final report a draft" {
  tab = open_finished_at("Readings")
  enter(tab, "GP-3, Oct 14", "3.5")
  expect says_draft(tab)
  tab.click("Still true")
  expect not says_draft(tab)
}

test "an answer has to be confirmed once its reading is corrected" {
  tab = open_finished_at("Readings")
  enter(tab, "SH-1, Dec 10", "14")
  reread_all(tab)
  expect says_draft(tab)
  tab.click("Answer SH-1, Dec 10")
  expect tab.is_visible("This was written for 1.4% against a limit of 1.25%.")
  tab.click("It still applies")
  expect not says_draft(tab)
}

test "correcting a recheck's date marks a sentence that cites it" {
  tab = open_finished_at("Follow-up")
  tab.type(action_field, "By the next morning it was down to [SH-1, Dec 10, recheck].")
  enter(tab, date_field, "2026-12-21")
  expect says_draft(tab)
  expect tab.texts(css(".reread li")) == ["SH-1, Dec 10, recheck: now dated December 21, 2026"]
  tab.click("Still true")
  expect not says_draft(tab)
}

test "a recheck that's the last thing typed isn't lost" {
  tab = open_finished_at("Follow-up")
  tab.type(level_field, "3.5")
  tab.reload()
  expect last_passage(tab)[2] == "A recheck on December 11, 2026 read 3.5%, still over the limit."
}

test "an answer has to be confirmed once its visit's date is corrected" {
  tab = open_finished_at("Visits")
  enter(tab, "Date of November 12", "2026-11-05")
  go_to(tab, "Readings")
  reread_all(tab)
  expect says_draft(tab)
  go_to(tab, "Follow-up")
  expect tab.texts(css(".part .badge")) == ["Changed since it was answered", "Answered"]
  expect tab.is_visible("This was written for November 12.")
  tab.click("It still applies")
  expect not says_draft(tab)
}

test "but not if the date is put straight back" {
  tab = open_finished_at("Visits")
  enter(tab, "Date of November 12", "2026-11-05")
  enter(tab, "Date of November 5", "2026-11-12")
  expect not says_draft(tab)
}

test "an action that was reworded for a mistaken date has to be confirmed when that's put back" {
  tab = open_finished_at("Visits")
  enter(tab, "Date of November 12", "2026-11-05")
  go_to(tab, "Follow-up")
  tab.type("Action taken for GP-3, Nov 5", "We called a week later.")
  go_to(tab, "Visits")
  enter(tab, "Date of November 5", "2026-11-12")
  go_to(tab, "Follow-up")
  expect says_draft(tab) and tab.is_visible("This was written for November 5.")
  expect tab.texts(css(".awaiting"))
    == ["The reading, its limit or its date has changed since this was answered."]
}

test "a recheck that's dated tomorrow doesn't answer a reading, and one that's dated today does" {
  tab = open_finished_at("Follow-up")
  enter(tab, date_field, "2027-01-09")
  if each(false, true) {
    tab.reload()
    go_to(tab, "Follow-up")
  }

  expect tab.is_visible("That date hasn’t come yet.")
  expect last_passage(tab)[2..] == ["Awaiting a recheck."] and says_draft(tab)
  enter(tab, date_field, "2027-01-08")
  expect last_passage(tab)[2..] == ["A recheck on January 8, 2027 read 0.3%, within the limit."]
  expect not says_draft(tab) and not tab.is_visible("That date hasn’t come yet.")
}

type Way = typed | in_a_copy | from_another_tab | in_an_old_save

fn give_recheck_date(tab: BrowserTab, way: Way, date: Str) {
  match way {
    :typed => enter(tab, date_field, date)
    :in_a_copy => open_copy(tab, download_copy(tab).replace("2026-12-11", date))
    :from_another_tab | :in_an_old_save => {
      saved = tab.stored(:local, store_key) else panic("the answer was saved")
      tab.store(:local, store_key, saved.replace("2026-12-11", date))
      if way == :in_an_old_save { tab.reload() }
    }
  }
}

test "however a recheck gets its date, it counts just if that has come by her own calendar" {
  (zone, today) = each(("Pacific/Pago_Pago", 7), ("Pacific/Kiritimati", 9))
  day = today + each(0, 1)
  tab = open_finished_at("Follow-up", zone)
  wait(90m)  // In Kiritimati, midnight passes with the editor open.
  give_recheck_date(tab, each(Way.all), "2027-01-{day.zero_pad(2)}")
  expect says_draft(tab) == (day > today)
  expect tab.has_text(css(".paper"), "January {day}, 2027") == (day <= today)
  go_to(tab, "Follow-up")
  expect tab.is_visible("That date hasn’t come yet.") == (day > today)
}

test "a refused date doesn't count when its day comes, until it's given again" {
  tab = open_finished_at("Follow-up")
  enter(tab, date_field, "2027-01-09")
  enter(tab, level_field, "0.4")
  wait(24h)
  tab.focus(date_field)
  expect says_draft(tab) and tab.value(date_field) == ""
  expect tab.is_visible("January 9, 2027 hadn’t come when it was given. Give the date again.")
  enter(tab, date_field, "2027-01-09")
  expect not says_draft(tab) and tab.count(css(".hint.danger")) == 0
}

const carry_box = "Carry forward SH-1, Dec 10"

test "a reading that's still over is answered only while it's carried forward" {
  tab = open_finished_at("Follow-up")
  expect not tab.is_visible(carry_box)
  enter(tab, level_field, "30")
  go_to(tab, "Readings")
  reread_all(tab)
  go_to(tab, "Follow-up")
  expect says_draft(tab) and tab.texts(css(".part .badge")) == ["Answered", "Still over the limit"]
  tab.click(carry_box)
  expect last_passage(tab)[3..] == ["This is carried forward to the next quarter."]
  expect not says_draft(tab) and tab.is_visible("Still over the limit")
  tab.click(carry_box)
  expect last_passage(tab)[3..] == ["Awaiting another recheck."] and says_draft(tab)
}

fn open_corrected_start() -> BrowserTab {
  tab = open_early_start()
  correct_fourth_quarter(tab, "SH-1, Dec 10", "0.4")
  tab
}

fn remove_passage(tab: BrowserTab, label: Str) {
  go_to(tab, "Follow-up")
  tab.click("Remove {label}")
  tab.click(css("dialog button", text: "Remove"))
}

test "a passage that was carried in by mistake is removed after a yes, and stays away" {
  tab = open_corrected_start()
  choose(tab, fourth_quarter)
  old_report = printed(tab)
  choose(tab, first_quarter)
  before = printed(tab)
  go_to(tab, "Follow-up")
  tab.click("Remove {carried}")
  expect tab.is_visible("Remove SH-1’s passage for December 10, 2026?")
  tab.click("Cancel")
  expect printed(tab) == before and passage_headings(tab) == [carried]

  remove_passage(tab, carried)
  expect tab.is_visible("No reading over a limit has been recorded.")
  expect tab.texts(css(".remaining")) == ["18 sentences to reread"] and tab.count(css(".peak")) == 6
  after = printed(tab)
  tab.reload()
  expect printed(tab) == after
  choose(tab, fourth_quarter)
  expect printed(tab) == old_report
  choose(tab, next_quarter)
  expect printed(tab) == after
}

test "one Undo brings a removed passage back, with its action and its recheck" {
  tab = open_early_start()
  choose(tab, fourth_quarter)
  go_to(tab, "Follow-up")
  tab.type(action_field, "We vented the building.")
  enter(tab, date_field, "2026-12-11")
  enter(tab, level_field, "0.3")
  choose(tab, first_quarter)
  tab.type("Action taken for {carried}", "We sealed the floor.")
  go_to(tab, "Readings")
  paste_readings(tab, "SH-1 1/5 0.2 recheck")
  remove_passage(tab, carried)
  expect passage_headings(tab).is_empty()
  if each(false, true) { tab.press("ctrl+z") } else { tab.click("Undo") }
  expect last_passage(tab)[1..]
    == ["We sealed the floor.", "A recheck on January 5, 2027 read 0.2%, within the limit."]
  expect tab.texts(css(".part .badge")) == ["Answered"]
}

test "the highest is worked out again without a removed passage's rechecks" {
  tab = open_corrected_start()
  paste_readings(tab, "SH-1 1/5 0.9 recheck\nSH-1 1/7 0.2")
  expect marked(tab)[1] == "The highest methane level was 0.9%, at SH-1 on January 5."
  tab.click(css(".reread:nth-of-type(2) button", text: "Still true"))
  expect not marked(tab)[1].starts_with("The highest")
  remove_passage(tab, carried)
  expect marked(tab)[1] == "The highest methane level was 0.2%, at SH-1 on January 7."
  expect rows(tab, ".paper .readings", 5)[6] == "SH-1 | 1.25% | 0.2% | 0.2% | 0.2%"
  expect tab.texts(css(".peak"))[5] == "0.2%"
}

test "a citation of a removed reading, or of its recheck, has nothing to print" {
  (cited, figure, gap) = each(
    (carried, "1.4%", carried),
    ("{carried}, recheck", "0.9%", "{carried}, recheck"),
    ("{carried}, recheck on Jan 5", "0.9%", "{carried}, recheck 1"),
  )
  tab = open_corrected_start()
  if cited != carried { paste_readings(tab, "SH-1 1/5 0.9 recheck") }
  go_to(tab, "Summary")
  tab.type("The quarter in brief", "It had read [{cited}].")
  expect tab.texts(css("#prose-summary span.sentence")) == ["It had read {figure}."]
  remove_passage(tab, carried)
  go_to(tab, "Summary")
  expect marked(tab)[0] == "It had read [{gap}]."
  expect tab.is_disabled(css(".reread button", text: "Still true"))
}

test "only a carried passage can be removed, and the others stay as they were" {
  tab = open_tab("/")
  enter(tab, "GP-5, Oct 14", "9")
  choose(tab, next_quarter)
  correct_fourth_quarter(tab, "GP-5, Oct 14", "0.3")
  paste_readings(tab, "GP-1 1/4 7")
  go_to(tab, "Follow-up")
  tab.type("Action taken for {carried}", "We sealed the floor.")
  expect tab.count(css(".part button", text: "Remove")) == 2
    and not tab.is_visible("Remove GP-1, Jan 4")
  remove_passage(tab, "GP-5, Oct 14, 2026")
  expect passage_headings(tab) == [carried, "GP-1, Jan 4"]
  expect tab.texts(css("#report-follow_up .entry .sentence")) == ["We sealed the floor."]
}

const still_open =
  "This reading is still open in {fourth_quarter}. Correct, close or remove it there first."

test "a passage can't be removed while its reading is still open in last quarter's report" {
  tab = open_early_start()
  if each(false, true) { paste_readings(tab, "SH-1 1/5 0.2 recheck") }
  go_to(tab, "Follow-up")
  tab.click("Remove {carried}")
  expect tab.is_visible(still_open) and not tab.is_visible("Cancel")
  expect passage_headings(tab) == [carried]
}

test "a yes removes nothing if another tab has changed either report meanwhile" {
  (tab, other) = (open_corrected_start(), open_tab("/"))
  go_to(tab, "Follow-up")
  tab.click("Remove {carried}")
  why = if each(false, true) {
    correct_fourth_quarter(other, "SH-1, Dec 10", "1.4")
    still_open
  } else {
    paste_readings(other, "SH-1 1/5 0.2 recheck")
    "Another tab changed the report meanwhile, so nothing was removed."
  }

  tab.click(css("dialog button", text: "Remove"))
  expect tab.is_visible(why) and passage_headings(tab) == [carried]
}

test "a removed reading that's high again comes back afresh, and no citation moves to its recheck" {
  tab = open_corrected_start()
  paste_readings(tab, "SH-1 1/5 2 recheck")
  go_to(tab, "Follow-up")
  tab.type("Action taken for {carried}", "We sealed the floor.")
  tab.click("Carry forward {carried}")
  enter(tab, "Recheck methane for {carried}", "0.2")
  tab.type("About the follow-up", "It went from [{carried}] to [{carried}, recheck on Jan 5].")
  remove_passage(tab, carried)
  choose(tab, fourth_quarter)
  go_to(tab, "Readings")
  paste_readings(tab, "SH-1 12/10 1.4\nSH-1 12/11 3 recheck")
  choose(tab, next_quarter)
  expect last_passage(tab)[1..] == [
    "Awaiting the action taken.",
    "A recheck on December 11, 2026 read 3.0%, still over the limit.",
    "Awaiting another recheck.",
  ]
  expect marked(tab).last() == "It went from 1.4% to [{carried}, recheck 1]."
}

test "nor can its probe be removed meanwhile, and afterward the question names the passage" {
  tab = open_closed_start()
  go_to(tab, "Probes")
  tab.click("Remove SH-1")
  expect tab.has_text(css(".toast"), fourth_quarter) and not tab.is_visible("Cancel")
  expect passage_headings(tab) == [carried]

  correct_fourth_quarter(tab, "SH-1, Dec 10", "0.4")
  go_to(tab, "Probes")
  tab.click("Remove SH-1")
  expect tab.has_text(css("dialog"), "its passage for December 10, 2026")
  tab.click(css("dialog button", text: "Remove"))
  expect passage_headings(tab).is_empty() and tab.count(css(".peak")) == 5
}

test "a passage can't be removed while it has a high recheck in this quarter" {
  tab = open_early_start()
  paste_readings(tab, "SH-1 1/5 30 recheck")
  correct_fourth_quarter(tab, "SH-1, Dec 10", "0.4")
  (part, button) = each(("Follow-up", "Remove {carried}"), ("Probes", "Remove SH-1"))
  go_to(tab, part)
  tab.click(button)
  expect tab.has_text(css(".toast"), "30.0% on January 5, 2027") and not tab.is_visible("Cancel")
  expect passage_headings(tab) == [carried]

  go_to(tab, "Follow-up")
  enter(tab, "Recheck methane for {carried}", "0.3")
  go_to(tab, part)
  tab.click(button)
  tab.click(css("dialog button", text: "Remove"))
  expect passage_headings(tab).is_empty()
}

test "a probe's question names each of its carried passages" {
  tab = open_tab("/")
  enter(tab, "SH-1, Nov 12", "2")
  choose(tab, next_quarter)
  correct_fourth_quarter(tab, "SH-1, Nov 12", "0.2")
  correct_fourth_quarter(tab, "SH-1, Dec 10", "0.4")
  go_to(tab, "Probes")
  tab.click("Remove SH-1")
  expect tab.has_text(
    css("dialog"),
    "It also takes its passage for November 12, 2026 (2.0%) and its passage for December 10, 2026 (1.4%), with any action and rechecks.",
  )
}
