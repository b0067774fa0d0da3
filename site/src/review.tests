import test_tabs { css, in_row, open_tab }
import ./steps { choose, enter, go_to, marked, next_quarter, open_at, open_finished_at, says_draft }

with test_tabs

test "a card says what changed, and Still true clears that sentence alone" {
  tab = open_tab("/")
  enter(tab, "GP-1, Nov 12", "0.2")
  expect tab.texts(css(".reread li"))
    == ["highest at GP-1: 0.1% → 0.2%", "GP-2, Dec 10: 1.6% → 4.6%"]
  tab.click(in_row("Reread in GP-2", "Still true"))
  expect marked(tab) == ["The gate probe stayed quiet, and never read more than 0.2%."]
  enter(tab, "GP-2, Dec 10", "4.7")
  expect tab.texts(css(".reread li"))[1] == "GP-2, Dec 10: 4.6% → 4.7%"
}

test "putting a reading back as it was read takes the mark away" {
  tab = open_tab("/")
  enter(tab, "GP-2, Dec 10", "1.6")
  expect marked(tab).is_empty()
}

test "but not if the sentence was reworded for the number in between" {
  tab = open_tab("/")
  go_to(tab, "Probes")
  tab.type("Note on GP-2", tab.value("Note on GP-2").replace("well under", "nearly at"))
  go_to(tab, "Readings")
  expect tab.texts(css(".reread li")) == ["GP-2, Dec 10: 1.6% → 4.6%"]
  enter(tab, "GP-2, Dec 10", "1.6")
  expect marked(tab) == ["It ended the quarter at 1.6%, nearly at the limit."]
  expect tab.texts(css(".reread li")) == ["GP-2, Dec 10: now 1.6%"]
  tab.click("Still true")
  expect marked(tab).is_empty()
}

test "Rewrite opens the sentence, which stays marked until it's confirmed" {
  tab = open_tab("/")
  enter(tab, "SH-1, Dec 10", "1.5")
  tab.click(css(".reread:first-of-type button", text: "Still true"))  // That's about the highest.
  tab.click(in_row("Reread in Summary", "Rewrite"))
  expect tab.is_focused("The quarter in brief")
  for key in ["backspace", "!"] { tab.press(key) }
  expect marked(tab)[0] == "In all we found two readings over the site's limits!"
  tab.click("Still true")
  expect tab.count(css("#prose-summary mark")) == 0 and marked(tab).size == 2
}

test "a double click doesn't clear the card that moves up under the pointer" {
  tab = open_tab("/")
  enter(tab, "GP-3, Dec 10", "2.8")
  button = css(".reread:first-of-type button", text: "Still true")
  at_first = tab.bounding_box(button)
  tab.double_click(button)
  expect marked(tab) == ["It was back to 2.8% by the last visit."]
  expect tab.bounding_box(button) == at_first
}

test "a sentence keeps its mark when its citation loses a bracket for a few keys" {
  tab = open_tab("/")
  tab.click(in_row("Reread in GP-2", "Rewrite"))
  for _ in ", well under the limit.".chars { tab.press("left") }
  for key in ["backspace", "delete", ";", "left", "]"] { tab.press(key) }
  expect marked(tab) == ["It ended the quarter at 4.6%; well under the limit."]
  expect tab.texts(css(".reread li")) == ["GP-2, Dec 10: 1.6% → 4.6%"]
}

test "a sentence about the highest is marked when a building goes over its limit" {
  tab = open_finished_at("Summary")
  october = "In October nothing read more than 3.4%, so every probe was within its limit."
  tab.type("The quarter in brief", october.replace("3.4%", "[highest on Oct 14]"))
  expect tab.texts(css("#prose-summary p")) == [october]
  go_to(tab, "Readings")
  enter(tab, "SH-1, Oct 14", "1.25")
  expect not marked(tab).has(october)
  enter(tab, "SH-1, Oct 14", "2.0")
  expect marked(tab)[0] == october
  expect tab.texts(css(".reread:first-of-type li"))
    == ["SH-1, Oct 14: 2.0% is over its limit of 1.25%"]
  enter(tab, "SH-1, Oct 14", "0.2")
  expect not says_draft(tab)
}

test "and when one comes back within it, changes while over it, or gets another limit" {
  (part, field, typed, reason) = each(
    ("Readings", "SH-1, Dec 10", "1.0", "SH-1, Dec 10: 1.4% → 1.0%"),
    ("Readings", "SH-1, Dec 10", "3.0", "SH-1, Dec 10: 1.4% → 3.0%"),
    ("Site", "Building limit, %", "0.4", "limit for SH-1, Dec 10: 1.25% → 0.4%"),
  )
  tab = open_finished_at(part)
  enter(tab, field, typed)
  go_to(tab, "Readings")
  expect marked(tab)[0] == "The highest methane level was 6.8%, at GP-3 on November 12."
  expect tab.texts(css(".reread:first-of-type li"))[0] == reason
  expect tab.count(css("#prose-probe-1 mark")) == 0
}

test "but not when a lower reading changes within its limit" {
  tab = open_finished_at("Readings")
  enter(tab, "GP-4, Oct 14", "0.7")
  expect marked(tab) == ["Its two readings averaged 0.8%."]
}

test "a sentence with a.m. and U.S. in it is marked whole, on one card" {
  tab = open_finished_at("Probes")
  sentence = "It read [GP-2, Dec 10] at 9 a.m. Thursday, well under the U.S. EPA limit."
  tab.type("Note on GP-2", "{sentence} All was calm.")
  go_to(tab, "Readings")
  enter(tab, "GP-2, Dec 10", "4.9")
  expect marked(tab) == [sentence.replace("[GP-2, Dec 10]", "4.9%")]
  expect tab.texts(css(".reread blockquote")) == marked(tab)
  tab.click("Still true")
  expect not says_draft(tab)
}

test "a stop after an abbreviation that isn't listed ends its sentence, unless a small letter follows" {
  tab = open_finished_at("Probes")
  start = "It read [GP-2, Dec 10] by Orchard Blvd."
  tab.type("Note on GP-2", "{start} Thursday was calm. {start} near the gate.")
  go_to(tab, "Readings")
  enter(tab, "GP-2, Dec 10", "4.9")
  expect marked(tab)
    == ["It read 4.9% by Orchard Blvd.", "It read 4.9% by Orchard Blvd. near the gate."]
}

test "rewording carried words clears none that follow a curly quote or a doubtful stop" {
  tab = open_at("Visits")
  field = "About the visits"
  tab.type(field, "The sign read “Closed.” We left at 3 p.m. No odor was noticed.")
  choose(tab, next_quarter)
  go_to(tab, "Visits")
  tab.type(field, tab.value(field).replace("Closed", "Open"))
  expect tab.texts(css("#prose-visits mark")) == ["We left at 3 p.m. No odor was noticed."]
  tab.type(field, tab.value(field).replace("3", "4"))
  expect tab.texts(css("#prose-visits mark")) == ["We left at 4 p.m. No odor was noticed."]
  tab.click(css(".reread button", text: "Still true"))
  expect tab.count(css("#prose-visits mark")) == 0
}
