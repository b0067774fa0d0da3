import test_tabs { css, in_row }
import ./steps { enter, findings, go_to, marked, open_at, passage_headings, rows }

with test_tabs

test "a new visit takes its place by date, with every probe unread" {
  tab = open_at("Visits")
  enter(tab, "Date of another visit", "2026-10-30")
  tab.type("Conditions on October 30", "Fog")
  expect rows(tab, ".paper .visits", 4)[2] == "October 30 | Fog | 0 of 6 | unread"
  expect marked(tab)[..2] == [
    "We monitored six probes on four visits in the fourth quarter of 2026.",
    "We took 16 readings and missed eight readings.",
  ]
  enter(tab, "Date of another visit", "2026-10-30")
  expect tab.is_visible("There is already a visit on that date.")
}

test "a visit can be redated, but only within the quarter" {
  tab = open_at("Visits")
  enter(tab, "Date of December 10", "2027-01-10")
  expect tab.is_visible("This report covers October to December 2026.")
  expect tab.value("Date of December 10") == "2026-12-10"
  enter(tab, "Date of December 10", "2026-12-11")
  expect marked(tab).has("Ice closed the pasture track on December 11.")
}

test "a sentence about a removed visit can't be passed as true" {
  tab = open_at("Visits")
  tab.click("Remove December 10")
  tab.click("Cancel")
  expect rows(tab, ".paper .visits", 4).size == 4
  tab.click("Remove December 10")
  tab.click("Remove")
  go_to(tab, "Readings")
  expect marked(tab).has("It ended the quarter at [GP-2, visit 3], well under the limit.")
  expect tab.is_disabled(in_row("Reread in GP-2", "Still true"))
}

test "a count for a removed visit stays marked when another visit takes its place" {
  tab = open_at("Visits")
  tab.type("About the visits", "October had [readings over limit on Oct 14] over the limit.")
  tab.click("Remove October 14")
  tab.click("Remove")
  enter(tab, "Date of another visit", "2026-12-30")
  expect marked(tab).has("October had no readings over the limit.")
}

test "a probe can be added, renamed and removed" {
  tab = open_at("Probes")
  enter(tab, "Name of another probe", "GP-6")
  enter(tab, "Name of GP-3", each("", "gp 2", "GP,3"))
  expect tab.value("Name of GP-3") == "GP-3" and tab.count(css(".toast")) == 1
  enter(tab, "Name of GP-3", "GP-3R")
  expect tab.value("Note on GP-3R").starts_with("Methane rose from [GP-3R, Oct 14]")
  tab.click("Remove GP-3R")
  tab.click("Remove")
  expect tab.texts(css(".peaks .name")) == ["GP-1", "GP-2", "GP-4", "GP-5", "SH-1", "GP-6"]
  expect marked(tab)[0] == "The highest methane level was 4.6%, at GP-2 on December 10."
}

test "a new probe's name is refused if it's unfit or taken, and stays in the field" {
  (name, why) = each(
    ("GP,6", "A probe needs a name, with no commas or square brackets."),
    ("gp 02", "Another probe has that name."),
  )
  tab = open_at("Probes")
  enter(tab, "Name of another probe", name)
  expect tab.is_visible(why) and tab.value("Name of another probe") == name
  expect tab.count(css(".peak")) == 6
}

test "holding a probe to the building limit opens a passage" {
  tab = open_at("Probes")
  tab.type("Limit for GP-2", "Building")
  expect findings(tab)[1] == "GP-2 read 4.6% on December 10, over its limit of 1.25%."
}

test "a new limit reaches the prose, the charts and the follow-up" {
  tab = open_at("Site")
  enter(tab, "Building limit, %", "")
  expect tab.value("Building limit, %") == "1.25"
  enter(tab, "Building limit, %", "1.4")
  expect passage_headings(tab) == ["GP-3, Nov 12"]
  expect tab.texts(css(".peaks .over .name")) == ["GP-3"]
  expect tab.texts(css("#report-probe-6 .limit-label")) == ["1.4%"]
  expect tab.texts(css("#prose-summary .changed"))
    == ["6.8%", "GP-3", "November 12", "one reading", "1.4%"]
  expect tab.count(css("#report-probe-6 mark")) == 1
}

test "the letterhead follows its fields" {
  tab = open_at("Site")
  tab.type("Site name", "Crow Hill")
  tab.type("Permit", "")
  tab.type("Prepared by", "Ana")
  expect tab.texts(css("h1, .byline")) == ["Crow Hill", "Fourth quarter of 2026 · Prepared by Ana"]
}

test "each text field reaches the report and the save without being left" {
  set_time_limit(2m)
  (part, field) = each(
    ("Readings", "GP-1, Oct 14"),
    ("Summary", "The quarter in brief"),
    ("Visits", "Conditions on October 14"),
    ("Probes", "Name of GP-1"),
    ("Probes", "Location of GP-1"),
    ("Follow-up", "Recheck methane for GP-3, Nov 12"),
    ("Site", "Site name"),
    ("Site", "Permit"),
    ("Site", "Prepared by"),
    ("Site", "Boundary limit, %"),
  )
  tab = open_at(part)
  tab.type(field, "7.77")
  tab.reload()
  expect tab.has_text(css(".paper"), "7.77")
}
