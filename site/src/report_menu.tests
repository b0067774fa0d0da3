import test_tabs { css, open_tab, role }
import ./steps {
  add_recheck, blank_or_copy, carried, choose, download_copy, enter, fourth_quarter, go_to,
  january_8, last_passage, marked, next_quarter, open_carried_at, open_closed_start, open_copy,
  open_early_start, open_finished_at, passage_headings, paste_readings, printed, reread_all,
  says_draft,
}

with Clock = january_8(), test_tabs

test "next quarter keeps the prose, marks all of it, and fills it from new readings" {
  tab = open_finished_at("Readings")
  choose(tab, next_quarter)
  expect marked(tab) == tab.texts(css(".paper .sentence")) and marked(tab).size == 18
  expect not tab.has_text(css(".paper"), "6.8") and says_draft(tab)
  paste_readings(tab, "GP-3 3/9 2.3\nGP-3 2/9 2.2\nGP-3 1/12 2.1")
  expect marked(tab).has("Methane rose from 2.1% to 2.2% as the barometer fell.")
  expect marked(tab).has("The highest methane level was 2.3%, at GP-3 on March 9.")
  reread_all(tab)
  expect not says_draft(tab)
}

test "last quarter's report is kept, and next quarter's is begun only once" {
  tab = open_early_start()
  paste_readings(tab, "GP-3 1/12 2.1")
  choose(tab, fourth_quarter)
  expect tab.value("GP-3, Nov 12") == "6.8"
  choose(tab, next_quarter)
  expect tab.value("GP-3, Jan 12") == "2.1"
  choose(tab, "Delete this report…")
  tab.click("Delete")
  tab.click(css("#reports"))
  expect tab.texts(role(:menuitemradio)) == [fourth_quarter]
}

test "a reading that isn't closed comes along to the next quarter, to be answered afresh" {
  tab = open_carried_at("Readings")
  old_report = printed(tab)
  choose(tab, next_quarter)
  expect marked(tab)[..2] == [
    "We monitored six probes on no visits in the first quarter of 2027.",
    "The highest methane level was unread, at no probe on no date.",
  ]
  expect passage_headings(tab) == [carried]
  expect last_passage(tab) == [
    "SH-1 read 1.4% on December 10, 2026, over its limit of 1.25%.",
    "Awaiting the action taken.",
    "A recheck on December 11, 2026 read 30.0%, still over the limit.",
    "Awaiting another recheck.",
  ]
  tab.click("Answer {carried}")
  expect not tab.is_checked("Carry forward {carried}")
  tab.type("Action taken for {carried}", "We sealed the floor.")
  if each(false, true) {
    add_recheck(tab, carried, 2, "2027-01-05", "0.2")
  } else {
    go_to(tab, "Readings")
    paste_readings(tab, "SH-1 1/5 0.2 recheck")
    go_to(tab, "Follow-up")
  }

  expect tab.texts(css(".part .badge")) == ["Answered"]
  expect marked(tab)[..3] == [
    "We monitored six probes on no visits in the first quarter of 2027.",
    "The highest methane level was 0.2%, at SH-1 on January 5.",
    "In all we found no readings over the site's limits.",
  ]

  new_report = printed(tab)
  choose(tab, fourth_quarter)
  expect printed(tab) == old_report and not says_draft(tab)
  choose(tab, next_quarter)
  tab.reload()
  expect printed(tab) == new_report
}

test "a report that was already started gains just the passage that it lacks, ahead of its own" {
  tab = open_early_start()
  paste_readings(tab, "GP-1 1/4 7")
  choose(tab, fourth_quarter)
  enter(tab, "GP-5, Oct 14", "9")
  choose(tab, next_quarter)
  expect passage_headings(tab) == ["GP-5, Oct 14, 2026", carried, "GP-1, Jan 4"]
}

test "a blank report gets its probes and visits from a paste" {
  tab = open_tab("/")
  choose(tab, blank_or_copy)
  tab.type("Quarter", "Q2")
  enter(tab, "Name of the site", "Crow Hill")
  expect tab.texts(css("h1, .byline")) == ["Crow Hill", "Second quarter of 2026"]
  expect tab.texts(css(".standing, .stamp")) == ["No readings yet"]
  paste_readings(tab, "MP-1 4/2 0.3\nMP-2 4/2 7")
  expect tab.texts(css(".peak")) == ["0.3%", "7.0%"] and says_draft(tab)
}

test "a downloaded copy opens on another computer with its marks, and other files don't" {
  tab = open_tab("/")
  enter(tab, "GP-3, Nov 12", "8.6")
  other = open_tab("/", browser: "office")
  other.add_file("copy.json", "application/json", download_copy(tab))
  other.add_file("other.json", "application/json", "\{}".bytes)
  choose(other, blank_or_copy)
  other.type(css("input[type=file]"), "other.json")
  expect other.is_visible("That file isn’t a copy of a report.")
  other.type(css("input[type=file]"), "copy.json")
  expect printed(other) == printed(tab) and marked(other).size == 4
}

test "a copy that was edited to give two probes one name isn't opened" {
  tab = open_tab("/")
  open_copy(tab, download_copy(tab).replace("GP-4", "GP-2"))
  expect tab.is_visible("That file isn’t a copy of a report.")
}

test "a reading isn't carried in again when a new probe has taken its probe's name" {
  tab = open_closed_start()
  go_to(tab, "Probes")
  enter(tab, "Name of SH-1", "SH-1 old")
  enter(tab, "Name of another probe", "SH-1")
  choose(tab, fourth_quarter)
  choose(tab, next_quarter)
  if each(false, true) { tab.reload() }
  expect tab.texts(css("#report-follow_up .entry p")) == [
    "SH-1 old read 1.4% on December 10, 2026, over its limit of 1.25%.",
    "We sealed the floor.",
    "A recheck on January 5, 2027 read 0.2%, within the limit.",
  ]
}
