import test_tabs { css, open_tab }
import ./steps { enter, marked, rows }

with test_tabs

test "a correction reaches the prose, the tables and the charts, and outlasts a reload" {
  tab = open_tab("/")
  enter(tab, "GP-3, Nov 12", "8.6")
  tab.reload()
  expect marked(tab) == [
    "The highest methane level was 8.6%, at GP-3 on November 12.",
    "In all we found two readings over the site's limits.",
    "It ended the quarter at 4.6%, well under the limit.",
    "Methane rose from 3.4% to 8.6% as the barometer fell.",
  ]
  expect rows(tab, ".paper .readings", 7)[3] == "GP-3 | 5.0% | 3.4% | ▲8.6% | 2.9% | 8.6% | 4.97%"
  expect rows(tab, ".paper .visits", 4)[2].ends_with("| 8.6%")
  expect tab.texts(css("#report-probe-3 .value")) == ["3.4", "8.6", "2.9"]
  expect tab.texts(css(".peak"))[2] == "8.6%"
}

test "a probe that was never read is unread everywhere" {
  tab = open_tab("/")
  enter(tab, "GP-4, Oct 14", "s")
  enter(tab, "GP-4, Dec 10", "")
  expect rows(tab, ".paper .readings", 7)[4]
    == "GP-4 | 5.0% | unread (skipped) | unread (flooded) | unread (no entry) | unread | unread"
  expect marked(tab).has("Its no readings averaged unread.")
  expect tab.count(css("#report-probe-4 circle")) == 0
  expect tab.texts(css(".peak"))[3] == "unread" and tab.count(css(".peaks .bar")) == 5
}

test "a slip of the keys is refused, and the reading stays" {
  tab = open_tab("/")
  enter(tab, "GP-2, Oct 14", "0..8")
  expect tab.value("GP-2, Oct 14") == "0.8"
  expect tab.has_text(css(".toast"), "GP-2, Oct 14 wasn’t changed. “0..8” isn’t a reading.")
}

test "leaving a cell reports a slip too, and puts out its citations" {
  tab = open_tab("/")
  tab.type("GP-4, Oct 14", "0..8")
  expect tab.count(css(".cite.lit")) == 1
  tab.focus("Paste readings")
  expect tab.value("GP-4, Oct 14") == "0.6" and tab.count(css(".toast")) == 1
  expect tab.count(css(".cite.lit")) == 0
}

test "Enter moves down the column" {
  tab = open_tab("/")
  enter(tab, "GP-1, Dec 10", "0.1")
  expect tab.is_focused("GP-2, Dec 10")
}

test "two tabs keep each other's corrections" {
  (first, second) = (open_tab("/"), open_tab("/"))
  first.type("GP-1, Oct 14", "0.3")
  enter(second, "GP-1, Nov 12", "0.6")
  first.press("enter")
  for tab in [first, second] {
    expect rows(tab, ".paper .readings", 7)[1] == "GP-1 | 5.0% | 0.3% | 0.6% | 0.0% | 0.6% | 0.3%"
  }
}

test "a reading lights up what cites it, and a citation lights up its readings" {
  tab = open_tab("/")
  tab.focus("GP-4, Oct 14")
  expect tab.texts(css(".cite.lit")) == ["0.75%"]
  tab.hover(css(".cite", text: "0.75%"))
  expect tab.texts(css(".reading.lit")) == ["0.6%", "0.9%"] and tab.count(css("input.lit")) == 2
  tab.hover(css("h1"))
  expect tab.count(css(".reading.lit")) == 0
}

test "the report follows each key, and Escape puts the reading back" {
  tab = open_tab("/")
  tab.type("GP-3, Nov 12", "12")
  expect tab.texts(css(".peak"))[2] == "12.0%" and tab.value("GP-3, Nov 12") == "12"
  tab.press("0")
  expect tab.texts(css(".peak"))[2] == "6.8%"
  tab.press("backspace")
  tab.press("escape")
  expect tab.value("GP-3, Nov 12") == "6.8" and marked(tab).size == 1
}

test "two corrections of one reading are undone one at a time" {
  tab = open_tab("/")
  enter(tab, "GP-1, Oct 14", "0.3")
  enter(tab, "GP-1, Oct 14", "0.4")
  tab.click("Undo")
  expect tab.value("GP-1, Oct 14") == "0.3"
}
