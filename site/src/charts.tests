import test_tabs { BrowserTab, css, open_tab }
import ./steps { january_8, paste_readings }

with Clock = january_8(), test_tabs

fn measure(tab: BrowserTab, selector: Str, name: Str) -> Text {
  text = tab.attribute(css(selector), name) else panic("it has no such attribute")
  (text.to_float() else panic("that isn't a number")).to_fixed(1)
}

test "a probe's chart draws its own readings to scale, against its own limit" {
  tab = open_tab("/")
  expect tab.texts(css("#report-probe-3 svg text"))
    == ["5.0%", "3.4", "Oct 14", "6.8", "Nov 12", "2.9", "Dec 10"]

  // The baseline is at 66, and 6.8 is 48 above it.
  expect measure(tab, "#report-probe-3 g:first-of-type circle", "cy") == "42.0"
  expect measure(tab, "#report-probe-3 .over circle", "cy") == "18.0"
  expect measure(tab, "#report-probe-3 .limit", "y1") == "30.7"
  expect measure(tab, "#report-probe-6 .limit", "y1") == "23.1"
}

test "a zero has a dot on the baseline, and an unread probe leaves a gap in the line" {
  tab = open_tab("/")
  expect measure(tab, "#report-probe-1 g:first-of-type circle", "cy") == "66.0"
  expect tab.count(css("#report-probe-1 .stroke")) == 2
  expect tab.texts(css("#report-probe-4 .value, #report-probe-4 .unread"))
    == ["0.6", "unread", "0.9"]
  expect tab.count(css("#report-probe-4 circle")) == 2
  expect tab.count(css("#report-probe-4 .stroke")) == 0
}

test "the summary's bars are each probe's highest" {
  tab = open_tab("/")
  expect tab.texts(css(".peak")) == ["0.1%", "4.6%", "6.8%", "0.9%", "0.4%", "1.4%"]
  expect tab.texts(css(".peaks .over .name")) == ["GP-3", "SH-1"]

  // The bars start at 48, and 6.8 is 104 long. So 4.6 gets 6,764 ten-thousandths of that.
  expect measure(tab, ".peaks g:nth-of-type(2) .bar", "width") == "70.3"
  expect measure(tab, ".peaks g:nth-of-type(6) .tick", "x1") == "67.1"
}

test "the line runs from dot to dot, in the order of the visits" {
  tab = open_tab("/")
  expect measure(tab, "#report-probe-3 g:first-of-type circle", "cx") == "26.3"
  expect ["x1", "y1", "x2", "y2"].map(name => measure(tab, "#report-probe-3 text + .stroke", name))
    == ["26.3", "42.0", "79.0", "18.0"]
}

test "a recheck's chart draws the reading and then the recheck, against that probe's limit" {
  tab = open_tab("/")
  expect measure(tab, "#report-follow_up .over circle", "cy") == "18.0"
  expect measure(tab, "#report-follow_up g:last-of-type circle", "cy") == "44.1"
  expect measure(tab, "#report-follow_up .limit", "y1") == "30.7"
}

const last_chart = "#report-follow_up .entry:last-child svg"

// SH-1 is rechecked on each day from December 11.
fn open_with_rechecks(levels: Str) -> BrowserTab {
  var sheet = ""
  for index, level in levels.words().list() { sheet += "SH-1 12/{11 + index} {level} recheck\n" }
  tab = open_tab("/")
  paste_readings(tab, sheet)
  tab
}

fn expect_no_overlap(tab: BrowserTab) {
  boxes = tab.bounding_boxes(css("{last_chart} :is(.value, .limit-label)"))
  for at, one in boxes {
    for other in boxes[..at] {
      expect one.x + one.width <= other.x
        or other.x + other.width <= one.x
        or one.y + one.height <= other.y
        or other.y + other.height <= one.y
    }
  }
}

test "a crowded chart draws every point, and the numbers that have room" {
  tab = open_with_rechecks("3.25 3 2.75 2.5 2.25 2 1.75 1.5 1.25 1 0.75 0.5 0.25")
  expect tab.count(css("{last_chart} circle")) == 14
  expect tab.texts(css("{last_chart} .value")) == ["1.4", "3.25", "2.75", "2.25", "1.75"]
  expect_no_overlap(tab)
  expect tab.count(css("#report-follow_up .entry:last-child .outcome")) == 13
  expect tab.texts(css("#report-follow_up .entry:not(:last-child) .value")) == ["6.8", "3.1"]
}

test "the highest keeps its number, at the end of the line, in a tie or among wide numbers" {
  (levels, highest) = each(
    ("1.3 ".repeat(20) + "1.41", "1.41"),
    ("1.4 ".repeat(21), "1.4"),
    ("99.98 99.97 100 99.99 88.88 70.05 99.96 20.25", "100.0"),
  )
  tab = open_with_rechecks(levels)
  expect tab.texts(css("{last_chart} .value")).has(highest)
  expect_no_overlap(tab)
}

test "a probe's crowded chart gives its highest even if that's within the limit" {
  tab = open_tab("/")
  paste_readings(tab, "Probe 12/15 12/22\nGP-1 0.3 f\nGP-3 6.7 6.8")
  expect tab.texts(css("#report-probe-1 .value")) == ["0.3"]
  expect tab.texts(css("#report-probe-3 .value")) == ["6.8", "6.7", "6.8"]
}
