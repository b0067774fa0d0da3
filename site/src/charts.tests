import test_tabs { BrowserTab, css, open_tab }

with test_tabs

fn measure(tab: BrowserTab, selector: Str, name: Str) -> Text {
  text = tab.attribute(css(selector), name) else panic("it has no such attribute")
  (text.to_float() else panic("that isn't a number")).to_fixed(1)
}

test "a probe's chart draws its own readings to scale, against its own limit" {
  tab = open_tab("/")
  expect tab.texts(css("#report-probe-3 svg text"))
    == ["5.0%", "3.4", "Oct 14", "6.8", "Nov 12", "2.9", "Dec 10"]

  // The baseline is at 66, and 6.8 is 48 above it.
  expect measure(tab, "#report-probe-3 g:first-of-type circle", "cy") == "42.0"
  expect measure(tab, "#report-probe-3 .over circle", "cy") == "18.0"
  expect measure(tab, "#report-probe-3 .limit", "y1") == "30.7"
  expect measure(tab, "#report-probe-6 .limit", "y1") == "23.1"
}

test "a zero has a dot on the baseline, and an unread probe leaves a gap in the line" {
  tab = open_tab("/")
  expect measure(tab, "#report-probe-1 g:first-of-type circle", "cy") == "66.0"
  expect tab.count(css("#report-probe-1 .stroke")) == 2
  expect tab.texts(css("#report-probe-4 .value, #report-probe-4 .unread"))
    == ["0.6", "unread", "0.9"]
  expect tab.count(css("#report-probe-4 circle")) == 2
  expect tab.count(css("#report-probe-4 .stroke")) == 0
}

test "the summary's bars are each probe's highest" {
  tab = open_tab("/")
  expect tab.texts(css(".peak")) == ["0.1%", "4.6%", "6.8%", "0.9%", "0.4%", "1.4%"]
  expect tab.texts(css(".peaks .over .name")) == ["GP-3", "SH-1"]

  // The bars start at 48, and 6.8 is 104 long. So 4.6 gets 6,764 ten-thousandths of that.
  expect measure(tab, ".peaks g:nth-of-type(2) .bar", "width") == "70.3"
  expect measure(tab, ".peaks g:nth-of-type(6) .tick", "x1") == "67.1"
}

test "the line runs from dot to dot, in the order of the visits" {
  tab = open_tab("/")
  expect measure(tab, "#report-probe-3 g:first-of-type circle", "cx") == "26.3"
  expect ["x1", "y1", "x2", "y2"].map(name => measure(tab, "#report-probe-3 text + .stroke", name))
    == ["26.3", "42.0", "79.0", "18.0"]
}

test "a recheck's chart draws the reading and then the recheck, against that probe's limit" {
  tab = open_tab("/")
  expect measure(tab, "#report-follow_up .over circle", "cy") == "18.0"
  expect measure(tab, "#report-follow_up g:last-of-type circle", "cy") == "44.1"
  expect measure(tab, "#report-follow_up .limit", "y1") == "30.7"
}
