import test_tabs { css, open_tab }
import ./steps { enter, january_8, last_passage, marked, open_finished_at, passage_headings, rows }

with Clock = january_8(), test_tabs

test "the preview says what a paste will do, and then it does that" {
  tab = open_tab("/")
  tab.click("Paste readings")
  expect tab.is_disabled("Enter readings")
  tab.paste("Readings to paste", "Probe\t12/10\t12/21\ngp1\t0\t\nGP-3\t2.5\t5.5\nGP-9\t\tf")
  expect rows(tab, ".preview", 3)[1..] == [
    "GP-1, Dec 10 | 0.0% | none",
    "GP-3, Dec 10 | 2.5% | was 2.9%",
    "GP-3, Dec 21 | 5.5% over limit | new",
    "GP-9, Dec 21 | unread (flooded) | new",
  ]
  expect tab.texts(css(".addition"))[0] == "This adds one visit, on December 21."
  expect tab.texts(css(".addition"))[1].starts_with("This adds GP-9 to the site")
  tab.click("Enter readings")
  expect tab.value("GP-3, Dec 21") == "5.5" and tab.value("GP-1, Dec 21") == ""
  expect marked(tab).has("It was back to 2.5% by the last visit.")
  expect passage_headings(tab).has("GP-3, Dec 21")
}

test "a bad line holds the paste back, and Cancel changes nothing" {
  tab = open_tab("/")
  before = tab.screen()
  tab.paste("GP-1, Oct 14", "GP-1 10/14 3\nGP-2 9/14 3")
  expect tab.texts(css(".problems li")) == ["Line 2: This report covers October to December 2026."]
  expect tab.is_disabled("Enter readings")
  tab.click("Cancel")
  expect tab.screen() == before and tab.value("GP-1, Oct 14") == "0.0"
}

test "bare readings that are pasted into a cell fill the cells from there on, if they fit" {
  tab = open_tab("/")
  tab.paste("GP-5, Nov 12", "0.7\t0.8\n0.9\tflooded\n")
  tab.click("Enter readings")
  expect ["GP-5, Nov 12", "GP-5, Dec 10", "SH-1, Nov 12", "SH-1, Dec 10"].map(
    field => tab.value(field)
  ) == ["0.7", "0.8", "0.9", "flooded"]
  tab.paste("SH-1, Nov 12", "0.1\n0.2")
  expect tab.is_disabled("Enter readings")
}

test "a pasted column that starts with a blank doesn't move its reading up a probe" {
  tab = open_tab("/")
  tab.paste("GP-5, Nov 12", "\n4.8\n")
  expect tab.value("GP-5, Nov 12") == "0.4"
  tab.click("Enter readings")
  expect passage_headings(tab).has("SH-1, Nov 12")
}

test "each cell of a block lands in its own place, and a blank one changes nothing" {
  set_time_limit(2m)
  tab = open_tab("/")
  fields = [["GP-5, Nov 12", "GP-5, Dec 10"], ["SH-1, Nov 12", "SH-1, Dec 10"]]
  var expected = fields.map(row => row.map(field => tab.value(field))), block = ""
  (height, width) = (each(1, 2), each(1, 2))
  for row in 0..height {
    for column in 0..width {
      if each(false, true) {
        expected[row][column] = "{row + 2}.{column}"
        block += expected[row][column]
      }

      block += if column + 1 < width { "\t" } else { "\r\n" }
    }
  }

  tab.paste(fields[0][0], block)
  if tab.is_visible("Enter readings") { tab.click("Enter readings") } else { tab.press("enter") }
  expect fields.map(row => row.map(field => tab.value(field))) == expected
}

test "the example can be entered" {
  tab = open_tab("/")
  for button in ["Paste readings", "Try the example", "Enter readings"] { tab.click(button) }
  expect tab.value("GP-2, Dec 21") == "5.4"
}

test "the preview calls a recheck a recheck, and it goes in with the reading that it follows" {
  tab = open_finished_at("Readings")
  tab.click("Paste readings")
  tab.paste(
    "Readings to paste",
    "GP-2 12/15 4.0 recheck\nGP-2 12/10 5.6\nGP-2 12/10 5.2 recheck\nSH-1 12/11 0.5 recheck",
  )
  expect rows(tab, ".preview", 3)[1..] == [
    "GP-2, Dec 10 | 5.6% over limit | was 4.6%",
    "GP-2, Dec 10, recheck on Dec 10 | 5.2% over limit | new",
    "GP-2, Dec 10, recheck on Dec 15 | 4.0% | new",
    "SH-1, Dec 10, recheck on Dec 11 | 0.5% | was 0.3%",
  ]
  expect tab.count(css(".addition")) == 0
  tab.click("Enter readings")
  expect tab.is_visible("Entered one reading and three rechecks.")
  expect tab.texts(css(".outcome"))[1..] == [
    "A recheck on December 10, 2026 read 5.2%, still over the limit.",
    "A recheck on December 15, 2026 read 4.0%, within the limit.",
    "A recheck on December 11, 2026 read 0.5%, within the limit.",
  ]
  expect tab.texts(css(".task.high p")) == ["Awaiting the action taken"]
}

test "a recheck with no high reading, or whose day hasn't come, holds the paste back" {
  tab = open_finished_at("Readings")
  tab.click("Paste readings")
  for (line, problem) in [
    ("GP-1 12/11 0.1 recheck", "GP-1 has no high reading on or before December 11, 2026."),
    ("SH-1 12/9 0.3 recheck", "SH-1 has no high reading on or before December 9, 2026."),
    ("SH-1 1/8 0.3 recheck", "SH-1 has no high reading on or before January 8, 2026."),
    ("SH-1 1/9/2027 0.3 recheck", "January 9, 2027 hasn’t come yet."),
  ] {
    tab.type("Readings to paste", "GP-4 12/10 1.0\n{line}")
    expect tab.texts(css(".problems li")) == ["Line 2: {problem}"]
    expect tab.is_disabled("Enter readings")
  }

  tab.type("Readings to paste", "GP-4 12/10 1.0\nSH-1 1/8/2027 0.3 recheck")
  tab.click("Enter readings")
  expect last_passage(tab)[3..] == ["A recheck on January 8, 2027 read 0.3%, within the limit."]
}

test "the preview shows that it replaces a recheck of a passage that it brings back" {
  tab = open_finished_at("Readings")
  enter(tab, "SH-1, Dec 10", "1.0")
  tab.paste("GP-1, Oct 14", "SH-1 12/11 0.5 recheck\nSH-1 12/10 1.5")
  expect rows(tab, ".preview", 3)[2] == "SH-1, Dec 10, recheck on Dec 11 | 0.5% | was 0.3%"
}
