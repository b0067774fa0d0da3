import test_tabs { css, open_tab }
import ./steps { marked, rows }

with test_tabs

test "the preview says what a paste will do, and then it does that" {
  tab = open_tab("/")
  tab.click("Paste readings")
  expect tab.is_disabled("Enter readings")
  tab.paste("Readings to paste", "Probe\t12/10\t12/21\ngp1\t0\t\nGP-3\t2.5\t5.5\nGP-9\t\tf")
  expect rows(tab, ".preview", 3)[1..] == [
    "GP-1, Dec 10 | 0.0% | none",
    "GP-3, Dec 10 | 2.5% | was 2.9%",
    "GP-3, Dec 21 | 5.5% over limit | new",
    "GP-9, Dec 21 | unread (flooded) | new",
  ]
  expect tab.texts(css(".addition"))[0] == "This adds one visit, on December 21."
  expect tab.texts(css(".addition"))[1].starts_with("This adds GP-9 to the site")
  tab.click("Enter readings")
  expect tab.value("GP-3, Dec 21") == "5.5" and tab.value("GP-1, Dec 21") == ""
  expect marked(tab).has("It was back to 2.5% by the last visit.")
  expect tab.texts(css("#report-follow_up h3")).has("GP-3, Dec 21")
}

test "a bad line holds the paste back, and Cancel changes nothing" {
  tab = open_tab("/")
  before = tab.screen()
  tab.paste("GP-1, Oct 14", "GP-1 10/14 3\nGP-2 9/14 3")
  expect tab.texts(css(".problems li")) == ["Line 2: This report covers October to December 2026."]
  expect tab.is_disabled("Enter readings")
  tab.click("Cancel")
  expect tab.screen() == before and tab.value("GP-1, Oct 14") == "0.0"
}

test "bare readings that are pasted into a cell fill the cells from there on, if they fit" {
  tab = open_tab("/")
  tab.paste("GP-5, Nov 12", "0.7\t0.8\n0.9\tflooded\n")
  tab.click("Enter readings")
  expect ["GP-5, Nov 12", "GP-5, Dec 10", "SH-1, Nov 12", "SH-1, Dec 10"].map(
    field => tab.value(field)
  ) == ["0.7", "0.8", "0.9", "flooded"]
  tab.paste("SH-1, Nov 12", "0.1\n0.2")
  expect tab.is_disabled("Enter readings")
}

test "a pasted column that starts with a blank doesn't move its reading up a probe" {
  tab = open_tab("/")
  tab.paste("GP-5, Nov 12", "\n4.8\n")
  expect tab.value("GP-5, Nov 12") == "0.4"
  tab.click("Enter readings")
  expect tab.texts(css("#report-follow_up h3")).has("SH-1, Nov 12")
}

test "each cell of a block lands in its own place, and a blank one changes nothing" {
  set_time_limit(2m)
  tab = open_tab("/")
  fields = [["GP-5, Nov 12", "GP-5, Dec 10"], ["SH-1, Nov 12", "SH-1, Dec 10"]]
  var expected = fields.map(row => row.map(field => tab.value(field))), block = ""
  (height, width) = (each(1, 2), each(1, 2))
  for row in 0..height {
    for column in 0..width {
      if each(false, true) {
        expected[row][column] = "{row + 2}.{column}"
        block += expected[row][column]
      }

      block += if column + 1 < width { "\t" } else { "\r\n" }
    }
  }

  tab.paste(fields[0][0], block)
  if tab.is_visible("Enter readings") { tab.click("Enter readings") } else { tab.press("enter") }
  expect fields.map(row => row.map(field => tab.value(field))) == expected
}

test "the example can be entered" {
  tab = open_tab("/")
  for button in ["Paste readings", "Try the example", "Enter readings"] { tab.click(button) }
  expect tab.value("GP-2, Dec 21") == "5.4"
}
