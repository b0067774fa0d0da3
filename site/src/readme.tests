// README.md's example, step by step.
import test_tabs { css, open_tab }
import ./steps {
  blank_or_copy, choose, enter, go_to, january_8, marked, paste_readings, says_draft,
}

with Clock = january_8(), test_tabs

test "a blank report goes from pasted readings to Final" {
  tab = open_tab("/")
  expect tab.has_text(css("#reports"), "Q4 2026")
  choose(tab, blank_or_copy)
  tab.type("Name of the site", "Crow Hill")
  tab.click("Start")

  paste_readings(tab, "GP-1 10/14 0.4\nGP-2 10/14 1.2\nGP-1 11/12 flooded\nGP-2 11/12 2.6")

  go_to(tab, "Summary")
  tab.type("The quarter in brief", "GP-2 ended at [GP-2, Nov 12], well under the limit.")
  expect tab.texts(css("#prose-summary p")) == ["GP-2 ended at 2.6%, well under the limit."]

  go_to(tab, "Readings")
  enter(tab, "GP-2, Nov 12", "6.2")
  expect marked(tab) == ["GP-2 ended at 6.2%, well under the limit."] and says_draft(tab)
  expect tab.texts(css(".remaining")) == ["One sentence to reread, one high reading to answer"]

  expect tab.texts(css(".reread li")) == ["GP-2, Nov 12: 2.6% → 6.2%"]
  tab.click("Rewrite")
  tab.type("The quarter in brief", "GP-2 ended at [GP-2, Nov 12], over the limit.")
  tab.click("Still true")

  go_to(tab, "Follow-up")
  tab.type("Action taken for GP-2, Nov 12", "We raised the vacuum.")
  enter(tab, "Recheck date for GP-2, Nov 12", "2026-11-19")
  enter(tab, "Recheck methane for GP-2, Nov 12", "3.1")
  expect not says_draft(tab)
}
