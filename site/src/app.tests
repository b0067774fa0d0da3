import test_tabs { css, open_tab }
import ./steps { enter, go_to, marked, printed }

with test_tabs

test "Undo takes back a run of typing, a rereading and a correction, one at a time" {
  tab = open_tab("/")
  at_first = printed(tab)
  enter(tab, "GP-2, Dec 10", "4.7")
  tab.click("Still true")
  go_to(tab, "Summary")
  tab.type("The quarter in brief", "Quiet.")
  tab.click("Undo")
  expect tab.value("The quarter in brief").starts_with("We monitored") and marked(tab).is_empty()
  tab.press("ctrl+z")
  expect marked(tab) == ["It ended the quarter at 4.7%, well under the limit."]
  tab.click("Undo")
  expect printed(tab) == at_first and tab.is_disabled("Undo")
  tab.click("Redo")
  expect marked(tab) == ["It ended the quarter at 4.7%, well under the limit."]
}

test "Undo can't erase another tab's work" {
  (first, second) = (open_tab("/"), open_tab("/"))
  enter(first, "GP-1, Oct 14", "0.3")
  expect first.is_enabled("Undo")
  enter(second, "GP-1, Nov 12", "0.6")
  expect first.is_disabled("Undo")
}

test "a phone shows one side at a time, and each fits" {
  tab = open_tab("/")
  tab.resize(390, 800)
  for part in ["Readings", "Visits", "Probes", "Follow-up", "Site"] {
    go_to(tab, part)
    expect not tab.overflows_horizontally(css(".panel"))
  }

  expect not tab.is_visible(css(".paper"))
  tab.click("See the report")
  expect tab.is_visible(css(".paper")) and not tab.overflows_horizontally(css(".report-side"))
}

test "a printout has the whole report and its stamp, and nothing else" {
  tab = open_tab("/")
  tab.set_printing(true)
  expect tab.is_visible(css(".stamp"))
  expect not tab.is_visible(css(".editor")) and not tab.is_visible(css(".tools"))
  expect tab.bounding_box(css("main")).height >= tab.bounding_box(css(".paper")).height
}

test "whatever is clicked or typed, it says Draft exactly while something shows as open" {
  set_time_limit(3m)
  tab = open_tab("/")
  tab.set_reduced_motion(true)  // A smooth scroll takes real time, and so differs from run to run.
  go_to(tab, each("Readings", "Visits", "Probes", "Follow-up"))
  for _ in 0..10 {
    tab.run_random_steps(6)
    expect (tab.count(css(".stamp")) == 1) == (tab.count(css(".paper mark, .awaiting")) > 0)
  }
}
