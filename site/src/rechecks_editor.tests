import test_tabs { BrowserTab, css }
import ./steps {
  add_recheck, date_field, enter, go_to, january_8, last_passage, level_field, marked, open_at,
  open_carried_at, open_finished_at, passage_headings, paste_readings, reread_all, rows, says_draft,
}

with Clock = january_8(), test_tabs

const high = "SH-1, Dec 10"

fn open_with_three() -> BrowserTab {
  tab = open_finished_at("Follow-up")
  enter(tab, level_field, "2.0")
  add_recheck(tab, high, 2, "2026-12-18", "0.4")
  add_recheck(tab, high, 3, "2026-12-14", "f")
  tab
}

const three: List<Text> = [
  "A recheck on December 11, 2026 read 2.0%, still over the limit.",
  "A recheck on December 14, 2026 was unread (flooded).",
  "A recheck on December 18, 2026 read 0.4%, within the limit.",
]

test "several rechecks are printed and charted in date order" {
  tab = open_with_three()
  expect last_passage(tab)[2..] == three
  chart = "#report-follow_up .entry:last-child"
  expect tab.texts(css("{chart} g text"))
    == ["1.4", "Dec 10", "2.0", "Dec 11", "unread", "Dec 14", "0.4", "Dec 18"]
  expect tab.count(css("{chart} circle")) == 3
}

test "a second recheck on one date is refused, and the editor says why" {
  tab = open_with_three()
  add_recheck(tab, high, 4, "2026-12-18", "0.1")
  expect tab.is_visible("There is already a recheck on December 18, 2026.")
  expect last_passage(tab)[2..] == three and tab.value("Recheck 4 date for {high}") == ""
  enter(tab, "Recheck 4 date for {high}", "2026-12-19")
  expect last_passage(tab).size == 6 and tab.count(css(".hint.danger")) == 0
}

test "a date can be typed through a taken one, and goes back as it was if it's left there" {
  tab = open_with_three()
  field = "Recheck 3 date for {high}"
  for date in ["2026-12-01", "2026-12-18"] { enter(tab, field, date) }
  expect tab.value(field) == "2026-12-18" and last_passage(tab)[2..] == three
  tab.focus("Recheck 3 methane for {high}")
  expect tab.value(field) == "2026-12-14"
}

test "removing a recheck takes just that one, and leaves a blank row after the last" {
  tab = open_with_three()
  tab.click("Remove recheck for {high}")
  expect last_passage(tab)[2..] == three[1..]
  expect tab.value(level_field) == "0.4"
  tab.click("Remove recheck 2 for {high}")
  tab.click("Remove recheck for {high}")
  expect last_passage(tab)[2..] == ["Awaiting a recheck."] and says_draft(tab)
  expect tab.value(date_field) == "" and tab.is_disabled("Add a recheck for {high}")
}

test "half a recheck isn't printed, and the editor says so" {
  tab = open_finished_at("Follow-up")
  (date, reading) = each(("2026-12-18", ""), ("", "30"))
  add_recheck(tab, high, 2, date, reading)
  expect tab.is_visible("This recheck won’t count until it has a date and a reading.")
  expect last_passage(tab).size == 3 and not says_draft(tab)
}

test "a word that isn't a reading is refused, and the editor says what to give" {
  tab = open_at("Follow-up")
  enter(tab, "Recheck methane for GP-3, Nov 12", "high")
  expect tab.is_visible(
    "“high” isn’t a reading. Give 0 to 100 with up to two decimals, or flooded or skipped."
  )
}

fn cited_in_action(tab: BrowserTab) -> List<Text> { tab.texts(css("#prose-action-6-3 .cite")) }

test "each recheck can be cited, and a citation stays with its own" {
  tab = open_finished_at("Follow-up")
  add_recheck(tab, high, 2, "2027-01-04", "s")
  field = "Action taken for {high}"
  tab.type(field, "It fell to [{high}, recheck on Dec 11]. Then [{high}, recheck on Jan 4, 2027].")
  expect cited_in_action(tab) == ["0.3%", "unread (skipped)"] and not says_draft(tab)
  enter(tab, "Recheck 2 date for {high}", "2026-12-20")
  expect marked(tab) == ["Then unread (skipped)."] and tab.value(field).ends_with("on Dec 20].")
  tab.click("Remove recheck 2 for {high}")
  add_recheck(tab, high, 2, "2026-12-21", "0.1")
  expect cited_in_action(tab) == ["0.3%", "[{high}, recheck 2]"] and tab.is_disabled("Still true")
}

test "the plain citation gives the latest recheck that has a number" {
  tab = open_finished_at("Probes")
  tab.type("Note on GP-3", "{tab.value("Note on GP-3")} The recheck found [GP-3, Nov 12, recheck].")
  expect tab.texts(css("#prose-probe-3 .sentence")).last() == "The recheck found 3.1%."
  go_to(tab, "Follow-up")
  add_recheck(tab, "GP-3, Nov 12", 2, "2026-11-25", "s")
  expect not says_draft(tab)
  add_recheck(tab, "GP-3, Nov 12", 3, "2026-12-01", "2.2")
  expect marked(tab) == ["The recheck found 2.2%."]

  // A recheck that ties with a reading shares the highest with it.
  enter(tab, "Recheck 3 methane for GP-3, Nov 12", "6.8")
  expect marked(tab)[0]
    == "The highest methane level was 6.8%, at GP-3 on November 12 and December 1."
  expect rows(tab, ".paper .readings", 7)[3] == "GP-3 | 5.0% | 3.4% | ▲6.8% | 2.9% | 6.8% | 4.37%"
  expect tab.texts(css(".part .badge")) == ["Still over the limit", "Answered"]
}

test "a hidden passage's recheck isn't printed by a citation, and comes back with the passage" {
  tab = open_finished_at("Summary")
  tab.type("The quarter in brief", "It fell to [{high}, recheck].")
  go_to(tab, "Readings")
  enter(tab, high, "1.0")
  expect marked(tab)[0] == "It fell to [{high}, recheck]."
  enter(tab, high, "1.4")
  expect tab.texts(css("#prose-summary p")) == ["It fell to 0.3%."] and not says_draft(tab)
}

const usual_highest = "The highest methane level was 6.8%, at GP-3 on November 12."

test "a recheck that's over its limit marks the highest, and a later one closes the reading" {
  tab = open_with_three()
  go_to(tab, "Readings")
  expect marked(tab) == [usual_highest]
  expect tab.texts(css(".reread li"))
    == ["{high}, recheck on Dec 11: 2.0% is over its limit of 1.25%"]
  tab.click("Still true")
  expect not says_draft(tab)
  go_to(tab, "Follow-up")
  tab.click("Remove recheck 2 for {high}")
  expect last_passage(tab).last() == "Awaiting another recheck." and says_draft(tab)
}

test "a recheck can be the highest, in the prose, the table and the chart, and moves nothing else" {
  tab = open_finished_at("Follow-up")
  enter(tab, level_field, "30")
  expect marked(tab) == ["The highest methane level was 30.0%, at SH-1 on December 11."]
  expect rows(tab, ".paper .readings", 7)[6]
    == "SH-1 | 1.25% | 0.2% | 0.5% | ▲1.4% | 30.0% (recheck) | 0.7%"
  expect tab.has_text(css("#report-probes figcaption"), "Only the highest includes rechecks.")
  expect tab.texts(css(".peak")) == ["0.1%", "4.6%", "6.8%", "0.9%", "0.4%", "30.0%"]
  expect rows(tab, ".paper .visits", 4)[3].ends_with("| 5 of 6 | 4.6%")
  expect tab.texts(css("#report-visits .cite")) == ["16 readings", "two readings"]
  expect tab.has_text(css("#prose-summary"), "we found two readings over")
  go_to(tab, "Readings")
  reread_all(tab)
  expect says_draft(tab) and tab.texts(css(".task.high p")) == ["Still over the limit"]
}

test "a recheck counts toward its probe's highest, and not toward a visit's or the lowest" {
  tab = open_finished_at("Summary")
  tab.type(
    "The quarter in brief",
    "It was [where highest on Dec 10]. It was on [when highest at SH-1]. It fell to [lowest at SH-1].",
  )
  go_to(tab, "Follow-up")
  enter(tab, level_field, "30")
  expect tab.texts(css("#prose-summary p"))
    == ["It was GP-2. It was on December 11. It fell to 0.2%."]
  expect marked(tab) == ["It was on December 11."]
}

test "a recheck that's dated after the quarter is printed, and isn't the highest" {
  tab = open_carried_at("Follow-up")
  enter(tab, date_field, "2027-01-04")
  expect last_passage(tab)[2] == "A recheck on January 4, 2027 read 30.0%, still over the limit."
  expect marked(tab) == [usual_highest]
  go_to(tab, "Readings")
  expect tab.is_visible("{high}, recheck on Jan 4, 2027: now outside the quarter")
}

test "nor is one whose passage is hidden" {
  tab = open_carried_at("Readings")
  enter(tab, high, "1.0")
  expect passage_headings(tab) == ["GP-3, Nov 12"] and marked(tab)[0] == usual_highest
  expect rows(tab, ".paper .readings", 7)[6] == "SH-1 | 1.25% | 0.2% | 0.5% | 1.0% | 1.0% | 0.57%"
  enter(tab, high, "1.4")
  expect tab.texts(css(".peak"))[5] == "30.0%" and not says_draft(tab)
}

test "a full table still fits a printed sheet when its highest is a recheck" {
  set_time_limit(2m)
  tab = open_carried_at("Readings")
  paste_readings(tab, "Probe 10/14 11/12 12/10 12/14 12/18\nGP-1 {"12.45 ".repeat(5)}")
  tab.resize(680, 900)
  tab.set_printing(true)
  expect tab.bounding_box(css("#report-probes table")).width
    <= tab.bounding_box(css("#report-probes")).width
}
