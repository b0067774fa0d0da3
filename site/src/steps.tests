// What the page tests share.
import clock { FakeClock }
import test_tabs { BrowserTab, css, open_blank_tab, open_tab }

// The menu's items.
pub const next_quarter = "Start next quarter from this one"
pub const blank_or_copy = "Start a blank report, or open a copy…"
pub const fourth_quarter = "Alder Hollow Landfill, Q4 2026"
pub const first_quarter = "Alder Hollow Landfill, Q1 2027"

// The fields that answer the sample's open reading, and its label once it has been carried.
pub const action_field = "Action taken for SH-1, Dec 10"
pub const date_field = "Recheck date for SH-1, Dec 10"
pub const level_field = "Recheck methane for SH-1, Dec 10"
pub const carried = "SH-1, Dec 10, 2026"

pub const store_key = "gas-probe-reports"

// It's 09:00 UTC on January 8, 2027.
pub fn january_8() -> FakeClock { FakeClock { ms: 1_799_398_800_000 } }

// A table's heading and rows, each as one line.
pub fn rows(tab: BrowserTab, table: Str, width: Size) -> List<Text> {
  cells = tab.texts(css("{table} th, {table} td"))
  List.filled_by(cells.size / width, row => cells[row * width..(row + 1) * width].join(" | "))
}

pub fn enter(tab: BrowserTab, field: Str, text: Str) {
  tab.type(field, text)
  tab.press("enter")
}

pub fn marked(tab: BrowserTab) -> List<Text> { tab.texts(css(".paper mark")) }

// The stamp on the report and the badge in the toolbar always have to agree.
pub fn says_draft(tab: BrowserTab) -> Bool {
  is_stamped = tab.texts(css(".stamp")) == ["Draft"]
  expect tab.texts(css(".standing .badge")) == [if is_stamped { "Draft" } else { "Final" }]
  is_stamped
}

pub fn go_to(tab: BrowserTab, part: Str) { tab.click(css("[role=tab] span", text: part)) }

pub fn open_at(part: Str) -> BrowserTab {
  tab = open_tab("/")
  go_to(tab, part)
  tab
}

pub fn reread_all(tab: BrowserTab) {
  for _ in marked(tab) {
    tab.click(css(".reread:first-of-type button", text: "Still true"))
  }

  expect marked(tab).is_empty()
}

pub fn choose(tab: BrowserTab, item: Str) {
  tab.click(css("#reports"))
  tab.click(item)
}

pub fn start_blank(tab: BrowserTab, site: Str, quarter: Str = "Q1", year: Str = "2027") {
  choose(tab, blank_or_copy)
  tab.type("Quarter", quarter)
  tab.type("Year", year)
  enter(tab, "Name of the site", site)
}

pub fn download_copy(tab: BrowserTab) -> List<u8> {
  choose(tab, "Download a copy")
  (tab.downloads().last() else panic("nothing was downloaded")).body
}

pub fn open_copy(tab: BrowserTab, body: [u8]) {
  tab.add_file("copy.json", "application/json", body)
  choose(tab, blank_or_copy)
  tab.type(css("input[type=file]"), "copy.json")
}

pub fn correct_fourth_quarter(
  tab: BrowserTab,
  field: Str,
  reading: Str,
  then_turn_to: Str = first_quarter,
) {
  choose(tab, fourth_quarter)
  go_to(tab, "Readings")
  enter(tab, field, reading)
  choose(tab, then_turn_to)
}

pub fn paste_readings(tab: BrowserTab, sheet: Str) {
  tab.click("Paste readings")
  tab.paste("Readings to paste", sheet)
  tab.click("Enter readings")
}

// The sample, with its marked sentence reread and its high reading answered.
pub fn open_finished_at(part: Str, zone: Str = "UTC") -> BrowserTab {
  tab = open_blank_tab()
  tab.set_time_zone(zone)
  tab.visit("/")
  tab.click("Still true")
  go_to(tab, "Follow-up")
  tab.type(action_field, "We vented the building.")
  enter(tab, date_field, "2026-12-11")
  enter(tab, level_field, "0.3")
  expect not says_draft(tab)
  go_to(tab, part)
  tab
}

// The same, but with SH-1's recheck at 30%, and that reading carried forward.
pub fn open_carried_at(part: Str) -> BrowserTab {
  tab = open_finished_at("Follow-up")
  enter(tab, level_field, "30")
  tab.click("Carry forward SH-1, Dec 10")
  go_to(tab, "Readings")
  tab.click("Still true")
  expect not says_draft(tab)
  go_to(tab, part)
  tab
}

// The sample's next quarter, which was started while SH-1's reading was still open.
pub fn open_early_start() -> BrowserTab {
  tab = open_tab("/")
  choose(tab, next_quarter)
  tab
}

// The same, but SH-1's carried reading has been answered and closed.
pub fn open_closed_start() -> BrowserTab {
  tab = open_early_start()
  paste_readings(tab, "SH-1 1/5 0.2 recheck")
  go_to(tab, "Follow-up")
  tab.type("Action taken for {carried}", "We sealed the floor.")
  tab
}

// The action and the recheck that it prints.
pub const closed_answer: List<Text> = [
  "We sealed the floor.",
  "A recheck on January 5, 2027 read 0.2%, within the limit.",
]

pub fn printed(tab: BrowserTab) -> List<Text> { tab.texts(css(".paper")) }

pub fn passage_headings(tab: BrowserTab) -> List<Text> { tab.texts(css("#report-follow_up h3")) }

pub fn findings(tab: BrowserTab) -> List<Text> { tab.texts(css(".finding")) }

pub fn last_passage(tab: BrowserTab) -> List<Text> {
  tab.texts(css("#report-follow_up .entry:last-child p"))
}

// `row` is where it comes among that reading's rechecks, from 2 on.
pub fn add_recheck(tab: BrowserTab, high: Str, row: Int, date: Str, reading: Str) {
  tab.click("Add a recheck for {high}")
  expect tab.is_focused("Recheck {row} date for {high}")
  enter(tab, "Recheck {row} date for {high}", date)
  enter(tab, "Recheck {row} methane for {high}", reading)
}
