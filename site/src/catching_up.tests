import test_tabs { css, open_tab }
import ./steps {
  choose, closed_answer, correct_fourth_quarter, download_copy, enter, findings, first_quarter,
  fourth_quarter, go_to, january_8, last_passage, marked, next_quarter, open_closed_start,
  open_copy, open_finished_at, paste_readings, says_draft, start_blank, store_key,
}

with Clock = january_8(), test_tabs

const missed = "GP-2 read 46.0% on December 10, 2026, over its limit of 5.0%."

test "a high reading that's found in the old report reaches the new one, once" {
  tab = open_finished_at("Readings")
  choose(tab, next_quarter)
  correct_fourth_quarter(tab, "GP-2, Dec 10", "46")
  expect findings(tab) == [missed]
  expect tab.texts(css(".remaining")) == ["18 sentences to reread, one high reading to answer"]
  tab.reload()
  choose(tab, fourth_quarter)
  choose(tab, first_quarter)
  expect findings(tab) == [missed]
}

test "it reaches the quarter after that too, though the one between wasn't turned to" {
  tab = open_finished_at("Readings")
  for _ in 0..2 { choose(tab, next_quarter) }
  correct_fourth_quarter(tab, "GP-2, Dec 10", "46", then_turn_to: "Alder Hollow Landfill, Q2 2027")
  expect findings(tab) == [missed]
}

test "a carried passage takes its reading's new number as a correction" {
  tab = open_closed_start()
  tab.type("About the follow-up", "It was only [SH-1, Dec 10, 2026].")
  expect tab.count(css("#prose-follow_up mark")) == 0
  correct_fourth_quarter(tab, "SH-1, Dec 10", "14")
  expect last_passage(tab)[..3] == [
    "SH-1 read 14.0% on December 10, 2026, over its limit of 1.25%.",
    "We sealed the floor.",
    "A recheck on January 5, 2027 read 0.2%, within the limit.",
  ]
  expect marked(tab).last() == "It was only 14.0%."
  go_to(tab, "Follow-up")
  expect tab.texts(css(".part .badge")) == ["Changed since it was answered"]
  tab.click("It still applies")
  expect tab.texts(css(".part .badge")) == ["Answered"]
}

test "a reading that a lower limit makes high comes along, with the limit that it's over" {
  tab = open_finished_at("Site")
  for item in [next_quarter, fourth_quarter] { choose(tab, item) }
  go_to(tab, "Site")
  enter(tab, "Building limit, %", "0.4")
  choose(tab, first_quarter)
  expect findings(tab)
    == ["SH-1 read 0.5% on November 12, 2026, over its limit of 0.4%. The limit is now 1.25%."]
  expect tab.texts(css(".remaining")) == ["18 sentences to reread, one high reading to answer"]
}

test "a copy that's opened in another browser catches up with the old report there" {
  tab = open_closed_start()
  go_to(tab, "Probes")
  enter(tab, "Name of SH-1", "SH-1 old")
  enter(tab, "Name of another probe", "SH-1")
  other = open_tab("/", browser: "office")
  enter(other, "SH-1, Dec 10", "3")
  open_copy(other, download_copy(tab))
  expect findings(other) == ["SH-1 old read 3.0% on December 10, 2026, over its limit of 1.25%."]
  expect last_passage(other)[1..3] == closed_answer
}

type Route = menu | deleting | copy_of_it | blank_report | renaming | loading | other_tab | redoing

test "however she comes to a report, it has each reading that last quarter's has open" {
  set_time_limit(2m)
  tab = open_tab("/")
  enter(tab, "SH-1, Dec 10", "0.4")
  start_blank(tab, "Alder Hollow Landfill")
  paste_readings(tab, "GP-2 1/6 0.1")
  expect not says_draft(tab)
  downloaded = download_copy(tab)
  correct_fourth_quarter(tab, "GP-2, Dec 10", "46", then_turn_to: fourth_quarter)

  route = each(Route.all)
  match route {
    :menu => choose(tab, first_quarter)
    :deleting => {
      start_blank(tab, "Crow Hill")
      choose(tab, "Delete this report…")
      tab.click("Delete")
    }
    :copy_of_it => open_copy(tab, downloaded)
    :blank_report => start_blank(tab, "Alder Hollow Landfill")
    :renaming => {
      start_blank(tab, "Crow Hill")
      go_to(tab, "Site")
      tab.type("Site name", "Alder Hollow Landfill")
    }
    :loading | :other_tab => {
      saved = tab.stored(:local, store_key) else panic("the correction was saved")
      tab.store(:local, store_key, saved.replace(`"open_at":0`, `"open_at":1`))
      if route == :loading { tab.reload() }
    }
    :redoing => {
      choose(tab, first_quarter)
      tab.click("Undo")
      tab.click("Redo")
    }
  }

  expect findings(tab) == [missed] and says_draft(tab)
}

test "a site's name that's only passed on the way to another brings nothing with it" {
  tab = open_tab("/")
  start_blank(tab, "Crow Hill")
  go_to(tab, "Site")
  tab.type("Site name", "Alder Hollow Landfill")
  tab.press("ctrl+a")
  tab.paste("Site name", "Alder Hollow Landfill")
  expect findings(tab).size == 1
  for key in ["space", "2"] { tab.press(key) }
  tab.reload()
  expect tab.texts(css("h1")) == ["Alder Hollow Landfill 2"]
  expect findings(tab).is_empty() and tab.count(css(".peak")) == 0
}
