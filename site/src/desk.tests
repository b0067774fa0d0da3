import json
import test_tabs { BrowserTab, css, open_tab, role }
import ./calendar { Quarter }
import ./fixtures
import ./steps {
  choose, correct_fourth_quarter, date_field, download_copy, enter, findings, first_quarter,
  fourth_quarter, go_to, january_8, last_passage, level_field, marked, next_quarter,
  open_closed_start, open_copy, open_finished_at, paste_readings, says_draft, start_blank,
  store_key,
}

with Clock = january_8(), test_tabs

// The page wrote this while a reading had only one recheck. It's the finished sample, with SH-1's
// recheck at 2.0.
const older_report: Str = embed "older_report.json"

const older_recheck = `{"date":"2026-12-11","level":2.00}`

type Source = save | downloaded_copy

fn open_older(source: Source, text: Str) -> BrowserTab {
  tab = open_tab("/")
  match source {
    :save => {
      tab.store(:local, store_key, `{"reports":[` + text + `],"open_at":0}`)
      tab.reload()
    }
    :downloaded_copy => open_copy(tab, text.bytes)
  }

  go_to(tab, "Follow-up")
  tab
}

test "an older report opens with both of its rechecks, and one that's still over makes a draft" {
  tab = open_older(each(Source.all), older_report)
  expect tab.texts(css(".outcome")) == [
    "A recheck on November 19, 2026 read 3.1%, within the limit.",
    "A recheck on December 11, 2026 read 2.0%, still over the limit.",
  ]
  expect tab.texts(css(".part .badge")) == ["Answered", "Still over the limit"] and says_draft(tab)
}

test "it keeps a recheck that's half entered or was refused, and its marks" {
  (recheck, date, level) = each(
    (`{"level":0.30}`, "", "0.3"),
    (`{"date":"2026-12-11"}`, "2026-12-11", ""),
    (`{"level":0.30,"refused_date":"2027-12-11"}`, "2027-12-11", "0.3"),
  )
  altered = older_report.replace(older_recheck, recheck).replace(`"text":"4.6%"`, `"text":"1.6%"`)
  tab = open_older(each(Source.all), altered)
  expect tab.value(date_field) == date
  expect tab.value(level_field) == level
  expect tab.texts(css(".awaiting")) == ["Awaiting a recheck."]
  expect marked(tab) == ["It ended the quarter at 4.6%, well under the limit."]
}

const missed = "GP-2 read 46.0% on December 10, 2026, over its limit of 5.0%."

test "a high reading that's found in the old report reaches the new one, once" {
  tab = open_finished_at("Readings")
  choose(tab, next_quarter)
  correct_fourth_quarter(tab, "GP-2, Dec 10", "46")
  expect findings(tab) == [missed]
  expect tab.texts(css(".remaining")) == ["18 sentences to reread, one high reading to answer"]
  tab.reload()
  choose(tab, fourth_quarter)
  choose(tab, first_quarter)
  expect findings(tab) == [missed]
}

test "it reaches the quarter after that too, though the one between wasn't turned to" {
  tab = open_finished_at("Readings")
  for _ in 0..2 { choose(tab, next_quarter) }
  correct_fourth_quarter(tab, "GP-2, Dec 10", "46", then_turn_to: "Alder Hollow Landfill, Q2 2027")
  expect findings(tab) == [missed]
}

test "a carried passage takes its reading's new number as a correction" {
  tab = open_closed_start()
  tab.type("About the follow-up", "It was only [SH-1, Dec 10, 2026].")
  expect tab.count(css("#prose-follow_up mark")) == 0
  correct_fourth_quarter(tab, "SH-1, Dec 10", "14")
  expect last_passage(tab)[..3] == [
    "SH-1 read 14.0% on December 10, 2026, over its limit of 1.25%.",
    "We sealed the floor.",
    "A recheck on January 5, 2027 read 0.2%, within the limit.",
  ]
  expect marked(tab).last() == "It was only 14.0%."
  go_to(tab, "Follow-up")
  expect tab.texts(css(".part .badge")) == ["Changed since it was answered"]
  tab.click("It still applies")
  expect tab.texts(css(".part .badge")) == ["Answered"]
}

type Route = menu | deleting | copy_of_it | blank_report | renaming | loading | other_tab | redoing

test "however she comes to a report, it has each reading that last quarter's has open" {
  set_time_limit(2m)
  tab = open_tab("/")
  enter(tab, "SH-1, Dec 10", "0.4")
  start_blank(tab, "Alder Hollow Landfill")
  paste_readings(tab, "GP-2 1/6 0.1")
  expect not says_draft(tab)
  downloaded = download_copy(tab)
  correct_fourth_quarter(tab, "GP-2, Dec 10", "46", then_turn_to: fourth_quarter)

  route = each(Route.all)
  match route {
    :menu => choose(tab, first_quarter)
    :deleting => {
      start_blank(tab, "Crow Hill")
      choose(tab, "Delete this report…")
      tab.click("Delete")
    }
    :copy_of_it => open_copy(tab, downloaded)
    :blank_report => start_blank(tab, "Alder Hollow Landfill")
    :renaming => {
      start_blank(tab, "Crow Hill")
      go_to(tab, "Site")
      tab.type("Site name", "Alder Hollow Landfill")
    }
    :loading | :other_tab => {
      saved = tab.stored(:local, store_key) else panic("the correction was saved")
      tab.store(:local, store_key, saved.replace(`"open_at":0`, `"open_at":1`))
      if route == :loading { tab.reload() }
    }
    :redoing => {
      choose(tab, first_quarter)
      tab.click("Undo")
      tab.click("Redo")
    }
  }

  expect findings(tab) == [missed] and says_draft(tab)
}

test "a site's name that's only passed on the way to another brings nothing with it" {
  tab = open_tab("/")
  start_blank(tab, "Crow Hill")
  go_to(tab, "Site")
  tab.type("Site name", "Alder Hollow Landfill")
  tab.press("ctrl+a")
  tab.paste("Site name", "Alder Hollow Landfill")
  expect findings(tab).size == 1
  for key in ["space", "2"] { tab.press(key) }
  tab.reload()
  expect tab.texts(css("h1")) == ["Alder Hollow Landfill 2"]
  expect findings(tab).is_empty() and tab.count(css(".peak")) == 0
}

fn stored_size(tab: BrowserTab) -> Int { (tab.stored(:local, store_key) else "").size }

test "five large quarters, each with a summary pasted over the last, fit in the store" {
  set_time_limit(5m)
  tab = open_tab("/")
  start_blank(tab, "Crow Hill", year: "2025")
  quarters = [(2025, 1), (2025, 2), (2025, 3), (2025, 4), (2026, 1)]
  for at, (year, number) in quarters {
    before = stored_size(tab)
    if at > 0 { choose(tab, next_quarter) }
    paste_readings(tab, fixtures.large_sheet(Quarter { year, number }))
    go_to(tab, "Summary")
    tab.press_in("The quarter in brief", "ctrl+a")
    tab.paste("The quarter in brief", fixtures.ten_sentences(at))
    for char in " The average was [average].".chars {
      tab.press(if char == ' ' { "space" } else { "{char}" })
    }

    expect stored_size(tab) - before < 200_000
  }

  tab.reload()
  for at, (year, number) in quarters {
    choose(tab, "Crow Hill, Q{number} {year}")
    expect tab.texts(css("#prose-summary p"))
      == ["{fixtures.ten_sentences(at)} The average was 0.5%."]
  }
}

test "when a save fails, it says what to do, until one succeeds" {
  advice = "Your changes couldn’t be saved in this browser. Download a copy, and delete an old report to make room."
  tab = open_tab("/")
  tab.set_storage_full(true)
  enter(tab, "GP-1, Oct 14", "0.3")
  expect tab.texts(role(:alert)).filter(it => not it.is_blank()) == [advice]
  expect json.decode<Report>(download_copy(tab)).survey.reading(fixtures.spot(1, 1))
    == :measured(0.3)
  tab.set_storage_full(false)
  enter(tab, "GP-1, Oct 14", "0.4")
  expect not tab.is_visible(advice)
}
