import json
import test_tabs { BrowserTab, css, open_tab, role }
import ./calendar { Quarter }
import ./fixtures
import ./steps {
  choose, date_field, download_copy, enter, go_to, january_8, level_field, marked, next_quarter,
  open_copy, paste_readings, says_draft, start_blank, store_key,
}

with Clock = january_8(), test_tabs

// The page wrote this while a reading had only one recheck. It's the finished sample, with SH-1's
// recheck at 2.0.
const older_report: Str = embed "older_report.json"

const older_recheck = `{"date":"2026-12-11","level":2.00}`

type Source = save | downloaded_copy

fn open_older(source: Source, text: Str) -> BrowserTab {
  tab = open_tab("/")
  match source {
    :save => {
      tab.store(:local, store_key, `{"reports":[` + text + `],"open_at":0}`)
      tab.reload()
    }
    :downloaded_copy => open_copy(tab, text.bytes)
  }

  go_to(tab, "Follow-up")
  tab
}

test "an older report opens with both of its rechecks, and one that's still over makes a draft" {
  tab = open_older(each(Source.all), older_report)
  expect tab.texts(css(".outcome")) == [
    "A recheck on November 19, 2026 read 3.1%, within the limit.",
    "A recheck on December 11, 2026 read 2.0%, still over the limit.",
  ]
  expect tab.texts(css(".part .badge")) == ["Answered", "Still over the limit"] and says_draft(tab)
}

test "it keeps a recheck that's half entered or was refused, and its marks" {
  (recheck, date, level) = each(
    (`{"level":0.30}`, "", "0.3"),
    (`{"date":"2026-12-11"}`, "2026-12-11", ""),
    (`{"level":0.30,"refused_date":"2027-12-11"}`, "2027-12-11", "0.3"),
  )
  altered = older_report.replace(older_recheck, recheck).replace(`"text":"4.6%"`, `"text":"1.6%"`)
  tab = open_older(each(Source.all), altered)
  expect tab.value(date_field) == date
  expect tab.value(level_field) == level
  expect tab.texts(css(".awaiting")) == ["Awaiting a recheck."]
  expect marked(tab) == ["It ended the quarter at 4.6%, well under the limit."]
}

test "saved reports that can't be read aren't passed over in silence" {
  tab = open_tab("/")
  tab.store(:local, store_key, `{"reports":[]}`)
  tab.reload()
  expect tab.is_visible("The saved reports couldn’t be read, so this is the sample.")
}

fn stored_size(tab: BrowserTab) -> Int { (tab.stored(:local, store_key) else "").size }

test "five large quarters, each with a summary pasted over the last, fit in the store" {
  set_time_limit(5m)
  tab = open_tab("/")
  start_blank(tab, "Crow Hill", year: "2025")
  quarters = [(2025, 1), (2025, 2), (2025, 3), (2025, 4), (2026, 1)]
  for at, (year, number) in quarters {
    before = stored_size(tab)
    if at > 0 { choose(tab, next_quarter) }
    paste_readings(tab, fixtures.large_sheet(Quarter { year, number }))
    go_to(tab, "Summary")
    tab.press_in("The quarter in brief", "ctrl+a")
    tab.paste("The quarter in brief", fixtures.ten_sentences(at))
    for char in " The average was [average].".chars {
      tab.press(if char == ' ' { "space" } else { "{char}" })
    }

    expect stored_size(tab) - before < 200_000
  }

  tab.reload()
  for at, (year, number) in quarters {
    choose(tab, "Crow Hill, Q{number} {year}")
    expect tab.texts(css("#prose-summary p"))
      == ["{fixtures.ten_sentences(at)} The average was 0.5%."]
  }
}

test "when a save fails, it says what to do, until one succeeds" {
  advice = "Your changes couldn’t be saved in this browser. Download a copy, and delete an old report to make room."
  tab = open_tab("/")
  tab.set_storage_full(true)
  enter(tab, "GP-1, Oct 14", "0.3")
  expect tab.texts(role(:alert)).filter(it => not it.is_blank()) == [advice]
  expect json.decode<Report>(download_copy(tab)).survey.reading(fixtures.spot(1, 1))
    == :measured(0.3)
  tab.set_storage_full(false)
  enter(tab, "GP-1, Oct 14", "0.4")
  expect not tab.is_visible(advice)
}
