import clock { FakeClock }
import test_tabs { BrowserTab, css, open_tab }
import ./steps { choose, go_to, marked, says_draft }

// It's 09:00 UTC on January 8, 2027.
with Clock = FakeClock { ms: 1_799_398_800_000 }, test_tabs

// The page wrote this while a reading had only one recheck. It's the finished sample, with SH-1's
// recheck at 2.0.
const older_report: Str = embed "older_report.json"

const older_recheck = `{"date":"2026-12-11","level":2.00}`

type Source = save | downloaded_copy

fn open_older(source: Source, text: Str) -> BrowserTab {
  tab = open_tab("/")
  match source {
    :save => {
      tab.store(:local, "gas-probe-reports", `{"reports":[` + text + `],"open_at":0}`)
      tab.reload()
    }
    :downloaded_copy => {
      tab.add_file("copy.json", "application/json", text.bytes)
      choose(tab, "Start a blank report, or open a copy…")
      tab.type(css("input[type=file]"), "copy.json")
    }
  }

  go_to(tab, "Follow-up")
  tab
}

test "an older report opens with both of its rechecks, and one that's still over makes a draft" {
  tab = open_older(each(Source.all), older_report)
  expect tab.texts(css(".outcome")) == [
    "A recheck on November 19, 2026 read 3.1%, within the limit.",
    "A recheck on December 11, 2026 read 2.0%, still over the limit.",
  ]
  expect tab.texts(css(".part .badge")) == ["Answered", "Still over the limit"] and says_draft(tab)
}

test "it keeps a recheck that's half entered or was refused, and its marks" {
  (recheck, date, level) = each(
    (`{"level":0.30}`, "", "0.3"),
    (`{"date":"2026-12-11"}`, "2026-12-11", ""),
    (`{"level":0.30,"refused_date":"2027-12-11"}`, "2027-12-11", "0.3"),
  )
  altered = older_report.replace(older_recheck, recheck).replace(`"text":"4.6%"`, `"text":"1.6%"`)
  tab = open_older(each(Source.all), altered)
  expect tab.value("Recheck date for SH-1, Dec 10") == date
  expect tab.value("Recheck methane for SH-1, Dec 10") == level
  expect tab.texts(css(".awaiting")) == ["Awaiting a recheck."]
  expect marked(tab) == ["It ended the quarter at 4.6%, well under the limit."]
}
