import test_tabs { css, open_tab }
import ./sample
import ./spots { Spot }
import ./steps { enter, rows }

with test_tabs

test "the prose prints the figures that it cites" {
  tab = open_tab("/")
  expect tab.texts(css("#report-summary p")) == [
    "We monitored six probes on three visits in the fourth quarter of 2026. The highest methane level was 6.8%, at GP-3 on November 12. In all we found two readings over the site's limits.",
    "Those limits are 5.0% by volume at the property boundary and 1.25% in buildings.",
  ]
  expect tab.texts(css("#report-visits .cite")) == ["16 readings", "two readings"]
  expect tab.texts(css("#report-probe-4 .cite"))
    == ["November 12", "unread (flooded)", "two readings", "0.75%"]
}

test "the sample is a draft, with the sentence about its corrected reading marked" {
  tab = open_tab("/")
  expect tab.texts(css(".stamp")) == ["Draft"]
  expect tab.texts(css(".paper mark")) == ["It ended the quarter at 4.6%, well under the limit."]
}

test "the tables give every reading, and count no unread probe as zero" {
  tab = open_tab("/")
  expect rows(tab, ".paper .readings", 7) == [
    "Probe | Limit | Oct 14 | Nov 12 | Dec 10 | Highest | Average",
    "GP-1 | 5.0% | 0.0% | 0.1% | 0.0% | 0.1% | 0.03%",
    "GP-2 | 5.0% | 0.8% | 1.1% | 4.6% | 4.6% | 2.17%",
    "GP-3 | 5.0% | 3.4% | ▲6.8% | 2.9% | 6.8% | 4.37%",
    "GP-4 | 5.0% | 0.6% | unread (flooded) | 0.9% | 0.9% | 0.75%",
    "GP-5 | 5.0% | 0.3% | 0.4% | unread (skipped) | 0.4% | 0.35%",
    "SH-1 | 1.25% | 0.2% | 0.5% | ▲1.4% | 1.4% | 0.7%",
  ]
  expect rows(tab, ".paper .visits", 4)[1..] == [
    "October 14 | Clear, 58°F, barometer steady | 6 of 6 | 3.4%",
    "November 12 | After heavy rain, 46°F, barometer falling | 5 of 6 | 6.8%",
    "December 10 | Frozen ground, 29°F, barometer falling | 5 of 6 | 4.6%",
  ]
}

test "a click on a sentence opens its passage" {
  tab = open_tab("/")
  tab.click(css("#report-probe-2 mark"))
  expect tab.is_focused("Note on GP-2")
}

test "a sixth visit starts a second table, whose figures cover the whole quarter" {
  tab = open_tab("/")
  tab.paste("GP-1, Oct 14", "Probe 12/15 12/22 12/29\nGP-3 1.0 s 0.9")
  tab.click("Enter readings")
  expect rows(tab, "#report-probes figure:nth-of-type(1)", 7)[3]
    == "GP-3 | 5.0% | 3.4% | ▲6.8% | 2.9% | 1.0% | unread (skipped)"
  expect rows(tab, "#report-probes figure:nth-of-type(2)", 5)[3]
    == "GP-3 | 5.0% | 0.9% | 6.8% | 3.0%"
}

test "the report prints just the passages that the Draft rule looks at" {
  tab = open_tab("/")
  var report = sample.report()
  enter(tab, "GP-3, Nov 12", "5")
  report.survey.record(Spot(3, 2), :measured(5))
  expect report.places().size == 11 and tab.count(css(".paper .prose")) == 11
  for place in report.places() { expect tab.count(css("#prose-{place.key()}")) == 1 }
}
