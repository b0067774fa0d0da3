import test_tabs { css, open_tab }

with test_tabs

test "the prose prints the figures that it cites" {
  tab = open_tab("/")
  expect tab.texts(css("#report-summary p")) == [
    "We monitored six probes on three visits in the fourth quarter of 2026. The highest methane level was 6.8%, at GP-3 on November 12. In all we found two readings over the site's limits.",
    "Those limits are 5.0% by volume at the property boundary and 1.25% in buildings.",
  ]
  expect tab.texts(css("#report-visits .cite")) == ["16 readings", "two readings"]
  expect tab.texts(css("#report-probe-4 .cite"))
    == ["November 12", "unread (flooded)", "two readings", "0.75%"]
}

test "the sample is a draft, with the sentence about its corrected reading marked" {
  tab = open_tab("/")
  expect tab.texts(css(".stamp")) == ["Draft"]
  expect tab.texts(css(".paper mark")) == ["It ended the quarter at 4.6%, well under the limit."]
}
