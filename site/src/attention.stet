// Which part of the report the technician is working on. None of this is saved.
import ./manuscript { Place }

pub table Tab | title: Str  | shows: Str {
  readings    | "Readings"  | "report-top"
  summary     | "Summary"   | "report-top"
  visits      | "Visits"    | "report-visits"
  probes      | "Probes"    | "report-probes"
  follow_up   | "Follow-up" | "report-follow_up"
}

pub var tab = Tab.readings

pub fn open(chosen: Tab) {
  @tab = chosen
  Window.scroll_to(chosen.shows)
}

// Brings the passage that's being written into view in the report.
pub fn follow(place: Place) { Window.scroll_into_view("prose-{place.key()}") }
