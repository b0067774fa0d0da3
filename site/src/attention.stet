// Which part of the report the technician is working on. None of this is saved.
import ./desk
import ./manuscript { Place }

pub table Tab | title: Str  | shows: Str {
  readings    | "Readings"  | "report-top"
  summary     | "Summary"   | "report-top"
  visits      | "Visits"    | "report-visits"
  probes      | "Probes"    | "report-probes"
  follow_up   | "Follow-up" | "report-follow_up"
  site        | "Site"      | "report-top"
}

pub fn tab_of(place: Place) -> Tab {
  match place {
    :section(:summary) => :summary
    :section(:visits) => :visits
    :section(:probes) | :probe(_) => :probes
    :section(:follow_up) | :action(_) => :follow_up
  }
}

pub var tab = Tab.readings

pub fn open(chosen: Tab) {
  @tab = chosen
  Window.scroll_to(chosen.shows)
}

// Brings the passage that's being written into view in the report.
pub fn follow(place: Place) { Window.scroll_into_view("prose-{place.key()}") }

// Opens a passage's field, with the caret at the end of one of its sentences.
pub fn edit_sentence(place: Place, index: Size) {
  var leading = desk.report.prose.at(place)
  leading.truncate(index + 1)
  @tab = tab_of(place)
  place_caret(place, leading.map(sentence => sentence.source(desk.survey)).join("").trim_end())
}

pub fn place_caret(place: Place, text_before: Str) {
  Window.focus("field-{place.key()}")
  Window.place_caret("field-{place.key()}", text_before)
}
