// Which part of the report the technician is working on. None of this is saved.
import ./citations { Citation }
import ./desk
import ./manuscript { Place }
import ./spots { Spot }

pub table Tab | title: Str  | shows: Str {
  readings    | "Readings"  | "report-top"
  summary     | "Summary"   | "report-top"
  visits      | "Visits"    | "report-visits"
  probes      | "Probes"    | "report-probes"
  follow_up   | "Follow-up" | "report-follow_up"
  site        | "Site"      | "report-top"
}

pub fn tab_of(place: Place) -> Tab {
  match place {
    :section(:summary) => :summary
    :section(:visits) => :visits
    :section(:probes) | :probe(_) => :probes
    :section(:follow_up) | :action(_) => :follow_up
  }
}

pub var tab = Tab.readings

// A phone has room for the editor or the report, but not for both.
pub var is_report_in_front = false

// The citation under the pointer lights up its readings, and the reading that's being edited lights
// up its citations.
var pointed_at: Citation? = none
var edited: Spot? = none

pub live lit_readings =
  Set.of(if @pointed_at is some(citation) { spots_behind(citation) } else { [] })

pub fn is_lit(citation: Citation) -> Bool {
  @edited is some(spot) and spots_behind(citation).has(spot)
}

pub fn point_at(citation: Citation?) { @pointed_at = citation }

pub fn edit_reading(spot: Spot?) { @edited = spot }

fn spots_behind(citation: Citation) -> List<Spot> {
  (citation.fact(desk.survey) else return []).basis.map(cell => cell.spot)
}

pub fn flip() { @is_report_in_front = not @is_report_in_front }

pub fn open(chosen: Tab) {
  @tab = chosen
  @is_report_in_front = false
  Window.scroll_to(chosen.shows)
}

// Brings the passage that's being written into view in the report.
pub fn follow(place: Place) { Window.scroll_into_view("prose-{place.key()}") }

// Opens a passage's field, with the caret at the end of one of its sentences.
pub fn edit_sentence(place: Place, index: Size) {
  var leading = desk.report.prose.at(place)
  leading.truncate(index + 1)
  @tab = tab_of(place)
  @is_report_in_front = false
  place_caret(place, leading.map(sentence => sentence.source(desk.survey)).join("").trim_end())
}

pub fn place_caret(place: Place, text_before: Str) {
  Window.focus("field-{place.key()}")
  Window.place_caret("field-{place.key()}", text_before)
}
