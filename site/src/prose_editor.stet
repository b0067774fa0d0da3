// The field in which a passage is written, with its list of things to cite.
import browser
import icons { Icon }
import widgets/combobox
import ./attention
import ./citations { Citation }
import ./desk
import ./manuscript { Place }
import ./review { MarkCards }
import ./sentences { Sentence }
import ./typing
import ./vocabulary
import ./wording

const most_offered = 60

pub view ProseField(
  place: Place,
  label: Str,
  placeholder: Str = "Write here. Type [ to cite a figure.",
) {
  var caret: Size = 0
  live text = desk.report.prose.source(place, desk.survey)
  live opening = typing.opening_at(@text, @caret)
  live offered = if @opening is some(begun) { offers(begun.typed, place) } else { [] }
  live list = combobox.choices(@offered, mode: :in_text, on.pick: cite(value))

  fn write(before_caret: Str, after_caret: Str) {
    desk.write(place, before_caret + after_caret)
    @caret = before_caret.size
    attention.place_caret(place, before_caret)
  }

  action begin_citation() {
    skip if running

    whole = copy @text
    before = text_before_caret("field-{place.key()}", whole)
    space = if before.bytes.last() is none | some(' ' | '\n' | '(') { "" } else { " " }
    write(if before.ends_with("[") { before } else { "{before}{space}[" }, whole[before.size..])

    // The list only opens once its field has the focus.
    await next_draw()
    @list.start_over()
  }

  fn cite(citation: Citation) {
    begun = copy (@opening else return)
    write("{begun.before}[{vocabulary.name_of(citation, desk.survey)}]", begun.after)
  }

  <div class="passage">
    <div class="row">
      <label for="field-{place.key()}">{label}</label>
      <button class="ghost small end" aria-label="Cite in {label}" on.click={begin_citation()}>
        <Icon name={icons.brackets}/>"Cite"
      </button>
    </div>
    <div class="layers">
      <Backdrop passage={desk.report.prose.at(place)}/>
      <textarea
        id="field-{place.key()}"
        value={@text}
        placeholder={placeholder}
        aria-autocomplete="list"
        aria-controls={@list.id}
        aria-activedescendant={@list.active_id}
        on.input={
          desk.write(place, value, typing.inserted(@text, value, event.text, event.selection))
          @caret = event.selection?.1 else 0
          @list.start_over()
        }
        on.keydown={_ = @list.press(event)}
        on.focus={attention.follow(place)}
        on.blur={@list.close()}
      ></textarea>
    </div>
    <combobox.Listbox list={@list} popup_label="Figures to cite" popup_class="offers">
      view row(citation) { <Offer citation={citation}/> }
    </combobox.Listbox>
    if not @list.is_showing { <Untied passage={desk.report.prose.at(place)}/> }
    <MarkCards marks={desk.marks.filter(mark => mark.place == place)}/>
  </div>
}

// Under a probe, "highest" most likely means that probe's, so its own figures come first.
fn offers(typed: Str, place: Place) -> List<Citation> {
  var found = vocabulary.search(typed, desk.survey)
  if place.probe_id() is some(id) { found.sort_by(citation => not citation.is_about(id)) }
  found.truncate(most_offered)
  found
}

// A click on a button says nothing of the field's caret, so the browser has to be asked.
fn text_before_caret(id: Str, text: Str) -> Text {
  field = document.get_element_by_id(id)?.as<HTMLTextAreaElement>() else return text
  String.slice(text, 0, field.selection_end)
}

// A textarea can't color parts of its text, so the highlights are on an invisible twin behind it.
view Backdrop(passage: List<Sentence>) {
  <div class="backdrop" aria-hidden="true">
    for index, sentence in passage key index {
      <span class.marked={sentence.is_marked(desk.survey)}>
        for at, piece in sentence.pieces key at {
          <span class.token={piece is :cite(_)}>{piece.source(desk.survey)}</span>
        }
      </span>
    }
    "\n"
  </div>
}

view Offer(citation: Citation) {
  <span class="offer">
    <span>{vocabulary.name_of(citation, desk.survey)}</span>
    " "
    <b>{citation.fact(desk.survey)?.text else ""}</b>
  </span>
}

view Untied(passage: List<Sentence>) {
  found = wording.listed(typing.untied(passage).map(text => "“{text}”")) else return

  <p class="hint untied">"{found} will print as typed, and won’t follow the readings."</p>
}
