// Prose as the report prints it.
import browser
import ./attention
import ./desk
import ./manuscript { Place }
import ./sentences { Cite, Sentence }
import ./vocabulary

pub view Prose(place: Place) {
  passage = desk.report.prose.at(place)

  <div class="prose" id="prose-{place.key()}">
    for number, paragraph in sentences.paragraphs(passage) key number {
      <p>
        for index in paragraph {
          <span role="presentation" on.click={open(place, index)}>
            <SentenceText sentence={passage[index]}/>
          </span>
        }
      </p>
    }
  </div>
}

// A drag that selects text to copy also ends in a click.
fn open(place: Place, index: Size) {
  if document.get_selection()?.is_collapsed else true { attention.edit_sentence(place, index) }
}

view SentenceText(sentence: Sentence) {
  if sentence.is_marked(desk.survey) {
    <mark class="sentence"><Pieces sentence={sentence}/></mark>
  } else {
    <span class="sentence"><Pieces sentence={sentence}/></span>
  }
}

pub view Pieces(sentence: Sentence) {
  for index, piece in sentence.pieces key index {
    text = sentence.printed_piece(index, desk.survey)
    match piece {
      :words(_) => "{text}"
      :cite(cite) => <Figure cite={cite} text={text}/>
    }
  }
}

view Figure(cite: Cite, text: Str) {
  <span
    class="cite"
    class.changed={cite.is_stale(desk.survey)}
    class.lit={attention.is_lit(cite.citation)}
    data-tip={vocabulary.name_of(cite.citation, desk.survey)}
    on.pointerenter={attention.point_at(cite.citation)}
    on.pointerleave={attention.point_at(none)}
  >
    {text}
  </span>
}
