// Prose as the report prints it.
import ./desk
import ./manuscript { Place }
import ./sentences { Sentence }

pub view Prose(place: Place) {
  passage = desk.report.prose.at(place)

  <div class="prose" id="prose-{place.key()}">
    for number, paragraph in sentences.paragraphs(passage) key number {
      <p>
        for index in paragraph { <SentenceText sentence={passage[index]}/> }
      </p>
    }
  </div>
}

view SentenceText(sentence: Sentence) {
  if sentence.is_marked(desk.survey) {
    <mark class="sentence"><Pieces sentence={sentence}/></mark>
  } else {
    <span class="sentence"><Pieces sentence={sentence}/></span>
  }
}

pub view Pieces(sentence: Sentence) {
  for index, piece in sentence.pieces key index {
    text = sentence.printed_piece(index, desk.survey)
    match piece {
      :words(_) => "{text}"
      :cite(cite) => <span class="cite" class.changed={cite.is_stale(desk.survey)}>{text}</span>
    }
  }
}
