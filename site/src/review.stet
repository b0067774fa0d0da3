// The list of what keeps the report a draft.
import icons { Icon }
import ./attention
import ./changes
import ./desk
import ./follow_up { FollowUp }
import ./prose_view { Pieces }
import ./report { Mark }

pub view Review() {
  <section class="stack" id="review" tabindex="-1">
    if desk.is_draft {
      <h2>"Before this report is final"</h2>
      <MarkCards marks={desk.marks}/>
      for item in desk.unanswered key item.cell.spot { <HighReadingCard item={item}/> }
    } else if not desk.is_empty {
      <p class="alert success">
        <Icon name={icons.circle_check}/>"Nothing is left to reread or answer. The report is final."
      </p>
    }
  </section>
}

pub view MarkCards(marks: List<Mark>) {
  for mark in marks key "{mark.place.key()}-{mark.index}" { <MarkCard mark={mark}/> }
}

view MarkCard(mark: Mark) {
  <article class="task reread">
    <h3>"Reread in " <span>{desk.report.title_of(mark.place)}</span></h3>
    <blockquote><Pieces sentence={mark.sentence}/></blockquote>
    <footer>
      <ul>
        for reason in changes.reasons(mark.sentence, desk.survey) { <li>{reason}</li> }
      </ul>
      <button class="ghost small" on.click={attention.edit_sentence(mark.place, mark.index)}>
        "Rewrite"
      </button>
      <button class="small" disabled={mark.sentence.has_gap(desk.survey)} on.click={reread(mark)}>
        <Icon name={icons.check}/>"Still true"
      </button>
    </footer>
  </article>
}

fn reread(mark: Mark) { desk.change(report => report.reread(mark.place, mark.index)) }

view HighReadingCard(item: FollowUp) {
  <article class="task high">
    <h3>"High reading"</h3>
    <blockquote>{item.finding()}</blockquote>
    <footer>
      <p>{item.stage().label}</p>
      <button
        class="small"
        aria-label="Answer {item.cell.label()}"
        on.click={attention.edit_sentence(:action(item.cell.spot), 0)}
      >
        "Answer"<Icon name={icons.arrow_right}/>
      </button>
    </footer>
  </article>
}
