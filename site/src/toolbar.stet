import icons { Icon }
import ./desk
import ./report_menu { ReportMenu }
import ./wording { counted }

pub view Toolbar() {
  <header>
    <strong class="title"><Icon name={icons.gauge}/>"Gas Probe Report"</strong>
    <ReportMenu/>
    <Status/>
    <div class="row end tools">
      <button
        class="ghost icon"
        aria-label="Undo"
        data-tip="Undo"
        disabled={not desk.can_undo}
        on.click={desk.undo()}
      >
        <Icon name={icons.undo_2}/>
      </button>
      <button
        class="ghost icon"
        aria-label="Redo"
        data-tip="Redo"
        disabled={not desk.can_redo}
        on.click={desk.redo()}
      >
        <Icon name={icons.redo_2}/>
      </button>
      <button aria-label="Print" on.click={Window.print()}>
        <Icon name={icons.printer}/><span class="wide-only">"Print"</span>
      </button>
    </div>
  </header>
}

view Status() {
  <p role="status" class="standing">
    if desk.is_draft {
      <span class="badge warning">"Draft"</span>
      <span class="hint remaining">{remaining()}</span>
    } else if desk.is_empty {
      <span class="badge">"No readings yet"</span>
    } else {
      <span class="badge success">"Final"</span>
    }
  </p>
}

fn remaining() -> Text {
  var parts = List<Text>()
  if not desk.marks.is_empty() {
    parts.push("{counted(desk.marks.size, "sentence")} to reread")
  }

  if not desk.unanswered.is_empty() {
    parts.push("{counted(desk.unanswered.size, "high reading")} to answer")
  }

  wording.capitalized(parts.join(", "))
}
