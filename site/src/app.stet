// The page: an editor, with the report taking shape beside it.
import extra/panes { Pane, Panes }
import widgets/dialog
import widgets/shortcuts { Command }
import widgets/toasts
import widgets/tooltips
import ./attention
import ./binder { Binder }
import ./desk
import ./editor { Editor }
import ./follow_up_editor
import ./paper { Paper }
import ./report { Report }
import ./review
import ./sentences { Sentence }
import ./survey { Survey }
import ./toolbar { Toolbar }

// Nothing but "Still true" passes a sentence as reread.
claim never uses Sentence.reread except [review.reread]

// Nothing but "It still applies" confirms an answer, once its action has been begun.
claim never uses Report.confirm_action except [Report.write, follow_up_editor.confirm_action]

// Nothing is removed without a yes that was given for the report that's open.
claim before Report.remove_probe(_, _) { desk.confirm returned true }
claim before Report.remove_visit(_, _) { desk.confirm returned true }
claim before Report.remove_carried(_, _) { desk.confirm returned true }
claim before Binder.remove_open(_) { desk.confirm returned true }

// A carried passage goes only by way of the check that no high reading is dropped.
claim never uses Survey.remove_carried except [Binder.remove_carried]

const layout = [
  Pane { label: "Editor", size: 520, least: 380 },
  Pane { label: "Report", least: 380 },
]

type Step = undo | redo

const commands = [
  Command { id: Step.undo, label: "Undo", keys: "mod+z" },
  Command { id: Step.redo, label: "Redo", keys: "mod+shift+z" },
]

var listener = shortcuts.Listener()

fn press(key: KeyEvent) {
  match @listener.press(key, commands) else return {
    :undo => desk.undo()
    :redo => desk.redo()
  }
}

view Page() {
  <div class="app" on.keydown={press(event)} on.focusout={desk.end_typing()}>
    <div>
      <Toolbar/>
      if desk.has_save_failed {
        <p class="alert danger unsaved" role="alert">
          "Your changes couldn’t be saved in this browser. Download a copy, and delete an old report to make room."
        </p>
      }
    </div>
    <main class.report-in-front={attention.is_report_in_front}>
      <Panes panes={layout}>
        view pane(index) {
          if index == 0 {
            <div class="editor-side"><Editor/></div>
          } else {
            <div class="report-side"><Paper/></div>
          }
        }
      </Panes>
    </main>
    <button class="flip" on.click={attention.flip()}>
      if attention.is_report_in_front { "Back to the editor" } else { "See the report" }
    </button>
    <dialog.ConfirmDialog/>
    <toasts.ToastList/>
    <tooltips.Tooltips/>
  </div>
}
