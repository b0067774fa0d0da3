// The page: an editor, with the report taking shape beside it.
import extra/panes { Pane, Panes }
import widgets/dialog
import widgets/toasts
import widgets/tooltips
import ./editor { Editor }
import ./paper { Paper }
import ./toolbar { Toolbar }

const layout = [
  Pane { label: "Editor", size: 520, least: 380 },
  Pane { label: "Report", least: 380 },
]

view Page() {
  <div class="app">
    <Toolbar/>
    <main>
      <Panes panes={layout}>
        view pane(index) {
          if index == 0 {
            <div class="editor-side"><Editor/></div>
          } else {
            <div class="report-side"><Paper/></div>
          }
        }
      </Panes>
    </main>
    <dialog.ConfirmDialog/>
    <toasts.ToastList/>
    <tooltips.Tooltips/>
  </div>
}
