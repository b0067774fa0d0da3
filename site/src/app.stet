// The page: an editor, with the report taking shape beside it.
import extra/panes { Pane, Panes }
import widgets/toasts
import ./paper { Paper }
import ./readings_editor { ReadingsEditor }
import ./toolbar { Toolbar }

const layout = [
  Pane { label: "Editor", size: 520, least: 380 },
  Pane { label: "Report", least: 380 },
]

view Page() {
  <div class="app">
    <Toolbar/>
    <main>
      <Panes panes={layout}>
        view pane(index) {
          if index == 0 {
            <div class="editor-side"><ReadingsEditor/></div>
          } else {
            <div class="report-side"><Paper/></div>
          }
        }
      </Panes>
    </main>
    <toasts.ToastList/>
  </div>
}
