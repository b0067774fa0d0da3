// The editor's tabs.
import widgets/tabs
import ./attention { Tab }
import ./prose_editor { ProseField }
import ./readings_editor { ReadingsEditor }
import ./review { Review }

pub view Editor() {
  <div class="editor">
    <tabs.Tabs
      id="parts"
      aria-label="Parts of the report"
      items={Tab.all}
      selected={attention.tab}
      on.select={attention.open(value)}
    >
      view label(tab) { <span>{tab.title}</span> }
    </tabs.Tabs>
    <tabs.Panel id="parts" class="stack panel" key={attention.tab}>
      match attention.tab {
        :readings => { <ReadingsEditor/><Review/> }
        :summary => <SummaryEditor/>
        :visits => <ProseField place={:section(:visits)} label="About the visits"/>
        :probes => <ProseField place={:section(:probes)} label="About the probes"/>
        :follow_up => <ProseField place={:section(:follow_up)} label="About the follow-up"/>
      }
    </tabs.Panel>
  </div>
}

view SummaryEditor() {
  <section class="stack">
    <ProseField place={:section(:summary)} label="The quarter in brief"/>
    <p class="hint">
      "Type [ to cite a reading or a figure, and keep typing to narrow the list, as in [gp3 nov or [average. "
      "The report prints its value, and marks your sentence if that ever changes."
    </p>
  </section>
}
