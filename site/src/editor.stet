// The editor's tabs.
import widgets/tabs
import ./attention { Tab }
import ./desk
import ./follow_up_editor { FollowUpEditor }
import ./probes_editor { ProbesEditor }
import ./prose_editor { ProseField }
import ./readings_editor { ReadingsEditor }
import ./review { Review }
import ./site_editor { SiteEditor }
import ./visits_editor { VisitsEditor }

pub view Editor() {
  <div class="editor">
    <tabs.Tabs
      id="parts"
      aria-label="Parts of the report"
      items={Tab.all}
      selected={attention.tab}
      on.select={attention.open(value)}
    >
      view label(tab) { <TabLabel tab={tab}/> }
    </tabs.Tabs>
    <tabs.Panel id="parts" class="stack panel" key={(attention.tab, desk.binder.open_at)}>
      if desk.is_save_unreadable {
        <p class="alert danger" role="alert">
          "The saved reports couldn’t be read, so this is the sample."
        </p>
      }
      match attention.tab {
        :readings => { <ReadingsEditor/><Review/> }
        :summary => <SummaryEditor/>
        :visits => <VisitsEditor/>
        :probes => <ProbesEditor/>
        :follow_up => <FollowUpEditor/>
        :site => <SiteEditor/>
      }
    </tabs.Panel>
  </div>
}

view TabLabel(tab: Tab) {
  marks = desk.marks.count(mark => attention.tab_of(mark.place) == tab)
  waiting = if tab == :follow_up { marks + desk.unanswered.size } else { marks }

  <span>{tab.title}</span>
  if waiting > 0 {
    <b class="count" role="img" aria-label="({waiting} to do)">"{waiting}"</b>
  }
}

view SummaryEditor() {
  <section class="stack">
    <ProseField place={:section(:summary)} label="The quarter in brief"/>
    <p class="hint">
      "Type [ to cite a reading or a figure, and keep typing to narrow the list, as in [gp3 nov or [average. "
      "The report prints its value, and marks your sentence if that ever changes."
    </p>
  </section>
}
