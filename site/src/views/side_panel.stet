// The panel beside the timeline.
import widgets/tabs
import ../state/panel
import ./contradictions { Contradictions }
import ./draft { ProvenanceDraft }
import ./sources { Sources }

pub view SidePanel() {
  <aside aria-label="Research">
    <header>
      <tabs.Tabs
        id="research"
        aria-label="Research"
        items={panel.Tab.all}
        selected={panel.tab}
        on.select={panel.show(value)}
      >
        view label(tab) { {tab.title} }
      </tabs.Tabs>
    </header>
    <tabs.Panel id="research" key={panel.tab}>
      <div id="panel-top"></div>
      <Contradictions/>
      match panel.tab {
        :evidence => <Sources/>
        :provenance => <ProvenanceDraft/>
      }
    </tabs.Panel>
  </aside>
}
