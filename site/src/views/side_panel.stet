// The panel beside the timeline.
import icons { Icon }
import widgets/tabs
import ../state/editor
import ../state/panel
import ./contradictions { Contradictions }
import ./draft { ProvenanceDraft }
import ./inspector { Inspector }
import ./sources { Sources }

pub view SidePanel() {
  <aside aria-label="Research">
    <header>
      <tabs.Tabs
        id="research"
        aria-label="Research"
        items={panel.Tab.all}
        selected={panel.tab}
        on.select={panel.show(value)}
      >
        view label(tab) { {tab.title} }
      </tabs.Tabs>
      <button class="primary small" on.click={editor.open(:source(none))}>
        <Icon name={icons.plus}/>"Add evidence"
      </button>
    </header>
    <tabs.Panel id="research" key={panel.tab}>
      <div id="panel-top">
        <Contradictions/>
        if panel.tab == :evidence and panel.selected is some(clip) { <Inspector clip={clip}/> }
      </div>
      match panel.tab {
        :evidence => <Sources/>
        :provenance => <ProvenanceDraft/>
      }
    </tabs.Panel>
  </aside>
}
