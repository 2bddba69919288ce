// The panels beside the chart.
import widgets/tabs
import ../state/notebook
import ../state/parcel
import ../state/selection { Panel }
import ../state/walk
import ./corrections_panel { CorrectionsPanel }
import ./help { Welcome }
import ./settings_panel { SettingsPanel }
import ./stand_panel { StandPanel }
import ./tree_panel { TreePanel }
import ./walk_panel { WalkPanel }

pub view Sidebar() {
  <aside class="sidebar">
    <tabs.Tabs
      id="panels"
      aria-label="Panels"
      items={Panel.all}
      selected={selection.panel}
      on.select={selection.show_panel(value)}
    >
      view label(panel) {
        {panel.label}
        if count_in(panel) > 0 { " "<span class="badge">"{count_in(panel)}"</span> }
      }
    </tabs.Tabs>
    <tabs.Panel id="panels">
      match selection.panel {
        :inspect => <Inspector/>
        :detection => <SettingsPanel/>
        :walk => <WalkPanel/>
        :corrections => <CorrectionsPanel/>
      }
    </tabs.Panel>
  </aside>
}

fn count_in(panel: Panel) -> Int {
  match panel {
    :walk => walk.unanswered
    :corrections => notebook.corrections.count()
    :inspect | :detection => 0
  }
}

view Inspector() {
  if selection.stand_index is some(index) and parcel.survey.stands.get(index) is some(stand) {
    <StandPanel index={index} stand={stand}/>
  } else if selection.tree is some(tree) {
    <TreePanel tree={tree}/>
  } else {
    <Welcome/>
  }
}
