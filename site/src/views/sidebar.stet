// The panels beside the chart.
import ./settings_panel { SettingsPanel }

pub view Sidebar() {
  <aside class="sidebar"><SettingsPanel/></aside>
}
