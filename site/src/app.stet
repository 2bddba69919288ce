// A Slice of Forest: a strip of airborne laser points, resolved into ground, trees and stands.
import widgets/shortcuts
import widgets/toasts
import widgets/tooltips
import ./state/commands
import ./state/notebook
import ./state/parcel
import ./views/boundary_marks { BoundaryMarks }
import ./views/chart { Chart }
import ./views/corrections_panel { CorrectionsPanel }
import ./views/entry_timing
import ./views/field_keys
import ./views/help { Help }
import ./views/overview { Overview }
import ./views/picture_bar { PictureBar }
import ./views/readout { Readout }
import ./views/save_warning { SaveWarning }
import ./views/settings_panel { SettingsPanel }
import ./views/sidebar { Sidebar }
import ./views/stand_panel { StandPanel }
import ./views/stand_table { StandTable }
import ./views/top_bar { TopBar }
import ./views/tree_panel { TreePanel }
import ./views/typing
import ./views/walk_panel { WalkPanel }

// Only the notebook saves corrections, and nothing else is saved but the parcel and the settings.
claim never uses Storage.set except [notebook.revise, parcel.open, parcel.set_settings]

// README.md's rule 3 and rule 7: only her controls for correcting, Undo and Redo, and entering what
// she has typed can change a correction. None of them can change a setting, and the panel that does
// can't reach them.
claim never uses notebook.revise except [
  StandPanel,
  BoundaryMarks,
  TreePanel,
  WalkPanel,
  CorrectionsPanel,
  top_bar.Tool,
  run_shortcut,
  typing.enter,
]

claim never uses parcel.set_settings except [SettingsPanel]

// Only these parts of the page enter her typing, and only at the moments that entry_timing gives.
claim never uses typing.enter except [
  StandPanel,
  WalkPanel,
  Chart,
  Readout,
  entry_timing.watch_presses,
]

claim never uses typing.enter except [entry_timing.end_press_and_enter]

view Page() {
  var keys = shortcuts.Listener()

  <div
    class="app dark"
    on.mount={entry_timing.watch_presses()}
    on.keydown={
      if @keys.press(field_keys.for_shortcuts(event), commands.all) is some(id) { run_shortcut(id) }
    }
  >
    <TopBar/>
    <SaveWarning/>
    <main>
      <section id="viewer" class="viewer" aria-label="The strip">
        <Overview/>
        <PictureBar/>
        <Chart/>
        <Readout/>
      </section>
      <Sidebar/>
      <StandTable/>
    </main>
    if commands.shows_help { <Help/> }
    <toasts.ToastList/>
    <tooltips.Tooltips/>
  </div>
}

fn run_shortcut(id: commands.Action) { commands.run(id) }
