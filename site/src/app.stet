// A Slice of Forest: a strip of airborne laser points, resolved into ground, trees and stands.
import widgets/shortcuts
import widgets/toasts
import widgets/tooltips
import ./state/commands
import ./views/chart { Chart }
import ./views/help { Help }
import ./views/overview { Overview }
import ./views/picture_bar { PictureBar }
import ./views/readout { Readout }
import ./views/sidebar { Sidebar }
import ./views/stand_table { StandTable }
import ./views/top_bar { TopBar }

view Page() {
  var keys = shortcuts.Listener()

  <div
    class="app dark"
    on.keydown={if @keys.press(event, commands.all) is some(id) { commands.run(id) }}
  >
    <TopBar/>
    <main>
      <section id="viewer" class="viewer" aria-label="The strip">
        <Overview/>
        <PictureBar/>
        <Chart/>
        <Readout/>
      </section>
      <Sidebar/>
      <StandTable/>
    </main>
    if commands.shows_help { <Help/> }
    <toasts.ToastList/>
    <tooltips.Tooltips/>
  </div>
}
