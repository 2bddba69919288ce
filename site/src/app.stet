// A Slice of Forest: a strip of airborne laser points, resolved into ground, trees and stands.
import widgets/toasts
import widgets/tooltips
import ./views/chart { Chart }
import ./views/overview { Overview }
import ./views/picture_bar { PictureBar }
import ./views/readout { Readout }
import ./views/sidebar { Sidebar }
import ./views/stand_table { StandTable }
import ./views/top_bar { TopBar }

view Page() {
  <div class="app dark">
    <TopBar/>
    <main>
      <section id="viewer" class="viewer" aria-label="The strip">
        <Overview/>
        <PictureBar/>
        <Chart/>
        <Readout/>
      </section>
      <Sidebar/>
      <StandTable/>
    </main>
    <toasts.ToastList/>
    <tooltips.Tooltips/>
  </div>
}
