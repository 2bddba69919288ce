// A Slice of Forest: a strip of airborne laser points, resolved into ground, trees and stands.
import icons { Icon }
import widgets/toasts
import widgets/tooltips
import ./views/chart { Chart }
import ./views/overview { Overview }
import ./views/picture_bar { PictureBar }
import ./views/readout { Readout }
import ./views/stand_table { StandTable }

view Page() {
  <div class="app dark">
    <header class="top">
      <h1><Icon name={icons.trees}/>"A Slice of Forest"</h1>
    </header>
    <main>
      <section id="viewer" class="viewer" aria-label="The strip">
        <Overview/>
        <PictureBar/>
        <Chart/>
        <Readout/>
      </section>
      <StandTable/>
    </main>
    <toasts.ToastList/>
    <tooltips.Tooltips/>
  </div>
}
