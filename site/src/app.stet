// A Slice of Forest: a strip of airborne laser points, resolved into ground, trees and stands.
import icons { Icon }
import ./state/camera
import ./views/chart { Chart }

view Page() {
  <div class="app dark">
    <header class="top">
      <h1><Icon name={icons.trees}/>"A Slice of Forest"</h1>
    </header>
    <main>
      <section class="viewer" aria-label="The strip">
        <label>
          <input
            type="checkbox"
            role="switch"
            checked={camera.is_flat}
            on.change={camera.set_flat(checked)}
          />
          "Level the ground"
        </label>
        <Chart/>
      </section>
    </main>
  </div>
}
