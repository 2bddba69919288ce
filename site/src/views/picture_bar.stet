// The choices of how to draw the points, and the key to what's drawn.
import ../picture/shading { Coloring }
import ../state/camera
import ../state/colors

pub view PictureBar() {
  <div class="picture-bar">
    <div class="segmented" role="group" aria-label="Color the points by">
      for coloring in Coloring.all {
        <button
          class="small"
          aria-pressed={coloring == colors.coloring}
          on.click={colors.color_by(coloring)}
        >
          {coloring.label}
        </button>
      }
    </div>
    <label>
      <input
        type="checkbox"
        role="switch"
        checked={camera.is_flat}
        on.change={camera.set_flat(checked)}
      />
      "Level the ground"
    </label>
    <ul class="key" aria-label="Key">
      <li><i class="ground"></i>"Ground"</li>
      if colors.coloring == :height { <li class="wide-only">"0"<i class="ramp"></i>"30 m"</li> }
      <li><i class="treetop"></i>"Treetop"</li>
      <li><i class="uncertain"></i>"Height uncertain"</li>
      <li><i class="stop"></i>"Stop"</li>
    </ul>
  </div>
}
