// The true forest: the plots that it was made up from, to compare the stands with, as a walk would.
import ../state/camera
import ../state/parcel

var is_shown = false

pub view TrueForestSwitch() {
  <label>
    <input type="checkbox" role="switch" checked={edit @is_shown}/>
    "Show what really grows there"
  </label>
}

pub view TrueForest() {
  if @is_shown {
    for i, plot in parcel.woods.plots key i {
      left = max(camera.shown.percent(plot.start), 0.0)
      right = min(camera.shown.percent(plot.end), 100.0)
      if left < right {
        <div class="plot" style.left="{left}%" style.width="{right - left}%">
          <span>{plot.growth.label}</span>
        </div>
      }
    }
  }
}
