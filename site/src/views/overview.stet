// The whole strip in miniature, with a frame round the part that's in view.
import ../picture/viewport { Frame, Pane, Viewport }
import ../rules/stands
import ../state/camera
import ../state/parcel
import ../state/walk
import ./canvas { PointCanvas }

const tallest = 34.0

pub view Overview() {
  var pane = Pane { width: 900.0, height: 44.0, flatness: 1.0 }
  var is_held = false
  live frame = Frame {
    pane: @pane,
    start: 0.0,
    bottom: -1.0,
    x_scale: @pane.width / viewport.full_width,
    y_scale: @pane.height / tallest,
  }

  fn go_to(event: PointerEvent) {
    camera.jump_to(Viewport.around(event.x / event.width * viewport.full_width, camera.shown.width))
  }

  <div
    id="overview"
    role="img"
    aria-label="The whole strip, in {parcel.survey.stands.size.with_noun("stand", "stands")}"
    on.pointerdown={
      if event.button != 0 { return }
      @is_held = true
      go_to(event)
    }
    on.pointermove={if @is_held { go_to(event) }}
    on.pointerup={@is_held = false}
    on.pointercancel={@is_held = false}
  >
    <div class="points">
      <PointCanvas frame={@frame} angle={:side} on.resize={(@pane.width, @pane.height) = value}/>
    </div>
    for index, stand in parcel.survey.stands key index {
      <div
        class="stand"
        style.left="{percent(F64(stand.span.start))}%"
        style.width="{percent(F64(stand.span.meters()))}%"
        style.color={stands.stage_of(stand).color}
      ></div>
    }
    <div
      class="in-view"
      style.left="{percent(camera.shown.start)}%"
      style.width="{percent(camera.shown.width)}%"
    ></div>
    for stop in walk.all key stop.at {
      <i
        class="stop"
        class.answered={stop.state.is_answered}
        style.left="{percent(F64(stop.at))}%"
      ></i>
    }
  </div>
}

fn percent(meters: F64) -> F64 { meters / viewport.full_width * 100.0 }
