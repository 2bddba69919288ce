// A grip that's dragged along the chart, a meter at a time.
import page
import extra/gestures
import ../rules/strip { Meter, Span }
import ../state/camera
import ./entry_timing

// `slip` is how far from the grip's middle it was taken, in meters.
data Grab { pointer: Int, from: Meter, slip: F64 }

// `on.drag` follows the pointer. Then comes `on.drop`, or else `on.cancel` with where it began, if
// it was only a click, the drag is interrupted or Escape is pressed.
pub view Handle(
  at: Meter,
  room: Span,
  on.drag: Meter,
  on.drop: Meter,
  on.cancel: Meter,
  children: view(),
  ...div,
) {
  var grab: Grab? = none
  var pointers = gestures.Pointers.new()

  fn take_hold(event: PointerEvent) {
    if event.button != 0 or @grab is not none { return }
    @pointers.press(event)
    @grab = Grab { pointer: event.id, from: at, slip: distance_under(event) - F64(at) }
  }

  // The grip stays in view, so that it can't be dropped somewhere unseen.
  fn target_of(event: PointerEvent) -> Meter? {
    held = try @grab
    if held.pointer != event.id { return none }
    in_view = (distance_under(event) - held.slip).clamp(camera.shown.start, camera.shown.end())
    in_view.round().to_int_clamped(room.start, room.end)
  }

  fn follow(event: PointerEvent) {
    if @pointers.move(event) is not none and target_of(event) is some(target) { on.drag(target) }
  }

  fn let_go(event: PointerEvent) {
    if @pointers.lift(event) { return give_up() }
    target = target_of(event) else return
    @grab = none
    entry_timing.before_drop()
    on.drop(target)
  }

  fn give_up() {
    if @grab.take() is some(held) { on.cancel(held.from) }
  }

  <div
    class="handle"
    style.left="{camera.shown.percent(F64(at))}%"
    on.pointerdown={take_hold(event)}
    on.pointermove={follow(event)}
    on.pointerup={let_go(event)}
    on.pointercancel={
      @pointers.cancel(event)
      give_up()
    }
    on.keydown.escape={
      if @grab is not none { event.stop_propagation() }
      give_up()
    }
    ...
  >
    children()
  </div>
}

fn distance_under(event: PointerEvent) -> F64 {
  camera.frame.distance_at(event.client_x - (page.rect("#side")?.x else 0.0))
}
