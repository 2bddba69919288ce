// The cursors, as they're drawn on the chart.
import ../picture/viewport { Viewport }
import ../rules/strip
import ../state/camera
import ../state/cursors { Cursor }
import ./handle { Handle }
import ./words

pub view CursorMarks() {
  left = camera.shown.percent(F64(cursors.between.span.start)).clamp(-1.0, 101.0)
  right = camera.shown.percent(F64(cursors.between.span.end)).clamp(-1.0, 101.0)

  <div class="between" style.left="{left}%" style.width="{right - left}%"></div>
  for cursor in Cursor.all {
    at = cursors.place_of(cursor)
    <Handle
      at={at}
      room={strip.whole}
      class="cursor"
      role="slider"
      tabindex="0"
      aria-label="Cursor {cursor.letter}"
      aria-valuemin="0"
      aria-valuemax={strip.length_in_meters}
      aria-valuenow={at}
      aria-valuetext={words.place(at)}
      on.drag={cursors.move(cursor, value)}
      on.drop={cursors.move(cursor, value)}
      on.cancel={cursors.move(cursor, value)}
      on.keydown={nudge(cursor, event)}
    >
      {cursor.letter}
    </Handle>
  }
}

fn nudge(cursor: Cursor, event: KeyEvent) {
  direction = match event.key {
    "ArrowLeft" => -1
    "ArrowRight" => 1
    else => return
  }

  event.prevent_default()
  step = if event.shift { 10 } else { 1 }
  to = (cursors.place_of(cursor) + direction * step).clamp(0, strip.length_in_meters)
  cursors.move(cursor, to)
  if not (camera.shown.start <= F64(to) <= camera.shown.end()) {
    camera.jump_to(Viewport.around(F64(to), camera.shown.width))
  }
}
