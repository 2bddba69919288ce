// The walk's stops in the picture from the side, each as a diamond on a dotted line.
import ../picture/viewport { Frame }
import ../state/walk

// The diamonds are under the caption and the true forest, and well above the zoom buttons.
const y = 60.0

pub view StopMarks(frame: Frame) {
  for stop in walk.all key stop.at {
    x = frame.x(F64(stop.at))
    if not (0.0 <= x <= frame.pane.width) { continue }
    reach = if stop.state.is_answered { 5.0 } else { 9.0 }
    <g class="stop" class.answered={stop.state.is_answered}>
      <line x1={x} x2={x} y1="0" y2="100%"/>
      <path d="M{x} {y - reach}L{x + reach} {y}L{x} {y + reach}L{x - reach} {y}Z"/>
    </g>
  }
}
