// The boundaries on the chart, each with a grip to move it by, and the place of a split to come.
import icons { Icon }
import ../rules/strip { Meter }
import ../state/camera
import ../state/parcel
import ../state/selection
import ../state/stand_edits
import ./handle { Handle }
import ./refusal_messages
import ./words

pub view BoundaryMarks() {
  if selection.panel == :inspect and stand_edits.split_place is some(at) {
    <div class="split" style.left="{camera.shown.percent(F64(at))}%">
      <Icon name={icons.scissors}/>
    </div>
  }
  for index, stand in parcel.survey.stands key stand.span.start {
    if index > 0 and camera.shown.start <= F64(stand.span.start) <= camera.shown.end() {
      <Boundary index={index} start={stand.span.start}/>
    }
  }
}

// The keyboard's way to move a boundary is in the stand's panel, so the grip isn't a tab stop.
view Boundary(index: Int, start: Meter) {
  var dragged_to: Meter? = none
  live at = @dragged_to else start
  live is_own = @at != start or stand_edits.is_own(start)

  <div class="boundary" class.own={@is_own} style.left="{camera.shown.percent(F64(@at))}%">
    if @dragged_to is not none { <span>{words.place(@at)}</span> }
  </div>
  <Handle
    at={@at}
    room={stand_edits.room_to_move(index)}
    class="grip"
    class.own={@is_own}
    tabindex="-1"
    data-at={start}
    title="The boundary at {words.place(start)}. Drag to move it."
    on.drag={@dragged_to = value}
    on.drop={
      @dragged_to = none
      refusal_messages.warn(stand_edits.move(index, value))
    }
    on.cancel={@dragged_to = none}
  >
    <Icon name={icons.grip_vertical}/>
  </Handle>
}
