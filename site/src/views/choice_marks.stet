// Numbers on a picture, at the tops that the picked tree can be merged with or split at.
import ../picture/paint { Angle }
import ../picture/viewport { Frame }
import ../state/crown_edits
import ../state/parcel

pub view ChoiceMarks(frame: Frame, angle: Angle) {
  for i, choice in crown_edits.choices key i {
    (x, y) = match angle {
      :above => frame.from_above(choice.other)
      :side => frame.from_side(choice.other, parcel.scan.ground.surface.height_of(choice.other))
    }

    <g class="choice" class.lesser={choice.fix is :split(..)}>
      <circle cx={x} cy={y} r="8"/>
      <text x={x} y={y + 4.0}>"{i + 1}"</text>
    </g>
  }
}
