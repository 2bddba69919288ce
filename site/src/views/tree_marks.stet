// What's drawn over the points for each tree in view: its outline and a mark at its top.
import ../picture/crowns { Corner }
import ../picture/labels
import ../picture/picking
import ../picture/viewport { Frame }
import ../rules/trees { Tree }
import ../state/colors
import ../state/parcel
import ../state/selection
import ./words

// Below this scale, in pixels to a meter, the outlines would only be a haze.
const least_scale_for_outlines = 4.0

// A crown has its height written over it once it's this many pixels wide.
const least_width_for_height = 100.0

// The positions in the survey of the trees whose crowns may be in view.
fn trees_in(frame: Frame) -> List<Int> {
  all = parcel.survey.trees
  (start, end) = (frame.start - 5.0, frame.distance_at(frame.pane.width) + 5.0)
  first = all.partition_point(tree => F64(tree.top.distance) / 100.0 < start)
  past = all.partition_point(tree => F64(tree.top.distance) / 100.0 < end)
  List.filled_by(past - first, i => first + i)
}

pub view CrownOutlines(frame: Frame) {
  if frame.x_scale >= least_scale_for_outlines {
    for index in trees_in(frame) {
      tree = parcel.survey.trees.get(index) else continue
      corners = colors.outlines.get(index) else continue
      <path
        class="crown"
        class.picked={selection.tree_index == index}
        d={outline(frame, tree, corners)}
      />
    }
  }
}

fn outline(frame: Frame, tree: Tree, corners: [Corner]) -> Text {
  (x, top) = frame.top_of(tree)
  edge = corners.map(corner => {
    y = top + F64(corner.drop) / 100.0 * frame.y_scale
    "{frame.x(F64(corner.distance) / 100.0).to_fixed(1)} {y.to_fixed(1)}"
  })

  // The crown's underside is drawn in to the trunk, which goes on down to the ground.
  lowest = corners.map(corner => corner.drop).max() else return ""
  fork = top + F64(min(lowest + 50, tree.height)) / 100.0 * frame.y_scale
  foot = top + F64(tree.height) / 100.0 * frame.y_scale
  "M{x.to_fixed(1)} {foot.to_fixed(1)}V{fork.to_fixed(1)}L{edge.join("L")}L{x.to_fixed(1)} {fork.to_fixed(1)}Z"
}

pub view TopMarks(frame: Frame) {
  if frame.x_scale >= picking.least_scale {
    for index in trees_in(frame) {
      tree = parcel.survey.trees.get(index) else continue
      (x, y) = frame.top_of(tree)
      size = (1.0 + crown_width(frame, tree) / 20.0).clamp(1.5, 4.5)
      <circle class="top-mark" class.uncertain={tree.is_uncertain} cx={x} cy={y} r={size}/>
    }
    <HeightLabels frame={frame}/>
  }
}

// The picked tree has its height on its ruler instead.
view HeightLabels(frame: Frame) {
  labeled = trees_in(frame).map(index => parcel.survey.trees[index]).filter(tree => {
    crown_width(frame, tree) >= least_width_for_height and selection.tree != tree
  })

  ruler_text: List<(F64, F64)> = if selection.tree is some(tree) {
    (x, y) = labels.place(frame.top_of(tree), labels.on_ruler)
    [(x - 15.0, y - 3.0), (x + 15.0, y - 3.0)]
  } else {
    []
  }

  places = labels.spread_out(labeled.map(tree => frame.top_of(tree)), taken: ruler_text)

  for i, tree in labeled key i {
    <Leader top={frame.top_of(tree)} place={places[i]}/>
    <text class="height" class.uncertain={tree.is_uncertain} x={places[i].0} y={places[i].1 - 10.0}>
      "{words.tenths(tree.height)}{words.doubt(tree.is_uncertain)}"
    </text>
  }
}

// A height that has had to move aside, or under its top, is tied to that top by a line.
view Leader(top: (F64, F64), place: (F64, F64)) {
  if place.0 > top.0 {
    <line class="leader" x1={top.0} y1={top.1} x2={place.0 - 15.0} y2={place.1 - 14.0}/>
  } else if place.1 > top.1 {
    <line class="leader" x1={top.0} y1={top.1} x2={place.0} y2={place.1 - 21.0}/>
  }
}

fn crown_width(frame: Frame, tree: Tree) -> F64 {
  2.0 * F64(crowns.reach_of(tree)) / 100.0 * frame.x_scale
}

// The line that the picked tree's height is measured along, from the ground beneath it to its top.
pub view Ruler(frame: Frame, tree: Tree) {
  (x, top) = frame.top_of(tree)
  foot = top + F64(tree.height) / 100.0 * frame.y_scale
  (text_x, text_y) = labels.place((x, top), labels.on_ruler)

  <g class="ruler" class.uncertain={tree.is_uncertain}>
    <path d="M{x - 9.0} {top}h18M{x} {top}V{foot}M{x - 9.0} {foot}h18"/>
    <text x={text_x} y={text_y - 11.0}>{words.height_of(tree)}</text>
  </g>
}
