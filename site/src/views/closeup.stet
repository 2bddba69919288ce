// The picked tree from above, true to scale, with the points that reached the ground around it.
import ../picture/viewport { Pane, Viewport }
import ../rules/strip { Point }
import ../rules/trees { Tree }
import ../state/parcel
import ./canvas { PointCanvas }
import ./choice_marks { ChoiceMarks }

// The picture has the same shape as this stretch of the strip, which is 10 m wide.
const meters_shown = 16.0

pub view Closeup(tree: Tree) {
  var pane = Pane { width: 256.0, height: 160.0 }
  live frame = Viewport.around(F64(tree.top.distance) / 100.0, meters_shown).plan_frame(@pane)

  (x, y) = @frame.from_above(tree.top)

  <div class="closeup" role="img" aria-label="The tree and its neighbors, from above">
    <PointCanvas frame={@frame} angle={:above} on.resize={(@pane.width, @pane.height) = value}/>
    <svg class="fill" aria-hidden="true">
      <circle class="footing" cx={x} cy={y} r={F64(trees.footing_radius) / 100.0 * @frame.x_scale}/>
      for i, hit in hits_around(tree.top) key i {
        (hit_x, hit_y) = @frame.from_above(hit)
        <circle class="hit" cx={hit_x} cy={hit_y} r="2.5"/>
      }
      <circle class="picked" cx={x} cy={y} r="7"/>
      <path class="picked" d="M{x - 4.0} {y}h8M{x} {y - 4.0}v8"/>
      <ChoiceMarks frame={@frame} angle={:above}/>
    </svg>
    <small>"From above, with the ground points in orange"</small>
  </div>
}

fn hits_around(top: Point) -> List<Point> {
  hits = parcel.scan.ground.hits
  reach = trees.footing_radius
  nearby =
    hits.points[hits.first_from(top.distance - reach)..hits.first_from(top.distance + reach + 1)]
  nearby.filter(hit => strip.squared_gap(hit, top) <= reach * reach)
}
