// Finds the tree that a click on a picture means.
import ../rules/trees { Tree }
import ./crowns
import ./paint { Angle }
import ./viewport { Frame }

// Below this scale, in pixels to a meter, single trees can't be told apart.
pub const least_scale = 1.6

// How near to a top a click has to be, in pixels.
const slack = 14.0

pub fn tree_at(all: [Tree], frame: Frame, angle: Angle, x: F64, y: F64) -> Tree? {
  if frame.x_scale < least_scale { return none }
  if angle == :above {
    return nearest(all, 1.0, tree => outness_from_above(tree, frame, x, y))
  }

  by_top = nearest(all, slack, tree => {
    (top_x, top_y) = frame.top_of(tree)
    (x - top_x).hypot(y - top_y)
  })

  if by_top is not none {
    by_top
  } else {
    nearest(all, 1.0, tree => outness_from_side(tree, frame, x, y))
  }
}

fn nearest(all: [Tree], limit: F64, gap: fn(Tree) -> F64) -> Tree? {
  best = try all.min_by(gap)
  if gap(best) <= limit { best } else { none }
}

// How far out in a crown a place is, where 0 is its middle and 1 its edge.
fn outness_from_above(tree: Tree, frame: Frame, x: F64, y: F64) -> F64 {
  (top_x, top_y) = frame.from_above(tree.top)
  meters = ((x - top_x) / frame.x_scale).hypot((y - top_y) / frame.y_scale)
  meters * 100.0 / F64(crowns.reach_of(tree))
}

// From the side, the crown is taken to be the upper two thirds of the tree.
fn outness_from_side(tree: Tree, frame: Frame, x: F64, y: F64) -> F64 {
  (top_x, top_y) = frame.top_of(tree)
  drop = (y - top_y) / frame.y_scale * 100.0
  if not (0.0 <= drop <= F64(tree.height) * 2.0 / 3.0) { return F64.infinity() }
  (x - top_x).abs() / frame.x_scale * 100.0 / F64(crowns.reach_of(tree))
}
