// Steps along the strip, a boundary or a tree at a time.
import ../picture/viewport { Viewport }
import ../rules/strip { Meter }
import ../rules/trees { Tree }
import ./camera
import ./parcel
import ./selection

pub type Direction = back | forward

// Near an end of the strip a boundary can't be centered, so the view alone doesn't say which it
// was.
var last_stop: (Meter, Viewport)? = none

// The position of the stand that starts at the next boundary that way.
pub fn boundary_toward(direction: Direction) -> Int? {
  here = if @last_stop is some((at, seen)) and seen == camera.goal {
    F64(at)
  } else {
    camera.goal.middle()
  }

  all = parcel.survey.stands
  match direction {
    :back => all.find_last_where(stand => 0.0 < F64(stand.span.start) < here)
    :forward => all.find_where(stand => F64(stand.span.start) > here)
  }
}

pub fn visit_boundary(direction: Direction) {
  index = boundary_toward(direction) else return
  at = parcel.survey.stands[index].span.start
  selection.pick_stand(index)
  camera.show_place(at)
  @last_stop = (at, camera.goal)
}

// Goes on from the picked tree if that's in view, or else from the middle of the view.
pub fn visit_tree(direction: Direction, is_wanted: fn(Tree) -> Bool) {
  all = parcel.survey.trees
  middle = all.partition_point(tree => F64(tree.top.distance) / 100.0 < camera.goal.middle())
  (before, after) = if selection.tree_index is some(index) and camera.goal.holds(all[index].top) {
    (index, index + 1)
  } else {
    (middle, middle)
  }

  next = match direction {
    :back => all[..before].last_where(is_wanted)
    :forward => all[after..].first_where(is_wanted)
  }

  tree = next else return
  selection.pick_tree(tree.top)
  camera.show_crown(tree)
}
