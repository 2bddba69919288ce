// What the surveyor has picked. It's kept as a place, and not as a position in a list, so that it
// stays put when the trees and stands around it change.
import ../rules/stands
import ../rules/strip { Meter, Point }
import ./parcel

pub table Panel | label: Str {
  inspect       | "Inspect"
  detection     | "Detection"
  walk          | "Walk"
  corrections   | "Corrections"
}

pub var panel = Panel.inspect

// A stand is picked by a place in it, and a tree by its top.
type Picked = nothing | place(Meter) | top(Point)

var picked = Picked.nothing

pub live place: Meter? = if @picked is :place(at) { at } else { none }

pub live tree_index: Int? = if @picked is :top(top) {
  parcel.survey.trees.find_where(tree => tree.top == top)
} else {
  none
}

pub live tree = @tree_index.map(index => parcel.survey.trees[index])

pub live stand_index = @place.map(at => stand_index_at(at))

pub fn stand_index_at(at: Meter) -> Int { stands.index_at(parcel.survey.stands, at) }

pub fn pick_place(at: Meter) {
  @picked = :place(at)
  @panel = :inspect
}

pub fn pick_tree(top: Point) {
  @picked = :top(top)
  @panel = :inspect
}

pub fn pick_stand(index: Int) {
  span = parcel.survey.stands[index].span
  pick_place((span.start + span.end) / 2)
}

// Keeps this stand picked once its ends have moved, as near to the same place as it now reaches.
pub fn keep_stand(index: Int) {
  at = @place else return
  span = parcel.survey.stands[index].span
  @picked = :place(at.clamp(span.start, span.end - 1))
}

pub fn clear() { @picked = :nothing }

pub fn show_panel(chosen: Panel) { @panel = chosen }
