// How the points are colored, and which crown each is drawn as a part of.
import ../picture/crowns
import ../picture/shading { Coloring }
import ./camera
import ./parcel
import ./selection

pub var coloring = Coloring.height

pub live heights = shading.heights_of(parcel.scan)
live owners = crowns.owners(parcel.scan.cloud, @heights, parcel.survey.trees)
pub live outlines = crowns.outlines(parcel.scan.cloud, @owners, parcel.survey.trees)

live plain = match @coloring {
  :height => shading.by_height(@heights)
  :trees => shading.by_tree(@heights, @owners, shading.tree_colors(parcel.survey.trees.size))
  :stands => shading.by_tree(@heights, @owners, shading.stand_colors(parcel.survey.stands))
}

// The forest is dimmed round the picked tree only while that's in view.
live spotlit: Int? = if selection.tree is some(tree) and camera.goal.holds(tree.top) {
  selection.tree_index
} else {
  none
}

pub live of_points = if @spotlit is some(index) {
  shading.spotlight(@plain, @owners, index)
} else {
  @plain
}

pub fn color_by(chosen: Coloring) { @coloring = chosen }
