// Works out which points make up each tree's crown. This is only for drawing, and no figure uses
// it.
import ../rules/strip { Cloud }
import ../rules/trees { Tree }

pub const no_tree = i32(-1)

const undergrowth = 170
const widest_reach = 450

// How far from its top a tree's branches may reach.
pub fn reach_of(tree: Tree) -> Int { (90 + tree.height / 9).clamp(90, widest_reach) }

// For each point, the position of its tree in `all`, which is in order along the strip.
pub fn owners(cloud: Cloud, heights: [i32], all: [Tree]) -> List<i32> {
  var found = List.filled(cloud.points.size, no_tree)

  // How far out in its tree's crown each point is, where 1 is the very edge.
  var outness = List.filled(cloud.points.size, F32(1.0))
  for index, tree in all {
    reach = reach_of(tree)
    for i in cloud.first_from(tree.top.distance - reach)..cloud.first_from(
      tree.top.distance + reach
    ) {
      point = cloud.points[i]
      if heights[i] < undergrowth or point.elevation > tree.top.elevation { continue }
      out = F32(F64(strip.squared_gap(point, tree.top)) / F64(reach * reach))
      if out < outness[i] { (outness[i], found[i]) = (out, i32(index)) }
    }
  }

  found
}

// A corner of a crown's outline. `drop` is how far it is below the top. Both are in centimeters.
pub data Corner { distance: Int, drop: Int }

// For each tree, the upper edge of its points as seen from the side, from left to right.
pub fn outlines(cloud: Cloud, owner_of: [i32], all: [Tree]) -> List<List<Corner>> {
  var edges = List.filled(all.size, List<Corner>())
  for i, point in cloud.points {
    if owner_of[i] == no_tree { continue }
    edit edge = edges[owner_of[i]]
    corner = Corner {
      distance: point.distance,
      drop: all[owner_of[i]].top.elevation - point.elevation,
    }

    while edge.size >= 2 and is_dent(edge[edge.size - 2], edge[edge.size - 1], corner) {
      edge.pop()
    }

    edge.push(corner)
  }

  edges
}

// Whether `middle` lies on or under the line from `left` to `right`.
fn is_dent(left: Corner, middle: Corner, right: Corner) -> Bool {
  (middle.drop - left.drop) * (right.distance - left.distance)
    >= (right.drop - left.drop) * (middle.distance - left.distance)
}
