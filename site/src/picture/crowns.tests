import ../rules/strip { Point }

fn at(distance: Int, elevation: Int) -> Point { Point { distance, offset: 0, elevation } }

test "a point goes to the nearest crown that's above it, and the outline wraps each crown" {
  cloud = Cloud([
    at(850, 900), at(950, 1000), at(1000, 1800), at(1100, 100), at(1220, 1500), at(1240, 700),
    at(1300, 900), at(2000, 500),
  ])
  all = [at(1000, 1800), at(1300, 900)].map(top => Tree {
    top,
    height: top.elevation,
    ground_hits: 0,
    is_uncertain: false,
  })

  owner_of = owners(cloud, cloud.points.map(point => i32(point.elevation)), all)
  expect owner_of == [0, 0, 0, no_tree, 0, 1, 1, no_tree]
  expect outlines(cloud, owner_of, all)[0].map(corner => (corner.distance, corner.drop))
    == [(850, 900), (1000, 0), (1220, 300)]
}
