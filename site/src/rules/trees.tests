import ./ground { Post, Surface }
import ./strip { Cloud }

// The ground climbs a meter in every ten, and its left edge is a meter above its right.
fn hillside(hits: List<Point>) -> Ground {
  posts = List.filled_by(ground.post_count, i => Post { right: 20 * i, left: 20 * i + 100 })
  Ground(Surface { posts }, Cloud(hits))
}

fn tree(distance: Int, height: Int, is_uncertain: Bool = false) -> Tree {
  Tree {
    top: Point { distance, offset: 0, elevation: height },
    height,
    ground_hits: 0,
    is_uncertain,
  }
}

test "tops at the same elevation differ in height by the ground beneath them" {
  heights = [(1000, -500), (1000, 500), (5100, 0)].map(((distance, offset)) => {
    measure(Point { distance, offset, elevation: 2000 }, hillside([]), 1).height
  })

  expect heights == [1900, 1800, 1440]
}

test "only points on the ground, and near the tree, make its height certain" {
  ground = hillside([
    Point { distance: 1000, offset: 0, elevation: 165 },
    Point { distance: 1250, offset: 0, elevation: 175 },
    Point { distance: 1251, offset: 0, elevation: 175 },  // This is too far away.
    Point { distance: 1000, offset: 0, elevation: 166 },  // This is in the undergrowth.
  ])
  top = Point { distance: 1000, offset: 0, elevation: 2000 }
  expect measure(top, ground, 2) == Tree { top, height: 1850, ground_hits: 2, is_uncertain: false }
  expect measure(top, ground, 3).is_uncertain
}

test "a group's figures" {
  all = [
    tree(999, 3000),
    tree(1000, 1000),
    tree(2000, 3900, is_uncertain: true),
    tree(3999, 1100),
    tree(4000, 500),
  ]
  group = Group(Span { start: 10, end: 40 }, all)
  expect (group.trees.size, group.uncertain()) == (3, 1)
  expect group.per_hectare() == 100 and group.mean_height() == 2000
  expect group.tallest() == all[2]
  expect group.height_classes() == [0, 0, 0, 0, 0, 2, 0, 0, 0, 0, 0, 0, 0, 0, 0, 0, 1]
}

test "a mean is uncertain only if more than half of its heights are" {
  doubted = [(0, 0), (0, 1), (1, 1), (1, 2), (2, 3), (2, 4), (3, 4)].filter(((uncertain, size)) => {
    all = List.filled_by(size, i => tree(1000 + i, 1000, is_uncertain: i < uncertain))
    Group(strip.whole, all).is_mean_uncertain()
  })

  expect doubted == [(1, 1), (2, 3), (3, 4)]
}

test "a group with no width has no figures" {
  group = Group(Span { start: 10, end: 10 }, [tree(1000, 1000)])
  expect group.per_hectare() is none and group.mean_height() is none and group.tallest() is none
}
