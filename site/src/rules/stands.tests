import ./strip { Point }

fn tree_at(distance: Int, height: Int = 1000) -> Tree {
  Tree {
    top: Point { distance, offset: 0, elevation: 0 },
    height,
    ground_hits: 0,
    is_uncertain: false,
  }
}

test "a tree right on a boundary belongs to the stand that starts there" {
  stands =
    divide([300, 100, 300, 0, 2400], [0, 9999, 10_000, 30_000, 239_999].map(at => tree_at(at)))
  expect stands.map(stand => (stand.span.start, stand.span.end, stand.trees.size))
    == [(0, 100, 2), (100, 300, 1), (300, 2400, 2)]
  expect [0, 99, 100, 300, 2400].map(at => index_at(stands, at)) == [0, 0, 1, 2, 2]
}

test "with no boundaries, the strip is one stand" {
  expect divide([], []) == [Group { span: strip.whole, trees: [] }]
}

test "a stand's stage goes by its height, unless it's nearly empty" {
  span = Span { start: 0, end: 10 }
  stages = [699, 700, 1399, 1400, 2099, 2100].map(height => {
    stage_of(Group(span, [tree_at(0, height: height), tree_at(1, height: height)]))
  })

  expect stages == [:saplings, :young, :young, :advanced, :advanced, :mature]
  expect stage_of(Group(span, [tree_at(0, height: 2500)])) == :open
}
