fn at(distance: Distance, offset: Offset = 0) -> Point { Point { distance, offset, elevation: 0 } }

test "a span holds its start but not its end" {
  span = Span.between(20, 10)
  expect [999, 1000, 1999, 2000].map(distance => span.holds(at(distance)))
    == [false, true, true, false]
  expect span.meters() == 10
}

test "the points around a place include those on the rim, and not the corners" {
  cloud = Cloud([at(1500), at(500), at(1300, offset: 400), at(1400, offset: 400), at(499)])
  expect cloud.count_around(at(1000), 500) == 3
  expect Cloud([]).count_around(at(0), 500) == 0
}
