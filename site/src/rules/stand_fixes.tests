fn merge(start: Meter, end: Meter) -> StandFix { :merge(Span { start, end }) }

test "a split takes the place of a boundary that's detected right beside it" {
  expect apply([:split(500)], [490, 491, 509, 510]).sorted() == [490, 500, 510]
}

test "a merged stand keeps its ends, wherever the detected ones go" {
  expect apply([merge(100, 400)], [100, 250, 400]).sorted() == [100, 400]
  expect apply([merge(100, 400)], [95, 120, 380, 450]).sorted() == [100, 400, 450]
  expect apply([merge(100, 400)], []).sorted() == [100, 400]
}

test "a moved boundary doesn't come back near where it was" {
  expect apply([:move(500, 560)], [300, 496]).sorted() == [300, 560]
}

test "a later correction overrules an earlier one" {
  expect apply([:split(200), merge(100, 400)], []).sorted() == [100, 400]
  expect apply([merge(100, 400), :split(200)], [300]).sorted() == [100, 200, 400]
}
