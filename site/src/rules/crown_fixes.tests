fn at(distance: Int, offset: Int = 0) -> Point { Point { distance, offset, elevation: 1000 } }

test "a split crown is two trees, whether neither, one or both are detected" {
  detected: List<Point> = each([], [at(100)], [at(100), at(250)])
  expect apply([:split(at(100), at(250))], detected) == [at(100), at(250)]
}

test "merged crowns are one tree, even if a third top is then detected between them" {
  beside = at(200, offset: 101)
  detected = [at(100), at(200, offset: 99), beside, at(300), at(301)]
  fix = CrownFix.merge(Crown(at(100)), Crown(at(300)))
  expect apply([fix], detected) == [beside, at(301), at(100)]
  expect apply([fix], []) == [at(100)]
}

test "a merged crown's lesser peak is no tree until she splits it off" {
  detected = [at(10), at(100), at(300), at(400), at(500)]
  fix = CrownFix.merge(Crown(at(100), peaks: [at(10)]), Crown(at(300), peaks: [at(400)]))
  expect apply([fix], detected) == [at(500), at(100)]
  expect apply([fix, :split(at(100), at(10))], detected) == [at(500), at(100), at(10)]
}

test "a removed top stays away until she brings it back" {
  expect apply([:remove(at(100))], [at(100), at(200)]) == [at(200)]
  expect apply([:remove(at(100)), :split(at(200), at(100))], [at(100)]) == [at(200), at(100)]
}

test "a split that names one top twice makes one tree of it" {
  expect apply([:split(at(100), at(100))], [at(100)]) == [at(100)]
}
