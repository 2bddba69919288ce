test "a parcel's plots cover the strip, and neighbors differ" (parcel: u8) {
  plots = forest.grow(parcel).plots
  expect plots[0].start == 0.0 and plots[plots.size - 1].end == 2400.0
  for i in 1..plots.size {
    expect plots[i].start == plots[i - 1].end and plots[i].growth != plots[i - 1].growth
  }
}

test "every point lies between the ground and the tallest crown" {
  woods = forest.grow(1)
  points = fly_over(woods, 1).points
  expect points.size == 288_000
  for point in points {
    ground = woods.terrain.elevation(F64(point.distance) / 100.0, F64(point.offset) / 100.0)
    expect -0.1 < F64(point.elevation) / 100.0 - ground < 34.0
  }
}

// Saved corrections name places and points in a parcel, so a change here would strand them.
test "a parcel's number always gives the same points" {
  points = fly_over(forest.grow(1), 1).points
  expect points.sum(point => point.elevation + point.offset * (point.distance % 7)) == 3_604_500_686
}
