import ../made_up/forest
import ../made_up/laser
import ./ground { Ground }

// The ground climbs 1 in 20 along the strip, and 1 in 10 toward its left edge.
fn on_slope(distance: Int, offset: Int, height: Int = 0) -> Point {
  Point { distance, offset, elevation: 10_000 + distance / 20 + offset / 10 + height }
}

// A point every meter over the first 100 m, which stops in a crown wherever `is_covered` says so.
fn scan_of_slope(is_covered: fn(Int) -> Bool) -> Cloud {
  var points = List<Point>()
  for distance in 0..10_000 by 100 {
    for offset in -450..500 by 100 {
      points.push(on_slope(distance, offset, height: if is_covered(distance) { 900 } else { 0 }))
    }
  }

  Cloud(points)
}

test "the ground is followed up a slope, and across it" {
  surface = find_surface(scan_of_slope(_ => false))
  for (distance, offset) in [(0, 0), (4321, -500), (4321, 500), (9900, 130)] {
    expect (surface.height_of(on_slope(distance, offset, height: 1500)) - 1500).abs() <= 2
  }
}

test "the ground is bridged under a crown that stops every pulse" {
  cloud = scan_of_slope(distance => 4000 <= distance < 4500)
  found = Ground(find_surface(cloud), cloud)
  expect found.surface.height_of(on_slope(4200, 0)).abs() <= 2
  expect found.hits.points.size == 950
}

test "any points at all give a ground" (points: List<Point>) {
  expect find_surface(Cloud(points)).posts.size == 1201
}

test "the ground that's found is close to the true one" {
  parcel = each(1, 2, 3)
  woods = forest.grow(parcel)
  surface = find_surface(laser.fly_over(woods, parcel))
  var misses = List<F64>()
  for distance in 0..strip.length by 70 {
    for offset in [-480, 0, 480] {
      truth = woods.terrain.elevation(F64(distance) / 100.0, F64(offset) / 100.0)
      found = surface.beneath(Point { distance, offset, elevation: 0 })
      misses.push((F64(found) / 100.0 - truth).abs())
    }
  }

  expect misses.all(miss => miss < 0.6)
  expect misses.count(miss => miss > 0.15) < misses.size / 50
}

// Few pulses get through these old spruces, and the ground was once 1.7 m out under one of them.
test "the ground is found at the very start of the strip, where it can only look one way" {
  woods = forest.grow(39)
  surface = find_surface(laser.fly_over(woods, 39))
  for distance in 0..600 by 33 {
    for offset in [-480, 0, 480] {
      truth = woods.terrain.elevation(F64(distance) / 100.0, F64(offset) / 100.0)
      found = surface.beneath(Point { distance, offset, elevation: 0 })
      expect (F64(found) / 100.0 - truth).abs() < 0.25
    }
  }
}
