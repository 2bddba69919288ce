import ../made_up/forest
import ../made_up/laser
import ./find_ground
import ./strip { Point }

// A row of trees from `start` to `end`, with everything in meters.
fn row(start: Int, end: Int, spacing: Int, height: Int) -> List<Peak> {
  List.filled_by((end - start) / spacing, i => Peak {
    point: Point { distance: (start + i * spacing) * 100, offset: 0, elevation: 0 },
    height: height * 100,
    room: 500,
  })
}

test "an even forest is one stand, and so is an empty strip" {
  expect find_boundaries(row(0, 2400, 2, 15), 10, 20).is_empty()
  expect find_boundaries([], 10, 20).is_empty()
}

test "a change of height alone is a boundary" {
  expect find_boundaries(row(0, 700, 2, 15) + row(700, 2400, 2, 20), 5, 20) == [700]
}

test "a change of density alone is a boundary" {
  expect find_boundaries(row(0, 900, 1, 15) + row(900, 2400, 4, 15), 5, 20) == [900]
}

test "a slight change takes a higher sensitivity" {
  tops = row(0, 700, 2, 15) + row(700, 2400, 2, 16)
  expect find_boundaries(tops, 1, 20).is_empty()
  expect find_boundaries(tops, 7, 20) == [700]
}

test "no stand is shorter than was asked" {
  tops = row(0, 500, 1, 8) + row(500, 530, 1, 25) + row(530, 2400, 1, 8)
  expect find_boundaries(tops, 5, 30) == [500, 530]
  found = find_boundaries(tops, 5, 55)
  expect found.size == 2 and found[1] - found[0] == 56
}

test "most of the planted boundaries are found, to within ten meters" {
  var planted = 0, matched = 0, found = 0
  for parcel in 1..=6 {
    woods = forest.grow(parcel)
    cloud = laser.fly_over(woods, parcel)
    peaks = treetops.find_peaks(cloud, find_ground.find_surface(cloud))
    boundaries = find_boundaries(treetops.pick_tops(peaks, 2, 100), 5, 40)
    planted += woods.plots.size - 1
    found += boundaries.size
    matched += woods.plots[1..].count(
      plot => boundaries.any(at => (F64(at) - plot.start).abs() <= 10.0)
    )
  }

  expect matched >= planted * 80 / 100 and matched >= found * 80 / 100
}

// The same search, but it tries every start for every end.
fn by_trying_all(tops: [Peak], sensitivity: Int, shortest_stand: Int) -> List<Meter> {
  totals = running_totals(tops)
  price = 500.0 * F64(0.55).powi(sensitivity - 1)
  logs = List.filled_by(tops.size + 1201, n => F64(max(n, 1)).ln())
  var costs = List.filled(1201, F64.infinity()), cuts = List.filled(1201, 0)
  costs[0] = 0.0
  for end in 1..=1200 {
    for start in 0..end {
      if 2 * (end - start) < shortest_stand { break }
      cost = costs[start] + price + unevenness(totals[start], totals[end], end - start, logs)
      if cost < costs[end] { (costs[end], cuts[end]) = (cost, start) }
    }
  }

  trace_back(cuts)
}

test "skipping the starts that have fallen behind changes no boundary" {
  set_time_limit(120s)
  parcel = each(1, 64)
  cloud = laser.fly_over(forest.grow(parcel), parcel)
  peaks = treetops.find_peaks(cloud, find_ground.find_surface(cloud))
  for (lowest, width, shortest) in [(2, 100, 40), (2, 60, 20), (15, 200, 20), (9, 150, 300)] {
    tops = treetops.pick_tops(peaks, lowest, width)
    for sensitivity in 1..=10 {
      expect find_boundaries(tops, sensitivity, shortest)
        == by_trying_all(tops, sensitivity, shortest)
    }
  }
}

test "nor does it where two ways to cut are equally good" {
  tops = row(0, 600, 2, 15) + row(900, 1500, 2, 15) + row(1800, 2400, 2, 15)
  (sensitivity, shortest) = (each(1, 10), each(20, 299, 302))
  expect find_boundaries(tops, sensitivity, shortest) == by_trying_all(tops, sensitivity, shortest)
}
