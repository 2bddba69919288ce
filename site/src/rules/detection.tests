import ../made_up/forest { Forest }
import ../made_up/laser
import ./stands
import ./stops { Hints }
import ./survey { Corrections }
import ./trees

// Boundaries that were planted, that were detected, and that were planted and then detected.
data Tally { planted: Int = 0, found: Int = 0, matched: Int = 0 }

// A boundary is missed, or made up, if it has no match within 10 m. It's caught by a stop that
// near.
data Mistakes {
  missed: Int = 0,
  missed_and_caught: Int = 0,
  made_up: Int = 0,
  made_up_and_caught: Int = 0,
  stops: Int = 0,
  needless_stops: Int = 0,
}

// Scanning is the slow part, so one pass over the parcels checks all that README.md says of them.
test "every parcel keeps its peaks, and its ground, trees and boundaries are found" {
  set_time_limit(5m)
  var fingerprint = 0, boundaries = Tally {}, mistakes = Mistakes {}, when_whole = Mistakes {}
  for parcel in 1..=99 {
    woods = forest.grow(parcel)
    scan = Scan(laser.fly_over(woods, parcel))
    for peak in scan.peaks { fingerprint = mix_in(fingerprint, peak.point) }
    expect_true_ground(woods, scan)

    detected = detect(scan, Settings {})
    expect_most_trees(woods, scan, detected.tops)
    tally = tally_boundaries(woods, detected.boundaries)
    expect tally.matched * 100 >= tally.planted * if parcel == 64 { 50 } else { 75 }
    boundaries.planted += tally.planted
    boundaries.found += tally.found
    boundaries.matched += tally.matched
    count_mistakes(edit mistakes, woods, scan, Settings {})
    count_mistakes(edit when_whole, woods, scan, Settings { keeps_clearings_whole: true })
  }

  expect mistakes == Mistakes {
    missed: 110,
    missed_and_caught: 65,
    made_up: 44,
    made_up_and_caught: 31,
    stops: 415,
    needless_stops: 319,
  }

  expect when_whole == Mistakes {
    missed: 110,
    missed_and_caught: 65,
    made_up: 23,
    made_up_and_caught: 10,
    stops: 230,
    needless_stops: 155,
  }

  expect boundaries.matched * 100 > 90 * max(boundaries.planted, boundaries.found)

  // A saved merge holds the peaks that there were when she made it. So a change that finds a new
  // one could bring a second tree into her merged crowns.
  expect fingerprint == 947_771_605
}

fn mix_in(fingerprint: Int, point: Point) -> Int {
  (fingerprint * 31 + point.distance * 7 + point.offset * 3 + point.elevation) % 1_000_000_007
}

// Under some settings or after a split, any peak is a tree, and one ground point makes it certain.
fn expect_true_ground(woods: Forest, scan: Scan) {
  for peak in scan.peaks {
    tree = trees.measure(peak.point, scan.ground, 1)
    truth = woods.terrain.elevation(F64(tree.top.distance) / 100.0, F64(tree.top.offset) / 100.0)
    expect tree.is_uncertain or (F64(tree.top.elevation - tree.height) / 100.0 - truth).abs() < 0.5
  }
}

fn expect_most_trees(woods: Forest, scan: Scan, tops: [Point]) {
  planted = woods.crowns.filter(crown => not crown.is_fork and crown.species != :boulder)
  matches = tops.filter_map(top => {
    (along, across) = (F64(top.distance) / 100.0, F64(top.offset) / 100.0)
    height = F64(scan.ground.surface.height_of(top)) / 100.0
    first = planted.partition_point(crown => crown.distance <= along - 0.8)
    past = planted.partition_point(crown => crown.distance < along + 0.8)
    first + try planted[first..past].find_where(
      crown => (across - crown.offset).abs() < 0.8 and (height - crown.height).abs() < 1.5
    )
  })

  // Two tops on one planted tree count as one that's found and one that's made up.
  matched = Set.of(matches).size
  expect matched * 100 > planted.size * 78 and matched * 100 > tops.size * 90
}

fn tally_boundaries(woods: Forest, found: [Meter]) -> Tally {
  planted = woods.plots[1..]
  Tally {
    planted: planted.size,
    found: found.size,
    matched: planted.count(plot => found.any(at => (F64(at) - plot.start).abs() <= 10.0)),
  }
}

fn count_mistakes(edit mistakes: Mistakes, woods: Forest, scan: Scan, settings: Settings) {
  found = detect(scan, settings).boundaries
  planted = woods.plots[1..].map(plot => plot.start)
  shown = found.map(at => F64(at))
  listed = stops.list(Corrections {}, stands.divide(found, []), Hints(scan, settings))
  places = listed.map(stop => F64(stop.at))
  missed = planted.filter(at => not has_near(shown, at))
  made_up = shown.filter(at => not has_near(planted, at))
  mistakes.missed += missed.size
  mistakes.missed_and_caught += missed.count(at => has_near(places, at))
  mistakes.made_up += made_up.size
  mistakes.made_up_and_caught += made_up.count(at => has_near(places, at))
  mistakes.stops += places.size
  mistakes.needless_stops += places.count(at => not has_near(missed + made_up, at))
}

fn has_near(places: [F64], at: F64) -> Bool { places.any(place => (place - at).abs() <= 10.0) }
