import ../made_up/forest
import ../made_up/laser
import ./crown_fixes { Crown }
import ./strip { Span }

const extremes = [
  Settings {},
  Settings {
    lowest_tree: 15,
    crown_width: 200,
    sensitivity: 1,
    shortest_stand: 300,
    hits_needed: 50,
  },
  Settings { lowest_tree: 2, crown_width: 60, sensitivity: 10, shortest_stand: 20, hits_needed: 1 },
]

test "on a real scan, corrections outlast the most extreme settings" {
  scan = Scan(laser.fly_over(forest.grow(1), 1))
  tops = detection.detect(scan, Settings {}).tops
  hidden = scan.peaks.first_where(peak => not tops.has(peak.point))?.point else panic("there's one")
  fixes = Corrections {
    stands: [:split(1250), :merge(Span { start: 408, end: 784 }), :move(116, 140)],
    crowns: [
      :split(tops[0], hidden),
      :merge(Crown(tops[500]), Crown(tops[501])),
      :remove(tops[900]),
    ],
  }

  for settings in extremes {
    survey = surveyed(scan, settings, fixes)
    starts = survey.stands.map(stand => stand.span.start)
    expect starts.has(1250) and starts.has(140) and not starts.has(116)
    expect starts.filter(start => 400 < start < 790) == [408, 784]

    shown = survey.trees.map(tree => tree.top)
    expect [tops[0], hidden, tops[500], tops[501], tops[900]].map(top => shown.has(top))
      == [true, true, true, false, false]
    expect Set.of(shown).size == shown.size
    expect survey.stands.flat_map(stand => stand.trees) == survey.trees
  }
}

test "a later split takes back only its own part of a merge" {
  scan = Scan(laser.fly_over(forest.grow(1), 1))
  (kept, absorbed) = (peak_at(scan, 139_372), peak_at(scan, 139_125))
  held = scan.peaks.map(peak => peak.point).filter(point => 138_900 < point.distance < 139_500)
  fixes = Corrections {
    stands: [:merge(Span { start: 1110, end: 1614 }), :split(1250)],
    crowns: [:merge(Crown(kept), Crown(absorbed, peaks: held)), :split(kept, absorbed)],
  }

  expect held.size > 2
  for settings in extremes {
    survey = surveyed(scan, settings, fixes)
    starts = survey.stands.map(stand => stand.span.start)
    expect starts.filter(start => 1100 < start < 1624) == [1110, 1250, 1614]
    expect survey.trees.map(tree => tree.top).filter(top => held.has(top)) == [absorbed, kept]
  }
}

test "taking back a correction that has moved takes no other" {
  var fixes: List<StandFix> = [:split(100), :split(200), :split(100)]
  for index in [-1, 0, 2, 3] { take_back(edit fixes, index, :split(200)) }
  take_back(edit fixes, 2, :split(100))
  expect fixes == [:split(100), :split(200)]
}

fn peak_at(scan: Scan, distance: Int) -> Point {
  scan.peaks.first_where(peak => peak.point.distance == distance)?.point else panic("it's there")
}

test "a merge no longer shows once a lesser peak of its crowns is a tree" {
  top = Point { distance: 100, offset: 0, elevation: 900 }
  (other, peak) = (Point { ..top, distance: 300 }, Point { ..top, distance: 10 })
  fix = CrownFix.merge(Crown(top, peaks: [peak]), Crown(other))
  tops: List<Point> = each([], [top], [top, other], [peak, top])
  all = tops.map(it => Tree { top: it, height: 900, ground_hits: 0, is_uncertain: true })
  expect Survey { trees: all, stands: [] }.shows_crown_fix(fix) == (tops == [top])
}

// Where undergrowth stops nearly every pulse, its lowest twigs, 30 cm up, can pass for the ground.
// So a certain height may be a little out, though seldom.
test "the ground under a certain tree is within half a meter, and nearly always a quarter" {
  parcel = each(1, 2, 3, 4)
  woods = forest.grow(parcel)
  scan = Scan(laser.fly_over(woods, parcel))
  survey = surveyed(scan, Settings {}, Corrections {})
  errors = survey.trees.filter(tree => not tree.is_uncertain).map(tree => ground_error(tree, woods))
  expect survey.trees.size / 2 < errors.size < survey.trees.size
  expect errors.all(error => error < 0.5)
  expect errors.count(error => error > 0.25) < errors.size / 300
}

fn ground_error(tree: Tree, woods: forest.Forest) -> F64 {
  truth = woods.terrain.elevation(F64(tree.top.distance) / 100.0, F64(tree.top.offset) / 100.0)
  (F64(tree.top.elevation - tree.height) / 100.0 - truth).abs()
}
