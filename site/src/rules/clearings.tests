import ../made_up/forest
import ../made_up/laser
import ./detection { Scan, Settings }
import ./survey { Corrections, Survey, surveyed }
import ./trees

// Cuts the strip at these places, and gives each stand that many trees, right at its start.
fn kept(boundaries: [Meter], counts: [Int]) -> List<Meter> {
  var tops = List<Point>()
  for i, start in [0] + boundaries {
    tops.grow_by(counts[i], Point { distance: start * 100, offset: 0, elevation: 0 })
  }

  keep_whole(boundaries, tops)
}

test "a run of Open stands is joined, at the strip's ends too, and no other neighbors are" {
  cuts: List<Meter> = [100, 200, 300, 400, 500, 600]
  expect kept(cuts, [0, 14, 3, 90, 90, 5, 0]) == [300, 400, 500]
  expect kept(cuts, [90, 0, 90, 0, 0, 0, 900]) == [100, 200, 300, 600]
  expect kept(cuts, [0; 7]).is_empty() and kept([], [0]).is_empty()
}

test "a stand that the table shows with 150 trees a hectare isn't Open" {
  expect kept([40], [5, 0]).is_empty() and kept([40], [6, 0]) == [40]

  // These are 149.4 and 149.5 to the hectare.
  expect kept([1600], [239, 0]).is_empty() and kept([2000], [299, 0]) == [2000]
}

test "a dense stand stays apart, though it would be Open together with its neighbor" {
  expect kept([1000, 1020, 2000], [0, 3, 0, 0]) == [1000, 1020]
}

// The slow way: join two Open neighbors, measure them again, and go on until none are left.
fn joined_in_pairs(before: Survey) -> Survey {
  var all = copy before.stands, i = 1
  while i < all.size {
    if stands.stage_of(all[i - 1]) == :open and stands.stage_of(all[i]) == :open {
      span = Span { start: all[i - 1].span.start, end: all[i].span.end }
      all[i - 1] = trees.Group(span, before.trees)
      all.remove(i)
    } else {
      i += 1
    }
  }

  Survey { trees: before.trees, stands: all }
}

test "under any settings, the switch does what joining Open neighbors in pairs would" {
  set_time_limit(120s)
  parcel = each(1, 28, 53)
  scan = Scan(laser.fly_over(forest.grow(parcel), parcel))
  var joins = 0
  for (lowest_tree, crown_width, shortest_stand) in [(2, 100, 40), (2, 60, 20), (15, 200, 20)] {
    for sensitivity in [1, 5, 8, 10] {
      off = Settings { lowest_tree, crown_width, sensitivity, shortest_stand }
      before = surveyed(scan, off, Corrections {})
      after = surveyed(scan, Settings { ..off, keeps_clearings_whole: true }, Corrections {})
      expect after == joined_in_pairs(before)
      joins += before.stands.size - after.stands.size
    }
  }

  expect joins > 0
}

// With the switch off, this parcel's first stands start at 0, 116, 186 and 234 m.
test "her corrections go on top of the joined stands, and have no say in which are joined" {
  scan = Scan(laser.fly_over(forest.grow(53), 53))
  on = Settings { keeps_clearings_whole: true }
  usual = surveyed(scan, on, Corrections {})
  (next, cleared) = (usual.stands[1].span.end, usual.stands[1].trees)
  cases: List<(Corrections, List<Int>)> = [
    (Corrections {}, [0, 234]),
    (Corrections { stands: [:split(60)] }, [0, 60, 234]),
    (Corrections { stands: [:move(116, 130)] }, [0, 130, 234]),
    (Corrections { stands: [:merge(Span { start: 0, end: 186 })] }, [0, 186, 234]),
    (Corrections { stands: [:answer(116, :boundary)] }, [0, 116, 234]),
    (Corrections { stands: [:answer(234, :no_boundary)] }, [0]),
    (Corrections { crowns: cleared.map(tree => :remove(tree.top)) }, [0, 234]),
  ]
  for (fixes, expected) in cases {
    starts = surveyed(scan, on, fixes).stands.map(stand => stand.span.start)
    expect starts.filter(start => start < next) == expected
  }
}
