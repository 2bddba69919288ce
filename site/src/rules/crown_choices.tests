type Small = Int where 0 <= it <= 9

fn at(distance: Int, offset: Int = 0, elevation: Int = 1000) -> Point {
  Point { distance, offset, elevation }
}

fn trees_at(tops: [Point]) -> List<Tree> {
  tops.map(top => Tree { top, height: 1000, ground_hits: 0, is_uncertain: false })
}

test "a merge is offered with near neighbors only, and keeps the higher top" {
  (top, taller, shorter) = (at(1000), at(1200, elevation: 1100), at(850, elevation: 900))
  all = trees_at([shorter, top, taller, at(1400), at(1000, offset: 500), at(1001, offset: -500)])
  expect merges(top, all).map(choice => choice.fix)
    == [:merge(top, shorter), :merge(taller, top), :merge(top, at(1000, offset: 500))]
}

test "a split is offered at the peaks of this crown, and not its neighbor's" {
  all = trees_at([at(1000), at(1400)])
  peaks = [(640, 300), (900, 90), (1000, 500), (1150, 120), (1250, 140), (1400, 400)].map(
    ((distance, room)) => { Peak { point: at(distance), height: 1000, room } }
  )
  expect splits(at(1000), all, peaks).map(choice => choice.other.distance) == [1150, 900]
}

test "each choice changes the count by one" (spots: Map<(Small, Small), Bool>) {
  peaks = spots.map((spot, _) => Peak {
    point: at(spot.0 * 90, offset: spot.1 * 50),
    height: 1000,
    room: 90,
  })

  tops = spots.filter((_, is_top) => is_top).map((spot, _) => at(spot.0 * 90, offset: spot.1 * 50))
  for top in tops {
    for choice in merges(top, trees_at(tops)) {
      expect crown_fixes.apply([choice.fix], tops).size == tops.size - 1
    }

    for choice in splits(top, trees_at(tops), peaks) {
      expect crown_fixes.apply([choice.fix], tops).size == tops.size + 1
    }
  }
}
