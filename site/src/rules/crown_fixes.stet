// The surveyor's corrections to single trees. Each names laser points, which no setting changes.
import format { Flat }
import json { Json }
import ./strip { Point }

// A tree's top and its lesser peaks, as they were when she merged it. `former_tops` are those of
// the peaks that it had absorbed as trees. A bare point reads as a crown with no peaks, which is
// how merges were first saved.
pub data Crown { point: Flat<Point>, peaks: List<Point> = [], former_tops: List<Point> = [] }
pub Crown is Json

pub fn Crown.new(
  top: Point,
  take peaks: List<Point> = [],
  take former_tops: List<Point> = [],
) -> Crown {
  Crown { point: Flat(top), peaks, former_tops }
}

pub fn Crown.top(self) -> Point { @point.value }

pub type CrownFix =
  | split(top: Point, added: Point)
  | merge(kept: Crown, absorbed: Crown)
  | remove(top: Point)

pub CrownFix is Json

// Whether the correction has a say about this point. It clears all but its own tops there.
pub fn CrownFix.covers(self, point: Point) -> Bool {
  claim result == match self {
    :split(top, added) => [top, added].has(point)
    :merge(kept, absorbed) => (kept.peaks + absorbed.peaks).has(point)
      or is_between(point, kept.point.value, absorbed.point.value)
    :remove(top) => point == top
  }

  match self {
    :split(top, added) => point == top or point == added
    :merge(kept, absorbed) => is_between(point, kept.top(), absorbed.top())
      or kept.peaks.has(point)
      or absorbed.peaks.has(point)
    :remove(top) => point == top
  }
}

// Whether a point is in the circle that reaches from `a` across to `b`, as seen from above.
pub fn is_between(point: Point, a: Point, b: Point) -> Bool {
  claim if point == a or point == b { result }
  claim result
    == (strip.squared_gap(point, a) + strip.squared_gap(point, b) <= strip.squared_gap(a, b))

  (point.distance - a.distance) * (point.distance - b.distance)
      + (point.offset - a.offset) * (point.offset - b.offset)
    <= 0
}

pub fn CrownFix.tops(self) -> List<Point> {
  claim every point: Point {
    result.has(point) == match self {
      :split(top, added) => point == top or point == added
      :merge(kept, _) => point == kept.point.value
      :remove(_) => false
    }
  }

  match self {
    :split(top, added) if top == added => [top]  // Only a save that was edited could say this.
    :split(top, added) => [top, added]
    :merge(kept, _) => [kept.top()]
    :remove(_) => []
  }
}

// Whether none of her later corrections says the opposite of this one about this point.
pub spec fn is_unopposed(fixes: [CrownFix], index: Int, point: Point) -> Bool {
  every later in index + 1..fixes.size {
    not fixes[later].covers(point)
      or fixes[later].tops().has(point) == fixes[index].tops().has(point)
  }
}

pub fn apply(fixes: [CrownFix], detected: [Point]) -> List<Point> {
  // README.md's rule 3: where she has had her say, only she can change it.
  claim every i, fix in fixes {
    every point: Point {
      if fix.covers(point) and is_unopposed(fixes, i, point) {
        result.has(point) == fix.tops().has(point)
      }
    }
  }

  // Everywhere else, what was detected stands.
  claim every point: Point {
    if fixes.all(fix => not fix.covers(point)) { result.has(point) == detected.has(point) }
  }

  claim if fixes.is_empty() { result == detected }

  // No correction has a tree counted twice.
  claim if detected.all_distinct(top => top) { result.all_distinct(top => top) }

  var tops = detected.list()
  for fix in fixes {
    tops.retain(top => not fix.covers(top))
    tops.extend(fix.tops())
  }

  tops
}
