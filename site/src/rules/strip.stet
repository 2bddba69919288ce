// The strip, and the laser points on it. A point is kept in whole centimeters and a place that the
// surveyor picks in whole meters, so that no rule depends on rounding.
import json { Json }

pub const length_in_meters = 2400
pub const length = length_in_meters * 100
pub const half_width = 500

// How far along the strip, how far left of its center line, and how far above the sea.
pub type Distance = Int where 0 <= it < length
pub type Offset = Int where -half_width <= it <= half_width
pub type Elevation = Int where 0 <= it <= 50_000

pub data Point { distance: Distance, offset: Offset, elevation: Elevation }
pub Point is Json

// The square of how far apart two points are, as seen from above.
pub fn squared_gap(a: Point, b: Point) -> Int {
  claim result
    == (b.distance - a.distance) * (b.distance - a.distance)
      + (b.offset - a.offset) * (b.offset - a.offset)

  along = a.distance - b.distance
  across = a.offset - b.offset
  along * along + across * across
}

pub type Meter = Int where 0 <= it <= length_in_meters

// Whether cutting the strip at these places leaves no piece shorter than `least`.
pub spec fn are_spaced(cuts: [Meter], least: Int) -> Bool {
  every at in cuts {
    (at == 0 or at == length_in_meters or least <= at <= length_in_meters - least)
      and every other in cuts { other <= at or at + least <= other }
  }
}

// A stretch of the strip, which includes its start and leaves out its end.
pub data Span { start: Meter, end: Meter } where start <= end
pub Span is Json

pub const whole = Span { start: 0, end: length_in_meters }

pub fn Span.between(a: Meter, b: Meter) -> Span {
  claim (result.start, result.end) == if a <= b { (a, b) } else { (b, a) }

  Span { start: min(a, b), end: max(a, b) }
}

pub fn Span.meters(self) -> Int { @end - @start }

pub fn Span.holds(self, point: Point) -> Bool {
  claim result == (@start <= point.distance / 100 < @end)

  @start * 100 <= point.distance < @end * 100
}

// Points in order along the strip, so that those near a place can be found by bisection.
pub type Cloud { pub readonly points: List<Point> }
  claim every later in 0..@points.size {
    every earlier in 0..later { @points[earlier].distance <= @points[later].distance }
  }

pub fn Cloud.new(take points: List<Point>) -> Cloud {
  points.sort_by(point => point.distance)
  Cloud { points }
}

// The position of the first point that is at least this far along.
pub fn Cloud.first_from(self, distance: Int) -> Size {
  claim result <= @points.size
  claim every i, point in @points { (i < result) == (point.distance < distance) }

  @points.partition_point(point => point.distance < distance)
}

// How many points are within `reach` of `center`, as seen from above.
pub fn Cloud.count_around(self, center: Point, reach: Distance) -> Int {
  claim result == @points.count(point => squared_gap(point, center) <= reach * reach)

  first = @first_from(center.distance - reach)
  past = @first_from(center.distance + reach + 1)
  @points[first..past].count(point => squared_gap(point, center) <= reach * reach)
}
