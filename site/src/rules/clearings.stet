// Joins the Open stands that a few seed trees have cut a clearing into. This is part of the
// detection, so it never sees a correction of hers, and can't undo one.
import ./stands
import ./strip { Meter, Point, Span }

// Leaves out each boundary that has an Open stand on both sides.
pub fn keep_whole(boundaries: [Meter], tops: [Point]) -> List<Meter> {
  claim every at: Meter {
    result.has(at) == (boundaries.has(at) and not is_in_clearing(at, boundaries, tops))
  }

  boundaries.filter(at => not is_in_clearing(at, boundaries, tops))
}

pub fn is_in_clearing(at: Meter, boundaries: [Meter], tops: [Point]) -> Bool {
  start = boundaries.filter(other => other < at).max() else 0
  end = boundaries.filter(other => other > at).min() else strip.length_in_meters
  stands.is_open(Span { start, end: at }, tops) and stands.is_open(Span { start: at, end }, tops)
}
