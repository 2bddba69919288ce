import ./holds { Holds }
import ./strip { Point }
import ./trees { Tree }
import ./treetops { Peak }

pub const no_holds = Holds([])

pub fn at(distance: Int, offset: Int = 0, elevation: Int = 1000) -> Point {
  Point { distance, offset, elevation }
}

pub fn trees_at(tops: [Point]) -> List<Tree> {
  tops.map(top => Tree { top, height: 1000, ground_hits: 0, is_uncertain: false })
}

// A peak with more room is more distinct.
pub fn peak_with(point: Point, room: Int) -> Peak { Peak { point, height: 1000, room } }

// Peaks that are all equally distinct.
pub fn peaks_at(points: [Point]) -> List<Peak> { points.map(point => peak_with(point, 90)) }
