// Picks out treetops. The slow part, finding every local peak, is done once for a scan. The
// settings then only choose among those peaks, so a top is the same laser point under any settings.
import ./ground { Surface }
import ./strip { Cloud, Point }

// Anything lower is undergrowth, and anything this close to a higher point is one of its branches.
const lowest_peak = 200
pub const least_room = 80
const most_room = 500

// `room` is how far it is to the nearest higher point, as seen from above.
pub data Peak { point: Point, height: Int, room: Int }

pub fn find_peaks(cloud: Cloud, surface: Surface) -> List<Peak> {
  // Each peak is a laser point, and none is listed twice.
  claim every peak in result { cloud.points.has(peak.point) }
  claim result.all_distinct(peak => peak.point)

  var peaks = List<Peak>()
  for i, point in cloud.points {
    invariant every peak in peaks { cloud.points[..i].has(peak.point) }

    height = surface.height_of(point)
    if height < lowest_peak { continue }
    if room_around(cloud, i) is some(room) { peaks.push(Peak { point, height, room }) }
  }

  peaks
}

// Searches outward in both directions, and gives up as soon as the point is known to be no peak.
// Of two points that are equally high, the earlier counts as the higher.
fn room_around(cloud: Cloud, index: Size) -> Int? {
  claim if result is not none {
    every earlier in 0..index { cloud.points[earlier] != cloud.points[index] }
  }

  points = cloud.points
  point = points[index]
  var nearest = most_room * most_room
  for step in 1..points.size {
    invariant nearest >= least_room * least_room

    var is_in_reach = false
    for other_index in [index - step, index + step] {
      other = points.get(other_index) else continue
      along = other.distance - point.distance
      if along * along >= nearest { continue }
      is_in_reach = true
      if other.elevation + Int(other_index < index) > point.elevation {
        nearest = min(nearest, strip.squared_gap(point, other))
      }
    }

    if nearest < least_room * least_room { return none }
    if not is_in_reach { break }
  }

  F64(nearest).sqrt().to_int_clamped(0, most_room)
}

// A taller tree has a wider crown, so its top needs more room. `crown_width` is a percentage of the
// usual.
fn room_needed(height: Int, crown_width: Int) -> Int { (75 + height / 25) * crown_width / 100 }

pub fn pick_tops(peaks: [Peak], lowest_tree: Int, crown_width: Int) -> List<Peak> {
  peaks.filter(
    peak => peak.height >= lowest_tree * 100 and peak.room >= room_needed(peak.height, crown_width)
  )
}
