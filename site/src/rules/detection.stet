// What the page works out for itself, before the surveyor corrects it.
import json { Json }
import ./clearings
import ./find_boundaries
import ./find_ground
import ./ground { Ground }
import ./strip { Cloud, Meter, Point }
import ./treetops { Peak }

// The part that's slow, and that no setting changes.
pub type Scan {
  pub readonly cloud: Cloud,
  pub readonly ground: Ground,
  pub readonly peaks: List<Peak>,
}
  claim @peaks.all_distinct(peak => peak.point)

pub fn Scan.new(take cloud: Cloud) -> Scan {
  // The points that vouch for the ground are this scan's, and lie on the ground that was found.
  claim identical(result.cloud, cloud)
  claim is_permutation(
    result.ground.hits.points,
    cloud.points.filter(point => point.elevation <= result.ground.surface.beneath(point) + 15),
  )

  surface = find_ground.find_surface(cloud)
  peaks = treetops.find_peaks(cloud, surface)
  Scan { ground: Ground(surface, cloud), peaks, cloud }
}

pub data Settings {
  lowest_tree: Int = 2,
  crown_width: Int = 100,
  sensitivity: Int = 5,
  shortest_stand: Int = 40,
  hits_needed: Int = 10,
  keeps_clearings_whole: Bool = false,
}
  where 2 <= lowest_tree <= 15
    and 60 <= crown_width <= 200
    and 1 <= sensitivity <= 10
    and 20 <= shortest_stand <= 300
    and 1 <= hits_needed <= 50

pub Settings is Json

pub data Detection { tops: List<Point>, boundaries: List<Meter> }

// Boundaries are found from the tops as detected, so correcting a crown never moves one.
pub fn detect(scan: Scan, settings: Settings) -> Detection {
  // The settings only choose among the scan's peaks, and choose none twice.
  claim every top in result.tops { scan.peaks.any(peak => peak.point == top) }
  claim result.tops.all_distinct(top => top)

  claim strip.are_spaced(result.boundaries, settings.shortest_stand)

  picked = treetops.pick_tops(scan.peaks, settings.lowest_tree, settings.crown_width)
  tops = picked.map(peak => peak.point)
  found = find_boundaries.find_boundaries(picked, settings.sensitivity, settings.shortest_stand)
  boundaries = if settings.keeps_clearings_whole {
    clearings.keep_whole(found, tops)
  } else {
    found
  }

  Detection { tops, boundaries }
}
