// The corrections that are offered for one tree. Each changes the count of trees by exactly one.
import ./crown_fixes { Crown, CrownFix }
import ./strip { Point }
import ./trees { Tree }
import ./treetops { Peak }

part absorbed_tops
part merged_crowns

const most_offered = 3
const merge_reach = 500
const crown_reach = 350

// `other` is the second top that the correction is about.
pub data Choice { fix: CrownFix, other: Point }

// The nearest neighbors that have no third tree in between. The higher top is the one that's kept.
pub fn merges(top: Point, all: [Tree], peaks: [Peak], fixes: [CrownFix]) -> List<Choice> {
  // She's offered the three nearest of the trees that can be merged with, or all if they're fewer.
  claim result.size == min(3, all.count(tree => can_merge(top, tree.top, all)))
  claim every choice in result { can_merge(top, choice.other, all) }
  claim if all.all_distinct(tree => tree.top) { result.all_distinct(choice => choice.other) }
  claim every tree in all {
    if can_merge(top, tree.top, all) and not result.any(choice => choice.other == tree.top) {
      every choice in result {
        strip.squared_gap(top, choice.other) <= strip.squared_gap(top, tree.top)
      }
    }
  }

  // Two trees become one, and no third is lost.
  claim every choice in result {
    higher = if choice.other.elevation > top.elevation { choice.other } else { top }
    choice.other != top and is_a_top(choice.other, all) and choice.fix.tops() == [higher]
  }

  claim every choice in result {
    every tree in all {
      choice.fix.covers(tree.top) == (tree.top == top or tree.top == choice.other)
    }
  }

  // The settings only choose among `peaks`, so none can make a second tree in either crown.
  claim every choice in result {
    every peak in peaks {
      if is_in_crown(peak.point, top, all) or is_in_crown(peak.point, choice.other, all) {
        choice.fix.covers(peak.point)
      }
    }
  }

  claim every choice in result {
    every point: Point {
      if crown_fixes.is_between(point, top, choice.other) { choice.fix.covers(point) }
    }
  }

  // Each tree brings along what it has from her earlier merges.
  claim every choice in result {
    every point: Point {
      if still_has(top, point, fixes) or still_has(choice.other, point, fixes) {
        choice.fix.covers(point) or is_a_top(point, all)
      }
    }
  }

  // All else still follows the settings.
  claim every choice in result {
    every point: Point {
      if choice.fix.covers(point) {
        crown_fixes.is_between(point, top, choice.other)
          or is_in_crown(point, top, all)
          or is_in_crown(point, choice.other, all)
          or may_have(top, point, fixes)
          or may_have(choice.other, point, fixes)
      }
    }
  }

  own = crown_of(top, all, peaks, fixes)
  nearest_neighbors(top, all).map(other => {
    theirs = crown_of(other, all, peaks, fixes)
    Choice {
      fix: if other.elevation > top.elevation { :merge(theirs, own) } else { :merge(own, theirs) },
      other,
    }
  })
}

fn nearest_neighbors(top: Point, all: [Tree]) -> List<Point> {
  claim result.size == min(3, all.count(tree => can_merge(top, tree.top, all)))
  claim if all.all_distinct(tree => tree.top) { result.all_distinct(other => other) }
  claim every other in result { is_a_top(other, all) and can_merge(top, other, all) }
  claim every tree in all {
    if can_merge(top, tree.top, all) and not result.has(tree.top) {
      every other in result {
        strip.squared_gap(top, other) <= strip.squared_gap(top, tree.top)
      }
    }
  }

  neighbors = tops_near(top, all, merge_reach)
    .filter(other => other != top and not has_third_between(top, other, all))
    .sorted_by(other => strip.squared_gap(top, other))
  prove every tree in all {
    if can_merge(top, tree.top, all) { neighbors.has(tree.top) }
  }

  neighbors.first_items(most_offered).list()
}

// The lesser peaks of this crown, with the most distinct first.
pub fn splits(top: Point, all: [Tree], peaks: [Peak]) -> List<Choice> {
  // One tree becomes two, and the second is a peak of its own crown.
  claim every choice in result {
    choice.fix == :split(top, choice.other)
      and is_in_crown(choice.other, top, all)
      and not is_a_top(choice.other, all)
      and peaks.any(peak => peak.point == choice.other)
  }

  claim result.size == min(3, peaks.count(peak => is_in_crown(peak.point, top, all)))
  claim if peaks.all_distinct(peak => peak.point) { result.all_distinct(choice => choice.other) }

  best = lesser_peaks(top, all, peaks).sorted_by(peak => -peak.room)
  best.first_items(most_offered)
    .map(peak => Choice { fix: :split(top, peak.point), other: peak.point })
}

// A tree's whole crown: its own lesser peaks, and all that it has from earlier merges.
fn crown_of(top: Point, all: [Tree], peaks: [Peak], fixes: [CrownFix]) -> Crown {
  claim result.top() == top
  claim every peak in peaks {
    if is_in_crown(peak.point, top, all) { result.peaks.has(peak.point) }
  }

  claim every point: Point {
    if still_has(top, point, fixes) { result.peaks.has(point) or is_a_top(point, all) }
  }

  claim every point in result.peaks {
    not is_a_top(point, all) and (is_in_crown(point, top, all) or may_have(top, point, fixes))
  }

  nearby = lesser_peaks(top, all, peaks).map(peak => peak.point)
  merged =
    merged_into(top, fixes).filter(point => not nearby.has(point) and not is_a_top(point, all))
  Crown(top, peaks: nearby + merged)
}

// The peaks that are within reach of this top, and no nearer to any other.
fn lesser_peaks(top: Point, all: [Tree], peaks: [Peak]) -> List<Peak> {
  claim result.size == peaks.count(peak => is_in_crown(peak.point, top, all))
  claim every peak: Peak {
    result.has(peak) == (peaks.has(peak) and is_in_crown(peak.point, top, all))
  }

  // A top that's nearer to such a peak can't be more than twice the reach away.
  prove every peak in peaks {
    every tree in all {
      if strip.squared_gap(tree.top, peak.point) < strip.squared_gap(top, peak.point) <= 350 * 350 {
        strip.squared_gap(top, tree.top) <= 700 * 700
      }
    }
  } by {
    gap_by_way_of(top, peak.point, tree.top)
  }

  rivals = tops_near(top, all, 2 * crown_reach)
  peaks.filter(peak => {
    gap = strip.squared_gap(top, peak.point)
    0 < gap <= crown_reach * crown_reach
      and rivals.all(rival => strip.squared_gap(rival, peak.point) >= gap)
  })
}

proof fn gap_by_way_of(a: Point, via: Point, b: Point) {
  claim strip.squared_gap(a, b) <= 2 * (strip.squared_gap(a, via) + strip.squared_gap(b, via))

  along = a.distance + b.distance - 2 * via.distance
  across = a.offset + b.offset - 2 * via.offset
  prove along * along >= 0 and across * across >= 0
}

// What her earlier merges gave this tree, less what has gone with a top that she split off since.
fn merged_into(top: Point, fixes: [CrownFix]) -> List<Point> {
  claim every point: Point {
    if still_has(top, point, fixes) { result.has(point) }
  }

  claim every point in result { may_have(top, point, fixes) }

  var merged = List<Point>()
  for i, fix in fixes {
    invariant every point: Point {
      if still_has(top, point, fixes[..i]) { merged.has(point) }
    }

    invariant every point in merged { may_have(top, point, fixes[..i]) }

    match fix {
      :merge(kept, absorbed) if kept.top() == top => {
        points = kept.peaks + absorbed.points()
        merged.retain(point => not points.has(point))
        merged.extend(points)
      }
      :split(_, added) if merged.has(added) =>
        merged.retain(point => not goes_with(added, point, top))
      else => {}
    }
  }

  merged
}

// A top that's split off takes the points within its reach that are nearer to it.
fn goes_with(added: Point, point: Point, top: Point) -> Bool {
  claim result
    == (strip.squared_gap(added, point) < min(350 * 350 + 1, strip.squared_gap(top, point)))

  gap = strip.squared_gap(added, point)
  gap <= crown_reach * crown_reach and gap < strip.squared_gap(top, point)
}

fn has_third_between(a: Point, b: Point, all: [Tree]) -> Bool {
  all.any(tree => tree.top != a and tree.top != b and crown_fixes.is_between(tree.top, a, b))
}

fn is_a_top(point: Point, all: [Tree]) -> Bool { all.any(tree => tree.top == point) }

fn tops_near(top: Point, all: [Tree], reach: Int) -> List<Point> {
  all.map(tree => tree.top).filter(other => strip.squared_gap(top, other) <= reach * reach)
}

// A lesser peak is part of a crown if it's within 3.5 m of the top, and no other top is nearer.
spec fn is_in_crown(point: Point, top: Point, all: [Tree]) -> Bool {
  gap = strip.squared_gap(top, point)
  0 < gap <= 350 * 350 and every tree in all { strip.squared_gap(tree.top, point) >= gap }
}

// Two trees can be merged if their tops are within 5 m, and no third is between them.
spec fn can_merge(top: Point, other: Point, all: [Tree]) -> Bool {
  other != top and strip.squared_gap(top, other) <= 500 * 500 and every tree in all {
    tree.top == top or tree.top == other or not crown_fixes.is_between(tree.top, top, other)
  }
}

// Whether this correction is a merge that made the point part of the tree at `top`.
spec fn gave(fix: CrownFix, top: Point, point: Point) -> Bool {
  fix is :merge(kept, absorbed)
    and kept.top() == top
    and (kept.peaks.has(point) or absorbed.points().has(point))
}

// Whether a merge gave the point to this tree, and no split since could have taken it away.
spec fn still_has(top: Point, point: Point, fixes: [CrownFix]) -> Bool {
  any i in 0..fixes.size {
    gave(fixes[i], top, point) and every later in i + 1..fixes.size {
      not (fixes[later] is :split(_, added) and goes_with(added, point, top))
    }
  }
}

// Whether a merge gave the point to this tree, and no split since has certainly taken it away.
spec fn may_have(top: Point, point: Point, fixes: [CrownFix]) -> Bool {
  any i in 0..fixes.size {
    gave(fixes[i], top, point) and every later in i + 1..fixes.size {
      not (fixes[later] is :split(_, added)
        and goes_with(added, point, top)
        and still_has(top, added, fixes[..later]))
    }
  }
}
