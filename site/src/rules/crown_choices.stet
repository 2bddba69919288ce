// The corrections that are offered for one tree. Each changes the count of trees by exactly one.
// The claims here and in its two parts are for README.md's rule 4.
import ./crown_fixes { Crown, CrownFix }
import ./holds { Holds, absorbs, crown_reach, is_left_alone }
import ./strip { Point }
import ./trees { Tree }
import ./treetops { Peak }

part absorbed_top_claims
part merged_crown_claims

const most_offered = 3
const merge_reach = 500

// `other` is the second top that the correction is about.
pub data Choice { fix: CrownFix, other: Point }

// The nearest neighbors that have no third tree in between. The higher top is the one that's kept.
pub fn merges(top: Point, all: [Tree], peaks: [Peak], holds: Holds) -> List<Choice> {
  // She's offered the three nearest of the trees that can be merged with, or all if they're fewer.
  claim result.size == min(3, all.count(tree => can_merge(top, tree.top, all, holds)))
  claim every choice in result { can_merge(top, choice.other, all, holds) }
  claim if all.all_distinct(tree => tree.top) { result.all_distinct(choice => choice.other) }
  claim every tree in all {
    if can_merge(top, tree.top, all, holds) and not result.any(choice => choice.other == tree.top) {
      every choice in result {
        strip.squared_gap(top, choice.other) <= strip.squared_gap(top, tree.top)
      }
    }
  }

  // Two trees become one, and no third is lost.
  claim every choice in result {
    higher = if choice.other.elevation > top.elevation { choice.other } else { top }
    choice.other != top and is_a_top(choice.other, all) and choice.fix.tops() == [higher]
  }

  claim every choice in result {
    every tree in all {
      choice.fix.covers(tree.top) == (tree.top == top or tree.top == choice.other)
    }
  }

  // The settings only choose among `peaks`, so none can make a second tree in either crown. A crown
  // includes what its tree holds from her earlier merges.
  claim every choice in result {
    every peak in peaks {
      if is_in_crown(peak.point, top, all, holds)
          or is_in_crown(peak.point, choice.other, all, holds) {
        choice.fix.covers(peak.point)
      }
    }
  }

  claim every choice in result {
    every point: Point {
      if crown_fixes.is_between(point, top, choice.other) { choice.fix.covers(point) }
    }
  }

  // A top that either tree had absorbed is still an absorbed top, even without the earlier merge.
  claim every choice in result {
    every peak in peaks {
      if holds.is_absorbed(peak.point)
          and (is_in_crown(peak.point, top, all, holds)
            or is_in_crown(peak.point, choice.other, all, holds)) {
        absorbs(choice.fix, peak.point) or choice.fix.tops().has(peak.point)
      }
    }
  }

  // All else still follows the settings.
  claim every choice in result {
    every point: Point {
      if choice.fix.covers(point) {
        crown_fixes.is_between(point, top, choice.other)
          or is_in_crown(point, top, all, holds)
          or is_in_crown(point, choice.other, all, holds)
      }
    }
  }

  own = crown_of(top, all, peaks, holds)
  nearest_neighbors(top, all, holds).map(other => {
    theirs = crown_of(other, all, peaks, holds)
    Choice {
      fix: if other.elevation > top.elevation { :merge(theirs, own) } else { :merge(own, theirs) },
      other,
    }
  })
}

fn nearest_neighbors(top: Point, all: [Tree], holds: Holds) -> List<Point> {
  claim result.size == min(3, all.count(tree => can_merge(top, tree.top, all, holds)))
  claim if all.all_distinct(tree => tree.top) { result.all_distinct(other => other) }
  claim every other in result { is_a_top(other, all) and can_merge(top, other, all, holds) }
  claim every tree in all {
    if can_merge(top, tree.top, all, holds) and not result.has(tree.top) {
      every other in result {
        strip.squared_gap(top, other) <= strip.squared_gap(top, tree.top)
      }
    }
  }

  neighbors = tops_near(top, all, merge_reach)
    .filter(other => other != top and not has_third_between(top, other, all, holds))
    .sorted_by(other => strip.squared_gap(top, other))
  prove every tree in all {
    if can_merge(top, tree.top, all, holds) { neighbors.has(tree.top) }
  }

  neighbors.first_items(most_offered).list()
}

// The lesser peaks of this crown. The tops that it absorbed come first, and then the most distinct.
pub fn splits(top: Point, all: [Tree], peaks: [Peak], holds: Holds) -> List<Choice> {
  // One tree becomes two, and the second is a peak of its own crown.
  claim every choice in result {
    choice.fix == :split(top, choice.other)
      and is_in_crown(choice.other, top, all, holds)
      and not is_a_top(choice.other, all)
      and peaks.any(peak => peak.point == choice.other)
  }

  claim result.size == min(3, peaks.count(peak => is_in_crown(peak.point, top, all, holds)))
  claim if peaks.all_distinct(peak => peak.point) { result.all_distinct(choice => choice.other) }

  // Nothing else is offered ahead of a top that it absorbed, or in its place.
  claim every i, choice in result {
    every peak in peaks {
      if is_in_crown(peak.point, top, all, holds) and holds.is_absorbed(peak.point) {
        holds.is_absorbed(choice.other) or result[..i].any(ahead => ahead.other == peak.point)
      }
    }
  }

  best = lesser_peaks(top, all, peaks, holds)
    .sorted_by(peak => (not holds.is_absorbed(peak.point), -peak.room))
  best.first_items(most_offered)
    .map(peak => Choice { fix: :split(top, peak.point), other: peak.point })
}

fn crown_of(top: Point, all: [Tree], peaks: [Peak], holds: Holds) -> Crown {
  claim result.top() == top
  claim every peak in peaks {
    if is_in_crown(peak.point, top, all, holds) { result.peaks.has(peak.point) }
  }

  claim every point in result.peaks {
    not is_a_top(point, all) and is_in_crown(point, top, all, holds)
  }

  claim every point: Point {
    result.former_tops.has(point) == (result.peaks.has(point) and holds.is_absorbed(point))
  }

  points = lesser_peaks(top, all, peaks, holds).map(peak => peak.point)
  Crown(top, peaks: points, former_tops: points.filter(point => holds.is_absorbed(point)))
}

// The peaks that this tree holds, and the free ones within its reach that no other top is nearer
// to.
fn lesser_peaks(top: Point, all: [Tree], peaks: [Peak], holds: Holds) -> List<Peak> {
  claim result.size == peaks.count(peak => is_in_crown(peak.point, top, all, holds))
  claim every peak: Peak {
    result.has(peak) == (peaks.has(peak) and is_in_crown(peak.point, top, all, holds))
  }

  // A top that's nearer to such a peak can't be more than twice the reach away.
  prove every peak in peaks {
    every tree in all {
      if strip.squared_gap(tree.top, peak.point) < strip.squared_gap(top, peak.point) <= 350 * 350 {
        strip.squared_gap(top, tree.top) <= 700 * 700
      }
    }
  } by {
    gap_by_way_of(top, peak.point, tree.top)
  }

  rivals = tops_near(top, all, 2 * crown_reach)
  prove every peak in peaks {
    gap = strip.squared_gap(top, peak.point)
    if gap <= 350 * 350 {
      rivals.all(rival => strip.squared_gap(rival, peak.point) >= gap)
        == every tree in all { strip.squared_gap(tree.top, peak.point) >= gap }
    }
  }

  peaks.filter(peak => {
    gap = strip.squared_gap(top, peak.point)
    if holds.on.has(peak.point) {
      holds.tree_of(peak.point) == top and not is_a_top(peak.point, all)
    } else {
      0 < gap <= crown_reach * crown_reach
        and rivals.all(rival => strip.squared_gap(rival, peak.point) >= gap)
    }
  })
}

proof fn gap_by_way_of(a: Point, via: Point, b: Point) {
  claim strip.squared_gap(a, b) <= 2 * (strip.squared_gap(a, via) + strip.squared_gap(b, via))

  along = a.distance + b.distance - 2 * via.distance
  across = a.offset + b.offset - 2 * via.offset
  prove along * along >= 0 and across * across >= 0
}

// A top that a third tree absorbed is in the way, just as if it were still a tree.
fn has_third_between(a: Point, b: Point, all: [Tree], holds: Holds) -> Bool {
  claim result == not is_clear_between(a, b, all, holds)

  all.any(tree => tree.top != a and tree.top != b and crown_fixes.is_between(tree.top, a, b))
    or holds.on.any((point, hold) => {
      hold is :absorbed(tree) and tree != a and tree != b and crown_fixes.is_between(point, a, b)
    })
}

fn is_a_top(point: Point, all: [Tree]) -> Bool { all.any(tree => tree.top == point) }

fn tops_near(top: Point, all: [Tree], reach: Int) -> List<Point> {
  all.map(tree => tree.top).filter(other => strip.squared_gap(top, other) <= reach * reach)
}

// A peak that a merged tree has is in that crown alone, and one that's "Not a tree" is in none. Any
// other is part of a crown if it's within 3.5 m of the top, and no other top is nearer.
spec fn is_in_crown(point: Point, top: Point, all: [Tree], holds: Holds) -> Bool {
  gap = strip.squared_gap(top, point)
  match holds.on.get(point) {
    some(:absorbed(tree)) | some(:lesser(tree)) => tree == top and not is_a_top(point, all)
    some(:removed) => false
    none => 0 < gap <= 350 * 350 and every tree in all { strip.squared_gap(tree.top, point) >= gap }
  }
}

// Two trees can be merged if their tops are within 5 m, and no third is between them.
spec fn can_merge(top: Point, other: Point, all: [Tree], holds: Holds) -> Bool {
  other != top
    and strip.squared_gap(top, other) <= 500 * 500
    and is_clear_between(top, other, all, holds)
}

spec fn is_clear_between(a: Point, b: Point, all: [Tree], holds: Holds) -> Bool {
  opaque

  (every tree in all {
    tree.top == a or tree.top == b or not crown_fixes.is_between(tree.top, a, b)
  })
    and every point: Point {
      if holds.on.get(point) is some(:absorbed(tree)) and crown_fixes.is_between(point, a, b) {
        tree == a or tree == b
      }
    }
}
