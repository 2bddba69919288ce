// The corrections that are offered for one tree. Each changes the count of trees by exactly one.
import ./crown_fixes { CrownFix }
import ./strip { Point }
import ./trees { Tree }
import ./treetops { Peak }

const most_offered = 3
const merge_reach = 500
const split_reach = 350

// `other` is the second top that the correction is about.
pub data Choice { fix: CrownFix, other: Point }

// The nearest neighbors that have no third tree in between. The higher top is the one that's kept.
pub fn merges(top: Point, all: [Tree], peaks: [Peak]) -> List<Choice> {
  // The settings only choose among `peaks`, so none can make a second tree in either crown.
  claim every choice in result {
    every peak in peaks {
      if is_in_crown(peak.point, top, all) or is_in_crown(peak.point, choice.other, all) {
        choice.fix.covers(peak.point)
      }
    }
  }

  near = tops_near(top, all, merge_reach).sorted_by(other => strip.squared_gap(top, other))
  choices = near.filter(other => other != top).map(other => Choice {
    fix: if other.elevation > top.elevation { :merge(other, top) } else { :merge(top, other) },
    other,
  })

  choices
    .filter(choice => near.count(point => choice.fix.covers(point)) == 2)
    .first_items(most_offered)
}

// The lesser peaks that are nearer to this top than to any other, with the most distinct first.
pub fn splits(top: Point, all: [Tree], peaks: [Peak]) -> List<Choice> {
  rivals = tops_near(top, all, 2 * split_reach)
  lesser = peaks.filter(peak => {
    gap = strip.squared_gap(top, peak.point)
    0 < gap <= split_reach * split_reach
      and rivals.all(rival => strip.squared_gap(rival, peak.point) >= gap)
  })

  best = lesser.sorted_by(peak => -peak.room)
  best.first_items(most_offered)
    .map(peak => Choice { fix: :split(top, peak.point), other: peak.point })
}

fn tops_near(top: Point, all: [Tree], reach: Int) -> List<Point> {
  all.map(tree => tree.top).filter(other => strip.squared_gap(top, other) <= reach * reach)
}

// A lesser peak is part of a crown if it's within 3.5 m of the top, and no other top is nearer.
spec fn is_in_crown(point: Point, top: Point, all: [Tree]) -> Bool {
  gap = strip.squared_gap(top, point)
  0 < gap <= 350 * 350 and every tree in all { strip.squared_gap(tree.top, point) >= gap }
}
