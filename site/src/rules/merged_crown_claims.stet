// README.md's rule 4, proved from end to end: from the merge that she's offered, through any other
// corrections and any settings, to the trees that the survey then has.
part of crown_choices

import ./detection { Scan, Settings }
import ./survey { Corrections, surveyed }

// She saw the trees `seen`, with the holds of her `earlier` corrections, and took `choice` for the
// tree at `top`. Now that merge is at `index` in `fixes`, whatever else she has since made or taken
// back.
pub proof fn merged_crowns_are_one_tree(
  scan: Scan,
  top: Point,
  seen: [Tree],
  earlier: Holds,
  choice: Choice,
  fixes: Corrections,
  index: Size,
  settings: Settings,
) {
  require surveyed(scan, settings, fixes) returns _
  require merges(top, seen, scan.peaks, earlier).has(choice)
  require index < fixes.crowns.size and fixes.crowns[index] == choice.fix
  require name_only_peaks(fixes.crowns, scan)

  spec now = surveyed(scan, settings, fixes)
  spec higher = if choice.other.elevation > top.elevation { choice.other } else { top }
  spec later = fixes.crowns[index + 1..]

  // The higher top is counted exactly once, unless she has since removed it or merged it away.
  claim if later.all(fix => not fix.covers(higher) or fix.tops().has(higher)) {
    now.trees.count(tree => tree.top == higher) == 1
  }

  // No other tree stands in either crown or between the two, unless she has since made it one.
  claim every tree in now.trees {
    if is_merged(tree.top, top, choice.other, seen, earlier) {
      tree.top == higher or later.any(fix => fix.tops().has(tree.top))
    }
  }

  // Every tree is a peak, and the merge covers all the peaks there.
  prove every tree in now.trees { is_a_peak(tree.top, scan) }
  prove every tree in now.trees {
    if is_merged(tree.top, top, choice.other, seen, earlier) { choice.fix.covers(tree.top) }
  }

  prove every tree in now.trees {
    if tree.top != higher and not later.any(fix => fix.tops().has(tree.top)) {
      crown_fixes.is_unopposed(fixes.crowns, index, tree.top)
    }
  }

  prove choice.fix.tops() == [higher] and choice.fix.covers(higher)
  prove now.trees.all_distinct(tree => tree.top)
  if later.all(fix => not fix.covers(higher) or fix.tops().has(higher)) {
    prove crown_fixes.is_unopposed(fixes.crowns, index, higher)
    prove is_a_top(higher, now.trees)
    counted_once(higher, now.trees)
  }
}

// What the lemma above requires of her corrections stays true, whichever of the offers she takes.
pub proof fn offers_name_only_peaks(
  scan: Scan,
  fixes: Corrections,
  settings: Settings,
  holds: Holds,
) {
  require surveyed(scan, settings, fixes) returns _
  require name_only_peaks(fixes.crowns, scan)

  spec all = surveyed(scan, settings, fixes).trees
  claim every tree in all { is_a_peak(tree.top, scan) }
  claim every tree in all {
    every choice in merges(tree.top, all, scan.peaks, holds) { name_only_peaks([choice.fix], scan) }
  }

  claim every tree in all {
    every choice in splits(tree.top, all, scan.peaks, holds) { name_only_peaks([choice.fix], scan) }
  }
}

proof fn counted_once(top: Point, all: [Tree]) {
  require all.all_distinct(tree => tree.top) and is_a_top(top, all)
  claim all.count(tree => tree.top == top) == 1
}

spec fn is_merged(point: Point, a: Point, b: Point, seen: [Tree], earlier: Holds) -> Bool {
  crown_fixes.is_between(point, a, b)
    or is_in_crown(point, a, seen, earlier)
    or is_in_crown(point, b, seen, earlier)
}

spec fn name_only_peaks(fixes: [CrownFix], scan: Scan) -> Bool {
  every fix in fixes {
    every top in fix.tops() { is_a_peak(top, scan) }
  }
}

spec fn is_a_peak(point: Point, scan: Scan) -> Bool { scan.peaks.any(peak => peak.point == point) }
