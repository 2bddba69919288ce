// README.md's rule 8, proved of the surveys that she sees with the switch off and on.
import ./clearings
import ./detection { Scan, Settings }
import ./stand_fixes
import ./stands
import ./strip { Meter, Point }
import ./survey { Corrections, Survey, surveyed }
import ./trees { Group }

// Whatever she has corrected, the switch does nothing but take out boundaries that aren't hers.
pub proof fn switch_only_joins(scan: Scan, settings: Settings, fixes: Corrections) {
  require surveyed(scan, switched(settings, false), fixes) returns _
  require surveyed(scan, switched(settings, true), fixes) returns _

  spec off = surveyed(scan, switched(settings, false), fixes)
  spec on = surveyed(scan, switched(settings, true), fixes)
  claim on.trees == off.trees
  claim every stand in on.stands { has_start(off, stand.span.start) }
  claim every stand in off.stands {
    if stand_fixes.is_hers(fixes.stands, stand.span.start) { has_start(on, stand.span.start) }
  }

  spec all = detection.detect(scan, switched(settings, false)).boundaries
  spec kept = detection.detect(scan, switched(settings, true)).boundaries
  prove every at in 1..strip.length_in_meters {
    (if has_start(on, at) { has_start(off, at) })
      and (if has_start(off, at) and stand_fixes.is_hers(fixes.stands, at) { has_start(on, at) })
  } by {
    stand_fixes.hers_ignore_settings(fixes.stands, all, at)
    stand_fixes.hers_ignore_settings(fixes.stands, kept, at)
  }
}

// Before she corrects them, two neighbors are joined exactly when both are Open.
pub proof fn open_neighbors_are_joined(scan: Scan, settings: Settings) {
  require surveyed(scan, switched(settings, false), Corrections {}) returns _
  require surveyed(scan, switched(settings, true), Corrections {}) returns _

  spec off = surveyed(scan, switched(settings, false), Corrections {})
  spec on = surveyed(scan, switched(settings, true), Corrections {})
  claim every i in 1..off.stands.size {
    has_start(on, off.stands[i].span.start)
      == not (is_open(off.stands[i - 1]) and is_open(off.stands[i]))
  }

  spec found = detection.detect(scan, switched(settings, false))
  spec kept = detection.detect(scan, switched(settings, true)).boundaries
  prove kept == clearings.keep_whole(found.boundaries, found.tops)
  prove every at in 1..strip.length_in_meters { has_start(off, at) == found.boundaries.has(at) }
  prove every at in 1..strip.length_in_meters { has_start(on, at) == kept.has(at) }
  prove every i in 1..off.stands.size {
    kept.has(off.stands[i].span.start)
      == not (is_open(off.stands[i - 1]) and is_open(off.stands[i]))
  } by {
    judges_the_stands(off.stands, i, found.boundaries, found.tops)
  }
}

// The stretches that `keep_whole` counts in are the stands on each side of a boundary.
proof fn judges_the_stands(all: [Group], i: Int, boundaries: [Meter], tops: [Point]) {
  require stands.covers_strip(all) and 1 <= i < all.size
  require every at in 1..strip.length_in_meters {
    all.any(stand => stand.span.start == at) == boundaries.has(at)
  }

  require every stand in all { stand.trees.size == tops.count(top => stand.span.holds(top)) }

  claim clearings.keep_whole(boundaries, tops).has(all[i].span.start)
    == not (is_open(all[i - 1]) and is_open(all[i]))

  spec at = all[i].span.start
  prove every stand in all { not (all[i - 1].span.start < stand.span.start < at) }
  prove every stand in all { not (at < stand.span.start < all[i].span.end) }
  prove every other in boundaries {
    other == 0 or other == 2400 or all.any(stand => stand.span.start == other)
  } by {
    prove boundaries.has(other)
  }

  prove i == 1 or boundaries.has(all[i - 1].span.start)
  prove boundaries.has(at)
  prove i + 1 == all.size or boundaries.has(all[i + 1].span.start)
  prove every other in boundaries { other >= at or other <= all[i - 1].span.start }
  prove every other in boundaries { other <= at or other >= all[i].span.end }
  prove (boundaries.filter(other => other < at).max() else 0) == all[i - 1].span.start
  prove (boundaries.filter(other => other > at).min() else 2400) == all[i].span.end
  prove stands.is_open(all[i - 1].span, tops) == is_open(all[i - 1])
  prove stands.is_open(all[i].span, tops) == is_open(all[i])
  prove clearings.is_in_clearing(at, boundaries, tops)
    == (stands.is_open(all[i - 1].span, tops) and stands.is_open(all[i].span, tops))
}

fn switched(settings: Settings, is_on: Bool) -> Settings {
  Settings { ..settings, keeps_clearings_whole: is_on }
}

spec fn has_start(shown: Survey, at: Int) -> Bool {
  shown.stands.any(stand => stand.span.start == at)
}

// `stage_of` claims that these are the stands that the page calls Open.
spec fn is_open(stand: Group) -> Bool {
  2 * stand.trees.size * 1000 < 299 * (stand.span.end - stand.span.start)
}
