// The finished survey: what was detected, with the surveyor's corrections on top. These are the
// trees and stands that the page shows. The walk's stops are worked out from them, in stops.stet.
import json { Json }
import ./crown_fixes { CrownFix }
import ./detection { Detection, Scan, Settings }
import ./ground { Ground }
import ./notes { Note }
import ./stand_fixes { StandFix }
import ./stands
import ./strip { Meter, Point }
import ./trees { Group, Tree }

// Each list is in the order that she made them.
pub data Corrections {
  stands: List<StandFix> = [],
  crowns: List<CrownFix> = [],
  notes: List<Note> = [],
}

pub Corrections is Json

pub fn Corrections.count(self) -> Int { @stands.size + @crowns.size + @notes.size }

// Does nothing if the correction isn't at that position, as when another tab has moved it.
pub fn take_back<Fix: Equal + Copy>(edit fixes: List<Fix>, index: Int, fix: Fix) {
  claim if (old fixes).get(index) == fix {
    identical(fixes, (old fixes).without(index))
  } else {
    identical(fixes, old fixes)
  }

  if fixes.get(index) == fix { fixes.remove(index) }
}

// The trees and the stands are in order along the strip.
pub data Survey { trees: List<Tree>, stands: List<Group> }

// The survey that she sees, for the claims and tests to be about. state/parcel.stet makes the same
// two calls, but keeps the first one's answer while she corrects.
pub fn surveyed(scan: Scan, settings: Settings, fixes: Corrections) -> Survey {
  resolve(scan.ground, detection.detect(scan, settings), fixes, settings.hits_needed)
}

pub fn resolve(
  ground: Ground,
  detected: Detection,
  fixes: Corrections,
  hits_needed: Int,
) -> Survey {
  // README.md's rule 1: each tree is measured from the ground beneath it.
  claim every tree in result.trees { trees.is_measured(tree, ground, hits_needed) }

  // The trees are in order along the strip, and no top is listed twice.
  claim every i in 1..result.trees.size {
    result.trees[i - 1].top.distance <= result.trees[i].top.distance
  }

  claim if detected.tops.all_distinct(top => top) { result.trees.all_distinct(tree => tree.top) }

  // README.md's rule 2: each tree belongs to exactly one stand.
  claim stands.covers_strip(result.stands)
  claim every tree in result.trees { result.stands.count(stand => stand.trees.has(tree)) == 1 }
  claim every stand in result.stands {
    stand.trees == result.trees.filter(tree => stand.span.holds(tree.top))
  }

  claim result.stands.sum(stand => stand.trees.size) == result.trees.size

  // Her boundaries keep 10 m clear, so none of her corrections ever cuts off a sliver.
  claim if stand_fixes.leave_room(fixes.stands) {
    every stand in result.stands {
      if stand_fixes.is_hers(fixes.stands, stand.span.start)
          or stand_fixes.is_hers(fixes.stands, stand.span.end)
          or strip.are_spaced(detected.boundaries, 10) {
        stand.span.end - stand.span.start >= 10
      }
    }
  }

  // README.md's rule 3, and rule 7 for her answers: her corrections survive. `detected` may be
  // anything at all, so these hold under any settings.
  claim every i, fix in fixes.stands {
    if is_last_word_on_stands(fixes.stands, i) { result.shows_stand_fix(fix) }
  }

  claim every i, fix in fixes.crowns {
    if is_last_word_on_crowns(fixes.crowns, i) { result.shows_crown_fix(fix) }
  }

  // A correction that a later one partly opposes still holds everywhere else.
  claim every i, fix in fixes.stands {
    every at in 1..strip.length_in_meters {
      if fix.covers(at) and stand_fixes.is_unopposed(fixes.stands, i, at) {
        result.has_boundary(at) == fix.boundaries().has(at)
      }
    }
  }

  claim every i, fix in fixes.crowns {
    every top: Point {
      if fix.covers(top) and crown_fixes.is_unopposed(fixes.crowns, i, top) {
        result.has_tree(top) == fix.tops().has(top)
      }
    }
  }

  // A tree was either detected, or made by one of her corrections.
  claim every tree in result.trees {
    detected.tops.has(tree.top) or fixes.crowns.any(fix => fix.tops().has(tree.top))
  }

  // Where she has said nothing, no tree or boundary is lost, and none is made up.
  claim every top: Point {
    if fixes.crowns.all(fix => not fix.covers(top)) {
      result.has_tree(top) == detected.tops.has(top)
    }
  }

  claim every at in 1..strip.length_in_meters {
    if fixes.stands.all(fix => not fix.covers(at)) {
      result.has_boundary(at) == detected.boundaries.has(at)
    }
  }

  claim if fixes.crowns.is_empty() {
    every stand in result.stands {
      stand.trees.size == detected.tops.count(top => stand.span.holds(top))
    }
  }

  // README.md's rule 5: nothing else has a say about a boundary, so no unanswered stop changes one.
  claim every at in 1..strip.length_in_meters {
    result.has_boundary(at) == stand_fixes.is_cut(fixes.stands, detected.boundaries, at)
  }

  var tops = crown_fixes.apply(fixes.crowns, detected.tops)
  tops.sort_by(top => top.distance)
  all = tops.map(top => trees.measure(top, ground, hits_needed))
  boundaries = stand_fixes.apply(fixes.stands, detected.boundaries)
  survey = Survey { stands: stands.divide(boundaries, all), trees: all }
  prove every i, fix in fixes.stands {
    if is_last_word_on_stands(fixes.stands, i) { survey.shows_stand_fix(fix) }
  } by {
    stands_follow_fix(survey, boundaries, fix)
  }

  prove every i, fix in fixes.crowns {
    if is_last_word_on_crowns(fixes.crowns, i) { survey.shows_crown_fix(fix) }
  } by {
    trees_follow_fix(survey, fix)
  }

  survey
}

proof fn trees_follow_fix(survey: Survey, fix: CrownFix) {
  spec is_obeyed = every point: Point {
    if fix.covers(point) { survey.has_tree(point) == fix.tops().has(point) }
  }

  claim if is_obeyed { survey.shows_crown_fix(fix) }
}

proof fn stands_follow_fix(survey: Survey, boundaries: [Meter], fix: StandFix) {
  require stands.covers_strip(survey.stands) and stands.are_cut_at(survey.stands, boundaries)

  spec is_obeyed = every at: Meter {
    if fix.covers(at) { boundaries.has(at) == fix.boundaries().has(at) }
  }

  claim if is_obeyed { survey.shows_stand_fix(fix) }

  if is_obeyed {
    prove boundaries.has(fix.span().start) == fix.boundaries().has(fix.span().start)
    prove boundaries.has(fix.span().end) == fix.boundaries().has(fix.span().end)
  }
}

spec fn is_last_word_on_stands(fixes: [StandFix], index: Int) -> Bool {
  every at: Meter {
    if fixes[index].covers(at) { stand_fixes.is_unopposed(fixes, index, at) }
  }
}

spec fn is_last_word_on_crowns(fixes: [CrownFix], index: Int) -> Bool {
  every point: Point {
    if fixes[index].covers(point) { crown_fixes.is_unopposed(fixes, index, point) }
  }
}

// Whether the survey looks as she meant it to when she made this correction.
pub fn Survey.shows_stand_fix(self, fix: StandFix) -> Bool {
  match fix {
    :split(at) | :answer(at, :boundary) => @has_boundary(at)
    :answer(at, :no_boundary) =>
      @stands.all(stand => (stand.span.start - at).abs() >= stand_fixes.clearance)
    :merge(span) => @stands.any(stand => stand.span == span)
    :move(from, to) => @has_boundary(to) and (from == to or not @has_boundary(from))
  }
}

pub fn Survey.shows_crown_fix(self, fix: CrownFix) -> Bool {
  match fix {
    :split(top, added) => @has_tree(top) and @has_tree(added)
    :merge(kept, _) => @has_tree(kept.top())
      and @trees.all(tree => tree.top == kept.top() or not fix.covers(tree.top))
    :remove(top) => not @has_tree(top)
  }
}

fn Survey.has_boundary(self, at: Meter) -> Bool {
  at > 0 and @stands.any(stand => stand.span.start == at)
}

fn Survey.has_tree(self, top: Point) -> Bool { @trees.any(tree => tree.top == top) }
