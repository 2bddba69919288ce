// Whose each peak is that her corrections hide. It has one tree at most, however near others are.
import ./crown_fixes { Crown, CrownFix }
import ./strip { Point }

// How far from its top a crown's lesser peaks may be.
pub const crown_reach = 350

// A tree is known by its top. A top that's `removed` is "Not a tree", and no tree has it.
pub type Hold = absorbed(tree: Point) | lesser(tree: Point) | removed

pub fn Hold.tree(self) -> Point? {
  match self {
    :absorbed(tree) | :lesser(tree) => tree
    :removed => none
  }
}

fn Hold.passed_to(self, tree: Point) -> Hold {
  match self {
    :absorbed(_) => :absorbed(tree)
    :lesser(_) => :lesser(tree)
    :removed => :removed
  }
}

pub type Holds { pub readonly on: Map<Point, Hold> }

// README.md's rule 4: all that a merged tree has is that tree's alone.
pub fn Holds.new(fixes: [CrownFix]) -> Holds {
  // A top stays absorbed, or stays "Not a tree", until she corrects that very top.
  claim every point: Point { result.is_absorbed(point) == is_still_absorbed(point, fixes) }
  claim every point: Point {
    (result.on.get(point) == :removed) == is_still_removed(point, fixes)
  }

  // It stays with the tree that absorbed it, whatever she does to other trees.
  claim every top: Point {
    every point: Point {
      if is_left_alone(top, point, fixes) { result.on.get(point) == :absorbed(top) }
    }
  }

  // A tree keeps what a merge gave it, and has nothing that she never merged or has split off.
  claim every top: Point {
    every point: Point {
      if still_has(top, point, fixes) { result.tree_of(point) == top }
    }
  }

  claim every point: Point {
    if result.tree_of(point) is some(top) { may_have(top, point, fixes) }
  }

  var holds = Holds { on: Map() }
  for i, fix in fixes {
    invariant every point: Point {
      holds.is_absorbed(point) == is_still_absorbed(point, fixes[..i])
    }

    invariant every point: Point {
      (holds.on.get(point) == :removed) == is_still_removed(point, fixes[..i])
    }

    invariant every top: Point {
      every point: Point {
        if is_left_alone(top, point, fixes[..i]) { holds.on.get(point) == :absorbed(top) }
      }
    }

    invariant every top: Point {
      every point: Point {
        if still_has(top, point, fixes[..i]) { holds.tree_of(point) == top }
      }
    }

    invariant every point: Point {
      if holds.tree_of(point) is some(top) { may_have(top, point, fixes[..i]) }
    }

    holds.follow(fix)
  }

  holds
}

pub fn Holds.tree_of(self, point: Point) -> Point? { @on.get(point)?.tree() }

pub fn Holds.is_absorbed(self, point: Point) -> Bool { @on.get(point) is some(:absorbed(_)) }

fn Holds.follow(edit self, fix: CrownFix) {
  match fix {
    :merge(kept, absorbed) => @merge(kept, absorbed)
    :split(top, added) => @split(top, added)
    :remove(top) => @on[top] = :removed
  }

  @release(fix.tops())
}

fn Holds.merge(edit self, kept: Crown, absorbed: Crown) {
  tree = kept.top()

  // A merge that an earlier version saved may list another tree's absorbed top, or a removed one.
  peaks = (kept.peaks + absorbed.peaks).filter(peak => @on.get(peak) is none | some(:lesser(_)))
  tops = kept.former_tops + absorbed.former_tops + [absorbed.top()]
  @inherit(peaks + tops, tree)
  @put(peaks, :lesser(tree))
  @put(tops, :absorbed(tree))
}

// Gives a tree all that the trees at `joined` had.
fn Holds.inherit(edit self, joined: [Point], tree: Point) {
  spec before = old self
  claim every point: Point {
    @on.get(point)
      == if before.tree_of(point) is some(from) and joined.has(from) {
        before.on.get(point)?.passed_to(tree)
      } else {
        before.on.get(point)
      }
  }

  for _, edit hold in @on {
    if hold.tree() is some(from) and joined.has(from) { hold = hold.passed_to(tree) }
  }
}

fn Holds.split(edit self, top: Point, added: Point) {
  spec before = old self
  claim every point: Point {
    @on.get(point)
      == if before.tree_of(added) is some(tree)
          and before.tree_of(point) == tree
          and goes_with(added, point, tree)
          and (top == tree or not before.is_absorbed(point)) {
            before.on.get(point)?.passed_to(added)
          } else {
            before.on.get(point)
          }
  }

  tree = @tree_of(added) else return
  for point, edit hold in @on {
    // An earlier version let a neighbor make the split, and that takes no other absorbed top.
    may_go = hold == :lesser(tree) or (hold == :absorbed(tree) and top == tree)
    if may_go and goes_with(added, point, tree) { hold = hold.passed_to(added) }
  }
}

fn Holds.put(edit self, points: [Point], hold: Hold) {
  claim every point: Point {
    @on.get(point) == if points.has(point) { some(hold) } else { (old @on).get(point) }
  }

  for point in points { @on[point] = hold }
}

fn Holds.release(edit self, points: [Point]) {
  claim every point: Point {
    @on.get(point) == if points.has(point) { none } else { (old @on).get(point) }
  }

  for point in points { @on.swap_remove(point) }
}

// A top that's split off takes the points within its reach that are nearer to it.
fn goes_with(added: Point, point: Point, top: Point) -> Bool {
  claim result
    == (strip.squared_gap(added, point) < min(350 * 350 + 1, strip.squared_gap(top, point)))

  gap = strip.squared_gap(added, point)
  gap <= crown_reach * crown_reach and gap < strip.squared_gap(top, point)
}

// Whether the correction is a merge that hides this top, or that has it from an earlier merge.
pub spec fn absorbs(fix: CrownFix, point: Point) -> Bool {
  fix is :merge(kept, absorbed)
    and point != kept.top()
    and (point == absorbed.top() or kept.former_tops.has(point) or absorbed.former_tops.has(point))
}

// Whether the correction is a merge, and the point is a top or a peak of one of its crowns.
spec fn lists(fix: CrownFix, point: Point) -> Bool {
  absorbs(fix, point)
    or (fix is :merge(kept, absorbed)
      and (point == kept.top() or kept.peaks.has(point) or absorbed.peaks.has(point)))
}

spec fn is_still_absorbed(point: Point, fixes: [CrownFix]) -> Bool {
  any i in 0..fixes.size {
    absorbs(fixes[i], point) and every later in i + 1..fixes.size {
      not fixes[later].tops().has(point) and fixes[later] != :remove(point)
    }
  }
}

// Whether a merge has the tree at `top` absorb the point, and she has corrected neither since.
pub spec fn is_left_alone(top: Point, point: Point, fixes: [CrownFix]) -> Bool {
  any i in 0..fixes.size {
    fixes[i].tops().has(top)
      and absorbs(fixes[i], point)
      and every later in i + 1..fixes.size { not corrects(fixes[later], top, point) }
  }
}

spec fn corrects(fix: CrownFix, top: Point, point: Point) -> Bool {
  fix.tops().has(top)
    or lists(fix, top)
    or fix.tops().has(point)
    or absorbs(fix, point)
    or fix == :remove(point)
}

spec fn is_still_removed(point: Point, fixes: [CrownFix]) -> Bool {
  any i in 0..fixes.size {
    fixes[i] == :remove(point) and every later in i + 1..fixes.size {
      not fixes[later].tops().has(point) and not absorbs(fixes[later], point)
    }
  }
}

// Whether a merge gave the point to this tree, and no correction since could have taken it away.
spec fn still_has(top: Point, point: Point, fixes: [CrownFix]) -> Bool {
  point != top and any i in 0..fixes.size {
    fixes[i].tops().has(top)
      and lists(fixes[i], point)
      and (absorbs(fixes[i], point)
        or not (is_still_absorbed(point, fixes[..i]) or is_still_removed(point, fixes[..i])))
      and every later in i + 1..fixes.size { not may_take(fixes[later], top, point) }
  }
}

spec fn may_take(fix: CrownFix, top: Point, point: Point) -> Bool {
  match fix {
    :merge(kept, _) => kept.top() != top and (lists(fix, top) or lists(fix, point))
    :split(from, added) => from == point or added == point or goes_with(added, point, top)
    :remove(removed) => removed == point
  }
}

// Whether a correction could have given the point to this tree, and no split of that tree since has
// certainly taken it away.
spec fn may_have(top: Point, point: Point, fixes: [CrownFix]) -> Bool {
  any i in 0..fixes.size {
    may_give(fixes[i], top, point, fixes[..i]) and every later in i + 1..fixes.size {
      not (fixes[later] is :split(from, added)
        and from == top
        and goes_with(added, point, top)
        and still_has(top, added, fixes[..later]))
    }
  }
}

// Besides what it lists, a merge gives what the trees in it had. A split gives what goes with it.
spec fn may_give(fix: CrownFix, top: Point, point: Point, earlier: [CrownFix]) -> Bool {
  match fix {
    :merge(kept, _) => kept.top() == top
      and (lists(fix, point)
        or any from: Point { lists(fix, from) and may_have(from, point, earlier) })
    :split(_, added) => added == top and any from: Point {
      goes_with(added, point, from) and may_have(from, point, earlier)
    }
    :remove(_) => false
  }
}
