// The offers for a tree, tried on drawn forests and drawn corrections, and on a whole parcel.
import random
import ../made_up/forest
import ../made_up/laser
import ./crown_choices { merges, splits }
import ./crown_fixes { CrownFix }
import ./crown_helpers { at, no_holds, peak_with, peaks_at, trees_at }
import ./detection { Scan, Settings }
import ./holds { Holds }
import ./strip { Point }
import ./treetops { Peak }

type Small = Int where 0 <= it <= 9

test "each choice changes the count by one" (spots: Map<(Small, Small), Bool>) {
  peaks = peaks_at(spots.map((spot, _) => at(spot.0 * 90, offset: spot.1 * 50)))
  tops = spots.filter((_, is_top) => is_top).map((spot, _) => at(spot.0 * 90, offset: spot.1 * 50))
  for top in tops {
    for choice in merges(top, trees_at(tops), peaks, no_holds) {
      expect crown_fixes.apply([choice.fix], tops).size == tops.size - 1
    }

    for choice in splits(top, trees_at(tops), peaks, no_holds) {
      expect crown_fixes.apply([choice.fix], tops).size == tops.size + 1
    }
  }
}

// The rest checks merges against the rule as the surveyor put it, with geometry of its own.
fn apart(a: Point, b: Point) -> Int {
  (a.distance - b.distance).pow(2) + (a.offset - b.offset).pow(2)
}

fn is_across(point: Point, a: Point, b: Point) -> Bool {
  apart(point, a) + apart(point, b) <= apart(a, b)
}

// Whether a point is in the crown of `a` or of `b`, or between them, among trees with these tops.
fn is_merged(point: Point, a: Point, b: Point, tops: [Point]) -> Bool {
  to_nearer = min(apart(point, a), apart(point, b))
  is_across(point, a, b)
    or (to_nearer <= 122_500 and tops.all(top => apart(point, top) >= to_nearer))
}

// `seen` is the tops when she merges, and `before` and `after` are those under some other settings.
fn expect_one_tree(a: Point, b: Point, seen: [Point], before: [Point], after: [Point]) {
  higher = if b.elevation > a.elevation { b } else { a }
  expect after.filter(top => is_merged(top, a, b, seen)) == [higher]
  expect after.filter(top => not is_merged(top, a, b, seen))
    == before.filter(top => not is_merged(top, a, b, seen))
}

// A peak is a top at every width up to its room.
type Width = Int where 0 <= it <= 3

type Step =
  | set_width(Width)
  | merge(tree: Small, choice: Small)
  | split(tree: Small, choice: Small)
  | remove(tree: Small)
  | take_back(Small)

fn tops_at(width: Int, peaks: [Peak], fixes: [CrownFix]) -> List<Point> {
  crown_fixes.apply(fixes, peaks.filter(peak => peak.room >= width).map(peak => peak.point))
}

fn nth<T: Copy>(items: [T], index: Int) -> T? {
  if items.is_empty() { none } else { items[index % items.size] }
}

// On a grid of 70 cm, many peaks are exactly 3.5 m from a top, or as near to one top as to another.
test "whatever she did before, a merge leaves one tree in both crowns at any width" (
  spots: Map<(Small, Small), (Width, Small)>,
  steps: List<Step>,
) {
  peaks = spots.map((spot, kind) => {
    peak_with(at(spot.0 * 70, offset: spot.1 * 70 - 300, elevation: 1000 + kind.1), kind.0)
  })

  var fixes = List<CrownFix>(), width = 2
  for step in steps {
    tops = tops_at(width, peaks, fixes)
    match step {
      :set_width(chosen) => width = chosen
      :merge(tree, index) => {
        top = nth(tops, tree) else continue
        choice = nth(merges(top, trees_at(tops), peaks, Holds(fixes)), index) else continue
        merged = fixes + [choice.fix]
        expect tops_at(width, peaks, merged).size == tops.size - 1
        for other_width in 0..=4 {
          (before, after) =
            (tops_at(other_width, peaks, fixes), tops_at(other_width, peaks, merged))
          expect_one_tree(top, choice.other, tops, before, after)
        }

        fixes = merged
      }
      :split(tree, index) => {
        top = nth(tops, tree) else continue
        choice = nth(splits(top, trees_at(tops), peaks, Holds(fixes)), index) else continue
        fixes.push(choice.fix)
      }
      :remove(tree) => fixes.push(:remove(nth(tops, tree) else continue))
      :take_back(index) => if index < fixes.size { fixes.remove(index) }
    }
  }
}

// A thicket of some 30 peaks on that grid, so that most corrections have another close by.
fn thicket(seed: u32) -> List<Peak> {
  var rng = random.new(seed), peaks = List<Peak>()
  for spot in 0..140 {
    if rng.below(5) > 0 { continue }
    point = at(spot / 10 * 70, offset: spot % 10 * 70 - 300, elevation: 1000 + rng.below(9))
    peaks.push(peak_with(point, rng.below(4)))
  }

  peaks
}

// The trees that a correction is about.
fn trees_of(fix: CrownFix) -> List<Point> {
  match fix {
    :split(top, added) => [top, added]
    :merge(kept, absorbed) => [kept.top(), absorbed.top()]
    :remove(top) => [top]
  }
}

// The correction that she'd make now, if she took some offer for some tree.
fn some_fix(edit rng: random.Rng, peaks: [Peak], fixes: [CrownFix]) -> CrownFix? {
  tops = tops_at(rng.below(3), peaks, fixes)
  top = try nth(tops, rng.below(1000))
  match rng.below(6) {
    0 => :remove(top)
    1 | 2 => nth(splits(top, trees_at(tops), peaks, Holds(fixes)), rng.below(6))?.fix
    else => nth(merges(top, trees_at(tops), peaks, Holds(fixes)), rng.below(6))?.fix
  }
}

test "a top that she hid comes back when she takes that back, whatever she did to other trees" (
  seed: u32,
) {
  peaks = thicket(seed)
  var rng = random.new(seed)
  first = some_fix(edit rng, peaks, []) else return
  if first is :split(..) { return }
  top = trees_of(first).last() else panic("it has one")
  var later = List<CrownFix>()
  for _ in 0..20 {
    if not later.is_empty() and rng.below(5) == 0 { later.remove(rng.below(later.size)) }
    fix = some_fix(edit rng, peaks, [first] + later) else continue
    if trees_of(fix).any(tree => first.tops().has(tree)) { continue }

    // README.md's rule 4 gives this limit.
    if first is :remove(_) and fix is :merge(a, b) and is_across(top, a.top(), b.top()) { continue }
    later.push(fix)
    for width in 0..=4 {
      expect tops_at(width, peaks, later).has(top) == tops_at(width, peaks, []).has(top)
    }
  }
}

test "in the first parcel, each tree and its nearest neighbor stay one tree at any width" {
  set_time_limit(120s)
  scan = Scan(laser.fly_over(forest.grow(1), 1))
  seen = detection.detect(scan, Settings {}).tops
  detected = detection.detect(scan, Settings { crown_width: each(60, 90, 200) }).tops
  all = trees_at(seen)
  for top in seen {
    choice = merges(top, all, scan.peaks, no_holds).first() else continue
    expect_one_tree(top, choice.other, seen, detected, crown_fixes.apply([choice.fix], detected))
  }
}
