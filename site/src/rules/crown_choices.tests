import random
import ../made_up/forest
import ../made_up/laser
import ./detection { Scan, Settings }

const no_holds = Holds([])

type Small = Int where 0 <= it <= 9

fn at(distance: Int, offset: Int = 0, elevation: Int = 1000) -> Point {
  Point { distance, offset, elevation }
}

fn trees_at(tops: [Point]) -> List<Tree> {
  tops.map(top => Tree { top, height: 1000, ground_hits: 0, is_uncertain: false })
}

test "a merge is offered with near neighbors only, and keeps the higher top" {
  (top, taller, shorter) = (at(1000), at(1200, elevation: 1100), at(850, elevation: 900))
  all = trees_at([shorter, top, taller, at(1400), at(1000, offset: 500), at(1001, offset: -500)])
  expect merges(top, all, [], no_holds).map(choice => choice.fix)
    == [(top, shorter), (taller, top), (top, at(1000, offset: 500))].map(
      ((kept, absorbed)) => CrownFix.merge(Crown(kept), Crown(absorbed))
    )
}

test "a merge holds the peaks within 3.5 m, even those that aren't offered or that are shared" {
  (top, other, third) = (at(1000), at(1200), at(1600))
  own: List<Point> = [at(650), at(790, offset: 280), at(900), at(1000, offset: -350)]
  theirs: List<Point> = [at(1300), at(1400)]
  outside: List<Point> = [at(649), at(790, offset: 281), at(1401)]
  peaks = (own + theirs + outside + [top, other, third]).map(point => Peak {
    point,
    height: 1000,
    room: 90,
  })

  expect merges(top, trees_at([top, other, third]), peaks, no_holds).map(choice => choice.fix)
    == [:merge(Crown(top, peaks: own), Crown(other, peaks: theirs))]
}

// Five peaks in a row: a neighbor, a tree, the top that it absorbed, that top's peak, and a
// stranger.
fn merged_again(neighbor: Point, since: List<CrownFix>) -> List<Int> {
  tops: List<Point> = [neighbor, at(1000), at(1400), at(2100)]
  points = tops + [at(1700)]
  peaks = points.map(point => Peak { point, height: 1000, room: 90 })
  first = CrownFix.merge(Crown(at(1000)), Crown(at(1400), peaks: [at(1700)]))
  fixes = [first] + since
  second = merges(neighbor, trees_at(crown_fixes.apply(fixes, tops)), peaks, Holds(fixes))[0].fix

  // With the first merge taken back and every peak detected, only the second holds them.
  crown_fixes.apply([second], points).map(top => top.distance).sorted()
}

test "a tree that's merged again keeps all that it had, whichever top is the higher" {
  expect merged_again(at(700, elevation: 900), []) == [1000, 2100]
  expect merged_again(at(700, elevation: 1100), []) == [700, 2100]
}

test "a tree that's merged again doesn't bring what she has split off" {
  expect merged_again(at(700), [:split(at(1000), at(1400))]) == [700, 1400, 1700, 2100]
  expect merged_again(at(700), [:split(at(1000), at(1400)), :remove(at(1400))])
    == [700, 1400, 1700, 2100]
}

fn peaks_at(points: [Point]) -> List<Peak> {
  points.map(point => Peak { point, height: 1000, room: 90 })
}

// The splits on offer for a tree, where `detected` are the tops that the settings find.
fn split_offers(top: Point, detected: [Point], peaks: [Peak], fixes: [CrownFix]) -> List<Point> {
  all = trees_at(crown_fixes.apply(fixes, detected))
  splits(top, all, peaks, Holds(fixes)).map(choice => choice.other)
}

fn merge_offer(
  top: Point,
  other: Point,
  detected: [Point],
  peaks: [Peak],
  fixes: [CrownFix],
) -> CrownFix? {
  all = trees_at(crown_fixes.apply(fixes, detected))
  merges(top, all, peaks, Holds(fixes)).first_where(choice => choice.other == other)?.fix
}

test "a top that one merge has absorbed is no part of a third tree's crown, though that's nearer" {
  (kept, absorbed, third, fourth) = (at(1000), at(1300), at(1500), at(1900))
  tops: List<Point> = [kept, absorbed, third, fourth]
  peaks = peaks_at(tops)
  first = merge_offer(kept, absorbed, tops, peaks, []) else panic("it's offered")
  expect split_offers(kept, tops, peaks, [first]) == [absorbed]
  expect split_offers(third, tops, peaks, [first]).is_empty()

  second = merge_offer(third, fourth, tops, peaks, [first]) else panic("it's offered")
  expect crown_fixes.apply([second], tops) == [kept, absorbed, third]
}

test "absorbed tops are offered before more distinct peaks, and three at most" {
  (top, absorbed) = (at(1000), at(1400))
  lesser = [(900, 100), (1700, 300), (1500, 200)].map(((distance, room)) => {
    Peak { point: at(distance), height: 1000, room }
  })

  peaks = lesser + peaks_at([top, absorbed])
  fix = merge_offer(top, absorbed, [top, absorbed], peaks, []) else panic("it's offered")
  expect split_offers(top, [top, absorbed], peaks, [fix]) == [absorbed, at(1700), at(1500)]
}

test "an absorbed top stops a merge of other trees across it, even if its tree is removed" {
  (kept, absorbed, left, right) = (at(1200, offset: 300), at(1200, offset: 50), at(1000), at(1400))
  tops: List<Point> = [kept, absorbed, left, right]
  peaks = peaks_at(tops)
  first = CrownFix.merge(Crown(kept), Crown(absorbed))
  expect merge_offer(left, right, tops, peaks, [first]) is none
  expect merge_offer(left, right, tops, peaks, [first, :remove(kept)]) is none
  expect merge_offer(kept, left, tops, peaks, [first]) is not none
}

test "a top is still an absorbed one when only a later merge of its tree is left" {
  (kept, absorbed, left, right) = (at(1200, offset: 300), at(1200, offset: 50), at(1000), at(1400))
  neighbor = at(1200, offset: 500, elevation: each(900, 1100))
  distinct = Peak { point: at(1100, offset: 350), height: 1000, room: 300 }
  tops: List<Point> = [kept, absorbed, left, right, neighbor]
  peaks = [distinct] + peaks_at(tops)
  first = merge_offer(kept, absorbed, tops, peaks, []) else panic("it's offered")
  second = merge_offer(kept, neighbor, tops, peaks, [first]) else panic("it's offered")
  offered = split_offers(second.tops()[0], tops, peaks, [second])
  expect offered.size == 3 and offered[..2].has(absorbed) and offered[2] == distinct.point
  expect merge_offer(left, right, tops, peaks, [second]) is none
}

test "a top that's no tree is in no crown, but stays hidden under a merge across it" {
  (left, removed, right) = (at(1000), at(1200), at(1400))
  tops: List<Point> = [left, removed, right]
  peaks = peaks_at(tops)
  expect split_offers(left, tops, peaks, [:remove(removed)]).is_empty()
  across = merge_offer(left, right, tops, peaks, [:remove(removed)]) else panic("it's offered")
  expect across == :merge(Crown(left), Crown(right))
  expect crown_fixes.apply([across], tops) == [left]
}

test "an absorbed top that goes with a split is the new tree's, though a third is nearer" {
  (kept, absorbed, peak, third) = (at(1000), at(1400), at(1400, offset: 200), at(1550))
  tops: List<Point> = [kept, absorbed, third]
  peaks = peaks_at(tops + [peak])
  fixes: List<CrownFix> = [:merge(Crown(kept), Crown(absorbed, peaks: [peak])), :split(kept, peak)]
  expect [kept, peak, third].map(top => split_offers(top, tops, peaks, fixes))
    == [[], [absorbed], []]
}

test "a saved merge that lists a hidden top gives the same trees, but doesn't pass that top on" {
  (kept, hidden, third, fourth, fifth) = (at(1000), at(1300), at(1500), at(1700), at(1990))
  tops: List<Point> = [kept, hidden, third, fourth, fifth]
  peaks = peaks_at(tops)
  first: CrownFix = each(CrownFix.merge(Crown(kept), Crown(hidden)), CrownFix.remove(hidden))
  saved = CrownFix.merge(Crown(third, peaks: [hidden]), Crown(fourth))
  expect not crown_fixes.apply([saved], tops).has(hidden)
  expect split_offers(third, tops, peaks, [first, saved]) == [fourth]
  expect split_offers(kept, tops, peaks, [first, saved]).has(hidden) == (first is :merge(..))

  again = merge_offer(third, fifth, tops, peaks, [first, saved]) else panic("it's offered")
  expect crown_fixes.apply([again], tops) == [kept, hidden, third]
}

test "a tree that's merged again doesn't bring a third crown's peak from between its two tops" {
  (neighbor, kept, absorbed, third) = (at(800), at(1000), at(1400), at(1200, offset: 300))
  tops: List<Point> = [neighbor, kept, absorbed, third]
  between = at(1200, offset: 150)
  peaks = (tops + [between]).map(point => Peak { point, height: 1000, room: 90 })
  first = merges(kept, trees_at(tops), peaks, no_holds).first_where(it => it.other == absorbed)?.fix
    else panic("it's offered")
  after = trees_at(crown_fixes.apply([first], tops))
  second = merges(kept, after, peaks, Holds([first]))[0].fix
  expect first.covers(between) and second.covers(absorbed) and not second.covers(between)
}

test "a split is offered at the peaks of this crown, and not its neighbor's" {
  all = trees_at([at(1000), at(1400)])
  peaks = [(640, 300), (900, 90), (1000, 500), (1150, 120), (1250, 140), (1400, 400)].map(
    ((distance, room)) => { Peak { point: at(distance), height: 1000, room } }
  )
  expect splits(at(1000), all, peaks, no_holds).map(choice => choice.other.distance) == [1150, 900]
}

test "of many choices, the three nearest trees and the three most distinct peaks are offered" {
  top = at(1000)
  around = [at(1000, offset: 240), at(790), at(1230), at(1000, offset: -220)]
  expect merges(top, trees_at([top] + around), [], no_holds).map(choice => choice.other)
    == [around[1], around[3], around[2]]

  peaks = around.map(point => Peak { point, height: 1000, room: point.distance + point.offset })
  expect splits(top, trees_at([top]), peaks, no_holds).map(choice => choice.other)
    == [around[0], around[2], around[1]]
}

test "each choice changes the count by one" (spots: Map<(Small, Small), Bool>) {
  peaks = spots.map((spot, _) => Peak {
    point: at(spot.0 * 90, offset: spot.1 * 50),
    height: 1000,
    room: 90,
  })

  tops = spots.filter((_, is_top) => is_top).map((spot, _) => at(spot.0 * 90, offset: spot.1 * 50))
  for top in tops {
    for choice in merges(top, trees_at(tops), peaks, no_holds) {
      expect crown_fixes.apply([choice.fix], tops).size == tops.size - 1
    }

    for choice in splits(top, trees_at(tops), peaks, no_holds) {
      expect crown_fixes.apply([choice.fix], tops).size == tops.size + 1
    }
  }
}

// The rest checks merges against the rule as the surveyor put it, with geometry of its own.
fn apart(a: Point, b: Point) -> Int {
  (a.distance - b.distance).pow(2) + (a.offset - b.offset).pow(2)
}

fn is_across(point: Point, a: Point, b: Point) -> Bool {
  apart(point, a) + apart(point, b) <= apart(a, b)
}

// Whether a point is in the crown of `a` or of `b`, or between them, among trees with these tops.
fn is_merged(point: Point, a: Point, b: Point, tops: [Point]) -> Bool {
  to_nearer = min(apart(point, a), apart(point, b))
  is_across(point, a, b)
    or (to_nearer <= 122_500 and tops.all(top => apart(point, top) >= to_nearer))
}

// `seen` is the tops when she merges, and `before` and `after` are those under some other settings.
fn expect_one_tree(a: Point, b: Point, seen: [Point], before: [Point], after: [Point]) {
  higher = if b.elevation > a.elevation { b } else { a }
  expect after.filter(top => is_merged(top, a, b, seen)) == [higher]
  expect after.filter(top => not is_merged(top, a, b, seen))
    == before.filter(top => not is_merged(top, a, b, seen))
}

// A peak is a top at every width up to its room.
type Width = Int where 0 <= it <= 3

type Step =
  | set_width(Width)
  | merge(tree: Small, choice: Small)
  | split(tree: Small, choice: Small)
  | remove(tree: Small)
  | take_back(Small)

fn tops_at(width: Int, peaks: [Peak], fixes: [CrownFix]) -> List<Point> {
  crown_fixes.apply(fixes, peaks.filter(peak => peak.room >= width).map(peak => peak.point))
}

fn nth<T: Copy>(items: [T], index: Int) -> T? {
  if items.is_empty() { none } else { items[index % items.size] }
}

// On a grid of 70 cm, many peaks are exactly 3.5 m from a top, or as near to one top as to another.
test "whatever she did before, a merge leaves one tree in both crowns at any width" (
  spots: Map<(Small, Small), (Width, Small)>,
  steps: List<Step>,
) {
  peaks = spots.map((spot, kind) => Peak {
    point: at(spot.0 * 70, offset: spot.1 * 70 - 300, elevation: 1000 + kind.1),
    height: 1000,
    room: kind.0,
  })

  var fixes = List<CrownFix>(), width = 2
  for step in steps {
    tops = tops_at(width, peaks, fixes)
    match step {
      :set_width(chosen) => width = chosen
      :merge(tree, index) => {
        top = nth(tops, tree) else continue
        choice = nth(merges(top, trees_at(tops), peaks, Holds(fixes)), index) else continue
        merged = fixes + [choice.fix]
        expect tops_at(width, peaks, merged).size == tops.size - 1
        for other_width in 0..=4 {
          (before, after) =
            (tops_at(other_width, peaks, fixes), tops_at(other_width, peaks, merged))
          expect_one_tree(top, choice.other, tops, before, after)
        }

        fixes = merged
      }
      :split(tree, index) => {
        top = nth(tops, tree) else continue
        choice = nth(splits(top, trees_at(tops), peaks, Holds(fixes)), index) else continue
        fixes.push(choice.fix)
      }
      :remove(tree) => fixes.push(:remove(nth(tops, tree) else continue))
      :take_back(index) => if index < fixes.size { fixes.remove(index) }
    }
  }
}

// A thicket of some 30 peaks on that grid, so that most corrections have another close by.
fn thicket(seed: u32) -> List<Peak> {
  var rng = random.new(seed), peaks = List<Peak>()
  for spot in 0..140 {
    if rng.below(5) > 0 { continue }
    point = at(spot / 10 * 70, offset: spot % 10 * 70 - 300, elevation: 1000 + rng.below(9))
    peaks.push(Peak { point, height: 1000, room: rng.below(4) })
  }

  peaks
}

// The trees that a correction is about.
fn trees_of(fix: CrownFix) -> List<Point> {
  match fix {
    :split(top, added) => [top, added]
    :merge(kept, absorbed) => [kept.top(), absorbed.top()]
    :remove(top) => [top]
  }
}

// The correction that she'd make now, if she took some offer for some tree.
fn some_fix(edit rng: random.Rng, peaks: [Peak], fixes: [CrownFix]) -> CrownFix? {
  tops = tops_at(rng.below(3), peaks, fixes)
  top = try nth(tops, rng.below(1000))
  match rng.below(6) {
    0 => :remove(top)
    1 | 2 => nth(splits(top, trees_at(tops), peaks, Holds(fixes)), rng.below(6))?.fix
    else => nth(merges(top, trees_at(tops), peaks, Holds(fixes)), rng.below(6))?.fix
  }
}

test "a top that she hid comes back when she takes that back, whatever she did to other trees" (
  seed: u32,
) {
  peaks = thicket(seed)
  var rng = random.new(seed)
  first = some_fix(edit rng, peaks, []) else return
  if first is :split(..) { return }
  top = trees_of(first).last() else panic("it has one")
  var later = List<CrownFix>()
  for _ in 0..20 {
    if not later.is_empty() and rng.below(5) == 0 { later.remove(rng.below(later.size)) }
    fix = some_fix(edit rng, peaks, [first] + later) else continue
    if trees_of(fix).any(tree => first.tops().has(tree)) { continue }

    // README.md gives this limit.
    if first is :remove(_) and fix is :merge(a, b) and is_across(top, a.top(), b.top()) { continue }
    later.push(fix)
    for width in 0..=4 {
      expect tops_at(width, peaks, later).has(top) == tops_at(width, peaks, []).has(top)
    }
  }
}

test "in the first parcel, each tree and its nearest neighbor stay one tree at any width" {
  set_time_limit(120s)
  scan = Scan(laser.fly_over(forest.grow(1), 1))
  seen = detection.detect(scan, Settings {}).tops
  detected = detection.detect(scan, Settings { crown_width: each(60, 90, 200) }).tops
  all = trees_at(seen)
  for top in seen {
    choice = merges(top, all, scan.peaks, no_holds).first() else continue
    expect_one_tree(top, choice.other, seen, detected, crown_fixes.apply([choice.fix], detected))
  }
}
