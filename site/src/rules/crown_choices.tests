// Worked examples of what's offered for a tree. crown_models.tests has the drawn ones.
import ./crown_helpers { at, no_holds, peak_with, peaks_at, trees_at }

test "a merge is offered with near neighbors only, and keeps the higher top" {
  (top, taller, shorter) = (at(1000), at(1200, elevation: 1100), at(850, elevation: 900))
  all = trees_at([shorter, top, taller, at(1400), at(1000, offset: 500), at(1001, offset: -500)])
  expect merges(top, all, [], no_holds).map(choice => choice.fix)
    == [(top, shorter), (taller, top), (top, at(1000, offset: 500))].map(
      ((kept, absorbed)) => CrownFix.merge(Crown(kept), Crown(absorbed))
    )
}

test "a merge holds the peaks within 3.5 m, even those that aren't offered or that are shared" {
  (top, other, third) = (at(1000), at(1200), at(1600))
  own: List<Point> = [at(650), at(790, offset: 280), at(900), at(1000, offset: -350)]
  theirs: List<Point> = [at(1300), at(1400)]
  outside: List<Point> = [at(649), at(790, offset: 281), at(1401)]
  peaks = peaks_at(own + theirs + outside + [top, other, third])
  expect merges(top, trees_at([top, other, third]), peaks, no_holds).map(choice => choice.fix)
    == [:merge(Crown(top, peaks: own), Crown(other, peaks: theirs))]
}

// Five peaks in a row: a neighbor, a tree, the top that it absorbed, that top's peak, and a
// stranger.
fn merged_again(neighbor: Point, since: List<CrownFix>) -> List<Int> {
  tops: List<Point> = [neighbor, at(1000), at(1400), at(2100)]
  points = tops + [at(1700)]
  peaks = peaks_at(points)
  first = CrownFix.merge(Crown(at(1000)), Crown(at(1400), peaks: [at(1700)]))
  fixes = [first] + since
  second = merges(neighbor, trees_at(crown_fixes.apply(fixes, tops)), peaks, Holds(fixes))[0].fix

  // With the first merge taken back and every peak detected, only the second holds them.
  crown_fixes.apply([second], points).map(top => top.distance).sorted()
}

test "a tree that's merged again keeps all that it had, whichever top is the higher" {
  expect merged_again(at(700, elevation: 900), []) == [1000, 2100]
  expect merged_again(at(700, elevation: 1100), []) == [700, 2100]
}

test "a tree that's merged again doesn't bring what she has split off" {
  expect merged_again(at(700), [:split(at(1000), at(1400))]) == [700, 1400, 1700, 2100]
  expect merged_again(at(700), [:split(at(1000), at(1400)), :remove(at(1400))])
    == [700, 1400, 1700, 2100]
}

// The splits on offer for a tree, where `detected` are the tops that the settings find.
fn split_offers(top: Point, detected: [Point], peaks: [Peak], fixes: [CrownFix]) -> List<Point> {
  all = trees_at(crown_fixes.apply(fixes, detected))
  splits(top, all, peaks, Holds(fixes)).map(choice => choice.other)
}

fn merge_offer(
  top: Point,
  other: Point,
  detected: [Point],
  peaks: [Peak],
  fixes: [CrownFix],
) -> CrownFix? {
  all = trees_at(crown_fixes.apply(fixes, detected))
  merges(top, all, peaks, Holds(fixes)).first_where(choice => choice.other == other)?.fix
}

test "a top that one merge has absorbed is no part of a third tree's crown, though that's nearer" {
  (kept, absorbed, third, fourth) = (at(1000), at(1300), at(1500), at(1900))
  tops: List<Point> = [kept, absorbed, third, fourth]
  peaks = peaks_at(tops)
  first = merge_offer(kept, absorbed, tops, peaks, []) else panic("it's offered")
  expect split_offers(kept, tops, peaks, [first]) == [absorbed]
  expect split_offers(third, tops, peaks, [first]).is_empty()

  second = merge_offer(third, fourth, tops, peaks, [first]) else panic("it's offered")
  expect crown_fixes.apply([second], tops) == [kept, absorbed, third]
}

test "absorbed tops are offered before more distinct peaks, and three at most" {
  (top, absorbed) = (at(1000), at(1400))
  lesser = [peak_with(at(900), 100), peak_with(at(1700), 300), peak_with(at(1500), 200)]
  peaks = lesser + peaks_at([top, absorbed])
  fix = merge_offer(top, absorbed, [top, absorbed], peaks, []) else panic("it's offered")
  expect split_offers(top, [top, absorbed], peaks, [fix]) == [absorbed, at(1700), at(1500)]
}

test "an absorbed top stops a merge of other trees across it, even if its tree is removed" {
  (kept, absorbed, left, right) = (at(1200, offset: 300), at(1200, offset: 50), at(1000), at(1400))
  tops: List<Point> = [kept, absorbed, left, right]
  peaks = peaks_at(tops)
  first = CrownFix.merge(Crown(kept), Crown(absorbed))
  expect merge_offer(left, right, tops, peaks, [first]) is none
  expect merge_offer(left, right, tops, peaks, [first, :remove(kept)]) is none
  expect merge_offer(kept, left, tops, peaks, [first]) is not none
}

test "a top is still an absorbed one when only a later merge of its tree is left" {
  (kept, absorbed, left, right) = (at(1200, offset: 300), at(1200, offset: 50), at(1000), at(1400))
  neighbor = at(1200, offset: 500, elevation: each(900, 1100))
  distinct = peak_with(at(1100, offset: 350), 300)
  tops: List<Point> = [kept, absorbed, left, right, neighbor]
  peaks = [distinct] + peaks_at(tops)
  first = merge_offer(kept, absorbed, tops, peaks, []) else panic("it's offered")
  second = merge_offer(kept, neighbor, tops, peaks, [first]) else panic("it's offered")
  offered = split_offers(second.tops()[0], tops, peaks, [second])
  expect offered.size == 3 and offered[..2].has(absorbed) and offered[2] == distinct.point
  expect merge_offer(left, right, tops, peaks, [second]) is none
}

test "a top that's no tree is in no crown, but stays hidden under a merge across it" {
  (left, removed, right) = (at(1000), at(1200), at(1400))
  tops: List<Point> = [left, removed, right]
  peaks = peaks_at(tops)
  expect split_offers(left, tops, peaks, [:remove(removed)]).is_empty()
  across = merge_offer(left, right, tops, peaks, [:remove(removed)]) else panic("it's offered")
  expect across == :merge(Crown(left), Crown(right))
  expect crown_fixes.apply([across], tops) == [left]
}

test "an absorbed top that goes with a split is the new tree's, though a third is nearer" {
  (kept, absorbed, peak, third) = (at(1000), at(1400), at(1400, offset: 200), at(1550))
  tops: List<Point> = [kept, absorbed, third]
  peaks = peaks_at(tops + [peak])
  fixes: List<CrownFix> = [:merge(Crown(kept), Crown(absorbed, peaks: [peak])), :split(kept, peak)]
  expect [kept, peak, third].map(top => split_offers(top, tops, peaks, fixes))
    == [[], [absorbed], []]
}

test "a saved merge that lists a hidden top gives the same trees, but doesn't pass that top on" {
  (kept, hidden, third, fourth, fifth) = (at(1000), at(1300), at(1500), at(1700), at(1990))
  tops: List<Point> = [kept, hidden, third, fourth, fifth]
  peaks = peaks_at(tops)
  first: CrownFix = each(CrownFix.merge(Crown(kept), Crown(hidden)), CrownFix.remove(hidden))
  saved = CrownFix.merge(Crown(third, peaks: [hidden]), Crown(fourth))
  expect not crown_fixes.apply([saved], tops).has(hidden)
  expect split_offers(third, tops, peaks, [first, saved]) == [fourth]
  expect split_offers(kept, tops, peaks, [first, saved]).has(hidden) == (first is :merge(..))

  again = merge_offer(third, fifth, tops, peaks, [first, saved]) else panic("it's offered")
  expect crown_fixes.apply([again], tops) == [kept, hidden, third]
}

test "a tree that's merged again doesn't bring a third crown's peak from between its two tops" {
  (neighbor, kept, absorbed, third) = (at(800), at(1000), at(1400), at(1200, offset: 300))
  tops: List<Point> = [neighbor, kept, absorbed, third]
  between = at(1200, offset: 150)
  peaks = peaks_at(tops + [between])
  first = merges(kept, trees_at(tops), peaks, no_holds).first_where(it => it.other == absorbed)?.fix
    else panic("it's offered")
  after = trees_at(crown_fixes.apply([first], tops))
  second = merges(kept, after, peaks, Holds([first]))[0].fix
  expect first.covers(between) and second.covers(absorbed) and not second.covers(between)
}

test "a split is offered at the peaks of this crown, and not its neighbor's" {
  all = trees_at([at(1000), at(1400)])
  peaks = [(640, 300), (900, 90), (1000, 500), (1150, 120), (1250, 140), (1400, 400)].map(
    ((distance, room)) => peak_with(at(distance), room)
  )
  expect splits(at(1000), all, peaks, no_holds).map(choice => choice.other.distance) == [1150, 900]
}

test "of many choices, the three nearest trees and the three most distinct peaks are offered" {
  top = at(1000)
  around = [at(1000, offset: 240), at(790), at(1230), at(1000, offset: -220)]
  expect merges(top, trees_at([top] + around), [], no_holds).map(choice => choice.other)
    == [around[1], around[3], around[2]]

  peaks = around.map(point => peak_with(point, point.distance + point.offset))
  expect splits(top, trees_at([top]), peaks, no_holds).map(choice => choice.other)
    == [around[0], around[2], around[1]]
}
