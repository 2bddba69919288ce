// Divides the strip where the trees' height or density changes. Of all the ways to cut it, this
// finds the one whose pieces are most even within themselves, after paying a price for each cut.
import ./strip { Meter }
import ./treetops { Peak }

const slice_meters = 2
const slice_count = strip.length_in_meters / slice_meters

// Heights are compared by their square roots, which vary about this much within any one stand.
const usual_spread = 0.27

// Trees are spaced more evenly than chance would have it, so a change in their count means more.
const density_weight = 3.0

// Far more than rounding can add to a cost.
const rounding = 0.001

// The result is in order, and leaves out the two ends of the strip.
pub fn find_boundaries(tops: [Peak], sensitivity: Int, shortest_stand: Meter) -> List<Meter> {
  claim strip.are_spaced(result, shortest_stand)

  totals = running_totals(tops)
  price = 500.0 * F64(0.55).powi(sensitivity - 1)
  shortest = max(shortest_stand.ceil_div(slice_meters), 1)
  logs = List.filled_by(max(tops.size, slice_count) + 1, n => F64(max(n, 1)).ln())

  // For the strip up to each slice: the least cost of dividing it, and where its last cut then is.
  var least_cost = List.filled(slice_count + 1, F64.infinity())
  var last_cut = List.filled(slice_count + 1, 0)
  least_cost[0] = 0.0
  var earliest: Size = 0
  for end in shortest..=slice_count {
    invariant leave_room(last_cut, shortest)
    invariant every start in 1..shortest { least_cost[start] == F64.infinity() }

    // A cut never makes its pieces less even. So once a start has fallen a cut's price behind a
    // later one, it can't catch up, and needn't be tried again.
    latest = end - shortest
    while earliest < latest {
      rest = unevenness(totals[earliest], totals[latest], latest - earliest, logs)
      if least_cost[earliest] + rest <= least_cost[latest] + rounding { break }
      earliest += 1
    }

    for start in earliest..=latest {
      invariant leave_room(last_cut, shortest)
      invariant every early in 1..shortest { least_cost[early] == F64.infinity() }

      cost = least_cost[start] + price + unevenness(totals[start], totals[end], end - start, logs)
      if cost < least_cost[end] { (least_cost[end], last_cut[end]) = (cost, start) }
    }
  }

  trace_back(last_cut)
}

data Totals { trees: Size = 0, root_heights: F64 = 0.0 }

// The totals of all the slices before each one.
fn running_totals(tops: [Peak]) -> List<Totals> {
  var totals = List.filled(slice_count + 1, Totals {})
  for top in tops {
    edit slice = totals[top.point.distance / (slice_meters * 100) + 1]
    slice.trees += 1
    slice.root_heights += (F64(max(top.height, 0)) / 100.0).sqrt()
  }

  for i in 1..=slice_count {
    totals[i].trees += totals[i - 1].trees
    totals[i].root_heights += totals[i - 1].root_heights
  }

  totals
}

// How unlikely these trees would be in one stand, with normal heights and a Poisson count. Terms
// that add up to the same however the strip is cut are left out.
fn unevenness(before: Totals, through: Totals, slices: Int, logs: [F64]) -> F64 {
  trees = through.trees - before.trees
  if trees == 0 { return 0.0 }
  sum = through.root_heights - before.root_heights
  by_height = sum * sum / (F64(trees) * 2.0 * usual_spread * usual_spread)
  by_density = density_weight * F64(trees) * (logs[trees] - logs[slices])
  -(by_height + by_density)
}

// Each cut leaves at least `shortest` slices on both sides of it.
spec fn leave_room(last_cut: [Int], shortest: Int) -> Bool {
  every end, cut in last_cut { cut == 0 or shortest <= cut <= end - shortest }
}

fn trace_back(last_cut: [Int]) -> List<Meter> {
  claim every shortest: Meter {
    if leave_room(last_cut, shortest) { strip.are_spaced(result, shortest * slice_meters) }
  }

  var boundaries = List<Meter>(), cut = last_cut[slice_count]
  while cut > 0 {
    invariant every shortest: Meter {
      if leave_room(last_cut, shortest) {
        strip.are_spaced(boundaries, shortest * slice_meters)
          and (cut == 0 or shortest <= cut <= slice_count - shortest)
          and every at in boundaries { (cut + shortest) * slice_meters <= at }
      }
    }

    boundaries.push(cut * slice_meters)
    cut = last_cut[cut]
  }

  boundaries.reversed()
}
