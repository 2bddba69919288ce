// Keeps the labels over the treetops from covering each other, and from under the height axis. A
// label's place is that of the top that it would stand right over.

pub data Extent { width: F64, height: F64 }

const usual = Extent { width: 32.0, height: 12.0 }
pub const on_ruler = Extent { width: 64.0, height: 16.0 }

// How far a label's foot is above its place.
const rise = 10.0

// The axis has its numbers down the picture's left edge, and its caption in the top left corner.
const numbers_width = 34.0
const caption = Extent { width: 240.0, height: 22.0 }

// Places each label clear of those before it and of `taken`.
pub fn spread_out(tops: [(F64, F64)], taken: [(F64, F64)] = []) -> List<(F64, F64)> {
  var placed = taken.list()
  for top in tops { placed.push(place(top, usual, taken: placed)) }
  placed[taken.size..]
}

// Raises a label a line at a time until it's clear. If that leaves no room, it goes under its top.
pub fn place(top: (F64, F64), label: Extent, taken: [(F64, F64)] = []) -> (F64, F64) {
  half = label.width / 2.0
  x = if top.0 < 0.0 { min(top.0, -half) } else { max(top.0, numbers_width + half) }
  highest = rise + label.height + if x - half < caption.width { caption.height } else { 0.0 }
  raised = first_clear(x, top.1, -usual.height, taken)
  if raised >= highest or top.1 < 0.0 { return (x, raised) }
  (x, first_clear(x, max(top.1 + 2.0 * rise + label.height, highest), usual.height, taken))
}

fn first_clear(x: F64, from: F64, step: F64, taken: [(F64, F64)]) -> F64 {
  var y = from
  while taken.any(it => (it.0 - x).abs() < usual.width and (it.1 - y).abs() < usual.height) {
    y += step
  }

  y
}

expect spread_out([(300.0, 50.0), (310.0, 55.0), (350.0, 50.0)])
  == [(300.0, 50.0), (310.0, 31.0), (350.0, 50.0)]

expect spread_out([(300.0, 50.0)], taken: [(305.0, 50.0)]) == [(300.0, 38.0)]

test "a label moves out from under the axis, unless its top is out of the picture" {
  expect spread_out([(3.0, 90.0), (-3.0, 90.0)]) == [(50.0, 90.0), (-16.0, 90.0)]
  expect spread_out([(100.0, 30.0), (300.0, 30.0), (150.0, -5.0)])
    == [(100.0, 62.0), (300.0, 30.0), (150.0, -5.0)]
}
