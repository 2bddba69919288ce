// Keeps the labels over the treetops from covering each other.

const width = 32.0
const height = 12.0

// Raises each label, a line at a time, until it's clear of those before it and of `taken`.
pub fn spread_out(wanted: [(F64, F64)], taken: [(F64, F64)] = []) -> List<(F64, F64)> {
  var placed = taken.list()
  for (x, lowest) in wanted {
    var y = lowest
    while placed.any(other => (other.0 - x).abs() < width and (other.1 - y).abs() < height) {
      y -= height
    }

    placed.push((x, y))
  }

  placed[taken.size..]
}

expect spread_out([(0.0, 50.0), (10.0, 55.0), (50.0, 50.0)])
  == [(0.0, 50.0), (10.0, 31.0), (50.0, 50.0)]

expect spread_out([(0.0, 50.0)], taken: [(5.0, 50.0)]) == [(0.0, 38.0)]
