// Finds the ground under the branches. The lowest point of each small cell is a guess at it. A
// plane is fitted to the guesses near each post, again and again, each time paying less heed to
// those above it, until it has sunk through the undergrowth. That leaves it a little low, so a last
// fit settles it among all the points that lie near it.
import ./ground { Ground, Post, Surface }
import ./strip { Cloud, Point }

const lanes = 4
const sinking_reach = 600
const settling_reach = 300
const fewest_each_side = 6
const rounds = 10

pub fn find_surface(cloud: Cloud) -> Surface {
  lowest = lowest_points(cloud)
  rough = fit_surface(distance => sink_plane(guesses_near(lowest, distance, sinking_reach)))
  hits = Ground(rough, cloud).hits
  fit_surface(distance => fit_plane(guesses_near(hits, distance, settling_reach)))
}

fn fit_surface(plane_at: fn(Int) -> Plane) -> Surface {
  edge = F64(strip.half_width)
  posts = List.filled_by(ground.post_count, i => {
    plane = plane_at(i * ground.post_spacing)
    Post {
      right: plane.at(0.0, -edge).round().to_int_clamped(0, 50_000),
      left: plane.at(0.0, edge).round().to_int_clamped(0, 50_000),
    }
  })

  Surface { posts }
}

fn lowest_points(cloud: Cloud) -> Cloud {
  var cells = List<Point?>.filled(ground.post_count * lanes, none)
  for point in cloud.points {
    lane = (point.offset + strip.half_width) * lanes / (2 * strip.half_width + 1)
    cell = point.distance / ground.post_spacing * lanes + lane
    if cells[cell] is some(lowest) and lowest.elevation <= point.elevation { continue }
    cells[cell] = point
  }

  Cloud(cells.filter_map(cell => cell))
}

fn sink_plane(take guesses: List<Guess>) -> Plane {
  var plane = fit_plane(guesses)
  for round in 0..rounds {
    slack = max(100.0 * F64(0.5).powi(round), 5.0)
    for edit guess in guesses {
      guess.weight = trust(guess.z - plane.at(guess.x, guess.y), slack)
    }

    plane = fit_plane(guesses)
  }

  plane
}

// A guess, with x measured from the post.
data Guess { x: F64, y: F64, z: F64, weight: F64 = 1.0 }

// Looks further afield on a side that has too few guesses close by, so that a gap is bridged. Near
// an end of the strip it looks further the other way, or a few twigs could tip the plane.
fn guesses_near(guesses: Cloud, distance: Int, reach: Int) -> List<Guess> {
  center = distance.clamp(reach, strip.length - reach)
  middle = guesses.first_from(center)
  first = min(guesses.first_from(center - reach), max(middle - fewest_each_side, 0))
  past =
    max(guesses.first_from(center + reach), min(middle + fewest_each_side, guesses.points.size))
  guesses.points[first..past].map(point => Guess {
    x: F64(point.distance - distance),
    y: F64(point.offset),
    z: F64(point.elevation),
  })
}

// A guess on or under the plane is trusted fully, and one well above it hardly at all.
fn trust(above: F64, slack: F64) -> F64 { 1.0 / (1.0 + (max(above, 0.0) / slack).powi(4)) }

data Plane { middle: Guess, slope_x: F64, slope_y: F64 }

fn Plane.at(self, x: F64, y: F64) -> F64 {
  @middle.z + @slope_x * (x - @middle.x) + @slope_y * (y - @middle.y)
}

// Weighted least squares.
fn fit_plane(guesses: [Guess]) -> Plane {
  middle = if guesses.is_empty() {
    Guess { x: 0.0, y: 0.0, z: 0.0 }
  } else {
    weighted_middle(guesses)
  }

  // Starting above zero keeps the plane level in a direction that the guesses say nothing about.
  var xx = 100.0, yy = 100.0, xy = 0.0, xz = 0.0, yz = 0.0
  for guess in guesses {
    (x, y, z) = (guess.x - middle.x, guess.y - middle.y, guess.z - middle.z)
    xx += guess.weight * x * x
    yy += guess.weight * y * y
    xy += guess.weight * x * y
    xz += guess.weight * x * z
    yz += guess.weight * y * z
  }

  determinant = xx * yy - xy * xy
  Plane {
    middle,
    slope_x: (xz * yy - yz * xy) / determinant,
    slope_y: (yz * xx - xz * xy) / determinant,
  }
}

fn weighted_middle(guesses: [Guess]) -> Guess {
  var x = 0.0, y = 0.0, z = 0.0
  for guess in guesses {
    x += guess.weight * guess.x
    y += guess.weight * guess.y
    z += guess.weight * guess.z
  }

  total = guesses.sum(guess => guess.weight)
  Guess { x: x / total, y: y / total, z: z / total }
}
