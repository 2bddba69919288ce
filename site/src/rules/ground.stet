// The ground under the strip, and the points that reached it.
import ./strip { Cloud, Elevation, Point }

pub const post_spacing = 200
pub const post_count = strip.length / post_spacing + 1

// A point counts as having reached the ground if it's no higher above it than this.
pub const tolerance = 15

// The ground's elevation at each edge of the strip, at one place along it.
pub data Post { right: Elevation, left: Elevation }

// The ground runs straight from post to post, and from edge to edge.
pub data Surface { posts: List<Post> } where posts.size == post_count

// README.md's rule 1 measures a tree's height from this.
pub fn Surface.beneath(self, point: Point) -> Elevation {
  spec before = @posts[point.distance / post_spacing]
  spec after = @posts[point.distance / post_spacing + 1]

  // Only the four nearest corners have a say, however the ground rises or falls elsewhere.
  claim result >= min(min(before.right, before.left), min(after.right, after.left))
  claim result <= max(max(before.right, before.left), max(after.right, after.left))

  // Each corner counts by how near it is, and rounding takes off less than 2 cm.
  spec x = point.distance % 200
  spec y = point.offset + 500
  spec exact = (before.right * (200 - x) + after.right * x) * (1000 - y)
    + (before.left * (200 - x) + after.left * x) * y
  claim 0 <= exact - result * 200_000 < 2 * 200_000

  (behind, ahead) =
    (@posts[point.distance / post_spacing], @posts[point.distance / post_spacing + 1])
  along = point.distance % post_spacing
  right = blend(behind.right, ahead.right, along, post_spacing)
  left = blend(behind.left, ahead.left, along, post_spacing)
  blend(right, left, point.offset + strip.half_width, 2 * strip.half_width)
}

type Steps = Int where 0 <= it <= 2 * strip.half_width

fn blend(from: Elevation, to: Elevation, part: Steps, whole: Steps) -> Elevation {
  require part <= whole and whole > 0
  claim min(from, to) <= result <= max(from, to)
  claim 0 <= from * (whole - part) + to * part - result * whole < whole

  (from * (whole - part) + to * part) / whole
}

pub fn Surface.height_of(self, point: Point) -> Int { point.elevation - @beneath(point) }

pub data Ground { surface: Surface, hits: Cloud }

pub fn Ground.new(take surface: Surface, cloud: Cloud) -> Ground {
  claim identical(result.surface, surface)
  claim is_permutation(
    result.hits.points,
    cloud.points.filter(point => point.elevation <= surface.beneath(point) + 15),
  )

  hits = Cloud(cloud.points.filter(point => surface.height_of(point) <= tolerance))
  Ground { surface, hits }
}
