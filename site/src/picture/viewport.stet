// Which part of the strip is in view, and where each place is drawn. Lengths here are in meters.
import extra/gestures { Motion }
import ../rules/ground { Surface }
import ../rules/strip { Point, Span }
import ../rules/trees { Tree }

pub const full_width = F64(strip.length_in_meters)
pub const least_width = 12.0

// How much is shown under the lowest ground in view, and over the highest.
const soil_depth = 3.0
const headroom = 35.0

// `lift` is how far the view has been raised, once it's too close for a whole tree to fit.
pub data Viewport { start: F64, width: F64, lift: F64 = 0.0 }

pub fn Viewport.around(middle: F64, width: F64) -> Viewport {
  shown = width.clamp(least_width, full_width)
  Viewport { start: (middle - shown / 2.0).clamp(0.0, full_width - shown), width: shown }
}

pub fn Viewport.showing(span: Span) -> Viewport {
  Viewport.around(F64(span.start + span.end) / 2.0, F64(span.meters()) * 1.3 + 20.0)
}

pub fn Viewport.end(self) -> F64 { @start + @width }

pub fn Viewport.middle(self) -> F64 { @start + @width / 2.0 }

pub fn Viewport.holds(self, point: Point) -> Bool {
  @start <= F64(point.distance) / 100.0 <= @end()
}

// How far across the view a place is, where 0 is the left edge and 100 the right.
pub fn Viewport.percent(self, distance: F64) -> F64 { (distance - @start) / @width * 100.0 }

pub fn Viewport.toward(self, goal: Viewport, share: F64) -> Viewport {
  Viewport {
    start: @start + (goal.start - @start) * share,
    width: @width + (goal.width - @width) * share,
    lift: @lift + (goal.lift - @lift) * share,
  }
}

// A picture's size in pixels. Its `flatness` runs from 0, where the ground has its true shape, to
// 1, where it's level and so the picture shows heights above it.
pub data Pane { width: F64, height: F64, flatness: F64 = 0.0 }

// Turns meters into pixels. `bottom` is the level at the picture's lower edge.
pub data Frame { pane: Pane, start: F64, bottom: F64, x_scale: F64, y_scale: F64 }

// From afar, heights are stretched to fill the picture. Close up, they're true to scale.
pub fn Viewport.side_frame(self, pane: Pane, surface: Surface) -> Frame {
  (low, high) = @levels(pane, surface)
  x_scale = pane.width / @width
  y_scale = max(pane.height / (high - low), x_scale)
  spare = max(high - low - pane.height / y_scale, 0.0)
  Frame { pane, start: @start, bottom: low + @lift.clamp(0.0, spare), x_scale, y_scale }
}

// From above, the strip's width fills the picture, and a frame's levels are offsets.
pub fn Viewport.plan_frame(self, pane: Pane) -> Frame {
  half = F64(strip.half_width) / 100.0
  y_scale = pane.height / (2.0 * half)
  Frame { pane, start: @start, bottom: -half, x_scale: pane.width / @width, y_scale }
}

fn Viewport.levels(self, pane: Pane, surface: Surface) -> (F64, F64) {
  grounds = List.filled_by(65, i => {
    ground_at(surface, @start + @width * F64(i) / 64.0) * (1.0 - pane.flatness)
  })

  ((grounds.min() else 0.0) - soil_depth, (grounds.max() else 0.0) + headroom)
}

// The ground's elevation on the strip's center line.
pub fn ground_at(surface: Surface, distance: F64) -> F64 {
  centimeters = (distance * 100.0).to_int_clamped(0, strip.length - 1)
  F64(surface.beneath(Point { distance: centimeters, offset: 0, elevation: 0 })) / 100.0
}

// Pans and zooms so that what was under the gesture stays under it, until an edge stops it.
pub fn Viewport.follow(self, motion: Motion, pane: Pane, surface: Surface) -> Viewport {
  before = @side_frame(pane, surface)
  width = (@width / motion.scale).clamp(least_width, full_width)
  start = before.distance_at(motion.x - motion.dx) - motion.x / pane.width * width
  moved = Viewport { start: start.clamp(0.0, full_width - width), width }
  level = before.level_at(motion.y - motion.dy)
  moved.holding(level, motion.y, pane, surface)
}

// Raises the view to put a level at the height `y` in the picture, or as near to it as it can.
pub fn Viewport.holding(self, level: F64, y: F64, pane: Pane, surface: Surface) -> Viewport {
  lowest = Viewport { ..self, lift: 0.0 }.side_frame(pane, surface)
  wanted = Viewport { ..self, lift: level - lowest.level_at(y) }
  Viewport { ..self, lift: wanted.side_frame(pane, surface).bottom - lowest.bottom }
}

pub fn Frame.x(self, distance: F64) -> F64 { (distance - @start) * @x_scale }

pub fn Frame.y(self, level: F64) -> F64 { @pane.height - (level - @bottom) * @y_scale }

pub fn Frame.distance_at(self, x: F64) -> F64 { @start + x / @x_scale }

pub fn Frame.level_at(self, y: F64) -> F64 { @bottom + (@pane.height - y) / @y_scale }

// Where a point is drawn from the side, given its height above the ground.
pub fn Frame.from_side(self, point: Point, height: Int) -> (F64, F64) {
  level = @pane.level(F64(point.elevation - height) / 100.0, F64(height) / 100.0)
  (@x(F64(point.distance) / 100.0), @y(level))
}

pub fn Frame.top_of(self, tree: Tree) -> (F64, F64) { @from_side(tree.top, tree.height) }

// Where a point is drawn, from above.
pub fn Frame.from_above(self, point: Point) -> (F64, F64) {
  (@x(F64(point.distance) / 100.0), @y(F64(point.offset) / 100.0))
}

// The level at which to draw something that's `height` above ground of the given elevation.
pub fn Pane.level(self, ground: F64, height: F64) -> F64 { ground * (1.0 - @flatness) + height }

// Round numbers from `low` to `high`, which are at least `least_step` apart.
pub fn ticks(low: F64, high: F64, least_step: F64) -> List<Int> {
  steps = [1, 2, 5, 10, 20, 50, 100, 200, 500]
  step = steps.first_where(size => F64(size) >= least_step) else 1000
  first = (low / F64(step)).ceil().to_int_clamped(-10_000, 10_000)
  last = (high / F64(step)).floor().to_int_clamped(-10_000, 10_000)
  List.filled_by(max(last - first + 1, 0), i => (first + i) * step)
}
