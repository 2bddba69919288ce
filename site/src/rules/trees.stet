// Measures a tree, and sums up a group of them.
import ./ground { Ground }
import ./strip { Point, Span }

// The ground beneath a tree is vouched for by the points that reached it within this radius.
pub const footing_radius = 250

pub data Tree { top: Point, height: Int, ground_hits: Int, is_uncertain: Bool }

// README.md's rule 1: a tree's height is measured from the ground beneath it, and is uncertain
// where few points reached the ground.
pub spec fn is_measured(tree: Tree, ground: Ground, hits_needed: Int) -> Bool {
  hits = ground.hits.points.count(hit => strip.squared_gap(hit, tree.top) <= 250 * 250)

  tree.height == tree.top.elevation - ground.surface.beneath(tree.top)
    and tree.ground_hits == hits
    and tree.is_uncertain == (hits < hits_needed)
}

pub fn measure(top: Point, ground: Ground, hits_needed: Int) -> Tree {
  claim result.top == top and is_measured(result, ground, hits_needed)

  // No height is passed off as certain unless some point really did reach the ground close by.
  claim if hits_needed > 0 and not result.is_uncertain {
    any hit in ground.hits.points { (hit.distance - top.distance).abs() <= 250 }
  }

  ground_hits = ground.hits.count_around(top, footing_radius)
  Tree {
    top,
    height: ground.surface.height_of(top),
    ground_hits,
    is_uncertain: ground_hits < hits_needed,
  }
}

// The trees whose tops are in a stretch of the strip.
pub data Group { span: Span, trees: List<Tree> }

// README.md's rule 2: a tree is counted where its top is, in a stand or between the cursors.
pub fn Group.new(span: Span, all: [Tree]) -> Group {
  claim result.span == span
  claim result.trees == all.filter(tree => span.start * 100 <= tree.top.distance < span.end * 100)

  Group { span, trees: all.filter(tree => span.holds(tree.top)) }
}

pub fn Group.uncertain(self) -> Int { @trees.count(tree => tree.is_uncertain) }

pub fn Group.tallest(self) -> Tree? {
  claim (result is none) == @trees.is_empty()
  claim if result is some(tallest) {
    @trees.has(tallest) and every tree in @trees { tree.height <= tallest.height }
  }

  @trees.max_by(tree => tree.height)
}

pub fn Group.mean_height(self) -> Int? {
  // It's within a centimeter of the true mean, and uncertain heights count too.
  claim (result is none) == @trees.is_empty()
  claim if result is some(mean) {
    (@trees.sum(tree => tree.height) - mean * @trees.size).abs() < @trees.size
  }

  if @trees.is_empty() { return none }
  @trees.sum(tree => tree.height) / @trees.size
}

// README.md's rule 1: a mean is uncertain when most of its heights are. Exactly half isn't most.
pub fn Group.is_mean_uncertain(self) -> Bool {
  claim result
    == (@trees.count(tree => tree.is_uncertain) > @trees.count(tree => not tree.is_uncertain))

  2 * @uncertain() > @trees.size
}

// A meter of the strip is a thousandth of a hectare.
pub fn Group.per_hectare(self) -> Int? {
  // It's rounded to the nearest tree.
  spec meters = @span.end - @span.start
  claim (result is none) == (meters == 0)
  claim if result is some(density) { 2 * (density * meters - @trees.size * 1000).abs() <= meters }

  density_of(@trees.size, @span)
}

pub fn density_of(count: Size, span: Span) -> Int? {
  square_meters = span.meters() * 2 * strip.half_width / 100
  if square_meters == 0 { return none }
  (count * 10_000 + square_meters / 2) / square_meters
}

pub const class_meters = 2
pub const class_count = 17

// How many trees are in each two-meter class of height. The last class takes all the taller ones.
pub fn Group.height_classes(self) -> List<Int> {
  claim result.size == class_count and result.sum() == @trees.size
  claim every class in 0..17 {
    result[class] == @trees.count(
      tree => (class == 0 or class * 200 <= tree.height)
        and (class == 16 or tree.height < class * 200 + 200)
    )
  }

  var counts = List.filled(class_count, 0)
  for tree in @trees {
    counts[(tree.height / (class_meters * 100)).clamp(0, class_count - 1)] += 1
  }

  counts
}
