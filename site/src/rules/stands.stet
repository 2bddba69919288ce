// Divides the trees into stands.
import ./strip { Distance, Meter, Point, Span }
import ./trees { Group, Tree }

// The stands lie end to end, from the start of the strip to its end.
pub spec fn covers_strip(stands: [Group]) -> Bool {
  stands.size > 0
    and stands[0].span.start == 0
    and stands[stands.size - 1].span.end == strip.length_in_meters
    and (every stand in stands { stand.span.start < stand.span.end })
    and (every i in 1..stands.size { stands[i - 1].span.end == stands[i].span.start })
}

// A stand starts at each boundary, and nowhere else but at the start of the strip.
pub spec fn are_cut_at(stands: [Group], boundaries: [Meter]) -> Bool {
  (every stand in stands { stand.span.start == 0 or boundaries.has(stand.span.start) })
    and (every stand in stands {
      stand.span.end == strip.length_in_meters or boundaries.has(stand.span.end)
    })
    and (every at in boundaries {
      at == strip.length_in_meters or stands.any(stand => stand.span.start == at)
    })
    and (every stand in stands {
      every at in boundaries { at <= stand.span.start or stand.span.end <= at }
    })
}

// The boundaries may come in any order, and may repeat.
pub fn divide(boundaries: [Meter], all: [Tree]) -> List<Group> {
  claim covers_strip(result) and are_cut_at(result, boundaries)
  claim every stand in result {
    stand.trees == all.filter(tree => stand.span.holds(tree.top))
  }

  // README.md's rule 2: each tree belongs to exactly one stand.
  claim every tree in all { result.count(stand => stand.trees.has(tree)) == 1 }
  claim result.sum(stand => stand.trees.size) == all.size

  var stands = List<Group>(), start: Meter = 0
  while start < strip.length_in_meters {
    invariant every tree in all {
      stands.count(stand => stand.trees.has(tree)) == Int(tree.top.distance < start * 100)
    }

    invariant stands.sum(stand => stand.trees.size)
      == all.count(tree => tree.top.distance < start * 100)

    end = next_boundary(boundaries, start)
    proof counts_add_up(all, Span { start, end })
    stands.push(Group(Span { start, end }, all))
    start = end
  }

  stands
}

// The position of the stand that a place is in. The very end of the strip is in the last.
pub fn index_at(stands: [Group], at: Meter) -> Int {
  claim if covers_strip(stands) {
    0 <= result < stands.size
      and stands[result].span.start <= at
      and (at < stands[result].span.end or at == strip.length_in_meters)
  }

  stands.partition_point(stand => stand.span.start <= at) - 1
}

// The nearest whole meter to a spot that she has clicked, of those in the same stand.
pub fn place_near(stands: [Group], spot: Distance) -> Meter {
  claim (result * 100 - spot).abs() < 100
  claim every stand in stands {
    if stand.span.start * 100 <= spot < stand.span.end * 100 {
      stand.span.start <= result < stand.span.end
    }
  }

  nearest = (spot + 50) / 100
  if stands.any(stand => stand.span.end == nearest) { spot / 100 } else { nearest }
}

fn next_boundary(boundaries: [Meter], after: Meter) -> Meter {
  require after < strip.length_in_meters
  claim after < result and (result == strip.length_in_meters or boundaries.has(result))
  claim every at in boundaries { at <= after or result <= at }

  var next: Meter = strip.length_in_meters
  for at in boundaries {
    if after < at < next { next = at }
  }

  next
}

proof fn counts_add_up(all: [Tree], span: Span) {
  claim all.count(tree => tree.top.distance < span.start * 100)
      + all.filter(tree => span.holds(tree.top)).size
    == all.count(tree => tree.top.distance < span.end * 100)

  if all.size > 0 { counts_add_up(all[..all.size - 1], span) }
}

// Finnish forestry's development classes, as far as height and density alone can tell them.
pub table Stage | label: Str    | finnish: Str                 | color: Literal {
  open          | "Open"        | "aukea"                      | "#c9a66b"
  saplings      | "Saplings"    | "taimikko"                   | "#6fb7e8"
  young         | "Young"       | "nuori kasvatusmetsikkö"     | "#4fd1b0"
  advanced      | "Middle-aged" | "varttunut kasvatusmetsikkö" | "#a6d96a"
  mature        | "Mature"      | "uudistuskypsä metsikkö"     | "#f4d35e"
}

pub fn stage_of(stand: Group) -> Stage {
  // README.md's rule 8: Open is fewer than 150 trees a hectare, rounded. So it's under 149.5.
  spec meters = stand.span.end - stand.span.start
  claim if meters > 0 {
    (result == :open) == (2 * stand.trees.size * 1000 < 299 * meters)
  }

  stage_by(stand.per_hectare() else 0, stand.mean_height() else 0)
}

// Height has no say in this, so the trees needn't be measured.
pub fn is_open(span: Span, tops: [Point]) -> Bool {
  spec meters = span.end - span.start
  claim if meters > 0 {
    result == (2 * tops.count(top => span.holds(top)) * 1000 < 299 * meters)
  }

  stage_by(trees.density_of(tops.count(top => span.holds(top)), span) else 0, 0) == :open
}

table stage_by(per_hectare: Int, mean_height: Int) -> Stage {
  ..150 | _      => :open
  _     | ..700  => :saplings
  _     | ..1400 => :young
  _     | ..2100 => :advanced
  _     | _      => :mature
}
