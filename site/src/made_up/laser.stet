// Flies a laser over a made-up forest. Each pulse goes straight down, and gives one point where
// something stops it.
import random { Rng }
import ../rules/strip { Cloud, Point }
import ./forest { Crown, Forest, Plot }

pub const pulses_per_square_meter = 12

const pulse_count = pulses_per_square_meter * strip.length * 2 * strip.half_width / 10_000
const golden_ratio = 0.618033988749895

pub fn fly_over(woods: Forest, parcel: Int) -> Cloud {
  var rng = random.stream(parcel, 1)
  var points = List<Point>(), first_crown = 0, plot = 0
  for pulse in 0..pulse_count {
    distance = pulse * strip.length / pulse_count
    offset = sweep(edit rng, pulse)
    (along, across) = (F64(distance) / 100.0, F64(offset) / 100.0)
    while along >= woods.plots[plot].end { plot += 1 }
    while woods.crowns.get(first_crown) is some(crown)
        and crown.distance < along - forest.widest_crown {
      first_crown += 1
    }

    height = stop_in_canopy(edit rng, woods.crowns[first_crown..], along, across)
      else stop_on_floor(edit rng, woods.plots[plot], along)
    meters = woods.terrain.elevation(along, across) + height
    points.push(Point { distance, offset, elevation: (meters * 100.0).to_int_clamped(0, 50_000) })
  }

  Cloud(points)
}

// Steps of the golden ratio cover the strip's width evenly, and the jitter hides their pattern.
fn sweep(edit rng: Rng, pulse: Int) -> strip.Offset {
  share = (F64(pulse) * golden_ratio + 0.03 * rng.float()).floor_mod(1.0)
  ((2.0 * share - 1.0) * F64(strip.half_width)).to_int_clamped(-strip.half_width, strip.half_width)
}

// The height of the highest branch that stops the pulse, if any does.
fn stop_in_canopy(edit rng: Rng, crowns: [Crown], along: F64, across: F64) -> F64? {
  var highest = 0.0
  for crown in crowns {
    (dx, dy) = (crown.distance - along, crown.offset - across)
    if dx > forest.widest_crown { break }
    squared = (dx * dx + dy * dy) / (crown.radius * crown.radius)
    if squared < 1.0 and rng.float() < crown.species.opacity {
      highest = max(highest, stop_in_crown(edit rng, crown, squared.sqrt()))
    }
  }

  if highest > 0.0 { highest } else { none }
}

// `out` is 0 at the trunk and 1 at the tips of the longest branches.
fn stop_in_crown(edit rng: Rng, crown: Crown, out: F64) -> F64 {
  luck = rng.float()
  if crown.species != :boulder and not crown.is_fork and out < 0.16 and luck > 0.62 {
    return crown.height * rng.float()  // The pulse glanced off the trunk.
  }

  drop = match crown.species {
    :spruce => out * (0.55 + 0.45 * out)
    :pine => 0.2 * out + 0.55 * out * out
    :birch | :boulder => 0.1 * out + 0.7 * (1.0 - (1.0 - out * out).sqrt())
  }

  // Most pulses stop near the crown's surface, and a few get deep inside it.
  sunk = (1.0 - drop) * (1.0 - crown.species.opacity) * 3.0 * luck * luck * luck
  crown.height * (1.0 - crown.species.depth * (drop + sunk))
}

// The undergrowth comes in patches, under which hardly a pulse gets to the ground.
fn stop_on_floor(edit rng: Rng, plot: Plot, along: F64) -> F64 {
  thickness = (0.95 + 0.3 * (along / 7.0).sin() + 0.2 * (along / 2.9).sin()).clamp(0.0, 1.0)
  luck = rng.float()
  if rng.float() < plot.growth.brush * thickness {
    0.3 + 1.3 * luck * luck
  } else {
    0.1 * (luck - 0.5)
  }
}
