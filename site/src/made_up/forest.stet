// Makes up the forest that the laser flies over, in meters. Detection never sees any of this.
import math { tau }
import random { Rng }
import ../rules/strip
import ./terrain { Terrain }

const length = F64(strip.length_in_meters)
const half_width = F64(strip.half_width) / 100.0

// `spread` is a crown's radius and `depth` its length, each as a share of the tree's height.
// `opacity` is the chance that a crown stops a pulse. A boulder passes for a small tree.
pub table Species | spread: F64 | depth: F64 | opacity: F64 {
  spruce          | 0.085       | 0.78       | 0.95
  pine            | 0.08        | 0.38       | 0.8
  birch           | 0.085       | 0.52       | 0.7
  boulder         | 0.5         | 1.0        | 1.0
}

// `brush` is the share of pulses that the undergrowth stops, where it's thickest.
pub table Growth | label: Str                 | main: Species | height: F64 | per_hectare: F64 | brush: F64 {
  clearing       | "Clearing with seed trees" | :pine         | 21.0        | 45.0             | 0.3
  bog            | "Pine bog"                 | :pine         | 6.0         | 380.0            | 0.1
  saplings       | "Spruce saplings"          | :spruce       | 4.5         | 1900.0           | 0.55
  thicket        | "Unthinned spruce"         | :spruce       | 12.0        | 1900.0           | 0.96
  young_pine     | "Young pine"               | :pine         | 11.0        | 1300.0           | 0.3
  birch_grove    | "Birch grove"              | :birch        | 17.5        | 750.0            | 0.75
  thinned_pine   | "Thinned pine"             | :pine         | 18.0        | 650.0            | 0.2
  old_pine       | "Old pine heath"           | :pine         | 23.5        | 380.0            | 0.1
  old_spruce     | "Old spruce"               | :spruce       | 26.0        | 620.0            | 0.72
}

pub data Plot { start: F64, end: F64, growth: Growth }

// A tree has one crown, except that a birch may fork into two.
pub data Crown {
  species: Species,
  distance: F64,
  offset: F64,
  height: F64,
  radius: F64,
  is_fork: Bool = false,
}

// The plots and the crowns are in order along the strip.
pub data Forest { terrain: Terrain, plots: List<Plot>, crowns: List<Crown> }

pub const widest_crown = 3.5

pub fn grow(parcel: Int) -> Forest {
  var rng = random.new(parcel)
  terrain = Terrain.random(edit rng)
  plots = lay_out_plots(edit rng)
  var crowns = plots.flat_map(plot => plant(edit rng, plot))
  crowns.sort_by(crown => crown.distance)
  Forest { terrain, plots, crowns }
}

// Deals the kinds of growth like cards, so that every parcel has a good mix.
fn lay_out_plots(edit rng: Rng) -> List<Plot> {
  var plots = List<Plot>(), deck = List<Growth>(), start = 0.0
  while start < length {
    if deck.is_empty() {
      deck = Growth.all.filter(growth => growth != plots.last()?.growth)
      rng.shuffle(edit deck)
    }

    reach = start + F64(rng.between(110, 250))
    end = if reach > length - 90.0 { length } else { reach }
    plots.push(Plot { start, end, growth: deck.remove(0) })
    start = end
  }

  plots
}

fn plant(edit rng: Rng, plot: Plot) -> List<Crown> {
  hectares = (plot.end - plot.start) * 2.0 * half_width / 10_000.0
  vigor = 0.92 + 0.16 * rng.float()
  var crowns = List<Crown>()
  for _ in 0..(plot.growth.per_hectare * hectares).to_int_clamped(0, 10_000) {
    (distance, offset) = open_spot(edit rng, plot, crowns)
    species = pick_species(edit rng, plot.growth)
    height = if species == :boulder {
      2.2 + rng.float()
    } else {
      plot.growth.height * vigor * (1.0 + 0.1 * rng.normal()).clamp(0.7, 1.2)
    }

    radius = min((0.55 + species.spread * height) * (0.9 + 0.2 * rng.float()), widest_crown)
    crown = Crown { species, distance, offset, height, radius }
    crowns.push(crown)
    if species == :birch and rng.chance(0.3) { crowns.push(fork_of(edit rng, crown)) }
  }

  crowns
}

fn pick_species(edit rng: Rng, growth: Growth) -> Species {
  if growth == :clearing and rng.chance(0.2) { return :boulder }
  if rng.chance(0.85) { growth.main } else if growth.main == :birch { :spruce } else { :birch }
}

// Trees compete for light, so each takes the roomiest of a few random spots.
fn open_spot(edit rng: Rng, plot: Plot, crowns: [Crown]) -> (F64, F64) {
  spots = List.filled_by(
    4,
    _ => (
      plot.start + (plot.end - plot.start) * rng.float(),
      (half_width - 0.3) * (2.0 * rng.float() - 1.0),
    ),
  )
  spots.max_by(((distance, offset)) => room_at(distance, offset, crowns)) else spots[0]
}

fn room_at(distance: F64, offset: F64, crowns: [Crown]) -> F64 {
  var room = F64.infinity()
  for crown in crowns {
    (along, across) = (crown.distance - distance, crown.offset - offset)
    room = min(room, along * along + across * across)
  }

  room
}

fn fork_of(edit rng: Rng, crown: Crown) -> Crown {
  angle = tau * rng.float()
  Crown {
    ..crown,
    distance: crown.distance + crown.radius * angle.cos(),
    offset: crown.offset + crown.radius * angle.sin(),
    height: crown.height * 0.96,
    radius: crown.radius * 0.65,
    is_fork: true,
  }
}
