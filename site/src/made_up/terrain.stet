// The lie of the land in a made-up parcel, in meters.
import math { tau }
import random { Rng }

const base_elevation = 120.0

data Wave { length: F64, height: F64, phase: F64 }

fn Wave.random(edit rng: Rng, length: F64, height: F64) -> Wave {
  Wave { length: length * (0.8 + 0.4 * rng.float()), height, phase: tau * rng.float() }
}

fn Wave.at(self, distance: F64) -> F64 { @height * (tau * distance / @length + @phase).sin() }

// Ridges and hollows follow each other along the strip, and the ground also tilts across it.
pub type Terrain { hills: List<Wave>, tilt: Wave }

pub fn Terrain.random(edit rng: Rng) -> Terrain {
  sizes = [(1100.0, 8.0), (370.0, 3.5), (110.0, 1.0), (37.0, 0.2)]
  Terrain {
    hills: sizes.map(((length, height)) => Wave.random(edit rng, length, height)),
    tilt: Wave.random(edit rng, 450.0, 0.1),
  }
}

pub fn Terrain.elevation(self, distance: F64, offset: F64) -> F64 {
  base_elevation + @hills.sum(hill => hill.at(distance)) + offset * @tilt.at(distance)
}
