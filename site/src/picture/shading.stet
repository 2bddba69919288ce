// Gives each laser point its color.
import ../rules/detection { Scan }
import ../rules/ground
import ../rules/stands
import ../rules/trees { Group }
import ./crowns
import ./raster { Color }

pub table Coloring | label: Str {
  height           | "Height"
  trees            | "Trees"
  stands           | "Stands"
}

pub const ground_color = Color(0xe09a55)

// The colors of heights that are `ramp_step` centimeters apart, from the ground up.
const ramp =
  [0x4257a0, 0x2f8cc4, 0x1fa79b, 0x4fcb72, 0xb4e04f, 0xfbe98a, 0xfff8e0].map(rgb => Color(u32(rgb)))

const ramp_step = 500

pub fn heights_of(scan: Scan) -> List<i32> {
  scan.cloud.points.map(point => i32(scan.ground.surface.height_of(point)))
}

pub fn by_height(heights: [i32]) -> List<Color> { heights.map(height => height_color(height)) }

pub fn height_color(height: Int) -> Color {
  if height <= ground.tolerance { return ground_color }
  step = min(height / ramp_step, ramp.size - 2)
  ramp[step].toward(ramp[step + 1], min(F64(height - step * ramp_step) / F64(ramp_step), 1.0))
}

const leftover_color = Color(0x3a4650)

// Gives each point the color of its tree, which `colors` has for each tree in turn.
pub fn by_tree(heights: [i32], owners: [i32], colors: [Color]) -> List<Color> {
  List.filled_by(heights.size, i => {
    if heights[i] <= ground.tolerance { return ground_color }
    if owners[i] == crowns.no_tree { leftover_color } else { colors[owners[i]] }
  })
}

const rainbow = [
  0x5fd38d, 0x62b6f7, 0xf5d95e, 0xc79bf5, 0x4fd8d8, 0xf78f8f, 0xb9e769, 0x8f9df7, 0xf0f0e0,
].map(rgb => Color(u32(rgb)))

// The colors take turns along the strip, so neighbors seldom share one.
pub fn tree_colors(count: Size) -> List<Color> {
  List.filled_by(count, i => rainbow[i % rainbow.size])
}

// The color of each tree's stand, for all the trees in order.
pub fn stand_colors(all: [Group]) -> List<Color> {
  all.flat_map(stand => {
    rgb = stands.stage_of(stand).color.strip_prefix("#")?.parse_digits(16) else panic("it's hex")
    List.filled(stand.trees.size, Color(u32(rgb)))
  })
}

const night = Color(0x0b171a)

// Brightens one tree's points, and dims all the others.
pub fn spotlight(colors: [Color], owners: [i32], tree: Int) -> List<Color> {
  List.filled_by(colors.size, i => {
    if owners[i] == tree {
      colors[i].toward(Color(0xffffff), 0.12)
    } else {
      colors[i].toward(night, 0.45)
    }
  })
}

expect [15, 500, 750, 9000].map(height_color)
  == [ground_color, Color(0x2f8cc4), Color(0x279ab0), Color(0xfff8e0)]
