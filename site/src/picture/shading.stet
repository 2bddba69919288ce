// Gives each laser point its color.
import ../rules/detection { Scan }
import ../rules/ground
import ./raster { Color }

pub const ground_color = Color(0xe09a55)

// The colors of heights that are `ramp_step` centimeters apart, from the ground up.
const ramp =
  [0x4257a0, 0x2f8cc4, 0x1fa79b, 0x4fcb72, 0xb4e04f, 0xfbe98a, 0xfff8e0].map(rgb => Color(u32(rgb)))

const ramp_step = 500

pub fn heights_of(scan: Scan) -> List<i32> {
  scan.cloud.points.map(point => i32(scan.ground.surface.height_of(point)))
}

pub fn by_height(heights: [i32]) -> List<Color> { heights.map(height => height_color(height)) }

pub fn height_color(height: Int) -> Color {
  if height <= ground.tolerance { return ground_color }
  step = min(height / ramp_step, ramp.size - 2)
  ramp[step].toward(ramp[step + 1], min(F64(height - step * ramp_step) / F64(ramp_step), 1.0))
}

expect [15, 500, 750, 9000].map(height_color)
  == [ground_color, Color(0x2f8cc4), Color(0x279ab0), Color(0xfff8e0)]
