// A picture that's painted a dot at a time. A canvas's own calls are too slow for 288,000 dots.

pub data Color { red: u8, green: u8, blue: u8 }

pub fn Color.new(rgb: u32) -> Color {
  Color { red: u8.wrap(rgb >> 16), green: u8.wrap(rgb >> 8), blue: u8.wrap(rgb) }
}

pub fn Color.toward(self, other: Color, share: F64) -> Color {
  Color {
    red: mix(@red, other.red, share),
    green: mix(@green, other.green, share),
    blue: mix(@blue, other.blue, share),
  }
}

fn mix(from: u8, to: u8, share: F64) -> u8 {
  u8((F64(from) + (F64(to) - F64(from)) * share + 0.5).to_int_clamped(0, 255))
}

pub type Side = Int where 1 <= it <= 8192

// `pixels` has red, green, blue and opacity, row by row. `layers` has the top layer of each pixel.
pub type Raster {
  pub readonly width: Side,
  pub readonly height: Side,
  pub readonly pixels: List<u8>,
  layers: List<u8>,
}

pub fn Raster.new(width: Side, height: Side) -> Raster {
  Raster {
    width,
    height,
    pixels: List.filled(width * height * 4, u8(0)),
    layers: List.filled(width * height, u8(0)),
  }
}

// Paints a round dot with a soft edge, except where a dot of a higher layer already is.
pub fn Raster.dot(edit self, x: F64, y: F64, radius: F64, color: Color, opacity: F64, layer: u8) {
  // A dot that's no larger than a pixel takes just one, which keeps the whole strip quick to paint.
  is_speck = radius <= 0.6
  spread = if is_speck { 0.0 } else { radius }
  (left, right) = pixels_between(x - spread, x + spread, @width)
  (top, bottom) = pixels_between(y - spread, y + spread, @height)
  for row in top..bottom {
    for column in left..right {
      (dx, dy) = (F64(column) + 0.5 - x, F64(row) + 0.5 - y)
      cover = if is_speck { 1.0 } else { min(radius + 0.5 - (dx * dx + dy * dy).sqrt(), 1.0) }
      pixel = row * @width + column
      if cover <= 0.0 or @layers[pixel] > layer { continue }
      if cover > 0.6 { @layers[pixel] = layer }
      blend(edit @pixels, pixel * 4, color, cover * opacity)
    }
  }
}

fn pixels_between(from: F64, to: F64, limit: Side) -> (Int, Int) {
  (from.to_int_clamped(0, limit), (to + 1.0).to_int_clamped(0, limit))
}

fn blend(edit pixels: List<u8>, at: Size, color: Color, opacity: F64) {
  combined = opacity + F64(pixels[at + 3]) / 255.0 * (1.0 - opacity)
  share = opacity / combined
  pixels[at] = mix(pixels[at], color.red, share)
  pixels[at + 1] = mix(pixels[at + 1], color.green, share)
  pixels[at + 2] = mix(pixels[at + 2], color.blue, share)
  pixels[at + 3] = mix(0, 255, combined)
}

test "a dot hides lower layers, and may hang over the picture's edge" {
  var raster = Raster(3, 1)
  raster.dot(0.5, 0.5, 0.5, Color(0xff0000), 1.0, 5)
  raster.dot(0.0, 0.5, 2.0, Color(0x0000ff), 1.0, 4)
  raster.dot(-50.0, 0.5, 2.0, Color(0x00ff00), 1.0, 9)
  expect raster.pixels == [255, 0, 0, 255, 0, 0, 255, 255, 0, 0, 0, 0]
}
