// Paints the laser points, from the side or from above.
import ../rules/ground
import ../rules/strip { Cloud }
import ./raster { Color, Raster }
import ./viewport { Frame }

pub type Angle = side | above

// The lists have an item for each of the cloud's points.
pub data Dots { cloud: read Cloud, heights: [i32], colors: [Color] }

// `sharpness` is the number of the screen's pixels across each of the frame's.
pub fn paint(dots: Dots, frame: Frame, angle: Angle, sharpness: F64) -> Raster {
  var picture = Raster(pixels(frame.pane.width, sharpness), pixels(frame.pane.height, sharpness))
  (radius, opacity) = brush(frame, angle)
  first = dots.cloud.first_from(centimeters(frame.distance_at(-radius)))
  past = dots.cloud.first_from(centimeters(frame.distance_at(frame.pane.width + radius)))
  for i in first..past {
    point = dots.cloud.points[i]
    height = F64(dots.heights[i]) / 100.0
    x = frame.x(F64(point.distance) / 100.0) * sharpness
    offset = F64(point.offset) / 100.0
    if angle == :above {
      // A higher point hides a lower one, as it would from the air.
      layer = u8((height * 6.0).to_int_clamped(0, 255))
      y = frame.y(offset) * sharpness
      picture.dot(x, y, radius * sharpness, seen_from_above(dots, i), opacity, layer)
    } else {
      // The far side of the strip is fainter, which gives the picture depth.
      level = frame.pane.level(F64(point.elevation) / 100.0 - height, height)
      y = frame.y(level) * sharpness
      picture.dot(x, y, radius * sharpness, dots.colors[i], opacity * (0.75 - 0.05 * offset), 0)
    }
  }

  picture
}

// The ground is in shadow from above, or it would outshine the crowns.
fn seen_from_above(dots: Dots, index: Size) -> Color {
  is_ground = dots.heights[index] <= ground.tolerance
  if is_ground { dots.colors[index].toward(Color(0), 0.55) } else { dots.colors[index] }
}

// The radius and the opacity of a dot. The more crowded they are, the smaller and fainter.
fn brush(frame: Frame, angle: Angle) -> (F64, F64) {
  scale = (frame.x_scale * frame.y_scale).sqrt()
  match angle {
    :side => ((0.4 + 0.065 * scale).clamp(0.5, 2.4), (0.25 + 0.15 * scale).clamp(0.3, 1.0))
    :above => (max(0.17 * scale, 0.5), 1.0)
  }
}

fn pixels(length: F64, sharpness: F64) -> raster.Side {
  (length * sharpness).round().to_int_clamped(1, 8192)
}

fn centimeters(meters: F64) -> Int { (meters * 100.0).to_int_clamped(-1, strip.length) }
