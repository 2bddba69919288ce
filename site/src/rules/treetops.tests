import ../made_up/forest
import ../made_up/laser
import ./find_ground
import ./ground { Post }

type Small = Int where 0 <= it <= 12

test "the peaks are those that comparing every pair of points finds" (
  spots: List<(Small, Small, Small)>,
) {
  cloud =
    Cloud(spots.map(((x, y, z)) => Point { distance: x * 60, offset: y * 40, elevation: z * 100 }))
  var expected = List<Peak>()
  for i, point in cloud.points {
    var room = 500
    for j, other in cloud.points {
      if (other.elevation, -j) > (point.elevation, -i) {
        room = min(room, F64(strip.squared_gap(point, other)).sqrt().to_int_clamped())
      }
    }

    if point.elevation >= 200 and room >= 80 {
      expected.push(Peak { point, height: point.elevation, room })
    }
  }

  level = Surface { posts: List.filled(ground.post_count, Post { right: 0, left: 0 }) }
  expect find_peaks(cloud, level) == expected
}

test "a top has to be tall enough, and a taller one needs more room" {
  point = Point { distance: 0, offset: 0, elevation: 0 }
  peaks =
    [(299, 500), (300, 120), (2500, 120)].map(((height, room)) => Peak { point, height, room })
  expect pick_tops(peaks, 3, 100) == [peaks[1]]
  expect pick_tops(peaks, 2, 60) == peaks
}

test "most planted trees are found, with about the right height, and few are made up" {
  parcel = each(1, 2)
  woods = forest.grow(parcel)
  cloud = laser.fly_over(woods, parcel)
  tops = pick_tops(find_peaks(cloud, find_ground.find_surface(cloud)), 2, 100)
  planted = woods.crowns.filter(crown => not crown.is_fork and crown.species != :boulder)
  matched = tops.count(top => planted.any(crown => is_top_of(top, crown)))
  expect matched > planted.size * 80 / 100
  expect matched > tops.size * 90 / 100
}

fn is_top_of(peak: Peak, crown: forest.Crown) -> Bool {
  (F64(peak.point.distance) / 100.0 - crown.distance).abs() < 0.8
    and (F64(peak.point.offset) / 100.0 - crown.offset).abs() < 0.8
    and (F64(peak.height) / 100.0 - crown.height).abs() < 1.5
}
