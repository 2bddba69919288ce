import ../rules/ground { Post }

const pane = Pane { width: 1000.0, height: 380.0 }

fn level_ground() -> Surface {
  Surface { posts: List.filled(ground.post_count, Post { right: 10_000, left: 10_000 }) }
}

test "heights fill the picture from afar, and are true to scale close up" {
  far = Viewport.around(1200.0, 2400.0).side_frame(pane, level_ground())
  expect (far.y(97.0), far.y(135.0), far.x(600.0)) == (380.0, 0.0, 250.0)
  near = Viewport.around(1200.0, 20.0).side_frame(pane, level_ground())
  expect (near.x_scale, near.y_scale) == (50.0, 50.0)
}

test "a treetop stays under the pointer while it's zoomed in on" {
  var viewport = Viewport.around(1200.0, 100.0)
  for _ in 0..10 {
    viewport = viewport.follow(Motion { x: 700.0, y: 150.0, scale: 1.2 }, pane, level_ground())
  }

  frame = viewport.side_frame(pane, level_ground())
  expect viewport.width < 17.0
  expect frame.x(1220.0).is_near(700.0, 0.001) and frame.y(120.0).is_near(150.0, 0.001)
}

test "no gestures take the view off the strip" (moves: List<(i16, i16, u8)>) {
  var viewport = Viewport.around(1200.0, 100.0)
  for (dx, dy, zoom) in moves {
    motion = Motion { x: 10.0, y: 10.0, dx: F64(dx), dy: F64(dy), scale: (F64(zoom) + 1.0) / 32.0 }
    viewport = viewport.follow(motion, pane, level_ground())
    expect viewport.start >= 0.0 and viewport.end() <= 2400.001 and viewport.width >= 12.0
    expect 0.0 <= viewport.lift <= 38.0
  }
}

expect ticks(-3.0, 35.0, 6.0) == [0, 10, 20, 30]
expect ticks(1.2, 1.8, 0.1).is_empty()
