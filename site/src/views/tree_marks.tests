import test_tabs { BrowserTab, css, wait }
import ./helpers {
  click_and_settle, drag_by, expected_trees, in_meters, open_page, pick_tree, side, within, x_of,
}

with test_tabs

// Where the scale at the picture's side puts a level, from the top of the window.
fn y_of(tab: BrowserTab, level: F64) -> F64 {
  levels = tab.texts(css("text.level")).map(text => text.to_float() else panic("it's a number"))
  lines = tab.bounding_boxes(css("line.level")).map(box => box.y + box.height / 2.0)
  lines[0] + (level - levels[0]) * (lines[1] - lines[0]) / (levels[1] - levels[0])
}

test "each top is marked at its place and level, and in pink if its height is uncertain" {
  set_time_limit(120s)
  shown = within(expected_trees(), 1290, 1490)
  tab = open_page()
  is_flat = each(false, true)
  if is_flat { click_and_settle(tab, "Level the ground") }
  marks = tab.bounding_boxes(css(".top-mark"))
  expect marks.size == shown.size
  expect tab.count(css(".top-mark.uncertain")) == shown.count(tree => tree.is_uncertain)

  (left, width) = (tab.bounding_box(side).x, x_of(tab, 1485.0))
  (sea, meter) = (y_of(tab, 0.0), y_of(tab, 1.0) - y_of(tab, 0.0))
  for i, tree in shown {
    x = left + (F64(tree.top.distance) / 100.0 - 1295.0) / 190.0 * width
    y = sea + meter * F64(if is_flat { tree.height } else { tree.top.elevation }) / 100.0
    expect (marks[i].x + marks[i].width / 2.0).is_near(x, 1.0)
    expect (marks[i].y + marks[i].height / 2.0).is_near(y, 1.0)
  }
}

test "close up, each top has its height, with a question mark if that's uncertain" {
  set_time_limit(120s)

  // Three steps in, the view is 23.75 m wide, and the trees within 5 m of it are drawn too.
  shown = expected_trees().filter(tree => 137_313 <= tree.top.distance < 140_688)
  tab = open_page()
  for _ in 0..3 { click_and_settle(tab, "Zoom in") }
  expect shown.any(tree => tree.is_uncertain) and shown.any(tree => not tree.is_uncertain)
  expect tab.texts(css("text.height")) == shown.map(tree => {
    "{in_meters(tree.height)}{if tree.is_uncertain { "?" } else { "" }}"
  })
}

test "the picked tree's ruler runs from its top to the ground beneath it" {
  set_time_limit(120s)
  tree = within(expected_trees(), 1391, 1392)[0]
  tab = open_page()
  pick_tree(tab, tree)
  ruler = tab.bounding_box(css(".ruler path"))
  expect ruler.y.is_near(y_of(tab, F64(tree.top.elevation) / 100.0), 1.5)
  expect (ruler.y + ruler.height).is_near(
    y_of(tab, F64(tree.top.elevation - tree.height) / 100.0),
    1.5,
  )
}

// Checks the heights that are in the picture, and returns how many of them are near the axis.
fn expect_clear_of_axis(tab: BrowserTab) -> Int {
  picture = tab.bounding_box(side)
  axis = tab.bounding_boxes(css("rect.level, #scale"))
  heights = tab.bounding_boxes(css("text.height, .ruler text")).filter(box => box.overlaps(picture))
  expect axis.size > 1 and not heights.any(box => axis.any(part => part.overlaps(box)))
  heights.count(box => box.x < picture.x + 40.0)
}

test "neither the height axis's numbers nor its caption cover a tree's height" {
  set_time_limit(120s)
  tab = open_page()
  for _ in 0..3 { tab.press("t") }
  wait(1s)

  // The picked tree and its neighbors pass the axis at two levels.
  var near_axis = expect_clear_of_axis(tab)
  expect tab.count(css(".leader")) > 0
  for (across, down) in [(-30.0, 0.0), (30.0, 60.0)] {
    for _ in 0..16 {
      drag_by(tab, :mouse, side, (400.0, 200.0), (across, down / 4.0))
      near_axis += expect_clear_of_axis(tab)
    }
  }

  expect near_axis > 5
}
