import test_tabs { BrowserTab, css }
import ./helpers { click_and_settle, expected_trees, in_meters, open_page, side, within, x_of }

with test_tabs

// Where the scale at the picture's side puts a level, from the top of the window.
fn y_of(tab: BrowserTab, level: F64) -> F64 {
  levels = tab.texts(css("text.level")).map(text => text.to_float() else panic("it's a number"))
  lines = tab.bounding_boxes(css("line.level")).map(box => box.y + box.height / 2.0)
  lines[0] + (level - levels[0]) * (lines[1] - lines[0]) / (levels[1] - levels[0])
}

test "each top is marked at its place and level, and in pink if its height is uncertain" {
  set_time_limit(120s)
  shown = within(expected_trees(), 1290, 1490)
  tab = open_page()
  is_flat = each(false, true)
  if is_flat { click_and_settle(tab, "Level the ground") }
  marks = tab.bounding_boxes(css(".top-mark"))
  expect marks.size == shown.size
  expect tab.count(css(".top-mark.uncertain")) == shown.count(tree => tree.is_uncertain)

  (left, width) = (tab.bounding_box(side).x, x_of(tab, 1485.0))
  (sea, meter) = (y_of(tab, 0.0), y_of(tab, 1.0) - y_of(tab, 0.0))
  for i, tree in shown {
    x = left + (F64(tree.top.distance) / 100.0 - 1295.0) / 190.0 * width
    y = sea + meter * F64(if is_flat { tree.height } else { tree.top.elevation }) / 100.0
    expect (marks[i].x + marks[i].width / 2.0).is_near(x, 1.0)
    expect (marks[i].y + marks[i].height / 2.0).is_near(y, 1.0)
  }
}

test "close up, each top has its height, with a question mark if that's uncertain" {
  set_time_limit(120s)

  // Three steps in, the view is 23.75 m wide, and the trees within 5 m of it are drawn too.
  shown = expected_trees().filter(tree => 137_313 <= tree.top.distance < 140_688)
  tab = open_page()
  for _ in 0..3 { click_and_settle(tab, "Zoom in") }
  expect shown.any(tree => tree.is_uncertain) and shown.any(tree => not tree.is_uncertain)
  expect tab.texts(css("text.height")) == shown.map(tree => {
    "{in_meters(tree.height)}{if tree.is_uncertain { "?" } else { "" }}"
  })
}
