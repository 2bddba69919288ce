import test_tabs { BrowserTab, css, wait }
import ../rules/trees { Tree }
import ./helpers {
  click_and_settle, click_at, expected_trees, in_meters, open_page, pick_tree, side, within,
}

with test_tabs

fn tallest_between(start: Int, end: Int) -> Tree {
  within(expected_trees(), start, end).max_by(tree => tree.height) else panic("there are trees")
}

test "a tree's panel shows how it was measured, and what makes it uncertain" {
  set_time_limit(120s)
  near = within(expected_trees(), 1345, 1470)
    .filter(tree => tree.ground_hits > 1 and tree.top.offset.abs() < 400)
  tab = open_page()
  for is_uncertain in [true, false] {
    tree = near.last_where(it => it.is_uncertain == is_uncertain) else panic("there's one")
    pick_tree(tab, tree)
    (top, foot) = (in_meters(tree.top.elevation), in_meters(tree.top.elevation - tree.height))
    levels = "Its top is at {top} m and the ground beneath it at {foot} m."
    hits = "{tree.ground_hits} points reached the ground within 2.5 m"
    height = "{in_meters(tree.height)} m{if is_uncertain { "?" } else { "" }}"
    expect tab.texts(css("#tree h2")) == ["A tree of {height}"]
      and tab.texts(css(".ruler")) == [height]
    expect tab.texts(css("#measure")) == [
      if is_uncertain {
        "{levels} The height is uncertain: {hits}, of the 10 needed."
      } else {
        "{levels} {hits}."
      },
    ]
    expect tab.count(css(".hit")) == tree.ground_hits
    expect tab.is_visible(if tree.top.distance < 141_600 { "stand 8" } else { "stand 9" })
  }
}

test "a click on a top picks that tree, and zooming shows the whole of it" {
  set_time_limit(120s)
  tree = tallest_between(1345, 1395)
  index = within(expected_trees(), 1290, 1490).find(tree) else panic("it's in view")
  tab = open_page()
  (picture, mark) = (tab.bounding_box(side), tab.bounding_boxes(css(".top-mark"))[index])
  click_at(tab, side, mark.x + mark.width / 2.0 - picture.x, mark.y - picture.y)
  expect tab.has_text(css("#tree h2"), "{in_meters(tree.height)} m")
  click_and_settle(tab, "Zoom to crown")
  ruler = tab.bounding_box(css(".ruler path"))
  expect (ruler.x + ruler.width / 2.0).is_near(picture.x + picture.width / 2.0, 2.0)
  expect picture.y < ruler.y and ruler.y + ruler.height < picture.y + picture.height
  expect ruler.height > picture.height * 0.65
}

test "a picked tree that new settings leave out is no longer shown" {
  set_time_limit(120s)
  tab = open_page()
  pick_tree(tab, tallest_between(1430, 1470))
  expect tab.count(css(".ruler")) == 1
  tab.click("Detection")
  tab.type("Lowest tree", "10")
  tab.click("Inspect")
  expect tab.count(css(".ruler")) == 0 and tab.count(css("#tree")) == 0
}
