import test_tabs { BrowserTab, css, wait }
import ../rules/trees { Tree }
import ./helpers {
  click_and_settle, corrections, expected_trees, in_meters, open_page, pick_tree, press_at,
  put_cursors, readout, set_dial, side, starts, table_column, under_extreme_settings, usual_starts,
  within,
}

with test_tabs

fn tallest_between(start: Int, end: Int) -> Tree {
  within(expected_trees(), start, end).max_by(tree => tree.height) else panic("there are trees")
}

test "a tree's panel shows how it was measured, and what makes it uncertain" {
  set_time_limit(120s)
  near = within(expected_trees(), 1345, 1470)
    .filter(tree => tree.ground_hits > 1 and tree.top.offset.abs() < 400)
  tab = open_page()
  for is_uncertain in [true, false] {
    tree = near.last_where(it => it.is_uncertain == is_uncertain) else panic("there's one")
    pick_tree(tab, tree)
    (top, foot) = (in_meters(tree.top.elevation), in_meters(tree.top.elevation - tree.height))
    levels = "Its top is at {top} m and the ground beneath it at {foot} m."
    hits = "{tree.ground_hits} points reached the ground within 2.5 m"
    height = "{in_meters(tree.height)} m{if is_uncertain { "?" } else { "" }}"
    expect tab.texts(css("#tree h2")) == ["A tree of {height}"]
      and tab.texts(css(".ruler")) == [height]
    expect tab.texts(css("#measure")) == [
      if is_uncertain {
        "{levels} The height is uncertain: {hits}, of the 10 needed."
      } else {
        "{levels} {hits}."
      },
    ]
    expect tab.count(css(".hit")) == tree.ground_hits
    expect tab.is_visible(if tree.top.distance < 141_600 { "stand 8" } else { "stand 9" })
  }
}

test "a click on a top picks that tree, and zooming fills the picture with its crown" {
  set_time_limit(120s)
  tree = tallest_between(1345, 1395)
  index = within(expected_trees(), 1290, 1490).find(tree) else panic("it's in view")
  tab = open_page()
  (picture, mark) = (tab.bounding_box(side), tab.bounding_boxes(css(".top-mark"))[index])
  press_at(tab, :mouse, side, mark.x + mark.width / 2.0 - picture.x, mark.y - picture.y)
  expect tab.has_text(css("#tree h2"), "{in_meters(tree.height)} m")
  click_and_settle(tab, "Zoom to crown")
  ruler = tab.bounding_box(css(".ruler path"))
  expect (ruler.x + ruler.width / 2.0).is_near(picture.x + picture.width / 2.0, 2.0)
  expect 0.05 < (ruler.y - picture.y) / picture.height < 0.2
  expect tab.bounding_box(css(".crown.picked")).width > 70.0
    and tab.has_text(css("#scale"), "true to scale")
}

test "a picked tree that new settings leave out is no longer shown" {
  set_time_limit(120s)
  tab = open_page()
  pick_tree(tab, tallest_between(1430, 1470))
  expect tab.count(css(".ruler")) == 1
  set_dial(tab, "Lowest tree", 10)
  tab.click("Inspect")
  expect tab.count(css(".ruler")) == 0 and tab.count(css("#tree")) == 0
}

// The stand table's total, which has to agree with the one at the top of the page.
fn tree_count(tab: BrowserTab) -> Int {
  count = table_column(tab, 5).sum()
  expect tab.has_text(css("#totals"), "· {count.with_commas()} trees ·")
  count
}

fn choice(tab: BrowserTab, verb: Str) -> Text {
  label = tab.texts(css(".choices button")).first_where(text => text.contains(verb))
    else panic("it's offered")
  css(".choices button", text: label)
}

test "a split crown is two trees, even when settings would leave both out" {
  set_time_limit(120s)
  all = expected_trees()
  tab = open_page()
  for sapling in within(all, 1434, 1456) {
    pick_tree(tab, sapling)
    if tab.count(css(".choices .lesser")) > 0 { break }
  }

  tab.double_click(choice(tab, "Split off"))
  expect tree_count(tab) == all.size + 1 and starts(tab) == usual_starts
  put_cursors(tab, 1430, 1460)
  set_dial(tab, "Lowest tree", 15)
  expect readout(tab)[1] == "2"
}

test "merged crowns are one tree with the higher top, under any settings" {
  set_time_limit(120s)
  all = expected_trees()
  tree = tallest_between(1440, 1450)
  tab = open_page()
  pick_tree(tab, tree)
  absorbed = tab.texts(choice(tab, "Merge with"))[0]
  tab.click(choice(tab, "Merge with"))
  expect tree_count(tab) == all.size - 1
  under_extreme_settings(tab, () => {
    tab.click("Inspect")
    expect tab.has_text(css("#tree h2"), "{in_meters(tree.height)} m")
    expect not tab.texts(css(".choices button")).any(text => text[1..] == absorbed[1..])
    tab.click("Detection")
  })
}

test "a merged tree with nothing more on offer isn't said to have only one peak" {
  set_time_limit(120s)
  tab = open_page()
  put_cursors(tab, 0, 10)
  tree = within(expected_trees(), 1401, 1402)[0]
  pick_tree(tab, tree)
  tab.click(choice(tab, "Merge with"))
  tab.click(choice(tab, "Split off"))
  pick_tree(tab, within(expected_trees(), 1400, 1401)[0])
  tab.click("Not a tree")
  pick_tree(tab, tree)
  expect tab.texts(css(".choices"))
    == ["It has no neighbor to merge with, and no peak that can be split off."]
}

test "a top that isn't a tree is left out, until that's undone" {
  set_time_limit(120s)
  all = expected_trees()
  tab = open_page()
  pick_tree(tab, tallest_between(1345, 1395))
  tab.click("Not a tree")
  expect tree_count(tab) == all.size - 1
  tab.click("Undo")
  expect tree_count(tab) == all.size and tab.is_visible("Not a tree")
}

test "the first merge on offer names the nearest tree, and doubts an uncertain height" {
  set_time_limit(120s)
  all = within(expected_trees(), 1380, 1400)
  tree = within(all, 1391, 1392)[0]
  gap = all.filter(other => other != tree).map(other => {
    (
      F64(other.top.distance - tree.top.distance).hypot(F64(other.top.offset - tree.top.offset)),
      other,
    )
  })

  (centimeters, nearest) = gap.min_by(pair => pair.0) else panic("it has neighbors")
  tab = open_page()
  pick_tree(tab, tree)
  expect nearest.is_uncertain
  expect tab.texts(css(".choices button"))[0]
    == "1 Merge with {in_meters(nearest.height)} m? top, {in_meters(centimeters.to_int_clamped())} m away"
}

test "a tree's link picks its stand, which counts the top that she has split off" {
  set_time_limit(120s)
  tab = open_page()
  tab.click("Visit a tree")
  expect tab.has_text(css("#tree hgroup"), "At 1,391.2 m")
  tab.click(choice(tab, "Split off 23.9 m? top, 2.6 m away"))
  expect tree_count(tab) == 2076
  tab.click("stand 8")
  expect tab.has_text(css("#stand h2"), "Stand 8:") and tab.texts(css("#stand dd"))[1] == "139"
  expect tab.is_visible("Split at 1,263 m")
  expect corrections(tab) == ["Split a crown at 1,390.0 m"]
}
