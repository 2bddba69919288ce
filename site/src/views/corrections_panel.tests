import test_tabs { BrowserTab, css }
import ./helpers {
  axis, click_and_settle, corrections, corrections_tab, cursor_places, expected_trees, open_page,
  pick_place, pick_tree, readout, shown_corrections, starts, table_column, type_new_stop, within,
}

with test_tabs

test "each correction is listed, and one that's overruled returns when the later is taken back" {
  set_time_limit(120s)
  tab = open_page()
  tab.click(corrections_tab)
  expect tab.has_text(css("#corrections"), "You haven't corrected this parcel yet.")
  pick_place(tab, 1330.0)
  tab.click("Split at 1,330 m")
  tab.click("Merge with next")
  tab.type("Starts at", "1100")
  tab.press("enter")
  expect corrections(tab) == [
    "Split at 1,330 m You've changed this since.",
    "Merged 1,110–1,416 m You've changed this since.",
    "Moved 1,110 m to 1,100 m",
  ]
  tab.double_click("Take back: Merged 1,110–1,416 m")
  expect shown_corrections(tab) == ["Split at 1,330 m", "Moved 1,110 m to 1,100 m"]
  expect starts(tab)[7..10] == [1100, 1330, 1416]
  click_and_settle(tab, "Moved 1,110 m to 1,100 m")
  expect axis(tab).has("1,100 m")
  tab.click("Undo")
  expect shown_corrections(tab).size == 3
}

test "a removed top is remembered after a reload, and can be taken back" {
  set_time_limit(120s)
  all = expected_trees()
  tree = within(all, 1360, 1400)[0]
  tab = open_page()
  pick_tree(tab, tree)
  tab.click("Not a tree")
  tab.reload()
  label = "Not a tree at 1,{tree.top.distance / 100 - 1000}.{tree.top.distance % 100 / 10} m"
  expect corrections(tab) == [label] and table_column(tab, 5).sum() == all.size - 1
  tab.click("Take back: {label}")
  expect shown_corrections(tab).is_empty() and table_column(tab, 5).sum() == all.size
}

test "a click on a listed note takes the picture to its stop" {
  set_time_limit(120s)
  tab = open_page()
  type_new_stop(tab, "500", "ditch")
  tab.click("Add the stop")
  expect tab.is_visible("Added a stop at 500 m.")
  tab.click(corrections_tab)
  click_and_settle(tab, "Note at 500 m")
  tab.click("Bring the cursors into view")
  expect cursor_places(tab) == ["460", "540"]
  expect readout(tab)[1] == "106" and readout(tab)[3] == "12.1 m?"
}
