import test_tabs { BrowserTab, css, role, wait }
import ../views/helpers {
  axis, click_and_settle, cursor_places, expected_trees, open_page, pick_place, readout, starts,
  usual_starts, within,
}

with test_tabs

test "quick presses visit every boundary in turn, and stop at the last" {
  set_time_limit(120s)
  tab = open_page()
  for at in [1416, 1614, 1758, 1900, 2130, 2294] {
    tab.click("Next boundary")
    expect tab.value("Starts at") == "{at}"
  }

  wait(1s)
  expect tab.is_disabled("Next boundary") and axis(tab).has("2,300 m")
  tab.press("shift+n")
  expect tab.value("Starts at") == "2130"
}

test "boundaries that are too near an end to be centered are each visited" {
  set_time_limit(120s)
  tab = open_page()
  tab.store(:local, "corrections", `{"parcels":[[1,{"stands":[{"split":20},{"split":50}]}]]}`)
  tab.reload()
  for _ in 0..9 { tab.click("Previous boundary") }
  expect tab.value("Starts at") == "20" and tab.is_disabled("Previous boundary")
  tab.click("Next boundary")
  expect tab.value("Starts at") == "50"
}

test "the keyboard steps from tree to tree" {
  set_time_limit(120s)
  ahead = within(expected_trees(), 1390, 2400)
  tab = open_page()
  expect tab.is_visible(css("#welcome"))
  uncertain = ahead[1..].first_where(tree => tree.is_uncertain) else panic("there's one")
  for (key, tree) in [("t", ahead[0]), ("t", ahead[1]), ("shift+t", ahead[0]), ("u", uncertain)] {
    tab.press(key)
    expect tab.has_text(
      css("#tree hgroup"),
      "At 1,{tree.top.distance / 100 - 1000}.{tree.top.distance % 100 / 10} m",
    )
  }

  tab.press("escape")
  expect tab.is_visible(css("#welcome"))
}

test "the keyboard undoes and redoes, and opens the help" {
  set_time_limit(120s)
  tab = open_page()
  pick_place(tab, 1330.0)
  tab.click("Split at 1,330 m")
  tab.press("ctrl+z")
  expect starts(tab) == usual_starts
  tab.press("ctrl+shift+z")
  expect starts(tab).has(1330)
  tab.press("?")
  expect tab.has_text(role(:dialog), "Next tree of uncertain height")
  tab.click("Close")
  expect tab.count(role(:dialog)) == 0
}

test "after a zoom to a stand, the keyboard fetches the cursors and levels the ground" {
  set_time_limit(120s)
  tab = open_page()
  tab.click("Stand 9")
  click_and_settle(tab, "Zoom to stand")
  expect tab.texts(css(".band b")) == ["8", "9", "10"]
  tab.press("c")
  expect cursor_places(tab) == ["1446", "1584"] and readout(tab)[1] == "257"
  tab.press("l")
  expect tab.is_checked("Level the ground")
  expect tab.texts(css("#scale"))[0].starts_with("Meters above the ground")
}
