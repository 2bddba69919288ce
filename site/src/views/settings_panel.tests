import test_tabs { css }
import ../rules/detection { Settings }
import ./helpers {
  expected_trees, open_page, put_cursors, readout, starts, table_column, usual_starts,
}

with test_tabs

test "the settings for trees change the counts, and are kept after a reload" {
  set_time_limit(120s)
  all = expected_trees(settings: Settings { lowest_tree: 9, crown_width: 150, hits_needed: 30 })
  tab = open_page()
  tab.click("Detection")
  tab.type("Lowest tree", "9")
  tab.type("Crown width", "150")
  tab.type("Ground points needed", "30")
  tab.reload()
  put_cursors(tab, 0, 2400)
  expect readout(tab)[1] == all.size.with_commas() and table_column(tab, 5).sum() == all.size
  expect readout(tab)[5] == all.count(tree => tree.is_uncertain).with_commas()
  expect tab.has_text(css("#totals"), "· {all.size.with_commas()} trees ·")
}

test "the settings for stands change the boundaries, until they're reset" {
  set_time_limit(120s)
  tab = open_page()
  tab.click("Detection")
  expect tab.is_disabled("Reset the settings")
  tab.type("Sensitivity", "10")
  expect starts(tab).size > usual_starts.size
  tab.type("Shortest stand", "300")
  (from, to) = (starts(tab), table_column(tab, 4))
  expect every i in 0..from.size { to[i] - from[i] >= 300 }
  tab.click("Reset the settings")
  expect starts(tab) == usual_starts and tab.value("Sensitivity") == "5"
}

test "saved settings that are out of range give way to the usual ones" {
  set_time_limit(120s)
  tab = open_page()
  tab.store(:local, "settings", `{"sensitivity":99}`)
  tab.store(:local, "parcel", "0")
  tab.reload()
  expect starts(tab) == usual_starts
}

test "another parcel is another forest, and stays open after a reload" {
  set_time_limit(120s)
  tab = open_page()
  tab.type("Parcel", "Parcel 2")
  second = starts(tab)
  expect second != usual_starts
  tab.reload()
  expect starts(tab) == second
}
