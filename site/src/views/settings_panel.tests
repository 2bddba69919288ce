import test_tabs { BrowserTab, css, open_blank_tab, wait }
import ../rules/detection { Settings }
import ./helpers {
  answer_stop, click_and_settle, corrections, expected_trees, open_page, put_cursors, readout,
  set_dial, stages, starts, stops, table_column, usual_starts, usual_stops, write_note,
}

with test_tabs

test "the settings for trees change the counts, and are kept after a reload" {
  set_time_limit(120s)
  all = expected_trees(settings: Settings { lowest_tree: 9, crown_width: 150, hits_needed: 30 })
  tab = open_page()
  tab.click("Detection")
  tab.type("Lowest tree", "9")
  tab.type("Crown width", "150")
  tab.type("Ground points needed", "30")
  tab.reload()
  put_cursors(tab, 0, 2400)
  expect readout(tab)[1] == all.size.with_commas() and table_column(tab, 5).sum() == all.size
  expect readout(tab)[5] == all.count(tree => tree.is_uncertain).with_commas()
  expect tab.has_text(css("#totals"), "· {all.size.with_commas()} trees ·")
}

test "the settings for stands change the boundaries, until they're reset" {
  set_time_limit(120s)
  tab = open_page()
  tab.click("Detection")
  expect tab.is_disabled("Reset the settings")
  tab.type("Sensitivity", "10")
  expect starts(tab).size > usual_starts.size
  tab.type("Shortest stand", "300")
  (from, to) = (starts(tab), table_column(tab, 4))
  expect every i in 0..from.size { to[i] - from[i] >= 300 }
  tab.click("Reset the settings")
  expect starts(tab) == usual_starts and tab.value("Sensitivity") == "5"
}

test "saved settings that are out of range give way to the usual ones" {
  set_time_limit(120s)
  tab = open_page()
  tab.store(:local, "settings", `{"sensitivity":99}`)
  tab.store(:local, "parcel", "0")
  tab.reload()
  expect starts(tab) == usual_starts
}

test "another parcel is another forest, and stays open after a reload" {
  set_time_limit(120s)
  tab = open_page()
  tab.type("Parcel", "Parcel 2")
  second = starts(tab)
  expect second != usual_starts
  tab.reload()
  expect starts(tab) == second
}

const keep_whole = "Keep clearings whole"

fn flip_switch(tab: BrowserTab) {
  tab.click("Detection")
  tab.click(keep_whole)
}

// A stand's start, end and count of trees.
fn stand(tab: BrowserTab, number: Int) -> List<Int> {
  [3, 4, 5].map(column => table_column(tab, column)[number - 1])
}

fn stop_places(tab: BrowserTab) -> List<Text> { stops(tab).map(stop => stop.cut(' ').0) }

test "with clearings kept whole, three Open stands become one like any other" {
  set_time_limit(120s)
  tab = open_page()
  tab.type("Parcel", "Parcel 53")
  expect starts(tab).size == 14 and stages(tab)[..4] == ["Open", "Open", "Open", "Saplings"]
  expect stop_places(tab) == ["40", "116", "186", "1,238"]

  flip_switch(tab)
  expect tab.has_text(css("#totals"), "· 2,069 trees · 12 stands")
  expect table_column(tab, 1) == List.filled_by(12, i => i + 1) and starts(tab)[1] == 234
  expect tab.texts(css(".stand-table tbody tr:has(td + td)"))[0]
    == "1 Open 0 m 234 m 12 51 18.1 m 26.4 m 0"
  tab.click("Download CSV")
  lines = tab.downloads()[0].text().lines()
  expect lines.size == 13 and lines[1] == "1,Open,0,234,12,51,18.1,26.4,0,no,no"
  expect stops(tab) == ["1,238 m Doubtful"]

  click_and_settle(tab, "Show stand 1")
  expect tab.texts(css(".band b")) == ["1", "2"] and tab.count(css(".boundary")) == 1
  expect tab.texts(css(".band small"))[0] == "18.1 m · 51/ha"
  expect tab.count(css("#overview .stand")) == 12 and tab.count(css("#overview .stop")) == 1
}

test "the stops in clearings go while those are kept whole, and then come back" {
  set_time_limit(120s)
  tab = open_page()
  flip_switch(tab)
  expect starts(tab) == usual_starts and stops(tab) == ["1,248 m Possible", "2,294 m Doubtful"]
  flip_switch(tab)
  expect starts(tab) == usual_starts and stops(tab) == usual_stops
}

test "with clearings kept whole, two Mature neighbors stay apart" {
  set_time_limit(120s)
  tab = open_page()
  set_dial(tab, "Sensitivity", 8)
  before = starts(tab)
  flip_switch(tab)
  expect before.size == 18 and starts(tab) == before.filter(at => not [294, 2170, 2218].has(at))
  expect starts(tab).size == 15 and stand(tab, 14) == [2130, 2294, 8]
  expect starts(tab)[8] == 1248 and stages(tab)[7..9] == ["Mature", "Mature"]
  expect stops(tab) == ["1,248 m Doubtful", "2,294 m Doubtful"]
}

test "with clearings kept whole, a stand with exactly 150 trees a hectare stays apart" {
  set_time_limit(120s)
  tab = open_page()
  tab.type("Parcel", "Parcel 28")
  set_dial(tab, "Sensitivity", 8)
  before = starts(tab)
  flip_switch(tab)
  expect before.size == 14 and before.has(1880) and starts(tab) == before.filter(at => at != 1880)
  index = starts(tab).find(248) else panic("a stand starts there")
  expect starts(tab)[index..index + 3] == [248, 404, 444]
  expect stages(tab)[index] == "Open" and table_column(tab, 6)[index + 1] == 150
}

test "what counts as a clearing goes by her other settings, for the stops too" {
  set_time_limit(120s)
  tab = open_page()
  set_dial(tab, "Lowest tree", 15)
  before = starts(tab)
  expect before.size == 7 and stop_places(tab) == ["114", "404", "1,248", "2,140"]
  flip_switch(tab)
  expect starts(tab) == before and stops(tab) == ["114 m Doubtful", "1,248 m Possible"]
}

test "the switch for clearings is saved for every parcel, is no correction, and is reset" {
  set_time_limit(120s)
  tab = open_page()
  tab.type("Parcel", "Parcel 9")
  expect starts(tab).size == 14
  flip_switch(tab)
  expect starts(tab).size == 13 and stand(tab, 13) == [2188, 2400, 9]
  tab.reload()
  tab.click("Detection")
  expect tab.is_checked(keep_whole) and starts(tab).size == 13
  tab.type("Parcel", "Parcel 94")
  expect starts(tab).size == 12 and stand(tab, 4) == [752, 986, 11]
  expect corrections(tab).is_empty() and tab.is_disabled("Undo")
  tab.click("Detection")
  tab.click("Reset the settings")
  expect not tab.is_checked(keep_whole) and starts(tab).size == 14
}

test "settings that were saved before the switch open as they were, with it off" {
  set_time_limit(120s)
  tab = open_page()
  tab.store(
    :local,
    "settings",
    `{"lowest_tree":2,"crown_width":100,"sensitivity":8,"shortest_stand":40,"hits_needed":30}`,
  )
  tab.reload()
  tab.click("Detection")
  expect tab.value("Sensitivity") == "8" and tab.value("Ground points needed") == "30"
  expect not tab.is_checked(keep_whole) and starts(tab).size == 18
}

test "her answers and notes in a clearing outlast the switch, which then gives back all she had" {
  set_time_limit(120s)
  tab = open_page()
  tab.type("Parcel", "Parcel 53")
  answer_stop(tab, 186, "Boundary")
  write_note(tab, 116, "ditch")
  before = (starts(tab), stops(tab), corrections(tab))
  flip_switch(tab)
  expect starts(tab)[..3] == [0, 186, 234] and stages(tab)[..2] == ["Open", "Open"]
  expect stops(tab) == ["116 m Note", "186 m Boundary", "1,238 m Doubtful"]
  expect corrections(tab) == before.2
  flip_switch(tab)
  expect (starts(tab), stops(tab), corrections(tab)) == before
}

test "the switch works by keyboard and by touch, and its hint takes one line" {
  set_time_limit(120s)
  tab = open_blank_tab()
  tab.add_touch_screen()
  tab.visit("/")
  tab.click("Detection")
  tab.press_in("Shortest stand", "tab")
  tab.press("space")
  expect tab.is_focused(keep_whole) and tab.is_checked(keep_whole) and tab.is_visible("Walk 2")
  for width in [1280, 390] {
    tab.resize(width, 800)
    expect tab.bounding_box(css("#clearings small")).height < 24.0
    expect not tab.overflows_horizontally(css("html"))
  }

  tab.tap(css("#clearings"))
  expect not tab.is_checked(keep_whole) and tab.is_visible("Walk 5")
}
