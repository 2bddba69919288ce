import test_tabs { BrowserTab, TestColor, css, wait }
import ./rules/trees { Tree }
import ./views/helpers {
  answer_stop, axis, click_and_settle, expected_trees, open_page, side, stops, table_column,
  usual_stops, walk_tab, within, write_note, x_of,
}

with test_tabs

fn color_at_top(tab: BrowserTab, tree: Tree) -> TestColor {
  index = within(expected_trees(), 1290, 1490).find(tree) else panic("it's in view")
  (picture, mark) = (tab.bounding_box(side), tab.bounding_boxes(css(".top-mark"))[index])
  (x, y) = (mark.x + mark.width / 2.0 - picture.x, mark.y + mark.height / 2.0 - picture.y)
  tab.color_at(css("#side canvas"), x.floor(), y.floor())
}

test "README.md's example runs as shown, from parcel 1 to the walk's file" {
  set_time_limit(120s)
  tab = open_page()
  expect tab.value("Parcel") == "1" and tab.has_text(css("#totals"), "· 2,075 trees · 14 stands")
  expect table_column(tab, 5)[7] == 138 and stops(tab) == usual_stops

  stop = ".visit[data-at='1248']"
  click_and_settle(tab, css(stop))
  expect axis(tab).has("1,240 m")
  expect tab.texts(css("{stop} .side"))
    == ["50 m before 360/ha · 24.6 m", "50 m after 540/ha · 25.1 m?"]

  answer_stop(tab, 1248, "Boundary")
  expect tab.has_text(css("#totals"), "· 15 stands") and tab.texts(walk_tab) == ["Walk 4"]
  expect table_column(tab, 5)[7..9] == [49, 89]

  write_note(tab, 1248, "Pine gives way to spruce")
  tab.click("Download the walk")
  file = tab.downloads()[0]
  expect file.name == "parcel-1-walk.csv"
  expect file.text().replace("\u{feff}", "").lines() == [
    "place_m,state,before_trees_per_ha,before_mean_height_m,after_trees_per_ha,after_mean_height_m,before_mean_is_uncertain,after_mean_is_uncertain,note",
    "294,Possible,80,12.4,20,21.4,no,no,",
    "1248,Boundary,360,24.6,540,25.1,no,yes,Pine gives way to spruce",
    "2170,Possible,340,12.7,60,17.0,yes,no,",
    "2218,Possible,40,12.3,60,23.9,no,no,",
    "2294,Doubtful,20,18.2,340,24.2,no,no,",
  ]
}

test "the points are painted where the marks are, in the colors of their heights or stands" {
  set_time_limit(120s)
  all = expected_trees()
  tall = within(all, 1340, 1400).max_by(tree => tree.height) else panic("there are trees")
  low = within(all, 1430, 1470).max_by(tree => tree.height) else panic("there are trees")
  tab = open_page()
  if each(false, true) { click_and_settle(tab, "Level the ground") }
  expect tab.color_at(css("#side canvas"), x_of(tab, 1450.0), 100.0).a == 0
  (cream, blue) = (color_at_top(tab, tall), color_at_top(tab, low))
  expect cream.a > 50 and cream.r > 240 and cream.b > 180
  expect blue.a > 50 and blue.r < 80 and blue.b > 160

  // These are the colors of a mature stand and of saplings.
  tab.click(css("button", text: "Stands"))
  (yellow, pale) = (color_at_top(tab, tall), color_at_top(tab, low))
  expect (yellow.r - 0xf4).abs() < 6 and (yellow.b - 0x5e).abs() < 6
  expect (pale.r - 0x6f).abs() < 6 and (pale.b - 0xe8).abs() < 6
}

test "the page fits a phone, where a pinch zooms and a tap picks" {
  set_time_limit(120s)
  tab = open_page()
  tab.resize(390, 800)
  wait(1s)
  expect not tab.overflows_horizontally(css("html")) and not axis(tab).has("1,390 m")
  tab.finger_down(side, 170.0, 60.0)
  tab.finger_down(side, 200.0, 60.0, finger: 2)
  tab.finger_move(side, 65.0, 60.0)
  tab.finger_move(side, 305.0, 60.0, finger: 2)
  tab.finger_up()
  tab.finger_up(finger: 2)
  expect axis(tab).has("1,390 m") and tab.is_visible(css("#welcome"))
  tab.tap(css("#plan"))
  expect not tab.is_visible(css("#welcome")) and not tab.overflows_horizontally(css("html"))
}

test "after any steps, the stands still lie end to end and hold every tree" {
  set_time_limit(120s)
  tab = open_page()
  tab.click("Stand 8")
  tab.run_random_steps(40)
  tab.reload()
  expect table_column(tab, 3) + [2400] == [0] + table_column(tab, 4)
  expect tab.has_text(css("#totals"), "· {table_column(tab, 5).sum().with_commas()} trees ·")
}

test "from above, each tall top is painted pale, at its own offset" {
  set_time_limit(120s)
  tall = within(expected_trees(), 1300, 1410).filter(tree => tree.height > 2600)
  tab = open_page()
  plan = tab.bounding_box(css("#plan"))
  expect tall.size > 10
  for tree in tall {
    x = (F64(tree.top.distance) / 100.0 - 1295.0) / 190.0 * plan.width
    y = (0.5 - F64(tree.top.offset) / 1000.0) * plan.height

    // A top's red is at least 251. Its dot has a soft edge, and covers over 80% of this pixel.
    expect tab.color_at(css("#plan canvas"), x.floor(), y.floor()).r > 200
  }
}
