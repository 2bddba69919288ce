import test_tabs { BrowserTab, css, role, wait }
import ./helpers {
  click_and_settle, corrections, drag_by, expected_trees, hold, hold_at, let_go, open_page,
  pick_place, readout, side, slide_to, slide_to_place, stages, starts, table_column,
  under_extreme_settings, usual_starts, within, x_of,
}

with test_tabs

const grip = css(".grip")

fn enter(tab: BrowserTab, field: Str, text: Str) {
  tab.type(field, text)
  tab.press("enter")
}

test "a click picks a stand, whose figures are those of its trees" {
  set_time_limit(120s)
  tab = open_page()
  pick_place(tab, 1450.0)
  expect tab.texts(css("#stand h2")) == ["Stand 9: Saplings"]
  expect tab.texts(css("#stand dd"))[..2]
    == ["198 m", "{within(expected_trees(), 1416, 1614).size}"]
  tab.click("Cursors to its ends")
  expect readout(tab) == tab.texts(css("#stand dd"))
}

test "a click just short of a boundary picks the stand that ends there" {
  set_time_limit(120s)
  tab = open_page()
  pick_place(tab, 1415.7)
  expect tab.texts(css("#stand h2")) == ["Stand 8: Mature"]
  pick_place(tab, 1416.3)
  expect tab.texts(css("#stand h2")) == ["Stand 9: Saplings"]
}

test "a split shares out the stand's trees, and outlasts any settings and a reload" {
  set_time_limit(120s)
  all = expected_trees()
  tab = open_page()
  pick_place(tab, 1330.0)
  tab.click("Split at 1,330 m")
  expect starts(tab) == (usual_starts + [1330]).sorted()
  expect table_column(tab, 5)[7..9] == [within(all, 1110, 1330).size, within(all, 1330, 1416).size]
  expect tab.texts(css("#stand label small")) == ["Detected", "Yours"]
  tab.reload()
  under_extreme_settings(tab, () => { expect starts(tab).has(1330) })
}

test "a merged stand outlasts any settings" {
  set_time_limit(120s)
  tab = open_page()
  pick_place(tab, 1450.0)
  tab.click(each("Merge with previous", "Merge with next"))
  (start, end) = (tab.value("Starts at").to_int() else 0, tab.value("Ends at").to_int() else 0)
  expect (start, end) == (1110, 1614) or (start, end) == (1416, 1758)
  under_extreme_settings(tab, () => {
    expect starts(tab).filter(at => start <= at <= end) == [start, end]
  })
}

test "a merged stand that's split again doesn't get its old boundary back" {
  set_time_limit(120s)
  tab = open_page()
  tab.click("Stand 8")
  tab.click("Merge with next")
  tab.type("Where to split", "1250")
  tab.click("Split at 1,250 m")
  under_extreme_settings(tab, () => {
    expect starts(tab).filter(at => 1100 < at < 1624) == [1110, 1250, 1614]
  })
}

test "a split that's asked for beside a boundary is kept clear of it" {
  set_time_limit(120s)
  tab = open_page()
  pick_place(tab, 1419.0)
  tab.click("Split at 1,426 m")
  expect tab.is_visible("This stand is too short to split. Each part needs 10 m.")
  expect starts(tab) == (usual_starts + [1426]).sorted()
}

test "the slider chooses where to split" {
  set_time_limit(120s)
  tab = open_page()
  tab.click("Stand 8")
  expect tab.is_visible("Split at 1,355 m")
  tab.type("Where to split", "1250")
  tab.click("Split at 1,250 m")
  expect starts(tab) == (usual_starts + [1250]).sorted()
}

test "a boundary is dragged, and stays there under any settings" {
  set_time_limit(120s)
  tab = open_page()
  drag_by(tab, :mouse, grip, (3.0, 10.0), (x_of(tab, 1440.0) - x_of(tab, 1416.0), 0.0))
  expect starts(tab) == usual_starts.map(at => if at == 1416 { 1440 } else { at })
  under_extreme_settings(tab, () => {
    expect starts(tab).filter(at => 1410 <= at < 1450) == [1440]
  })
}

test "a boundary that's dragged past its neighbor stops 10 m short of it" {
  set_time_limit(120s)
  tab = open_page()
  tab.press_in(side, "0")
  wait(1s)
  across = (2100.0 - 1416.0) / 2400.0 * tab.bounding_box(side).width
  drag_by(tab, :mouse, css(".grip[data-at='1416']"), (7.0, 10.0), (across, 0.0))
  expect corrections(tab) == ["Moved 1,416 m to 1,604 m"]
  expect starts(tab)[8..10] == [1604, 1614] and table_column(tab, 5)[7..9] == [487, 17]
  expect stages(tab)[7] == "Young"
}

test "a boundary that's only clicked, or whose drag is cut short, isn't corrected" {
  set_time_limit(120s)
  tab = open_page()
  tab.click(grip)
  hold(tab, :mouse, grip)
  slide_to_place(tab, :mouse, 1440.0)
  expect tab.texts(css(".boundary")) == ["1,440 m"]
  tab.press("escape")
  let_go(tab, :mouse)
  hold_at(tab, :finger, grip, 7.0, 10.0)
  slide_to(tab, :finger, grip, 90.0, 10.0)
  tab.cancel_touch()
  expect starts(tab) == usual_starts
    and tab.is_disabled("Undo")
    and tab.count(css(".boundary.own")) == 0
}

test "a click that slips by a pixel moves no boundary or cursor, even from afar" {
  set_time_limit(120s)
  tab = open_page()
  tab.press_in(side, "0")
  wait(1s)
  (one_grip, cursor) = (css(".grip[data-at='1416']"), css(".cursor", text: "B"))
  drag_by(tab, :mouse, one_grip, (7.0, 10.0), (1.0, 0.0))
  expect starts(tab) == usual_starts and tab.is_disabled("Undo")
  drag_by(tab, :mouse, cursor, (12.0, 10.0), (-1.0, 0.0))
  expect tab.value("Cursor B, in meters") == "1400"
}

test "a boundary is moved by typing, but not onto its neighbor" {
  set_time_limit(120s)
  tab = open_page()
  pick_place(tab, 1420.0)
  enter(tab, "Starts at", "1605")
  expect tab.is_visible("That boundary can go from 1,120 m to 1,604 m.")
  expect starts(tab) == usual_starts and tab.value("Starts at") == "1416"
  enter(tab, "Starts at", "1604")
  expect tab.is_focused("Starts at")
  enter(tab, "Ends at", "1700")
  expect starts(tab)[7..11] == [1110, 1604, 1700, 1758]
}

test "a boundary's place is read as a cursor's is, and a refusal names its range" {
  set_time_limit(120s)
  tab = open_page()
  pick_place(tab, 1420.0)
  fields = [("Starts at", "1416", "1,120 to 1,604"), ("Ends at", "1614", "1,426 to 1,748")]
  for (field, place, range) in fields {
    for typed in ["1420.5", "142,0", "", "ditch", "2401"] {
      enter(tab, field, typed)
      expect tab.is_visible("That boundary takes whole meters from {range}.")
      expect starts(tab) == usual_starts and tab.value(field) == place
      tab.click("Dismiss")
    }
  }

  enter(tab, "Starts at", "1,420")
  enter(tab, "Ends at", " 1600 ")
  expect starts(tab)[7..11] == [1110, 1420, 1600, 1758]
}

test "the ends of the strip can't be moved or merged away" {
  set_time_limit(120s)
  tab = open_page()
  click_and_settle(tab, "Show stand 1")
  expect tab.is_disabled("Starts at") and tab.is_disabled("Merge with previous")
  click_and_settle(tab, "Show stand 14")
  expect tab.is_disabled("Ends at") and tab.is_disabled("Merge with next")
}

test "a double click makes one correction" {
  set_time_limit(120s)
  tab = open_page()
  tab.click("Stand 8")
  tab.double_click("Merge with next")
  expect starts(tab).size == 13
  tab.double_click(css("#split"))
  expect starts(tab).size == 14
}
