import test_tabs { BrowserTab, css, role, wait }
import ./helpers {
  axis, cursor_places, drag_by, drag_to, expected_trees, hold, in_meters, let_go, open_page,
  open_touch_screen, put_cursors, readout, side, slide_to_place, within, x_of,
}

with test_tabs

const cursor_a = css(".cursor", text: "A")

test "the figures are those of the trees between the cursors, whichever comes first" {
  set_time_limit(120s)
  between = within(expected_trees(), 1380, 1430)
  heights = between.map(tree => tree.height)
  tallest = between.max_by(tree => tree.height) else panic("there are trees")
  uncertain = between.count(tree => tree.is_uncertain)
  tab = open_page()
  for (a, b) in [(1380, 1430), (1430, 1380)] {
    put_cursors(tab, a, b)
    expect readout(tab) == [
      "50 m",
      "{between.size}",
      "{(between.size * 20).with_commas()}/ha",
      "{in_meters(heights.sum() / heights.size)} m{if uncertain > between.size / 2 { "?" } else { "" }}",
      "{in_meters(tallest.height)} m{if tallest.is_uncertain { "?" } else { "" }}",
      "{uncertain}",
    ]
  }

  classes = List.filled_by(17, i => (2 * i, heights.count(height => height / 200 == i)))
  for i, (from, count) in classes.filter(class => class.1 > 0) {
    bar = css(".histogram rect:nth-of-type({i + 1})")
    expect tab.name_of(bar) == "{from}–{from + 2} m: {count.with_noun("tree", "trees")}"
    expect tab.attribute(bar, "x") == "{from * 5}"
  }
}

test "the keyboard can read the count in each class of height" {
  set_time_limit(120s)
  heights = within(expected_trees(), 1340, 1400).map(tree => tree.height)
  counts = [22, 24, 26, 28, 30].map(from => heights.count(height => height / 200 * 2 == from))
  expect counts == [6, 10, 5, 2, 2] and counts.sum() == heights.size
  tab = open_page()
  tab.press_in("Bring the cursors into view", "tab")
  wait(1s)
  expect tab.texts(role(:tooltip))
    == ["22–24 m: 6 trees 24–26 m: 10 trees 26–28 m: 5 trees 28–30 m: 2 trees 30–32 m: 2 trees"]

  tab.hover(css(".histogram rect:nth-of-type(2)"))
  wait(1s)
  expect tab.texts(role(:tooltip)) == ["24–26 m: 10 trees"]
}

test "the mean has no question mark when half of its heights are uncertain, and one beyond that" {
  set_time_limit(120s)
  tab = open_page()
  put_cursors(tab, 1400, 1402)
  expect [1, 3, 5].map(i => readout(tab)[i]) == ["2", "26.4 m", "1"]
  put_cursors(tab, 1400, 1403)
  expect [1, 3, 5].map(i => readout(tab)[i]) == ["3", "25.7 m?", "2"]
}

test "cursors at one place have nothing between them" {
  set_time_limit(120s)
  tab = open_page()
  put_cursors(tab, 1400, 1400)
  expect readout(tab) == ["0 m", "0", "–", "–", "–", "0"]
}

test "anything but a whole meter of the strip is refused with the range, and moves no cursor" {
  set_time_limit(120s)
  tab = open_page()
  for typed in ["99999", "2401", "-5", "-1", "1350.6", "135,6", "far", ""] {
    expect not tab.has_text(css("body"), "whole meters")
    tab.type("Cursor A, in meters", typed)
    tab.press("enter")
    expect tab.is_visible("Cursor A takes whole meters from 0 to 2,400.")
    expect readout(tab)[..2] == ["60 m", "25"] and cursor_places(tab) == ["1340", "1400"]
    wait(6s)
  }
}

test "a place can be typed at either end of the strip, and as the page writes it" {
  set_time_limit(120s)
  tab = open_page()
  for (typed, length) in [("0", "1,340 m"), ("2400", "1,060 m"), (" 1,350 ", "10 m")] {
    tab.type("Cursor B, in meters", typed)
    tab.press("enter")
    expect readout(tab)[0] == length and not tab.has_text(css("body"), "whole meters")
  }
}

test "a cursor is dragged, even past the other, without moving the view" {
  set_time_limit(120s)
  tab = open_page()
  before = axis(tab)
  drag_by(tab, :mouse, cursor_a, (5.0, 10.0), (x_of(tab, 1425.0) - x_of(tab, 1340.0), 0.0))
  expect cursor_places(tab) == ["1425", "1400"]
    and readout(tab)[0] == "25 m"
    and axis(tab) == before
  shade = tab.bounding_box(css(".between"))
  expect (shade.x - tab.bounding_box(side).x).is_near(x_of(tab, 1400.0), 1.0)
}

test "once a drag has begun, a cursor follows a meter at a time, and back to where it was" {
  set_time_limit(120s)
  tab = open_page()
  hold(tab, :mouse, cursor_a)
  for at in [1350, 1349, 1348, 1340, 1341] {
    slide_to_place(tab, :mouse, F64(at))
    expect cursor_places(tab)[0] == "{at}"
  }

  let_go(tab, :mouse)
  expect cursor_places(tab) == ["1341", "1400"]
}

test "Escape puts back a cursor that's being dragged" {
  set_time_limit(120s)
  tab = open_page()
  hold(tab, :mouse, cursor_a)
  slide_to_place(tab, :mouse, 1360.0)
  expect cursor_places(tab) == ["1360", "1400"]
  tab.press("escape")
  slide_to_place(tab, :mouse, 1370.0)
  let_go(tab, :mouse)
  expect cursor_places(tab) == ["1340", "1400"]
}

test "the arrow keys move a cursor, and stop at the end of the strip" {
  set_time_limit(120s)
  tab = open_page()
  tab.press_in(cursor_a, "right")
  tab.press("shift+left")
  expect cursor_places(tab)[0] == "1331"
  put_cursors(tab, 4, 100)
  tab.press_in(cursor_a, "shift+left")
  expect cursor_places(tab)[0] == "0" and tab.texts(css(".band b"))[0] == "1"
}

test "cursors that are far away can be brought into view" {
  set_time_limit(120s)
  tab = open_page()
  put_cursors(tab, 0, 10)
  tab.click("Bring the cursors into view")
  expect cursor_places(tab) == ["1343", "1438"]
}

test "a typed place doesn't come back to undo a later drag of its cursor" {
  set_time_limit(120s)
  tab = open_touch_screen()
  tab.type("Cursor A, in meters", "1320")
  drag_to(tab, :finger, cursor_a, 1450.0)
  expect cursor_places(tab) == ["1450", "1400"]
  tab.tap("Cursor B, in meters")
  expect cursor_places(tab) == ["1450", "1400"] and readout(tab)[0] == "50 m"
}

test "a typed place is entered before the press that leaves it does its job" {
  set_time_limit(120s)
  tab = if each(true, false) { open_touch_screen() } else { open_page() }
  tab.type("Cursor A, in meters", "1320")
  tab.tap("Stand 8")
  expect cursor_places(tab) == ["1320", "1400"] and readout(tab)[0] == "80 m"
  tab.type("Cursor B, in meters", "far")
  tab.click("Cursors to its ends")
  expect cursor_places(tab) == ["1110", "1416"]
  expect tab.is_visible("Cursor B takes whole meters from 0 to 2,400.")
}
