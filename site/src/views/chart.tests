import test_tabs { css, wait }
import ./helpers { axis, click_and_settle, drag_by, open_page, side, x_of }

with test_tabs

test "dragging moves the strip with the pointer" {
  set_time_limit(120s)
  tab = open_page()
  expect axis(tab).has("1,320 m") and not axis(tab).has("1,560 m")
  (from, to) = (x_of(tab, 1450.0), x_of(tab, 1350.0))
  drag_by(tab, :mouse, side, (from, 60.0), (to - from, 0.0))
  label = tab.bounding_box(css(".axis span", text: "1,500 m"))
  expect (label.x + label.width / 2.0 - tab.bounding_box(side).x).is_near(x_of(tab, 1400.0), 1.5)
}

test "the view zooms out to the whole strip, and in until it's true to scale" {
  set_time_limit(120s)
  tab = open_page()
  tab.press_in(side, "0")
  wait(1s)
  expect axis(tab).has("1,000 m") and axis(tab).has("2,000 m") and tab.is_disabled("Zoom out")
  for _ in 0..8 { click_and_settle(tab, "Zoom in") }
  expect axis(tab).has("1,200 m") and axis(tab).has("1,202 m") and tab.is_disabled("Zoom in")
  expect tab.texts(css("#scale")) == ["Meters above the sea, true to scale"]
}

test "the view from above says how much it stretches or flattens the crowns" {
  set_time_limit(120s)
  tab = open_page()
  (plan, caption) = (tab.bounding_box(css("#plan")), css("#plan-scale"))
  stretch = plan.height / 10.0 / (plan.width / 190.0)
  expect tab.texts(caption) == ["From above, 10 m wide, stretched {stretch.to_fixed(1)}× across"]

  // Each step in halves the 190 m that are in view.
  for _ in 0..3 { click_and_settle(tab, "Zoom in") }
  expect tab.texts(caption)
    == ["From above, 10 m wide, flattened {(8.0 / stretch).to_fixed(1)}× across"]
}

expect plan_scale_note(Viewport.around(500.0, 80.0).plan_frame(Pane { width: 640.0, height: 82.0 }))
  == "true to scale"

test "leveling the ground counts heights from it" {
  set_time_limit(120s)
  tab = open_page()
  expect tab.texts(css("text.level")).has("130")
  click_and_settle(tab, "Level the ground")
  expect tab.texts(css("text.level")).has("0") and not tab.texts(css("text.level")).has("130")
  expect tab.has_text(css("#scale"), "Meters above the ground")
}

test "each number of the height axis is on a plate, and no point or mark is drawn over it" {
  set_time_limit(120s)
  tab = open_page()
  if each(false, true) { click_and_settle(tab, "Level the ground") }
  (numbers, plates) = (tab.bounding_boxes(css("text.level")), tab.bounding_boxes(css("rect.level")))
  expect numbers.size > 3 and plates.size == numbers.size
  for i, number in numbers {
    plate = plates[i]
    expect plate.x < number.x and number.x + number.width < plate.x + plate.width
    expect plate.y <= number.y and number.y + number.height <= plate.y + plate.height
  }

  expect tab.count(css(".top-mark")) > 0
  expect tab.count(css("#side > canvas ~ :last-child > rect.level")) == plates.size
  expect tab.count(css("rect.level ~ :not(rect.level, text.level)")) == 0
}

test "a double click closes in on a place, and the wheel zooms back out" {
  set_time_limit(120s)
  tab = open_page()
  tab.point_at(side, x_of(tab, 1450.0), 30.0)
  tab.double_click(side)
  wait(1s)
  expect axis(tab).has("1,450 m") and not axis(tab).has("1,400 m")
  tab.scroll_by(side, 0.0, 300.0)
  expect axis(tab).has("1,420 m")
}
