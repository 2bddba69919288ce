import test_tabs { css }
import ./helpers { open_page, side, x_of }

with test_tabs

test "the true plots are shown only on request" {
  set_time_limit(120s)
  tab = open_page()
  tab.click("Detection")
  expect tab.count(css(".plot")) == 0
  tab.click("Show what really grows there")
  expect tab.texts(css(".plot")) == ["Old spruce", "Spruce saplings"]
  expect (tab.bounding_boxes(css(".plot"))[1].x - tab.bounding_box(side).x).is_near(
    x_of(tab, 1414.0),
    1.0,
  )
}
