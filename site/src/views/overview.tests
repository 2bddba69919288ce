import test_tabs { css }
import ./helpers { axis, open_page, press_at }

with test_tabs

test "pressing the overview goes to that part of the strip" {
  set_time_limit(120s)
  tab = open_page()
  press_at(tab, :mouse, css("#overview"), tab.bounding_box(css("#overview")).width / 4.0, 20.0)
  tab.point_at(css("#overview"), 10.0, 20.0)
  expect tab.texts(css(".band b")) == ["4", "5"] and axis(tab).has("600 m")
}
