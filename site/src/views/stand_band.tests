import test_tabs { css }
import ./helpers { open_page, side, x_of }

with test_tabs

test "the band names the stands in view, and the boundary is drawn between them" {
  set_time_limit(120s)
  tab = open_page()
  expect tab.texts(css(".band b")) == ["8", "9"]
  line = tab.bounding_box(css(".boundary"))
  expect (line.x - tab.bounding_box(side).x).is_near(x_of(tab, 1416.0), 1.0)
}
