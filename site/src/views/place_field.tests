import test_tabs { css }
import ./helpers { open_touch_screen }

with test_tabs

const cursor_a = "Cursor A, in meters"
const cursor_b = "Cursor B, in meters"

test "case 8: on a touch screen, the cursors' places are shown in full" {
  set_time_limit(120s)
  tab = open_touch_screen(width: each(320, 390, 1180))
  for (field, place) in [(cursor_a, "1340"), (cursor_b, "1400")] {
    expect tab.value(field) == place and not tab.overflows_horizontally(field)
  }

  tab.type(cursor_b, "2400")
  tab.tap("Stand 8")
  expect tab.value(cursor_b) == "2400" and not tab.overflows_horizontally(cursor_b)
  expect not tab.overflows_horizontally(css("html"))
}
