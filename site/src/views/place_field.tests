import test_tabs { css, wait }
import ./helpers { open_page, open_touch_screen, walk_tab }

with test_tabs

const cursor_a = "Cursor A, in meters"
const cursor_b = "Cursor B, in meters"

test "on a touch screen, the cursors' places are shown in full" {
  set_time_limit(120s)
  tab = open_touch_screen(width: each(320, 390, 1180))
  for (field, place) in [(cursor_a, "1340"), (cursor_b, "1400")] {
    expect tab.value(field) == place and not tab.overflows_horizontally(field)
  }

  tab.type(cursor_b, "2400")
  tab.tap("Stand 8")
  expect tab.value(cursor_b) == "2400" and not tab.overflows_horizontally(cursor_b)
  expect not tab.overflows_horizontally(css("html"))
}

// All digits are equally wide on this page, so 2,400 is as wide as any place.
test "every field for a place shows the widest one whole, in any window from 320 pixels up" {
  set_time_limit(240s)
  tab = if each(true, false) { open_touch_screen() } else { open_page() }
  tab.click("Stand 8")
  panels: List<(Text, List<Text>)> = [
    ("Inspect", [cursor_a, cursor_b, "Starts at", "Ends at"]),
    (walk_tab, [cursor_a, cursor_b, "New stop, in meters"]),
  ]

  // The layout changes at 544 and 992 pixels.
  for width in [320, 360, 390, 543, 544, 768, 991, 992, 1180, 1920] {
    tab.resize(width, 800)
    for (panel, fields) in panels {
      wait(6s)
      tab.click(panel)
      expect tab.count(css("input:not([type])")) == fields.size
      for field in fields {
        tab.type(field, "2,400")
        box = tab.bounding_box(field)
        expect not tab.overflows_horizontally(field) and box.x + box.width <= F64(width)
        expect not tab.overflows_horizontally(css("html"))
        tab.press("ctrl+z")
      }
    }

    expect not tab.overflows_horizontally(css(".readout"))

    // The unit stays on its number's line.
    expect tab.bounding_boxes(css(".places label")).all(box => box.height < 50.0)
  }
}

test "on a desk, the fields leave room for the bars beside the figures" {
  set_time_limit(120s)
  tab = open_page()
  expect tab.bounding_box(css(".histogram")).x > tab.bounding_box(css(".readout .figures")).x
}
