import test_tabs { BrowserTab, css, wait }
import ./helpers { answer_stop, click_and_settle, open_page, side }

with test_tabs

// The places of some marks, in a picture that shows the whole strip.
fn places(tab: BrowserTab, picture: Str, marks: Str) -> List<Int> {
  whole = tab.bounding_box(css(picture))
  tab.bounding_boxes(css("{picture} {marks}")).map(box => {
    ((box.x + box.width / 2.0 - whole.x) / whole.width * 2400.0).round().to_int_clamped()
  })
}

test "each stop is marked in the picture and the overview, and the unanswered are larger" {
  set_time_limit(120s)
  tab = open_page()
  expect tab.count(css("#side .stop")) == 0
  answer_stop(tab, 2170, "No boundary")
  click_and_settle(tab, css(".visit[data-at='1248']"))
  expect places(tab, "#side", ".stop path") == [1200]

  tab.press_in(side, "0")
  wait(1s)
  for (picture, part) in [("#side", " path"), ("#overview", "")] {
    expect places(tab, picture, ".stop:not(.answered){part}") == [294, 1248, 2218, 2294]
    expect places(tab, picture, ".stop.answered{part}") == [2170]
    widths = tab.bounding_boxes(css("{picture} .stop{part}")).map(box => box.width)
    expect widths[1] > widths[2] * 1.2
  }
}
