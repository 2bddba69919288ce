import test_tabs { css, wait }
import ./helpers { axis, click_and_settle, cursor_places, open_page, readout }

with test_tabs

test "another parcel opens with nothing picked, and with the view and the cursors where they were" {
  set_time_limit(120s)
  tab = open_page()
  before = axis(tab)
  click_and_settle(tab, "Stand 8")
  expect not tab.is_visible(css("#welcome"))
  tab.type("Parcel", "Parcel 53")
  wait(1s)
  expect tab.is_visible(css("#welcome")) and axis(tab) == before
  expect cursor_places(tab) == ["1340", "1400"] and readout(tab)[1] == "77"
  tab.click("Download CSV")
  expect tab.downloads()[0].name == "parcel-53-stands.csv"
  tab.click("Visit a boundary")
  expect tab.has_text(css("#stand h2"), "Stand 11:")
  expect tab.has_text(css("#stand hgroup"), "1,566–1,814 m")
}
