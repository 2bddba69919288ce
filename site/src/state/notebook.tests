import test_tabs { BrowserTab, open_tab, wait }
import ../views/helpers { open_page, pick_place, starts, usual_starts }

with test_tabs

fn split_at(tab: BrowserTab, at: Int) {
  pick_place(tab, F64(at))
  tab.click("Split at {at.with_commas()} m")
}

fn added(tab: BrowserTab) -> List<Int> { starts(tab).filter(at => not usual_starts.has(at)) }

test "corrections are undone and redone one at a time" {
  set_time_limit(120s)
  tab = open_page()
  split_at(tab, 1330)
  split_at(tab, 1450)
  tab.click("Undo")
  expect added(tab) == [1330]
  tab.click("Undo")
  expect added(tab).is_empty() and tab.is_disabled("Undo")
  tab.click("Redo")
  tab.reload()
  expect added(tab) == [1330]
}

test "each parcel has its own corrections, and its own Undo" {
  set_time_limit(120s)
  tab = open_page()
  split_at(tab, 1330)
  tab.type("Parcel", "Parcel 2")
  expect not starts(tab).has(1330) and tab.is_disabled("Undo")
  tab.type("Parcel", "Parcel 1")
  expect added(tab) == [1330] and tab.is_enabled("Undo")
}

test "two tabs keep each other's corrections, and can't undo them" {
  set_time_limit(120s)
  (first, second) = (open_page(), open_page())
  split_at(first, 1330)
  split_at(second, 1450)
  wait(1s)
  expect added(first) == [1330, 1450] and added(second) == [1330, 1450]
  expect first.is_disabled("Undo")
}

test "a correction that can't be saved is still shown, with a warning" {
  set_time_limit(120s)
  tab = open_page()
  tab.set_storage_full(true)
  split_at(tab, 1330)
  split_at(tab, 1450)
  expect added(tab) == [1330, 1450]
  expect tab.screen().contains("saved")
}
