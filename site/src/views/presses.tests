// What a press does while a field has typing that she hasn't entered.
import test_tabs { BrowserTab, wait }
import ./helpers {
  Pointer, add_own_stop, corrections, open_for, press_with, starts, stops, usual_stops,
}

with test_tabs

const own_note = "Note at 500 m"

// Scrolls until the target is this far down the window, or as near to that as it can be.
fn scroll_until(tab: BrowserTab, target: Str, y: F64) {
  tab.hover(target)
  tab.scroll_by(target, 0.0, tab.bounding_box(target).y - y)
  wait(1s)
}

// Adds a stop at 500 m, and erases its note without Enter.
fn erase_own_note(pointer: Pointer, y: F64) -> BrowserTab {
  tab = open_for(pointer)
  add_own_stop(tab, 500, "ditch")
  scroll_until(tab, own_note, y)
  tab.type(own_note, "")
  tab
}

test "case 1: after a note is erased, the stop that she presses is answered" {
  set_time_limit(120s)
  pointer = each(Pointer.finger, :slow_finger, :mouse)
  tab = erase_own_note(pointer, each(20.0, 380.0, 580.0))
  press_with(tab, pointer, "Boundary at 1,248 m")
  expect stops(tab) == usual_stops[..1] + ["1,248 m Boundary"] + usual_stops[2..]
  expect corrections(tab) == ["Answered “Boundary” at 1,248 m"]
}

test "case 2: the stop whose note is erased can itself be answered" {
  set_time_limit(120s)
  pointer = each(Pointer.finger, :slow_finger, :mouse)
  tab = erase_own_note(pointer, each(100.0, 380.0))
  press_with(tab, pointer, "Boundary at 500 m")
  expect stops(tab) == usual_stops[..1] + ["500 m Boundary"] + usual_stops[1..]
  expect tab.value(own_note) == "" and starts(tab).size == 15
  expect corrections(tab) == ["Answered “Boundary” at 500 m"]
}
