// What Ctrl+Z and Ctrl+Shift+Z do in the text fields.
import test_tabs { BrowserTab, css }
import ./helpers {
  add_own_stop, answer_stop, corrections, open_page, stops, usual_stops, walk_tab, write_note,
}

with test_tabs

fn type_keys(tab: BrowserTab, text: Str) {
  for key in text.chars { tab.press("{key}") }
}

fn titles(tab: BrowserTab) -> List<Text> { tab.texts(css("#walk .title")) }

test "case 5: in an empty note the keys are Undo and Redo, and once she types they're the note's" {
  set_time_limit(120s)
  (first, second) = ("Note at 294 m", "Note at 1,248 m")
  tab = open_page()
  tab.click(walk_tab)
  tab.click(first)
  type_keys(tab, "spruce")
  tab.press("enter")
  answer_stop(tab, 1248, "Boundary")
  tab.click(second)
  tab.press("ctrl+z")
  expect tab.is_focused(second) and tab.value(first) == "spruce" and titles(tab) == usual_stops
  tab.press("ctrl+shift+z")
  expect titles(tab)[1] == "1,248 m Boundary"
  type_keys(tab, "pine")
  tab.press("ctrl+z")
  expect tab.is_focused(second) and tab.value(second) == ""
  expect corrections(tab) == ["Answered “Boundary” at 1,248 m", "{first} spruce"]
}

test "case 6: after Enter, Ctrl+Z takes back the new stop or the move, and nothing else" {
  set_time_limit(120s)
  tab = open_page()
  write_note(tab, 2294, "rock")
  add_own_stop(tab, 500, "ditch")
  tab.press("ctrl+z")
  expect tab.value("New stop's note") == "" and tab.value("Note at 2,294 m") == "rock"
  expect stops(tab) == usual_stops
  tab.click("Stand 8")
  tab.type("Ends at", "1400")
  tab.press("enter")
  tab.press("ctrl+z")
  expect tab.value("Ends at") == "1416"
  expect tab.texts(css("#stand label small")) == ["Detected", "Detected"]
  expect corrections(tab) == ["Note at 2,294 m rock"]
}
