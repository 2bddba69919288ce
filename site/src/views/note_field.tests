import test_tabs { css, role, wait }
import ./helpers {
  add_own_stop, answer_stop, corrections, corrections_tab, open_page, press_at, set_dial, side,
  starts, stops, usual_starts, usual_stops, walk_tab, write_note,
}

with test_tabs

const field = "Note at 1,248 m"
const written = `Ojan takana, "kuusikko"? Käy itäpuolelta`

test "a note holds its stop under other settings, in its own parcel, until it's blanked" {
  set_time_limit(120s)
  tab = open_page()
  write_note(tab, 1248, written)
  expect stops(tab) == usual_stops and tab.texts(walk_tab) == ["Walk 5"]
  expect starts(tab) == usual_starts
  set_dial(tab, "Crown width", 200)
  others: List<Text> = [
    "234 m Doubtful", "294 m Possible", "1,110 m Doubtful", "2,196 m Possible", "2,294 m Doubtful",
  ]
  expect stops(tab) == others[..3] + ["1,248 m Note"] + others[3..]
  expect tab.texts(walk_tab) == ["Walk 6"]

  tab.reload()
  tab.click(walk_tab)
  expect tab.value(field) == written
  tab.type("Parcel", "Parcel 2")
  expect not stops(tab).any(stop => stop.ends_with("Note")) and corrections(tab).is_empty()
  tab.type("Parcel", "Parcel 1")
  write_note(tab, 1248, "  ")
  expect tab.is_focused(css("#walk")) and stops(tab) == others and corrections(tab).is_empty()
}

test "a note that's too long is refused, and stays in its field until she shortens it" {
  set_time_limit(120s)
  tab = open_page()
  write_note(tab, 1248, "ditch")
  write_note(tab, 1248, "ä".repeat(201))
  expect tab.has_text(role(:alert), "up to 200 characters, and this has 201")
  expect corrections(tab) == ["{field} ditch"]
  tab.click(walk_tab)
  expect tab.value(field) == "ä".repeat(201)
  write_note(tab, 1248, "ä".repeat(200))
  expect tab.count(css("#walk [role=alert]")) == 0
  expect corrections(tab) == ["{field} {"ä".repeat(200)}"]
}

test "a note that's too long waits in its own parcel, whatever another has at that meter" {
  set_time_limit(120s)
  tab = open_page()
  write_note(tab, 294, "a".repeat(201))
  tab.type("Parcel", "Parcel 2")
  add_own_stop(tab, 294, "rock")
  expect tab.value("Note at 294 m") == "rock"
  tab.type("Parcel", "Parcel 1")
  expect tab.value("Note at 294 m") == "a".repeat(201)
  expect tab.texts(css("#walk [role=alert]"))
    == ["Too long to save: a note has up to 200 characters, and this has 201."]
  expect corrections(tab).is_empty()
}

test "a note is saved as she leaves its field, on one line, and is a correction like the others" {
  set_time_limit(120s)
  tab = open_page()
  write_note(tab, 1248, "ditch")
  tab.type(field, "under\nthe line?")
  tab.click("Boundary at 1,248 m")
  expect tab.value(field) == "under the line?" and stops(tab)[1] == "1,248 m Boundary"
  expect tab.texts(corrections_tab) == ["Corrections 2"]
  for _ in 0..2 { tab.click("Undo") }
  expect tab.value(field) == "ditch"
  for _ in 0..2 { tab.click("Redo") }
  expect corrections(tab) == ["Answered “Boundary” at 1,248 m", "{field} under the line?"]
  tab.click("Take back: {field}")
  expect stops(tab)[1] == "1,248 m Boundary" and tab.value(field) == ""
  answer_stop(tab, 1248, "No boundary")
  expect corrections(tab) == ["Answered “No boundary” at 1,248 m"]
}

test "a note is saved when a finger on the picture takes its field away" {
  set_time_limit(120s)
  tab = open_page()
  tab.click(walk_tab)
  tab.type(field, "ditch")
  press_at(tab, :finger, side, 170.0, 30.0)
  wait(1s)
  expect not tab.is_visible(field) and corrections(tab) == ["{field} ditch"]
}

test "a note that's typed back to what it was when she entered its field is saved too" {
  set_time_limit(120s)
  tab = open_page()
  tab.click(walk_tab)
  tab.click(field)
  for key in ["a", "enter", "backspace", "tab"] { tab.press(key) }
  expect corrections(tab).is_empty()
  tab.click("Undo")
  tab.click(walk_tab)
  expect tab.value(field) == "a"
}
