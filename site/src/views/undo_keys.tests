// What Ctrl+Z and Ctrl+Shift+Z do in the text fields.
import test_tabs { BrowserTab, css }
import ./helpers {
  add_own_stop, answer_stop, corrections, open_page, put_cursors, saved_corrections, shown_stops,
  stops, usual_stops, walk_tab, write_note,
}

with test_tabs

fn type_keys(tab: BrowserTab, text: Str) {
  for key in text.chars { tab.press("{key}") }
}

test "in an empty note the keys are Undo and Redo, and once she types they're the note's" {
  set_time_limit(120s)
  (first, second) = ("Note at 294 m", "Note at 1,248 m")
  tab = open_page()
  tab.click(walk_tab)
  tab.click(first)
  type_keys(tab, "spruce")
  tab.press("enter")
  answer_stop(tab, 1248, "Boundary")
  tab.click(second)
  tab.press("ctrl+z")
  expect tab.is_focused(second) and tab.value(first) == "spruce" and shown_stops(tab) == usual_stops
  tab.press("ctrl+shift+z")
  expect shown_stops(tab)[1] == "1,248 m Boundary"
  type_keys(tab, "pine")
  tab.press("ctrl+z")
  expect tab.is_focused(second) and tab.value(second) == ""
  expect corrections(tab) == ["Answered “Boundary” at 1,248 m", "{first} spruce"]
}

test "after Enter, Ctrl+Z takes back the new stop or the move, and nothing else" {
  set_time_limit(120s)
  tab = open_page()
  write_note(tab, 2294, "rock")
  add_own_stop(tab, 500, "ditch")
  tab.press("ctrl+z")
  expect tab.value("New stop's note") == "" and tab.value("Note at 2,294 m") == "rock"
  expect stops(tab) == usual_stops
  tab.click("Stand 8")
  tab.type("Ends at", "1400")
  tab.press("enter")
  tab.press("ctrl+z")
  expect tab.value("Ends at") == "1416"
  expect tab.texts(css("#stand label small")) == ["Detected", "Detected"]
  expect corrections(tab) == ["Note at 2,294 m rock"]
}

const cursor_fields: List<Text> = ["Cursor A, in meters", "Cursor B, in meters"]
const stand_fields: List<Text> = ["Starts at", "Ends at"]

const walk_fields: List<Text> = [
  "Note at 294 m",
  "Note at 1,248 m",
  "Note at 2,170 m",
  "New stop, in meters",
  "New stop's note",
]

// Enters something in most fields, so that there's earlier typing to undo by mistake, and opens one
// panel. Returns the fields that then show.
fn use_the_fields(tab: BrowserTab, is_walk: Bool) -> List<Text> {
  put_cursors(tab, 1330, 1390)
  write_note(tab, 294, "spruce")
  write_note(tab, 1248, "pine")
  add_own_stop(tab, 500, "ditch")
  tab.click("Stand 8")
  for (field, typed) in [("Starts at", "1120"), ("Ends at", "1400")] {
    tab.type(field, typed)
    tab.press("enter")
  }

  if is_walk { tab.click(walk_tab) }
  cursor_fields + (if is_walk { walk_fields } else { stand_fields })
}

test "in any field with typing, the keys undo and redo just that typing" {
  set_time_limit(240s)
  tab = open_page()
  fields = use_the_fields(tab, each(true, false))
  (texts, fixes) = (fields.map(field => tab.value(field)), saved_corrections(tab))
  for i, field in fields {
    tab.press_in(field, "end")
    type_keys(tab, "12")
    tab.press("backspace")

    // Each key, and what's then typed after the text that was entered.
    steps = [
      ("ctrl+shift+z", "1"), ("ctrl+z", "12"), ("ctrl+z", ""), ("ctrl+shift+z", "12"),
      ("ctrl+y", "1"), ("ctrl+z", "12"), ("ctrl+z", ""),
    ]
    for (key, typed) in steps {
      tab.press(key)
      var meant = copy texts
      meant[i].add(typed)
      expect fields.map(other => tab.value(other)) == meant
      expect tab.is_focused(field) and saved_corrections(tab) == fixes
    }
  }
}

test "in any field with no typing, the keys do just what the top bar's buttons do" {
  set_time_limit(240s)
  tab = open_page()
  fields = use_the_fields(tab, each(true, false))
  after = (fields.map(field => tab.value(field)), saved_corrections(tab))
  tab.click("Undo")
  before = (fields.map(field => tab.value(field)), saved_corrections(tab))
  tab.click("Redo")
  for field in fields {
    for (key, meant) in [("ctrl+z", before), ("ctrl+shift+z", after)] {
      tab.press_in(field, key)
      expect (fields.map(other => tab.value(other)), saved_corrections(tab)) == meant
        and tab.is_focused(field)
    }
  }
}

test "typing that stays unentered is still its own field's to undo when she comes back" {
  set_time_limit(120s)
  tab = open_page()
  write_note(tab, 294, "spruce")
  fields = ["Note at 1,248 m", "New stop, in meters", "New stop's note"]
  var meant: List<Text> = ["a".repeat(201), "5", "ditch"]
  for i, field in fields { tab.type(field, meant[i]) }
  expect corrections(tab) == ["Note at 294 m spruce"]
  tab.click(walk_tab)
  for i, field in fields {
    tab.press_in(field, "ctrl+z")
    meant[i] = ""
    expect fields.map(other => tab.value(other)) == meant and tab.value("Note at 294 m") == "spruce"
  }

  expect corrections(tab) == ["Note at 294 m spruce"]
}

test "Ctrl+Z changes no field from inside the help, and no correction while it's held on typing" {
  set_time_limit(120s)
  tab = open_page()
  write_note(tab, 294, "spruce")
  tab.type("New stop's note", "ditch")
  tab.click("Help")
  for _ in 0..8 { tab.press("ctrl+z") }
  tab.click("Close")
  expect tab.value("New stop's note") == "ditch" and tab.value("Note at 294 m") == "spruce"
  tab.focus("New stop's note")
  for key in ["ctrl", "z"] { tab.key_down(key) }
  for _ in 0..8 { tab.key_repeat("z") }
  for key in ["z", "ctrl"] { tab.key_up(key) }
  expect tab.value("New stop's note") == "" and corrections(tab) == ["Note at 294 m spruce"]
}
