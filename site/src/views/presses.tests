// What a press does while a field has typing that she hasn't entered.
import test_tabs { BrowserTab, css, wait }
import ../rules/notes { Note }
import ../rules/stand_fixes { Answer, Inner }
import ../rules/survey { Corrections }
import ./helpers {
  Pointer, add_own_stop, as_saved, axis, corrections, open_for, press_with, saved_corrections,
  starts, stops, usual_stops, walk_tab,
}

with test_tabs

const own_note = "Note at 500 m"

// Scrolls until the target is this far down the window, or as near to that as it can be.
fn scroll_until(tab: BrowserTab, target: Str, y: F64) {
  tab.hover(target)
  tab.scroll_by(target, 0.0, tab.bounding_box(target).y - y)
  wait(1s)
}

// Adds a stop at 500 m, and erases its note without Enter.
fn erase_own_note(pointer: Pointer, y: F64) -> BrowserTab {
  tab = open_for(pointer)
  add_own_stop(tab, 500, "ditch")
  scroll_until(tab, own_note, y)
  tab.type(own_note, "")
  tab
}

test "after a note is erased, the stop that she presses is answered" {
  set_time_limit(120s)
  pointer = each(Pointer.finger, :slow_finger, :mouse)
  tab = erase_own_note(pointer, each(20.0, 380.0, 580.0))
  press_with(tab, pointer, "Boundary at 1,248 m")
  expect stops(tab) == usual_stops[..1] + ["1,248 m Boundary"] + usual_stops[2..]
  expect corrections(tab) == ["Answered “Boundary” at 1,248 m"]
}

test "the stop whose note is erased can itself be answered" {
  set_time_limit(120s)
  pointer = each(Pointer.finger, :slow_finger, :mouse)
  tab = erase_own_note(pointer, each(100.0, 380.0))
  press_with(tab, pointer, "Boundary at 500 m")
  expect stops(tab) == usual_stops[..1] + ["500 m Boundary"] + usual_stops[1..]
  expect tab.value(own_note) == "" and starts(tab).size == 15
  expect corrections(tab) == ["Answered “Boundary” at 500 m"]
}

// The first three are stops only because of their notes.
const noted: List<Inner> = [100, 500, 2350, 1248]

// Starts again with a note at each of those stops, and retypes one without Enter. Returns the notes
// that she then means to have.
fn retype_note(tab: BrowserTab, at: Inner, typed: Str) -> List<Note> {
  var meant = noted.map(place => Note { at: place, text: "ditch" })
  tab.store(:unsent, "corrections", as_saved(Corrections { notes: meant }))
  tab.click(walk_tab)
  field = "Note at {at.with_commas()} m"
  scroll_until(tab, field, 380.0)
  tab.type(field, typed)
  meant.retain(note => note.at != at)
  if not typed.is_empty() { meant.push(Note { at, text: typed }) }
  meant
}

test "whichever note she's typing, an answer goes to the stop that she presses, and both are saved" {
  set_time_limit(240s)
  pointer = each(Pointer.finger, :mouse)
  tab = open_for(pointer)
  for (typed_at, typed) in noted.map(at => (at, "")) + [(500, "rock")] {
    pressed: List<Inner> = [100, 294, 500, 1248, 2294, 2350]
    for i, at in pressed {
      given = Answer.all[i % 2]
      meant = retype_note(tab, typed_at, typed)
      press_with(tab, pointer, "{given.label} at {at.with_commas()} m")
      expect saved_corrections(tab)
        == as_saved(Corrections { stands: [:answer(at, given)], notes: meant })
    }
  }
}

test "whichever note she has erased, the panel's other controls and the table's get her press" {
  set_time_limit(240s)
  pointer = each(Pointer.finger, :mouse)
  tab = open_for(pointer)
  for erased in noted {
    for stop in [erased, 2218] {
      meant = retype_note(tab, erased, "")
      press_with(tab, pointer, css(".visit[data-at='{stop}']"))
      wait(1s)
      expect axis(tab).has("{(stop / 100 * 100).with_commas()} m")
      expect saved_corrections(tab) == as_saved(Corrections { notes: meant })
    }

    for field in ["Note at 2,170 m", "New stop's note"] {
      meant = retype_note(tab, erased, "")
      press_with(tab, pointer, field)
      expect tab.is_focused(field)
        and saved_corrections(tab) == as_saved(Corrections { notes: meant })
    }

    meant = retype_note(tab, erased, "")
    press_with(tab, pointer, "Show stand 3")
    expect tab.value("Starts at") == "234"
      and saved_corrections(tab) == as_saved(Corrections { notes: meant })
  }
}

test "a double click after an erased note answers one stop, though the list moves under it" {
  set_time_limit(120s)
  tab = erase_own_note(:mouse, 380.0)
  tab.double_click("Boundary at 1,248 m")
  expect corrections(tab) == ["Answered “Boundary” at 1,248 m"]
}
