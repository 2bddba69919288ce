// What becomes of a stand's end that she types, and of the press that leaves its field.
import test_tabs { BrowserTab, css, wait }
import ./helpers {
  Pointer, corrections, open_for, press_with, starts, side, table_column, usual_starts, x_of,
}

with test_tabs

const moved = "Moved 1,416 m to 1,400 m"

// Picks stand 8 by its name, which offers a split at 1,355 m, and types an end without Enter.
fn type_end(pointer: Pointer, field: Str, typed: Str) -> BrowserTab {
  tab = open_for(pointer)
  press_with(tab, pointer, "Stand 8")
  tab.type(field, typed)
  tab
}

test "case 3: a typed end keeps the place to split at, with or without Enter" {
  set_time_limit(120s)
  (pointer, presses_enter) =
    each<(Pointer, Bool)>((:mouse, false), (:mouse, true), (:finger, false))
  tab = type_end(pointer, "Ends at", "1400")
  if presses_enter { tab.press("enter") }
  press_with(tab, pointer, "Split at 1,355 m")
  expect starts(tab).size == 15 and starts(tab)[7..10] == [1110, 1355, 1400]
  expect table_column(tab, 5)[7..9] == [109, 20]
  expect corrections(tab) == [moved, "Split at 1,355 m"]
}

test "case 3: so does a typed start" {
  set_time_limit(120s)
  tab = type_end(:mouse, "Starts at", "1120")
  tab.click("Split at 1,355 m")
  expect starts(tab)[7..10] == [1120, 1355, 1416] and table_column(tab, 5)[7..9] == [106, 29]
}

test "case 4: the split is made 10 m from a typed end, and refused any nearer" {
  set_time_limit(120s)
  tab = type_end(:mouse, "Ends at", "1365")
  tab.click("Split at 1,355 m")
  expect starts(tab)[7..10] == [1110, 1355, 1365] and table_column(tab, 5)[8] == 5
  for _ in 0..2 { tab.click("Undo") }
  tab.click("Stand 8")
  tab.type("Ends at", "1364")
  tab.click("Split at 1,355 m")
  expect tab.is_visible(
    "Stand 8 wasn't split at 1,355 m. It now runs 1,110–1,364 m, and each part needs 10 m."
  )
  expect starts(tab) == usual_starts.map(at => if at == 1416 { 1364 } else { at })
  expect table_column(tab, 5)[7] == 113 and corrections(tab) == ["Moved 1,416 m to 1,364 m"]
}

fn start_again(tab: BrowserTab) {
  tab.store(:unsent, "corrections", none)
  wait(6s)
  tab.click("Stand 8")
}

test "whatever end she types, a split is at the place on its button, or she's told why not" {
  set_time_limit(240s)
  (pointer, presses_enter) =
    each<(Pointer, Bool)>((:mouse, false), (:mouse, true), (:finger, false))
  tab = open_for(pointer)
  starts_typed = [0, 951, 952, 1110, 1345, 1346, 1400].map(to => ("Starts at", 1110, 952, 1406, to))
  ends_typed =
    [1120, 1355, 1364, 1365, 1604, 1605, 9999].map(to => ("Ends at", 1416, 1120, 1604, to))
  for (field, from, lowest, highest, to) in starts_typed + ends_typed {
    var meant = usual_starts.map(at => if at == from and lowest <= to <= highest { to } else { at })
    has_room = meant[7] + 10 <= 1355 <= meant[8] - 10
    start_again(tab)
    tab.type(field, "{to}")
    if presses_enter { tab.press("enter") }
    if has_room or not presses_enter {
      press_with(tab, pointer, "Split at 1,355 m")
      expect tab.screen().contains("wasn't split at 1,355 m") == not has_room
    }

    if has_room { meant.insert(8, 1355) }
    expect starts(tab) == meant and tab.has_text(css("#stand h2"), "Stand 8:")
  }
}

const refusal = "That boundary takes whole meters from 1,120 to 1,604."

fn press_at(tab: BrowserTab, pointer: Pointer, target: Str, x: F64, y: F64) {
  if pointer == :mouse { return helpers.click_at(tab, target, x, y) }
  tab.finger_down(target, x, y)
  tab.finger_up()
}

fn press_sky(tab: BrowserTab, pointer: Pointer, distance: F64) {
  press_at(tab, pointer, side, x_of(tab, distance), 30.0)
}

test "case 7: a tap on the sky enters the end that she typed, and picks its own stand" {
  set_time_limit(120s)
  tab = type_end(:finger, "Ends at", "1400")
  press_sky(tab, :finger, 1450.0)
  expect tab.texts(css("#stand hgroup"))[0].starts_with("Stand 9: Saplings 1,400–1,614 m")
  expect tab.texts(css("#stand dd"))[1] == "375" and corrections(tab) == [moved]
}

test "case 7: an end that's no number is refused, and the tap still picks its stand" {
  set_time_limit(120s)
  tab = type_end(:finger, "Ends at", "abc")
  press_sky(tab, :finger, 1450.0)
  expect tab.is_visible(refusal) and tab.texts(css("#stand h2")) == ["Stand 9: Saplings"]
  expect tab.value("Starts at") == "1416" and corrections(tab).is_empty()
}
