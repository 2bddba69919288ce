// What becomes of a stand's end that she types, and of the press that leaves its field.
import test_tabs { BrowserTab }
import ./helpers { Pointer, corrections, open_for, press_with, starts, table_column, usual_starts }

with test_tabs

const moved = "Moved 1,416 m to 1,400 m"

// Picks stand 8 by its name, which offers a split at 1,355 m, and types an end without Enter.
fn type_end(pointer: Pointer, field: Str, typed: Str) -> BrowserTab {
  tab = open_for(pointer)
  press_with(tab, pointer, "Stand 8")
  tab.type(field, typed)
  tab
}

test "case 3: a typed end keeps the place to split at, with or without Enter" {
  set_time_limit(120s)
  (pointer, presses_enter) =
    each<(Pointer, Bool)>((:mouse, false), (:mouse, true), (:finger, false))
  tab = type_end(pointer, "Ends at", "1400")
  if presses_enter { tab.press("enter") }
  press_with(tab, pointer, "Split at 1,355 m")
  expect starts(tab).size == 15 and starts(tab)[7..10] == [1110, 1355, 1400]
  expect table_column(tab, 5)[7..9] == [109, 20]
  expect corrections(tab) == [moved, "Split at 1,355 m"]
}

test "case 3: so does a typed start" {
  set_time_limit(120s)
  tab = type_end(:mouse, "Starts at", "1120")
  tab.click("Split at 1,355 m")
  expect starts(tab)[7..10] == [1120, 1355, 1416] and table_column(tab, 5)[7..9] == [106, 29]
}

test "case 4: the split is made 10 m from a typed end, and refused any nearer" {
  set_time_limit(120s)
  tab = type_end(:mouse, "Ends at", "1365")
  tab.click("Split at 1,355 m")
  expect starts(tab)[7..10] == [1110, 1355, 1365] and table_column(tab, 5)[8] == 5
  for _ in 0..2 { tab.click("Undo") }
  tab.click("Stand 8")
  tab.type("Ends at", "1364")
  tab.click("Split at 1,355 m")
  expect tab.is_visible(
    "Stand 8 wasn't split at 1,355 m. It now runs 1,110–1,364 m, and each part needs 10 m."
  )
  expect starts(tab) == usual_starts.map(at => if at == 1416 { 1364 } else { at })
  expect table_column(tab, 5)[7] == 113 and corrections(tab) == ["Moved 1,416 m to 1,364 m"]
}
