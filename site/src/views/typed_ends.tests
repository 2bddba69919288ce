// What becomes of a stand's end that she types, and of the press that leaves its field.
import test_tabs { BrowserTab, css, role, wait }
import ./helpers {
  Pointer, axis, corrections, drag_by, drag_to, hold_at, let_go, open_for, pick_place, press_at,
  press_with, side, slide_to, starts, table_column, usual_starts, x_of,
}

with test_tabs

const moved = "Moved 1,416 m to 1,400 m"

// Picks stand 8 by its name, which offers a split at 1,355 m, and types an end without Enter.
fn type_end(pointer: Pointer, field: Str, typed: Str) -> BrowserTab {
  tab = open_for(pointer)
  press_with(tab, pointer, "Stand 8")
  tab.type(field, typed)
  tab
}

test "a typed end keeps the place to split at, with or without Enter" {
  set_time_limit(120s)
  (pointer, presses_enter) =
    each<(Pointer, Bool)>((:mouse, false), (:mouse, true), (:finger, false))
  tab = type_end(pointer, "Ends at", "1400")
  if presses_enter { tab.press("enter") }
  press_with(tab, pointer, "Split at 1,355 m")
  expect starts(tab).size == 15 and starts(tab)[7..10] == [1110, 1355, 1400]
  expect table_column(tab, 5)[7..9] == [109, 20]
  expect corrections(tab) == [moved, "Split at 1,355 m"]
}

test "a typed start keeps the place to split at" {
  set_time_limit(120s)
  tab = type_end(:mouse, "Starts at", "1120")
  tab.click("Split at 1,355 m")
  expect starts(tab)[7..10] == [1120, 1355, 1416] and table_column(tab, 5)[7..9] == [106, 29]
}

test "a split is made 10 m from a typed end, and refused any nearer" {
  set_time_limit(120s)
  tab = type_end(:mouse, "Ends at", "1365")
  tab.click("Split at 1,355 m")
  expect starts(tab)[7..10] == [1110, 1355, 1365] and table_column(tab, 5)[8] == 5
  for _ in 0..2 { tab.click("Undo") }
  tab.click("Stand 8")
  tab.type("Ends at", "1364")
  tab.click("Split at 1,355 m")
  expect tab.is_visible(
    "Stand 8 wasn't split at 1,355 m. It now runs 1,110–1,364 m, and each part needs 10 m."
  )
  expect starts(tab) == usual_starts.map(at => if at == 1416 { 1364 } else { at })
  expect table_column(tab, 5)[7] == 113 and corrections(tab) == ["Moved 1,416 m to 1,364 m"]
}

fn start_again(tab: BrowserTab) {
  tab.store(:unsent, "corrections", none)
  wait(6s)
  tab.click("Stand 8")
}

test "whatever end she types, a split is at the place on its button, or she's told why not" {
  set_time_limit(240s)
  (pointer, presses_enter) =
    each<(Pointer, Bool)>((:mouse, false), (:mouse, true), (:finger, false))
  tab = open_for(pointer)
  starts_typed = [0, 951, 952, 1110, 1345, 1346, 1400].map(to => ("Starts at", 1110, 952, 1406, to))
  ends_typed =
    [1120, 1355, 1364, 1365, 1604, 1605, 9999].map(to => ("Ends at", 1416, 1120, 1604, to))
  for (field, from, lowest, highest, to) in starts_typed + ends_typed {
    var meant = usual_starts.map(at => if at == from and lowest <= to <= highest { to } else { at })
    has_room = meant[7] + 10 <= 1355 <= meant[8] - 10
    start_again(tab)
    tab.type(field, "{to}")
    if presses_enter { tab.press("enter") }
    if has_room or not presses_enter {
      press_with(tab, pointer, "Split at 1,355 m")
      expect tab.screen().contains("wasn't split at 1,355 m") == not has_room
    }

    if has_room { meant.insert(8, 1355) }
    expect starts(tab) == meant and tab.has_text(css("#stand h2"), "Stand 8:")
  }
}

const refusal = "That boundary takes whole meters from 1,120 to 1,604."

test "a tap on the sky enters the end that she typed, and picks its own stand" {
  set_time_limit(120s)
  tab = type_end(:finger, "Ends at", "1400")
  pick_place(tab, 1450.0, pointer: :finger)
  expect tab.texts(css("#stand hgroup"))[0].starts_with("Stand 9: Saplings 1,400–1,614 m")
  expect tab.texts(css("#stand dd"))[1] == "375" and corrections(tab) == [moved]
}

test "a typed end that's no number is refused, and a tap on the sky still picks its stand" {
  set_time_limit(120s)
  tab = type_end(:finger, "Ends at", "abc")
  pick_place(tab, 1450.0, pointer: :finger)
  expect tab.is_visible(refusal) and tab.texts(css("#stand h2")) == ["Stand 9: Saplings"]
  expect tab.value("Starts at") == "1416" and corrections(tab).is_empty()
}

// Each way starts in the first view, with the cursors at their first places. So the page is
// reloaded after one that moves either.
table Way                | moves_view_or_cursors: Bool {
  sky_over_it            | false
  sky_that_changes_stand | false
  tree                   | false
  name                   | false
  other_end              | false
  slider                 | false
  merge                  | false
  cursors_to_ends        | true
  cursor_field           | false
  cursor                 | true
  grip                   | false
  tab_key                | false
  panel                  | false
  help                   | false
  download               | false
  pan                    | true
  table_row              | true
  next_boundary          | true
  parcel                 | false
}

fn shows_stand(tab: BrowserTab, number: Int) -> Bool {
  tab.has_text(css("#stand h2"), "Stand {number}:")
}

// Leaves the field, and checks that the press did its own job, with stand 8 ending at `end`.
// Returns the corrections that the press should have made.
fn leave(tab: BrowserTab, pointer: Pointer, way: Way, end: Int) -> List<Text> {
  match way {
    :sky_over_it => {
      pick_place(tab, 1320.0, pointer: pointer)
      expect tab.is_visible("Split at 1,320 m")
    }
    :sky_that_changes_stand => {
      pick_place(tab, 1408.0, pointer: pointer)
      expect shows_stand(tab, 8)
    }
    :tree => {
      press_at(tab, pointer, css("#plan"), x_of(tab, 1360.0), 40.0)
      expect tab.is_visible(css("#tree"))
    }
    :name => {
      press_at(tab, pointer, "Stand 8", x_of(tab, 1405.0), 15.0)
      expect tab.is_visible("Split at {((1295 + end) / 2).with_commas()} m")
    }
    :other_end => {
      press_with(tab, pointer, "Starts at")
      expect tab.is_focused("Starts at") and tab.value("Starts at") == "1110"
    }
    :slider => {
      press_with(tab, pointer, "Where to split")
      expect tab.is_visible("Split at 1,263 m")
    }
    :merge => {
      press_with(tab, pointer, "Merge with previous")
      return ["Merged 942–{end.with_commas()} m"]
    }
    :cursors_to_ends => {
      press_with(tab, pointer, "Cursors to its ends")
      expect tab.value("Cursor B, in meters") == "{end}"
    }
    :cursor_field => {
      press_with(tab, pointer, "Cursor A, in meters")
      expect tab.is_focused("Cursor A, in meters")
    }
    :cursor => {
      drag_to(tab, pointer, css(".cursor", text: "B"), 1460.0)
      expect tab.value("Cursor B, in meters") == "1460"
    }
    :grip => {
      drag_to(tab, pointer, css(".grip"), 1440.0)
      return ["Moved {end.with_commas()} m to 1,440 m"]
    }
    :tab_key => {
      tab.press("tab")
      expect tab.is_focused("Merge with previous")
    }
    :panel => {
      press_with(tab, pointer, "Detection")
      expect tab.is_visible("Sensitivity")
    }
    :help => {
      press_with(tab, pointer, "Help")
      expect tab.is_visible(role(:dialog))
      tab.press("escape")
    }
    :download => {
      press_with(tab, pointer, "Download CSV")
      expect tab.downloads().last()?.text().contains("8,Mature,1110,{end},") == true
    }
    :pan => {
      drag_to(tab, pointer, css("#plan"), 1300.0)
      expect axis(tab).has("1,500 m")
    }
    :table_row => {
      press_with(tab, pointer, "Show stand 3")
      expect shows_stand(tab, 3)
    }
    :next_boundary => {
      press_with(tab, pointer, "Next boundary")
      expect shows_stand(tab, 9) and tab.value("Starts at") == "{end}"
    }
    :parcel => {
      tab.type("Parcel", "Parcel 2")
      expect tab.is_disabled("Undo")
      tab.type("Parcel", "Parcel 1")
    }
  }

  []
}

test "however she leaves a typed end, it's entered or refused, and her press does its own job" {
  set_time_limit(240s)
  pointer = each(Pointer.finger, :mouse)
  is_number = each(true, false)
  tab = open_for(pointer)
  for way in Way.all {
    start_again(tab)
    tab.type("Ends at", if is_number { "1400" } else { "abc" })
    made = leave(tab, pointer, way, if is_number { 1400 } else { 1416 })
    entered: List<Text> = if is_number { [moved] } else { [] }
    expect "{way.name}: {tab.is_visible(refusal)}" == "{way.name}: {not is_number}"
    listed = corrections(tab).map(line => line.replace(" You've changed this since.", ""))
    expect (way, listed) == (way, entered + made)
    if way.moves_view_or_cursors { tab.reload() }
  }
}

test "a merge across the end that she typed comes after its move, and overrules it" {
  set_time_limit(120s)
  tab = type_end(:mouse, "Ends at", "1400")
  tab.click("Merge with next")
  expect corrections(tab) == ["{moved} You've changed this since.", "Merged 1,110–1,614 m"]
}

test "a stand's name picks that stand, even if the end that she typed takes it out of view" {
  set_time_limit(120s)
  pointer = each(Pointer.finger, :mouse)
  tab = type_end(pointer, "Ends at", "1550")
  press_with(tab, pointer, "Stand 9")
  expect shows_stand(tab, 9) and tab.value("Starts at") == "1550"
}

test "a row of the table picks its own stand, even if the end that she typed sorts it elsewhere" {
  set_time_limit(120s)
  tab = open_for(:mouse)
  tab.click(css(".table-sort", text: "Trees"))
  tab.click("Stand 8")
  tab.type("Ends at", "1600")
  tab.click("Show stand 9")
  expect shows_stand(tab, 9) and tab.value("Starts at") == "1600"
}

test "a number that's half typed outlasts a scroll and a press in its field, and Escape drops it" {
  set_time_limit(120s)
  tab = type_end(:finger, "Ends at", "14")
  drag_by(tab, :finger, css("#stand hgroup"), (200.0, 10.0), (0.0, 60.0))
  tab.tap("Ends at")
  wait(1s)
  expect tab.value("Ends at") == "14" and not tab.screen().contains("That boundary")
  tab.type("Ends at", "1400")
  tab.press("escape")
  tab.tap("Stand 8")
  expect tab.value("Ends at") == "1416" and corrections(tab).is_empty()
}

test "a typed end goes to its own boundary or to none, whatever another tab does meanwhile" {
  set_time_limit(120s)
  tab = type_end(:mouse, "Ends at", "1400")
  tab.store(:unsent, "corrections", `{"parcels":[[1,{"stands":[{"split":700}]}]]}`)
  expect corrections(tab) == ["Split at 700 m", moved]
  start_again(tab)
  tab.type("Ends at", "1400")
  tab.store(:unsent, "corrections", `{"parcels":[[1,{"stands":[{"split":1420}]}]]}`)
  expect corrections(tab) == ["Split at 1,420 m"]
  expect tab.is_visible("There's no longer a boundary at 1,416 m, so nothing was moved.")
}

test "a drag with no click enters the end that she had typed, and not the one that she types next" {
  set_time_limit(120s)
  tab = type_end(:finger, "Ends at", "1400")
  drag_to(tab, :finger, css("#overview"), 1300.0)
  wait(1s)
  expect starts(tab).has(1400)
  drag_to(tab, :finger, css("#overview"), 1480.0)
  tab.type("Ends at", "13")
  wait(1s)
  expect tab.value("Ends at") == "13" and corrections(tab) == [moved]
}

test "a finger that pans the picture or sets the slider enters a typed end as it lifts" {
  set_time_limit(120s)
  tab = type_end(:finger, "Ends at", "1400")
  if each(true, false) {
    drag_to(tab, :finger, css("#plan"), 1300.0)
  } else {
    tab.tap("Where to split")
  }

  expect starts(tab).has(1400)
}

test "a drag that selects what she's typing enters nothing, wherever it ends" {
  set_time_limit(120s)
  tab = type_end(:mouse, "Ends at", "14")
  hold_at(tab, :mouse, "Ends at", 60.0, 10.0)
  slide_to(tab, :mouse, side, 800.0, 200.0)
  let_go(tab, :mouse)
  wait(1s)
  expect tab.value("Ends at") == "14" and not tab.screen().contains("That boundary")
}
