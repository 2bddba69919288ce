import test_tabs { BrowserTab, css, wait }
import ../rules/notes { Note }
import ../rules/survey { Corrections }
import ./helpers {
  answer_stop, as_saved, axis, click_and_settle, corrections, open_page, put_cursors, readout,
  set_dial, starts, stops, table_column, under_extreme_settings, usual_starts, usual_stops,
  walk_tab,
}

with test_tabs

fn sides(tab: BrowserTab, at: Int) -> List<Text> { tab.texts(css(".visit[data-at='{at}'] .side")) }

test "the stops are listed in order, and follow the sensitivity" {
  set_time_limit(120s)
  tab = open_page()
  expect stops(tab) == usual_stops and tab.texts(walk_tab) == ["Walk 5"]
  expect sides(tab, 1248) == ["50 m before 360/ha · 24.6 m", "50 m after 540/ha · 25.1 m?"]
  expect tab.has_text(css("#walk"), "The list can miss mistakes")

  set_dial(tab, "Sensitivity", 8)
  expect stops(tab) == usual_stops.map(stop => stop.replace("Possible", "Doubtful"))
  set_dial(tab, "Sensitivity", 1)
  expect tab.texts(walk_tab) == ["Walk 9"]
  expect stops(tab) == [234, 294, 1110, 1248, 1758, 1900, 2170, 2218, 2294].map(
    at => "{at.with_commas()} m Possible"
  )
}

test "a merge takes the possible stops inside it, and its end is still doubtful" {
  set_time_limit(120s)
  tab = open_page()
  click_and_settle(tab, "Show stand 12")
  tab.click("Merge with next")
  expect starts(tab)[11..] == [1900, 2294]
  expect stops(tab) == ["294 m Possible", "1,248 m Possible", "2,294 m Doubtful"]
}

test "each stop's sides read as the cursors do, and a click takes the picture there" {
  set_time_limit(120s)
  tab = open_page()
  set_dial(tab, "Ground points needed", 25)
  tab.click(walk_tab)
  for at in [294, 2170, 2294] {
    for i, (a, b) in [(at - 50, at), (at, at + 50)] {
      put_cursors(tab, a, b)
      expect sides(tab, at)[i].ends_with(" {readout(tab)[2]} · {readout(tab)[3]}")
    }
  }

  click_and_settle(tab, css(".visit[data-at='294']"))
  expect axis(tab).has("300 m") and tab.is_visible(css("#walk"))
}

test "an empty list says so" {
  set_time_limit(120s)
  tab = open_page()
  expect not stops(tab).is_empty() and not tab.is_visible("This parcel has no stops.")
  tab.store(
    :unsent,
    "corrections",
    `{"parcels":[[1,{"stands":[{"merge":{"start":0,"end":2400}}]}]]}`,
  )
  wait(1s)
  expect stops(tab).is_empty() and tab.is_visible("This parcel has no stops.")
  expect tab.texts(walk_tab) == ["Walk"]
}

test "“Boundary” splits the stand under any settings, until it's undone" {
  set_time_limit(120s)
  tab = open_page()
  answer_stop(tab, 1248, "Boundary")
  expect starts(tab) == (usual_starts + [1248]).sorted() and table_column(tab, 5)[7..9] == [49, 89]
  expect stops(tab)[1] == "1,248 m Boundary" and tab.texts(walk_tab) == ["Walk 4"]
  expect tab.attribute("Boundary at 1,248 m", "aria-pressed") == "true"
  set_dial(tab, "Sensitivity", 1)
  expect starts(tab).size == 10 and starts(tab).has(1248)
  tab.click("Reset the settings")
  tab.click("Undo")
  expect starts(tab) == usual_starts and stops(tab) == usual_stops
  tab.click("Redo")
  expect stops(tab)[1] == "1,248 m Boundary"
}

test "“No boundary” leaves the stand's ends to the settings, and can be replaced" {
  set_time_limit(120s)
  tab = open_page()
  answer_stop(tab, 2294, "No boundary")
  expect starts(tab) == usual_starts[..13] and table_column(tab, 5)[12] == 46
  expect stops(tab).last() == "2,294 m No boundary"
  click_and_settle(tab, "Show stand 13")
  expect tab.texts(css("#stand label small")) == ["Detected", "The strip's end"]
  set_dial(tab, "Sensitivity", 8)
  expect starts(tab)[16..] == [2218] and table_column(tab, 5)[16] == 42
  tab.click("Reset the settings")
  answer_stop(tab, 2294, "Boundary")
  expect starts(tab) == usual_starts and corrections(tab) == ["Answered “Boundary” at 2,294 m"]
}

test "an answer that a move undoes has changed since, until the move is taken back" {
  set_time_limit(120s)
  tab = open_page()
  answer_stop(tab, 1248, "Boundary")
  click_and_settle(tab, "Show stand 9")
  tab.type("Starts at", "1260")
  tab.press("enter")
  expect stops(tab)
    == usual_stops.map(stop => stop.replace("248 m Possible", "248 m Changed since"))
  expect tab.texts(walk_tab) == ["Walk 4"]
  expect corrections(tab)[0] == "Answered “Boundary” at 1,248 m You've changed this since."
  tab.click("Take back: Moved 1,248 m to 1,260 m")
  expect stops(tab)[1] == "1,248 m Boundary"
}

test "answers outlast a reload and any settings, and are taken back one at a time" {
  set_time_limit(120s)
  tab = open_page()
  answer_stop(tab, 294, "No boundary")
  answer_stop(tab, 1248, "Boundary")
  answer_stop(tab, 294, "No boundary")
  tab.reload()
  under_extreme_settings(tab, () => {
    expect stops(tab).filter(stop => stop.ends_with("oundary"))
      == ["294 m No boundary", "1,248 m Boundary"]
    tab.click("Detection")
  })

  expect corrections(tab) == ["Answered “No boundary” at 294 m", "Answered “Boundary” at 1,248 m"]
  tab.click("Take back: Answered “Boundary” at 1,248 m")
  expect stops(tab)[..2] == ["294 m No boundary", "1,248 m Possible"]
}

test "the keyboard alone visits a stop, answers it, writes a note and adds a stop" {
  set_time_limit(120s)
  tab = open_page()
  tab.press_in("Inspect", "right")
  tab.press("right")
  for _ in 0..2 { tab.press("tab") }
  expect tab.is_focused("Download the walk")
  for key in ["tab", "enter", "tab", "tab", "space"] { tab.press(key) }
  wait(1s)
  expect axis(tab).has("300 m") and tab.is_focused("No boundary at 294 m")

  // These letters are also shortcuts.
  for key in ["tab", "t", "u", "n", "l", "enter"] { tab.press(key) }
  expect tab.is_focused("Note at 294 m")
  for _ in 0..17 { tab.press("tab") }
  for key in ["5", "0", "tab", "c", "enter"] { tab.press(key) }
  expect corrections(tab)
    == ["Answered “No boundary” at 294 m", "Note at 294 m tunl", "Note at 50 m c"]
}

test "the longest walk, with the longest notes, needs no scrolling sideways on a phone or a desk" {
  set_time_limit(120s)
  longest = Corrections {
    stands: List.filled_by(100, i => :answer(10 + 10 * i, :no_boundary)),
    notes: List.filled_by(239, i => Note { at: 10 + 10 * i, text: "W".repeat(200) }),
  }

  tab = open_page()
  tab.store(:unsent, "corrections", as_saved(longest))
  for width in [1280, 390] {
    tab.resize(width, 800)
    expect corrections(tab).size == 339 and not tab.overflows_horizontally(css("[role=tabpanel]"))
    expect stops(tab).size == 239 and tab.texts(walk_tab) == ["Walk 139"]
    for part in ["html", "[role=tablist]", "[role=tabpanel]", "[aria-label='Note at 10 m']"] {
      expect not tab.overflows_horizontally(css(part))
    }
  }

  // The picture is far above the last stop.
  click_and_settle(tab, css(".visit[data-at='2390']"))
  expect 0.0 <= tab.bounding_box(css("#side")).y < 400.0 and axis(tab).has("2,350 m")
}
