import test_tabs { BrowserTab, css }
import ./helpers {
  answer_stop, click_and_settle, corrections, open_page, starts, stops, type_new_stop, usual_starts,
  usual_stops, walk_tab,
}

with test_tabs

const note = "New stop's note"

// Sends the form by its button, and returns what it says against the stop.
fn send_form(tab: BrowserTab, at: Str, text: Str) -> Text {
  type_new_stop(tab, at, text)
  tab.click("Add the stop")
  tab.texts(css("#new-stop [role=alert]")).join(" ")
}

test "a note adds a stop at a whole meter that's 10 m from the others" {
  set_time_limit(120s)
  tab = open_page()
  for at in ["1255", "1248"] {
    expect send_form(tab, at, "ditch").starts_with("The stop at 1,248 m is less than 10 m away.")
  }

  for at in ["5", "1300.5", "2391", ""] {
    expect send_form(tab, at, "ditch") == "A stop takes whole meters from 10 to 2,390."
  }

  expect send_form(tab, "1258", "") == "Write a note for the new stop."
  expect send_form(tab, "1258", "a".repeat(201)).contains("up to 200 characters")
  expect corrections(tab).is_empty() and stops(tab) == usual_stops
  expect tab.value(note) == "a".repeat(201)

  expect send_form(tab, "1,258", "ditch") == "" and tab.value(note) == ""
  expect stops(tab) == usual_stops[..2] + ["1,258 m Note"] + usual_stops[2..]
  expect starts(tab) == usual_starts and tab.texts(walk_tab) == ["Walk 6"]
}

test "an answer is refused beside her split, until that's taken back" {
  set_time_limit(120s)
  tab = open_page()
  click_and_settle(tab, "Show stand 5")
  tab.type("Where to split", "700")
  tab.click("Split at 700 m")
  expect send_form(tab, "705", "ditch") == ""
  tab.click("Dismiss")
  for given in ["Boundary", "No boundary"] {
    answer_stop(tab, 705, given)
    expect tab.screen().contains("Your boundary at 700 m is less than 10 m away.")
    expect starts(tab) == (usual_starts + [700]).sorted() and stops(tab).has("705 m Note")
    tab.click("Dismiss")
  }

  expect corrections(tab) == ["Split at 700 m", "Note at 705 m ditch"]
  tab.click("Take back: Split at 700 m")
  answer_stop(tab, 705, "Boundary")
  expect starts(tab) == (usual_starts + [705]).sorted()
}

test "a stop can be added at either end of the range, where one of its sides is cut off" {
  set_time_limit(120s)
  tab = open_page()
  expect send_form(tab, "10", "road") == "" and send_form(tab, "2390", "lake") == ""
  expect tab.texts(css(".visit:is([data-at='10'], [data-at='2390']) small"))
    == ["10 m before", "50 m after", "50 m before", "10 m after"]
}

test "a stop that another tab added at the same moment is kept, and is in the way" {
  set_time_limit(120s)
  tab = open_page()
  theirs = `{"parcels":[[1,{"notes":[{"at":500,"text":"rock"}]}]]}`
  tab.store(:unsent, "corrections", theirs, is_heard: false)
  expect send_form(tab, "500", "ditch").starts_with("The stop at 500 m")
  expect send_form(tab, "510", "ditch") == ""
  expect corrections(tab) == ["Note at 500 m rock", "Note at 510 m ditch"]
}
