import random
import test_tabs { BrowserTab, TabStorageArea, wait }
import ../views/helpers {
  answer_stop, corrections_tab, open_page, pick_place, put_cursors, readout, saved_corrections,
  starts, under_extreme_settings, usual_starts, walk_tab, write_note,
}

with test_tabs

fn split_at(tab: BrowserTab, at: Int) {
  pick_place(tab, F64(at))
  tab.click("Split at {at.with_commas()} m")
}

fn added(tab: BrowserTab) -> List<Int> { starts(tab).filter(at => not usual_starts.has(at)) }

test "corrections are undone and redone one at a time" {
  set_time_limit(120s)
  tab = open_page()
  split_at(tab, 1330)
  split_at(tab, 1450)
  tab.click("Undo")
  expect added(tab) == [1330]
  tab.click("Undo")
  expect added(tab).is_empty() and tab.is_disabled("Undo")
  tab.click("Redo")
  tab.reload()
  expect added(tab) == [1330]
}

test "each parcel has its own corrections, and its own Undo" {
  set_time_limit(120s)
  tab = open_page()
  split_at(tab, 1330)
  tab.type("Parcel", "Parcel 2")
  expect not starts(tab).has(1330) and tab.is_disabled("Undo")
  tab.type("Parcel", "Parcel 1")
  expect added(tab) == [1330] and tab.is_enabled("Undo")
}

test "a correction to one parcel leaves another's alone" {
  set_time_limit(120s)
  tab = open_page()
  split_at(tab, 1330)
  tab.type("Parcel", "Parcel 2")
  split_at(tab, 1400)
  tab.click("Undo")
  tab.click("Redo")
  tab.reload()
  expect starts(tab).has(1400) and not starts(tab).has(1330)
  tab.type("Parcel", "Parcel 1")
  expect added(tab) == [1330]
}

test "any corrections read back as they were saved" (fixes: Corrections) {
  notebook = Notebook { parcels: Map.of([1, 99], number => (number, fixes)) }
  expect json.try_decode<Notebook>(json.encode(notebook)) == notebook
}

// One correction of each kind, in the words that the page saves.
const every_kind = [
  `{"parcels":[[1,{"stands":[{"split":1250},{"merge":{"start":408,"end":784}},{"move":[116,140]}],`,
  `"crowns":[{"merge":[{"distance":139372,"offset":-148,"elevation":13849,"peaks":[]},`,
  `{"distance":139125,"offset":-92,"elevation":13842,`,
  `"peaks":[{"distance":139007,"offset":141,"elevation":13648}]}]},`,
  `{"split":[{"distance":135863,"offset":305,"elevation":13761},`,
  `{"distance":135867,"offset":396,"elevation":13731}]},`,
  `{"remove":{"distance":135641,"offset":-92,"elevation":13356}}]}]]}`,
].join("")

fn trees_between(tab: BrowserTab, a: Int, b: Int) -> Text {
  put_cursors(tab, a, b)
  readout(tab)[1]
}

fn expect_every_kind(tab: BrowserTab) {
  expect saved_corrections(tab) == every_kind
  expect starts(tab).filter(at => 106 < at < 150 or 398 < at < 794 or 1240 < at < 1260)
    == [140, 408, 784, 1250]
  expect [(1389, 1395), (1358, 1359), (1356, 1357)].map(((a, b)) => trees_between(tab, a, b))
    == ["1", "2", "0"]
}

test "no setting changes what's saved, and a saved correction of each kind still shows" {
  set_time_limit(120s)
  tab = open_page()
  tab.store(:unsent, "corrections", every_kind)
  tab.reload()
  under_extreme_settings(tab, () => expect_every_kind(tab))
  tab.type("Ground points needed", "50")
  tab.click("Reset the settings")
  tab.type("Parcel", "Parcel 2")
  tab.type("Parcel", "Parcel 1")
  expect_every_kind(tab)
}

test "answers and notes are saved in these words, and no setting changes them" {
  set_time_limit(120s)
  expected = [
    `{"parcels":[[1,{"stands":[{"answer":[294,"no_boundary"]},{"answer":[1248,"boundary"]}],`,
    `"crowns":[],"notes":[{"at":294,"text":"ditch"}]}]]}`,
  ].join("")
  tab = open_page()
  answer_stop(tab, 294, "No boundary")
  answer_stop(tab, 1248, "Boundary")
  write_note(tab, 294, "ditch")
  under_extreme_settings(tab, () => { expect saved_corrections(tab) == expected })
}

test "what an earlier version saved still shows, and is kept as she corrects any parcel" {
  set_time_limit(120s)
  tab = open_page()
  tab.store(:local, "corrections", every_kind)
  tab.reload()
  tab.type("Parcel", "Parcel 2")
  split_at(tab, 1400)
  tab.type("Parcel", "Parcel 1")
  expect added(tab) == [140, 1250]
  split_at(tab, 1450)
  tab.reload()
  expect added(tab) == [140, 1250, 1450] and trees_between(tab, 1389, 1395) == "1"
  expect tab.stored(:local, "corrections") == every_kind
}

test "a correction that an earlier version saved doesn't return once it's taken back" {
  set_time_limit(120s)
  tab = open_page()
  tab.store(:local, "corrections", `{"parcels":[[1,{"stands":[{"split":1250}]}]]}`)
  tab.click(corrections_tab)
  tab.click("Take back: Split at 1,250 m")
  tab.reload()
  expect added(tab).is_empty()
}

test "Undo takes back a correction and not a setting, even after settings from another tab" {
  set_time_limit(120s)
  (first, second) = (open_page(), open_page())
  second.click("Detection")
  split_at(first, 1330)
  second.type("Ground points needed", "30")
  split_at(first, 1450)
  second.type("Ground points needed", "40")
  wait(1s)
  expect added(first) == [1330, 1450] and added(second) == [1330, 1450]
  first.click("Undo")
  wait(1s)
  expect added(second) == [1330] and second.value("Ground points needed") == "40"
}

test "two tabs keep each other's corrections, and can't undo them" {
  set_time_limit(120s)
  (first, second) = (open_page(), open_page())
  split_at(first, 1330)
  split_at(second, 1450)
  wait(1s)
  expect added(first) == [1330, 1450] and added(second) == [1330, 1450]
  expect first.is_disabled("Undo")
}

// Saves splits as another tab would, a moment before this one hears of it.
fn save_unheard(tab: BrowserTab, splits: [Inner]) {
  fixes = Corrections { stands: splits.map(at => StandFix.split(at)) }
  text = json.encode(Notebook { parcels: Map.of([1], number => (number, fixes)) })
  tab.store(:unsent, "corrections", text, is_heard: false)
}

test "another tab's correction isn't lost to a split, an Undo or a taking back at the same moment" {
  set_time_limit(120s)
  tab = open_page()
  save_unheard(tab, [1200])
  split_at(tab, 1330)
  expect added(tab) == [1200, 1330]

  save_unheard(tab, [1200, 1330, 1450])
  tab.click("Undo")
  expect added(tab) == [1200, 1330, 1450]

  tab.click(corrections_tab)
  save_unheard(tab, [1330, 1450])
  tab.click("Take back: Split at 1,200 m")
  expect added(tab) == [1330, 1450]
}

test "an answer is refused for a boundary that another tab made at the same moment" {
  set_time_limit(120s)
  tab = open_page()
  tab.click(walk_tab)
  save_unheard(tab, [1250])
  tab.click("Boundary at 1,248 m")
  expect added(tab) == [1250] and tab.screen().contains("Your boundary at 1,250 m")
}

test "a correction that can't be saved is still shown, with a warning" {
  set_time_limit(120s)
  tab = open_page()
  tab.set_storage_full(true)
  split_at(tab, 1330)
  split_at(tab, 1450)
  expect added(tab) == [1330, 1450]
  expect tab.screen().contains("saved")
}

// A browser that's killed can lose the last minute of what was put in `:local`.
test "a correction outlasts a browser that's killed just after it's made" {
  set_time_limit(120s)
  tab = open_page()
  split_at(tab, 1330)
  wait(1s)
  for key in tab.stored_keys(:local) { tab.store(:local, key, none, is_heard: false) }
  tab.reload()
  wait(1s)
  expect added(tab) == [1330]
}

// No split can be at 5 m, so this can't be read. A later version's save might not be either.
const unreadable = `{"parcels":[[1,{"stands":[{"split":1250}]}],[2,{"stands":[{"split":5}]}]]}`

test "she's told when her saved corrections can't be read, and they aren't erased" {
  set_time_limit(120s)
  area: TabStorageArea = each(:unsent, :local)
  tab = open_page()
  expect not tab.screen().contains("can't be read")
  tab.store(area, "corrections", unreadable)
  tab.reload()
  expect tab.screen().contains("can't be read")
  tab.click(corrections_tab)
  expect not tab.screen().contains("You haven't corrected")

  split_at(tab, 1330)
  expect added(tab) == [1330] and not tab.screen().contains("can't be read")
  expect tab.stored_keys(area).any(key => tab.stored(area, key) == unreadable)
}

test "a taking back can still be undone after another tab has worked on another parcel" {
  set_time_limit(120s)
  (first, second) = (open_page(), open_page())
  second.type("Parcel", "Parcel 2")
  split_at(first, 1330)
  first.click(corrections_tab)
  first.click("Take back: Split at 1,330 m")
  split_at(second, 1400)
  wait(1s)
  expect first.is_enabled("Undo")
  first.click("Undo")
  wait(1s)
  expect added(first) == [1330] and starts(second).has(1400) and second.is_enabled("Undo")
}

test "the keys for Undo and Redo save nothing when there's nothing to undo or redo" {
  set_time_limit(120s)
  tab = open_page()
  tab.store(:unsent, "corrections", unreadable)
  tab.press("ctrl+z")
  tab.press("ctrl+shift+z")
  expect saved_corrections(tab) == unreadable
}

// What Undo and Redo should bring back in the first parcel, with the next step last.
data Steps { back: List<Corrections> = [], forward: List<Corrections> = [] }

// Splits at a place, or takes that split back if it's there already.
fn toggle_split(tab: BrowserTab, edit fixes: Corrections, at: Inner) {
  if fixes.stands.find(:split(at)) is some(index) {
    tab.click(corrections_tab)
    tab.click("Take back: Split at {at.with_commas()} m")
    fixes.stands.remove(index)
  } else {
    split_at(tab, at)
    fixes.stands.push(:split(at))
  }
}

test "in any order, Undo and Redo step through all her work since another tab changed the parcel" {
  set_time_limit(120s)
  tab = open_page()
  var rng = random.new(1), steps = Steps {}, model = Notebook {}
  for turn in 0..70 {
    before = model.parcels.get(1) else Corrections {}
    match rng.below(10) {
      0..=2 => {
        toggle_split(
          tab,
          edit model.parcels.get_or_insert(1, Corrections {}),
          1310 + 20 * rng.below(3),
        )
        steps = Steps { back: steps.back + [before] }
      }
      3..=5 => {
        tab.press("ctrl+z")
        if steps.back.pop() is some(earlier) {
          steps.forward.push(before)
          model.parcels[1] = earlier
        }
      }
      6 | 7 => {
        tab.press("ctrl+shift+z")
        if steps.forward.pop() is some(later) {
          steps.back.push(before)
          model.parcels[1] = later
        }
      }
      else => {
        number = 1 + rng.below(3)
        model.parcels.get_or_insert(number, Corrections {}).stands.push(:split(1500 + 10 * turn))
        tab.store(:unsent, "corrections", json.encode(model), is_heard: rng.chance(0.5))
        if number == 1 { steps = Steps {} }
      }
    }

    expect (saved_corrections(tab) else json.encode(Notebook {})) == json.encode(model)
  }
}

test "the page says that corrections aren't saved for as long as that's so" {
  set_time_limit(120s)
  tab = open_page()
  tab.set_storage_full(true)
  split_at(tab, 1330)
  tab.click("Dismiss")
  split_at(tab, 1450)
  expect tab.screen().contains("couldn't be saved")

  tab.set_storage_full(false)
  tab.type("Parcel", "Parcel 2")
  split_at(tab, 1400)
  expect not tab.screen().contains("couldn't be saved")
  tab.reload()
  tab.type("Parcel", "Parcel 1")
  expect added(tab) == [1330, 1450]
}
