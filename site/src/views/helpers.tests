import json
import test_tabs { BrowserTab, css, open_blank_tab, open_tab, wait }
import ../made_up/forest
import ../made_up/laser
import ../rules/detection { Scan, Settings }
import ../rules/survey { Corrections }
import ../rules/trees { Tree }

pub const side = css("#side")

// Opens the page on its first view, which runs from 1,295 m to 1,485 m.
pub fn open_page() -> BrowserTab {
  tab = open_tab("/")
  tab.set_frame_rate(5)
  wait(1s)
  tab
}

pub fn open_touch_screen(width: Int = 390) -> BrowserTab {
  tab = open_blank_tab()
  tab.add_touch_screen()
  tab.resize(width, 800)
  tab.visit("/")
  tab.set_frame_rate(5)
  wait(1s)
  tab
}

// A slow finger stays down for a second.
pub type Pointer = mouse | finger | slow_finger

pub fn open_for(pointer: Pointer) -> BrowserTab {
  if pointer == :mouse { open_page() } else { open_touch_screen() }
}

// Where a place is across the picture, while the first view is still shown.
pub fn x_of(tab: BrowserTab, distance: F64) -> F64 {
  (distance - 1295.0) / 190.0 * tab.bounding_box(side).width
}

// These three are the parts of a press or a drag. `x` and `y` are from the target's top left.
pub fn hold_at(tab: BrowserTab, pointer: Pointer, target: Str, x: F64, y: F64) {
  if pointer != :mouse { return tab.finger_down(target, x, y) }
  tab.point_at(target, x, y)
  tab.pointer_down()
}

pub fn slide_to(tab: BrowserTab, pointer: Pointer, target: Str, x: F64, y: F64) {
  if pointer == :mouse { tab.point_at(target, x, y) } else { tab.finger_move(target, x, y) }
}

pub fn let_go(tab: BrowserTab, pointer: Pointer) {
  if pointer == :slow_finger { wait(1s) }
  if pointer == :mouse { tab.pointer_up() } else { tab.finger_up() }
}

// Takes hold of a target by its middle.
pub fn hold(tab: BrowserTab, pointer: Pointer, target: Str) {
  box = tab.bounding_box(target)
  hold_at(tab, pointer, target, box.width / 2.0, box.height / 2.0)
}

// Slides what's held to a place in the first view.
pub fn slide_to_place(tab: BrowserTab, pointer: Pointer, distance: F64) {
  slide_to(tab, pointer, side, x_of(tab, distance), 100.0)
}

pub fn press_with(tab: BrowserTab, pointer: Pointer, target: Str) {
  match pointer {
    :mouse => tab.click(target)
    :finger => tab.tap(target)
    :slow_finger => {
      hold(tab, pointer, target)
      let_go(tab, pointer)
    }
  }
}

pub fn press_at(tab: BrowserTab, pointer: Pointer, target: Str, x: F64, y: F64) {
  hold_at(tab, pointer, target, x, y)
  let_go(tab, pointer)
}

// `by` is in pixels, to the right and down.
pub fn drag_by(tab: BrowserTab, pointer: Pointer, target: Str, from: (F64, F64), by: (F64, F64)) {
  hold_at(tab, pointer, target, from.0, from.1)
  slide_to(tab, pointer, target, from.0 + by.0, from.1 + by.1)
  let_go(tab, pointer)
}

// Drags a target's middle straight across to a place in the first view.
pub fn drag_to(tab: BrowserTab, pointer: Pointer, target: Str, distance: F64) {
  tab.hover(side)  // This scrolls the picture into view.
  box = tab.bounding_box(target)
  across = tab.bounding_box(side).x + x_of(tab, distance) - (box.x + box.width / 2.0)
  drag_by(tab, pointer, target, (box.width / 2.0, box.height / 2.0), (across, 0.0))
}

// Presses the sky over a place in the first view.
pub fn pick_place(tab: BrowserTab, distance: F64, pointer: Pointer = :mouse) {
  press_at(tab, pointer, side, x_of(tab, distance), 30.0)
}

// Clicks the place of a tree's top in the picture from above, in the first view.
pub fn pick_tree(tab: BrowserTab, tree: Tree) {
  y = (0.5 - F64(tree.top.offset) / 1000.0) * tab.bounding_box(css("#plan")).height
  press_at(tab, :mouse, css("#plan"), x_of(tab, F64(tree.top.distance) / 100.0), y)
}

// Clicks a control, and lets the view glide to wherever that sends it.
pub fn click_and_settle(tab: BrowserTab, target: Str) {
  tab.click(target)
  wait(1s)
}

pub fn axis(tab: BrowserTab) -> List<Text> { tab.texts(css(".axis span")) }

// The first parcel's trees, measured here from its points, without the page's state or its survey.
pub fn expected_trees(settings: Settings = Settings {}) -> List<Tree> {
  scan = Scan(laser.fly_over(forest.grow(1), 1))
  hits_by_meter = scan.ground.hits.points.group_by(hit => hit.distance / 100)
  detection.detect(scan, settings).tops.map(top => {
    nearby = [-3, -2, -1, 0, 1, 2, 3].flat_map(
      step => hits_by_meter.get(top.distance / 100 + step) else []
    )
    ground_hits = nearby.count(hit => {
      (hit.distance - top.distance).pow(2) + (hit.offset - top.offset).pow(2) <= 62_500
    })

    height = top.elevation - scan.ground.surface.beneath(top)
    Tree { top, height, ground_hits, is_uncertain: ground_hits < settings.hits_needed }
  })
}

pub fn within(all: [Tree], start: Int, end: Int) -> List<Tree> {
  all.filter(tree => start <= tree.top.distance / 100 < end)
}

// Where the first parcel's stands start, under the usual settings.
pub const usual_starts: List<Int> = [
  0, 116, 234, 408, 590, 784, 942, 1110, 1416, 1614, 1758, 1900, 2130, 2294,
]

// The numbers in one of the stand table's columns, which are counted from 1.
pub fn table_column(tab: BrowserTab, column: Int) -> List<Int> {
  tab.texts(css(".stand-table tbody td:nth-child({column})")).map(text => {
    text.replace(",", "").replace(" m", "").to_int() else panic("it's a whole number")
  })
}

pub fn starts(tab: BrowserTab) -> List<Int> { table_column(tab, 3) }

pub fn stages(tab: BrowserTab) -> List<Text> {
  tab.texts(css(".stand-table tbody td:nth-child(2)"))
}

pub fn in_meters(centimeters: Int) -> Text {
  decimeters = (centimeters + 5) / 10
  "{decimeters / 10}.{decimeters % 10}"
}

pub fn put_cursors(tab: BrowserTab, a: Int, b: Int) {
  for (letter, at) in [("A", a), ("B", b)] {
    tab.type("Cursor {letter}, in meters", "{at}")
    tab.press("enter")
  }
}

pub fn cursor_places(tab: BrowserTab) -> List<Text> {
  ["A", "B"].map(letter => tab.value("Cursor {letter}, in meters"))
}

pub fn readout(tab: BrowserTab) -> List<Text> { tab.texts(css(".readout dd")) }

// Goes through the settings that find the fewest and the most of everything, and back to the usual.
pub fn under_extreme_settings(tab: BrowserTab, check: fn()) {
  dials = ["Sensitivity", "Shortest stand", "Lowest tree", "Crown width"]
  tab.click("Detection")
  for values in [[1, 300, 15, 200], [10, 20, 2, 60], [5, 40, 2, 100]] {
    for i, dial in dials { tab.type(dial, "{values[i]}") }
    check()
  }
}

// These two tabs have a count in their labels, so they go by their places.
pub const walk_tab = css("[role=tab]:nth-child(3)")
pub const corrections_tab = css("[role=tab]:last-child")

// Each stop's place and state, as the Walk tab lists them while it's open.
pub fn shown_stops(tab: BrowserTab) -> List<Text> { tab.texts(css("#walk .title")) }

pub fn stops(tab: BrowserTab) -> List<Text> {
  tab.click(walk_tab)
  shown_stops(tab)
}

pub fn set_dial(tab: BrowserTab, dial: Str, to: Int) {
  tab.click("Detection")
  tab.type(dial, "{to}")
}

pub const usual_stops: List<Text> = [
  "294 m Possible", "1,248 m Possible", "2,170 m Possible", "2,218 m Possible", "2,294 m Doubtful",
]

pub fn answer_stop(tab: BrowserTab, at: Int, given: Str) {
  tab.click(walk_tab)
  tab.click("{given} at {at.with_commas()} m")
}

// What the Corrections tab lists while it's open.
pub fn shown_corrections(tab: BrowserTab) -> List<Text> { tab.texts(css("#corrections li")) }

pub fn corrections(tab: BrowserTab) -> List<Text> {
  tab.click(corrections_tab)
  shown_corrections(tab)
}

pub fn saved_corrections(tab: BrowserTab) -> Text? { tab.stored(:unsent, "corrections") }

// The save that has these corrections to the first parcel. It follows any change of format, so a
// test that pins the format spells its save out.
pub fn as_saved(fixes: Corrections) -> Text { `{"parcels":[[1,` + json.encode(fixes) + "]]}" }

pub fn write_note(tab: BrowserTab, at: Int, text: Str) {
  tab.click(walk_tab)
  tab.type("Note at {at.with_commas()} m", text)
  tab.press("enter")
}

// Fills in the form for a new stop, and doesn't send it.
pub fn type_new_stop(tab: BrowserTab, at: Str, text: Str) {
  tab.click(walk_tab)
  tab.type("New stop, in meters", at)
  tab.type("New stop's note", text)
}

// Adds a stop by Enter, and waits for the message about it to go.
pub fn add_own_stop(tab: BrowserTab, at: Int, text: Str) {
  type_new_stop(tab, "{at}", text)
  tab.press("enter")
  wait(6s)
}
