// When her typing is entered, and why then. Nothing else may call `typing.enter`.
//
// It's entered at Enter, or as she leaves its field. But entering it can move, rename or remove
// what's under her finger. So if she leaves by a press, the page stays still until that press has
// reached its control. That's usually just before its click, which `watch_presses` hears for every
// control. A control that needs another moment calls the function here that's named for it.
import browser
import page
import ./typing

// A tap's click comes well within this time of the finger's lifting.
const longest_wait_for_click = 500ms

// `PlaceField`, `NoteField` and `ButtonAsDrawn` each mark their element with one of these.
const focused_place = "[data-place-field]:focus"
const focused_note = "[data-note-field]:focus"
const button_as_drawn = "[data-as-drawn]"

// Whether her typing is waiting for a press to reach its control.
var is_pressing = false

pub fn at_enter_key() { end_press_and_enter() }

// A mouse moves the focus as its press begins, which is too soon.
pub fn at_blur() {
  if not @is_pressing { end_press_and_enter() }
}

// A press that's still waiting for its click would otherwise enter her new typing, half done.
pub fn before_keystroke() { enter_if_pressing() }

// This button enters the typing from its own handler, so that the page isn't drawn again before it
// acts.
pub fn before_click_as_drawn() { end_press_and_enter() }

// Any sooner could take the grip away, and any later would undo the drop with what she typed first.
pub fn before_drop() { end_press_and_enter() }

// A finger that drags the picture makes no click, so her typing would wait on for half a second.
pub fn after_pan() { enter_if_pressing() }

// A finger on a slider makes no click either, and leaves the focus in her field. Any sooner could
// change the slider's range while she holds it.
pub fn after_slide() { end_press_and_enter() }

// A finger can press a control, or take the field away, without moving the focus.
pub fn watch_presses() {
  window.on_pointerdown(event => begin_press(event), capture: true)
  window.on_pointerup(_ => wait_for_click(), capture: true)
  window.on_pointercancel(_ => scroll_instead(), capture: true)
  window.on_click(event => before_click(event), capture: true)
}

// A press in the field that she's typing in doesn't leave it. A menu keeps the end of its press
// from the page, so a press that opens one isn't waited for.
fn begin_press(event: browser.PointerEvent) {
  if event.button != 0 or is_on(event, "{focused_place}, {focused_note}, select") {
    return enter_if_pressing()
  }

  wait_for_click.stop()
  @is_pressing = true
}

fn before_click(event: Event) {
  if not is_on(event, button_as_drawn) { enter_if_pressing() }
}

// Not every press ends in a click. One on a disabled button doesn't.
action wait_for_click() {
  restart if running

  await sleep(longest_wait_for_click)
  enter_if_pressing()
}

// She may scroll for a look at the picture with a number half typed. A note is safe to save.
fn scroll_instead() {
  if page.exists(focused_place) { @is_pressing = false } else { enter_if_pressing() }
}

fn enter_if_pressing() {
  if @is_pressing { end_press_and_enter() }
}

fn end_press_and_enter() {
  @is_pressing = false
  typing.enter()
}

fn is_on(event: Event, selector: Str) -> Bool {
  event.target_element?.closest(selector) is not none
}
