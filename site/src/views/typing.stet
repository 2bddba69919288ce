// Enters what she has typed as she leaves its field. That can move or rename what's under her
// finger, so if she leaves by a press, it waits until the press has reached its control.
import browser
import ../state/drafts
import ../state/parcel
import ../state/walk

// A tap's click comes well within this time of the finger's lifting.
const longest_wait_for_click = 500ms

var is_pressing = false

// A note that's too long stays in its field.
pub fn enter() {
  for field in copy drafts.fields {
    match field {
      :note(number, at) => if number == parcel.number { walk.save_note(at) }
    }
  }
}

pub fn leave_field() {
  if not @is_pressing { enter() }
}

// A finger can press a control, or take the field away, without moving the focus.
pub fn watch_presses() {
  window.on_pointerdown(event => begin_press(event), capture: true)
  window.on_pointerup(_ => wait_for_click(), capture: true)
  window.on_pointercancel(_ => end_press(), capture: true)
  window.on_click(event => if not is_on(event, "[data-as-drawn]") { end_press() }, capture: true)

  // A menu that a press opens may keep the press's end from the page.
  window.on_keydown(event => if event.key == "Tab" { end_press() }, capture: true)
}

// The page is drawn again between entering her typing and an ordinary button's click. This is for
// a button which that could rename or remove: `on.press` has the values that she saw on it.
pub view ButtonAsDrawn(on.press, children: view(), ...button) {
  <button
    data-as-drawn=""
    on.click={
      end_press()
      on.press()
    }
    ...
  >
    children()
  </button>
}

fn begin_press(event: browser.PointerEvent) {
  wait_for_click.stop()
  @is_pressing = event.button == 0 and not is_on(event, "textarea:focus, select")
}

// A drag, or a press on a disabled button, has no click.
action wait_for_click() {
  restart if running

  await sleep(longest_wait_for_click)
  end_press()
}

fn end_press() {
  if replace(edit @is_pressing, false) { enter() }
}

fn is_on(event: Event, selector: Str) -> Bool {
  event.target_element?.closest(selector) is not none
}
