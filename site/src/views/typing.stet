// Enters what she has typed as she leaves its field. That can move or rename what's under her
// finger, so if she leaves by a press, it waits until the press has reached its control.
import browser
import page
import widgets/toasts
import ../rules/strip { Meter }
import ../state/cursors { Cursor }
import ../state/drafts
import ../state/notebook
import ../state/parcel
import ../state/selection
import ../state/stand_edits
import ../state/walk
import ./words

// A tap's click comes well within this time of the finger's lifting.
const longest_wait_for_click = 500ms

const focused_place = "[inputmode=numeric]:focus"

var is_pressing = false

// A note that's too long stays in its field, and a new stop waits for its form to be sent.
pub fn enter() {
  claim never uses notebook.revise except [walk.save_note, stand_edits.move]

  @is_pressing = false
  for field in copy drafts.fields {
    typed = copy drafts.text_in(field) else {
      drafts.forget(field)
      continue
    }

    match field {
      :note(number, at) => if number == parcel.number { walk.save_note(at) }
      :boundary(at) => {
        drafts.forget(field)
        move_boundary(at, typed)
      }
      :cursor(cursor) => {
        drafts.forget(field)
        move_cursor(cursor, typed)
      }
      :new_stop_place | :new_stop_note => if typed.is_empty() { drafts.forget(field) }
    }
  }
}

fn move_boundary(from: Meter, typed: Str) {
  boundary = parcel.survey.stands.find_where(stand => stand.span.start == from)
    else return warn("There's no longer a boundary at {words.place(from)}, so nothing was moved.")

  to = words.read_place(typed) else {
    room = stand_edits.room_to_move(boundary)
    (first, last) = (room.start.with_commas(), room.end.with_commas())
    return warn("That boundary takes whole meters from {first} to {last}.")
  }

  picked = selection.stand_index
  stand_edits.move(boundary, to)
  if picked is some(index) { selection.keep_stand(index) }
}

fn move_cursor(cursor: Cursor, typed: Str) {
  if words.read_place(typed) is some(at) { return cursors.move(cursor, at) }
  last = strip.length_in_meters.with_commas()
  warn("Cursor {cursor.letter} takes whole meters from 0 to {last}.")
}

fn warn(message: Str) { toasts.show(message, kind: :warning) }

pub fn leave_field() {
  if not @is_pressing { enter() }
}

// A finger can press a control, or take the field away, without moving the focus.
pub fn watch_presses() {
  window.on_pointerdown(event => begin_press(event), capture: true)
  window.on_pointerup(_ => wait_for_click(), capture: true)
  window.on_pointercancel(_ => scroll_instead(), capture: true)
  window.on_click(event => if not is_on(event, "[data-as-drawn]") { end_press() }, capture: true)
}

// The page is drawn again between entering her typing and an ordinary button's click. This is for
// a button which that could rename or remove: `on.press` has the values that she saw on it.
pub view ButtonAsDrawn(on.press: PointerEvent, children: view(), ...button) {
  <button
    data-as-drawn=""
    on.click={
      enter()
      on.press(event)
    }
    ...
  >
    children()
  </button>
}

// A menu keeps the end of its press from the page, so a press that opens one isn't waited for.
fn begin_press(event: browser.PointerEvent) {
  if event.button != 0 or is_on(event, "{focused_place}, textarea:focus, select") {
    return end_press()
  }

  wait_for_click.stop()
  @is_pressing = true
}

// She may scroll for a look at the picture with a number half typed. A note is safe to save.
fn scroll_instead() {
  if page.exists(focused_place) { @is_pressing = false } else { end_press() }
}

// Not every press ends in a click. One on a disabled button doesn't.
action wait_for_click() {
  restart if running

  await sleep(longest_wait_for_click)
  end_press()
}

// This does nothing if the press began in the field that she's typing in.
pub fn end_press() {
  if @is_pressing { enter() }
}

fn is_on(event: Event, selector: Str) -> Bool {
  event.target_element?.closest(selector) is not none
}
