// Typing in a text field, and undoing it. The browser's own Undo is never let run, since it goes
// back to whichever field was typed in last.
import browser
import widgets/shortcuts
import ../state/drafts { Field, Stroke }
import ./entry_timing

pub fn write(field: Field, entered: Str, typed: Str, event: EventHandle) {
  entry_timing.before_keystroke()
  drafts.write(field, entered, typed, stroke_of(input_type(event)))
}

table stroke_of(input_type: Str) -> Stroke {
  "insertText" => :letter
  "deleteContentBackward" or "deleteContentForward" => :erasing
  else         => :other
}

// A key that this doesn't take goes on to the page's shortcuts.
pub fn press(field: Field, event: KeyEvent) {
  has_typing = drafts.text_in(field) is not none
  is_taken = match shortcuts.keys_of(event) else "" {
    // A key that's held stops at the start of her typing, and doesn't run on into her corrections.
    "mod+z" => drafts.undo(field) or (event.repeat and drafts.fields.has(field))
    "mod+shift+z" | "mod+y" => drafts.redo(field) or has_typing
    else => return
  }

  event.prevent_default()
  if is_taken { event.stop_propagation() } else { drafts.forget(field) }
}

// Shortcuts leave these two keys to a text field, but `press` has had its turn at them.
pub fn for_shortcuts(event: KeyEvent) -> KeyEvent {
  is_undo_key = (shortcuts.keys_of(event) else "") is "mod+z" | "mod+shift+z"
  KeyEvent { ..event, in_text_field: event.in_text_field and not is_undo_key }
}

// The browser also has Undo in its menus.
pub fn before_input(field: Field, handle: EventHandle) {
  kind = input_type(handle)
  if kind is not "historyUndo" | "historyRedo" { return }
  event = browser.event_of(handle) else return
  event.prevent_default()
  if event.target_element?.matches(":focus") != true { return }
  if kind == "historyUndo" { drafts.undo(field) } else { drafts.redo(field) }
}

fn input_type(handle: EventHandle) -> Text {
  browser.event_of(handle)?.as<InputEvent>()?.input_type else ""
}
