// Enters what she has typed: as a note, a boundary's move or a cursor's place. entry_timing.stet
// decides when.
import widgets/toasts
import ../rules/strip { Meter }
import ../state/cursors { Cursor }
import ../state/drafts
import ../state/notebook
import ../state/parcel
import ../state/selection
import ../state/stand_edits
import ../state/walk
import ./words

// A note that's too long stays in its field, and a new stop waits for its form to be sent.
pub fn enter() {
  claim never uses notebook.revise except [walk.save_note, stand_edits.move]

  for field in copy drafts.fields {
    typed = copy drafts.text_in(field) else {
      drafts.forget(field)
      continue
    }

    match field {
      :note(number, at) => if number == parcel.number { walk.save_note(at) }
      :boundary(at) => {
        drafts.forget(field)
        move_boundary(at, typed)
      }
      :cursor(cursor) => {
        drafts.forget(field)
        move_cursor(cursor, typed)
      }
      :new_stop_place | :new_stop_note => if typed.is_empty() { drafts.forget(field) }
    }
  }
}

fn move_boundary(from: Meter, typed: Str) {
  boundary = parcel.survey.stands.find_where(stand => stand.span.start == from)
    else return warn("There's no longer a boundary at {words.place(from)}, so nothing was moved.")

  to = words.read_place(typed) else {
    room = stand_edits.room_to_move(boundary)
    (first, last) = (room.start.with_commas(), room.end.with_commas())
    return warn("That boundary takes whole meters from {first} to {last}.")
  }

  picked = selection.stand_index
  stand_edits.move(boundary, to)
  if picked is some(index) { selection.keep_stand(index) }
}

fn move_cursor(cursor: Cursor, typed: Str) {
  if words.read_place(typed) is some(at) { return cursors.move(cursor, at) }
  last = strip.length_in_meters.with_commas()
  warn("Cursor {cursor.letter} takes whole meters from 0 to {last}.")
}

fn warn(message: Str) { toasts.show(message, kind: :warning) }
