// Enters what she has typed: as a note, a boundary's move or a cursor's place. entry_timing.stet
// decides when.
import ../rules/strip { Meter }
import ../state/cursors { Cursor }
import ../state/drafts
import ../state/notebook
import ../state/parcel
import ../state/refusals { Refusal }
import ../state/selection
import ../state/stand_edits
import ../state/walk
import ./refusal_messages
import ./words

// A note that's too long stays in its field, and a new stop waits for its form to be sent.
pub fn enter() {
  claim never uses notebook.revise except [walk.save_note, stand_edits.move]

  for field in copy drafts.fields {
    typed = copy drafts.text_in(field) else {
      drafts.forget(field)
      continue
    }

    match field {
      :note(number, at) => if number == parcel.number { walk.save_note(at) }
      :boundary(at) => {
        drafts.forget(field)
        refusal_messages.warn(move_boundary(at, typed))
      }
      :cursor(cursor) => {
        drafts.forget(field)
        refusal_messages.warn(move_cursor(cursor, typed))
      }
      :new_stop_place | :new_stop_note => if typed.is_empty() { drafts.forget(field) }
    }
  }
}

fn move_boundary(from: Meter, typed: Str) -> Refusal? {
  boundary = parcel.survey.stands.find_where(stand => stand.span.start == from)
    else return :boundary_gone(from)
  to = words.read_place(typed) else return :unreadable_boundary(stand_edits.room_to_move(boundary))

  picked = selection.stand_index
  refusal = stand_edits.move(boundary, to)
  if picked is some(index) { selection.keep_stand(index) }
  refusal
}

fn move_cursor(cursor: Cursor, typed: Str) -> Refusal? {
  to = words.read_place(typed) else return :unreadable_cursor(cursor)
  cursors.move(cursor, to)
  none
}
