// What she's told when something is refused.
import widgets/toasts
import ../rules/stand_fixes { clearance }
import ../rules/strip { Span }
import ../state/refusals { Refusal }
import ./words

const room_for_stops = Span { start: clearance, end: strip.length_in_meters - clearance }

// This does nothing if there's no refusal.
pub fn warn(refusal: Refusal?) {
  if refusal is some(reason) { toasts.show(text_of(reason), kind: :warning) }
}

pub fn text_of(refusal: Refusal) -> Text {
  match refusal {
    :unreadable_cursor(cursor) => "Cursor {cursor.letter} takes {whole_meters(strip.whole)}."
    :unreadable_boundary(room) => "That boundary takes {whole_meters(room)}."
    :boundary_gone(at) => "There's no longer a boundary at {words.place(at)}, so nothing was moved."
    :no_room_to_move(room) =>
      "That boundary can go from {words.place(room.start)} to {words.place(room.end)}."
    :no_room_to_split(index, at, stand) => "Stand {index + 1} wasn't split at {words.place(at)}. It now runs {words.stretch(stand)}, and each part needs {clearance} m."
    :own_boundary_beside(at) => "Your boundary at {words.place(at)} is less than {clearance} m away. Move it or take it back first."
    :no_place_for_stop => "A stop takes {whole_meters(room_for_stops)}."
    :new_stop(:beside(stop)) =>
      "The stop at {words.place(stop)} is less than {clearance} m away. Write your note there."
    :new_stop(:blank) => "Write a note for the new stop."
    :new_stop(:too_long) => "Shorten the note to add the stop."
  }
}

fn whole_meters(room: Span) -> Text {
  "whole meters from {room.start.with_commas()} to {room.end.with_commas()}"
}
