test "each refusal is given in these words" {
  room = Span { start: 1120, end: 1604 }
  messages: List<(Refusal, Text)> = [
    (:unreadable_cursor(:b), "Cursor B takes whole meters from 0 to 2,400."),
    (:unreadable_boundary(room), "That boundary takes whole meters from 1,120 to 1,604."),
    (:boundary_gone(1416), "There's no longer a boundary at 1,416 m, so nothing was moved."),
    (:no_room_to_move(room), "That boundary can go from 1,120 m to 1,604 m."),
    (
      :no_room_to_split(7, 1600, room),
      "Stand 8 wasn't split at 1,600 m. It now runs 1,120–1,604 m, and each part needs 10 m.",
    ),
    (
      :own_boundary_beside(1250),
      "Your boundary at 1,250 m is less than 10 m away. Move it or take it back first.",
    ),
    (:no_place_for_stop, "A stop takes whole meters from 10 to 2,390."),
    (
      :new_stop(:beside(1248)),
      "The stop at 1,248 m is less than 10 m away. Write your note there.",
    ),
    (:new_stop(:blank), "Write a note for the new stop."),
    (:new_stop(:too_long), "Shorten the note to add the stop."),
  ]
  for (refusal, message) in messages { expect text_of(refusal) == message }
}
