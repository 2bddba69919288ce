// Why the page didn't do what she asked. A function that can refuse returns a `Refusal?`, which is
// none if it's done, and shows nothing itself. views/refusal_messages.stet tells her.
import ../rules/stops
import ../rules/strip { Meter, Span }
import ./cursors { Cursor }

// A typed place is unreadable if it isn't a whole meter of the strip. `room` is where the boundary
// could go, and `index` is a stand's position.
pub type Refusal =
  | unreadable_cursor(Cursor)
  | unreadable_boundary(room: Span)
  | boundary_gone(at: Meter)
  | no_room_to_move(room: Span)
  | no_room_to_split(index: Int, at: Meter, stand: Span)
  | own_boundary_beside(at: Meter)
  | no_place_for_stop
  | new_stop(stops.Refusal)
