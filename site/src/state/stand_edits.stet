// Turns what the surveyor does to a stand into a correction. A boundary goes by the position of the
// stand that starts at it.
import widgets/toasts
import ../rules/stand_choices
import ../rules/stand_fixes { Inner }
import ../rules/strip { Meter, Span }
import ./notebook
import ./parcel
import ./selection

pub live split_place: Inner? = split_place_now()

fn split_place_now() -> Inner? {
  stand_choices.split_place(parcel.survey.stands, try selection.stand_index, try selection.place)
}

// Splits at just this place. Returns false if the stand has no room for that.
pub fn split(index: Int, at: Inner) -> Bool {
  if stand_choices.split_place(parcel.survey.stands, index, at) != at { return false }
  notebook.fix_stands(:split(at))
  selection.pick_stand(index)
  true
}

pub fn merge_across(boundary: Int) {
  notebook.fix_stands(stand_choices.merge(parcel.survey.stands, boundary))
}

pub fn move(boundary: Int, to: Int) {
  if stand_choices.move(parcel.survey.stands, boundary, to) is some(fix) {
    notebook.fix_stands(fix)
  } else if to != parcel.survey.stands[boundary].span.start {
    room = room_to_move(boundary)
    toasts.show(
      "That boundary can go from {room.start.with_commas()} m to {room.end.with_commas()} m.",
      kind: :warning,
    )
  }
}

pub fn room_to_move(boundary: Int) -> Span {
  stand_choices.room_to_move(parcel.survey.stands, boundary)
}

pub fn is_own(at: Meter) -> Bool {
  notebook.corrections.stands.any(fix => fix.boundaries().has(at))
}
