// Turns what the surveyor does to a stand into a correction. A boundary goes by the position of the
// stand that starts at it.
import ../rules/stand_choices
import ../rules/stand_fixes { Inner }
import ../rules/strip { Meter, Span }
import ./notebook
import ./parcel
import ./refusals { Refusal }
import ./selection

pub live split_place: Inner? = split_place_now()

fn split_place_now() -> Inner? {
  stand_choices.split_place(parcel.survey.stands, try selection.stand_index, try selection.place)
}

// Splits at just this place. Entering an end that she had typed may have left no room there.
pub fn split(index: Int, at: Inner) -> Refusal? {
  if stand_choices.split_place(parcel.survey.stands, index, at) != at {
    return :no_room_to_split(index, at, parcel.survey.stands[index].span)
  }

  notebook.fix_stands(:split(at))
  selection.pick_stand(index)
  none
}

pub fn merge_across(boundary: Int) {
  notebook.fix_stands(stand_choices.merge(parcel.survey.stands, boundary))
}

// A move to where the boundary already is makes no correction, and isn't refused.
pub fn move(boundary: Int, to: Int) -> Refusal? {
  if to == parcel.survey.stands[boundary].span.start { return none }
  fix = stand_choices.move(parcel.survey.stands, boundary, to)
    else return :no_room_to_move(room_to_move(boundary))
  notebook.fix_stands(fix)
  none
}

pub fn room_to_move(boundary: Int) -> Span {
  stand_choices.room_to_move(parcel.survey.stands, boundary)
}

pub fn is_own(at: Meter) -> Bool {
  notebook.corrections.stands.any(fix => fix.boundaries().has(at))
}
