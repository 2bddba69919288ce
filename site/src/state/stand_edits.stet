// Turns what the surveyor does to a stand into a correction. A boundary goes by the position of the
// stand that starts at it.
import widgets/toasts
import ../rules/stand_fixes { Inner }
import ../rules/strip { Meter, Span }
import ./notebook
import ./parcel
import ./selection

// Where the picked stand would be split: as near to the picked place as there's room for.
pub live split_place: Inner? = split_place_now()

fn split_place_now() -> Inner? {
  room = try stand_fixes.room_within(parcel.survey.stands[try selection.stand_index].span)
  Inner.of((try selection.place).clamp(room.start, room.end))
}

pub fn split() {
  at = @split_place else return
  index = selection.stand_index else return
  notebook.fix_stands(:split(at))
  selection.pick_stand(index)
}

pub fn merge_across(boundary: Int) { notebook.fix_stands(:merge(pair_at(boundary))) }

pub fn move(boundary: Int, to: Int) {
  from = parcel.survey.stands[boundary].span.start
  room = room_to_move(boundary)
  if to == from { return }
  if room.start <= to <= room.end and Inner.of(to) is some(place) {
    notebook.fix_stands(:move(from, place))
  } else {
    toasts.show(
      "That boundary can go from {room.start.with_commas()} m to {room.end.with_commas()} m.",
      kind: :warning,
    )
  }
}

pub fn room_to_move(boundary: Int) -> Span {
  at = parcel.survey.stands[boundary].span.start
  stand_fixes.room_within(pair_at(boundary)) else Span { start: at, end: at }
}

fn pair_at(boundary: Int) -> Span {
  all = parcel.survey.stands
  Span { start: all[boundary - 1].span.start, end: all[boundary].span.end }
}

pub fn is_own(at: Meter) -> Bool {
  notebook.corrections.stands.any(fix => fix.boundaries().has(at))
}
