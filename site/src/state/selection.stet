// What the surveyor has picked. It's kept as a place, and not as a position in a list, so that it
// stays put when the trees and stands around it change.
import ../rules/strip { Meter }
import ./parcel

pub table Panel | label: Str {
  inspect       | "Inspect"
  detection     | "Detection"
}

pub var panel = Panel.inspect
pub var place: Meter? = none

pub live stand_index = @place.map(at => stand_index_at(at))

fn stand_index_at(at: Meter) -> Int {
  parcel.survey.stands.partition_point(stand => stand.span.start <= at) - 1
}

pub fn pick_place(at: Meter) {
  @place = at
  @panel = :inspect
}

pub fn pick_stand(index: Int) {
  span = parcel.survey.stands[index].span
  pick_place((span.start + span.end) / 2)
}

pub fn clear() { @place = none }

pub fn show_panel(chosen: Panel) { @panel = chosen }
