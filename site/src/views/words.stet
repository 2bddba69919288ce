// How lengths and counts are written.
import unicode
import ../rules/strip { Meter, Point, Span }
import ../rules/trees { Group, Tree }

// A height or another short length, to the nearest tenth of a meter.
pub fn tenths(centimeters: Int) -> Text {
  (F64((centimeters + 5).floor_div(10)) / 10.0).to_fixed(1)
}

pub fn short_length(centimeters: Int?) -> Text {
  if centimeters is some(known) { "{tenths(known)} m" } else { "–" }
}

pub fn height_of(tree: Tree) -> Text { "{short_length(tree.height)}{doubt(tree.is_uncertain)}" }

pub fn mean_height_of(group: Group) -> Text {
  "{short_length(group.mean_height())}{doubt(group.is_mean_uncertain())}"
}

// What follows a height or a mean height, wherever it's shown.
pub fn doubt(is_uncertain: Bool) -> Str {
  if is_uncertain { "?" } else { "" }
}

pub fn yes_or_no(is_so: Bool) -> Str {
  if is_so { "yes" } else { "no" }
}

pub fn density(group: Group) -> Text {
  if group.per_hectare() is some(count) { "{count.with_commas()}/ha" } else { "–" }
}

pub fn place(meter: Int) -> Text { "{meter.with_commas()} m" }

// A comma is taken only where the page would write one, since in Finnish 135,6 is a fraction.
pub fn read_place(typed: Str) -> Meter? {
  text = unicode.trim(typed)
  meter = try Meter.of(try text.replace(",", "").to_int())
  if text.has(',') and text != meter.with_commas() { none } else { meter }
}

pub fn spot(point: Point) -> Text {
  "{(point.distance / 100).with_commas()}.{point.distance / 10 % 10} m"
}

pub fn stretch(span: Span) -> Text { "{span.start.with_commas()}–{place(span.end)}" }

expect [some(1844), some(1845), some(5), none].map(short_length)
  == ["18.4 m", "18.5 m", "0.1 m", "–"]

expect stretch(Span { start: 940, end: 1110 }) == "940–1,110 m"
