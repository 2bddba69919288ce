// The two cursors, and the trees between them. Either cursor may be the further along.
import ../rules/strip { Meter, Span }
import ../rules/trees { Group }
import ./camera
import ./parcel

pub table Cursor | letter: Str {
  a              | "A"
  b              | "B"
}

var a: Meter = 1340
var b: Meter = 1400

pub live between = Group(Span.between(@a, @b), parcel.survey.trees)

pub fn place_of(cursor: Cursor) -> Meter {
  if cursor == :a { @a } else { @b }
}

pub fn move(cursor: Cursor, to: Meter) {
  if cursor == :a { @a = to } else { @b = to }
}

pub fn put_around(span: Span) { (@a, @b) = (span.start, span.end) }

pub fn bring_into_view() { (@a, @b) = (at_share(0.25), at_share(0.75)) }

fn at_share(share: F64) -> Meter {
  (camera.shown.start + share * camera.shown.width).round()
    .to_int_clamped(0, strip.length_in_meters)
}
