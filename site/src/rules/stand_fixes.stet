// The surveyor's corrections to the stand boundaries. Each is tied to places on the strip, and not
// to anything that was detected, so it means the same under any settings.
import json { Json }
import ./strip { Meter, Span }

// No other boundary is kept this close to one of hers, since it would only cut off a sliver.
pub const clearance = 10

pub type Inner = Meter where clearance <= it <= strip.length_in_meters - clearance
pub type Stretch = Span where it.start < it.end

// What she found at a stop on her walk.
pub table Answer | label: Str {
  boundary       | "Boundary"
  no_boundary    | "No boundary"
}

pub Answer is Json

pub type StandFix =
  | split(at: Inner)
  | merge(span: Stretch)
  | move(from: Meter, to: Inner)
  | answer(at: Inner, given: Answer)

pub StandFix is Json

pub fn StandFix.span(self) -> Span {
  match self {
    :split(at) | :answer(at, _) => Span { start: at, end: at }
    :merge(span) => span
    :move(from, to) => Span.between(from, to)
  }
}

// Whether the correction has a say about this place. It clears all but its own boundaries there.
pub fn StandFix.covers(self, at: Meter) -> Bool {
  claim result == match self {
    :split(place) | :answer(place, _) => (at - place).abs() < 10
    :merge(span) => span.start - 10 < at < span.end + 10
    :move(from, to) => from - 10 < at < to + 10 or to - 10 < at < from + 10
  }

  @span().start - clearance < at < @span().end + clearance
}

// A merged stand keeps both of its ends, so that it stays the stand that she saw.
pub fn StandFix.boundaries(self) -> List<Meter> {
  claim every at: Meter {
    result.has(at) == match self {
      :split(place) | :move(_, place) => at == place
      :answer(place, given) => at == place and given == :boundary
      :merge(span) => at == span.start or at == span.end
    }
  }

  match self {
    :split(at) => [at]
    :merge(span) => [span.start, span.end]
    :move(_, to) => [to]
    :answer(at, :boundary) => [at]
    :answer(_, :no_boundary) => []
  }
}

// Whether none of her later corrections says the opposite of this one about this place.
pub spec fn is_unopposed(fixes: [StandFix], index: Int, at: Meter) -> Bool {
  every later in index + 1..fixes.size {
    not fixes[later].covers(at)
      or fixes[later].boundaries().has(at) == fixes[index].boundaries().has(at)
  }
}

pub spec fn is_hers(fixes: [StandFix], at: Meter) -> Bool {
  fixes.any(fix => fix.boundaries().has(at))
}

// Whether a place has a boundary. The last correction that has a say about it decides.
pub spec fn is_cut(fixes: [StandFix], detected: [Meter], at: Meter) -> Bool {
  if fixes.is_empty() { return detected.has(at) }
  last = fixes[fixes.size - 1]
  if last.covers(at) {
    last.boundaries().has(at)
  } else {
    is_cut(fixes[..fixes.size - 1], detected, at)
  }
}

// The settings have no say where she has, and a boundary of hers is one that needs no detecting.
pub proof fn hers_ignore_settings(fixes: [StandFix], detected: [Meter], at: Meter) {
  claim if fixes.any(fix => fix.covers(at)) { is_cut(fixes, detected, at) == is_cut(fixes, [], at) }
  claim is_cut(fixes, [], at) == (is_cut(fixes, detected, at) and is_hers(fixes, at))

  if fixes.size > 0 { hers_ignore_settings(fixes[..fixes.size - 1], detected, at) }
}

// Whether no correction cuts off a sliver all by itself, as a merge of 100 m to 101 m would.
pub spec fn leave_room(fixes: [StandFix]) -> Bool {
  every fix in fixes { strip.are_spaced(fix.boundaries(), 10) }
}

pub fn apply(fixes: [StandFix], detected: [Meter]) -> List<Meter> {
  claim every at: Meter { result.has(at) == is_cut(fixes, detected, at) }

  // README.md's rule 3: where she has had her say, only she can change it.
  claim every i, fix in fixes {
    every at: Meter {
      if fix.covers(at) and is_unopposed(fixes, i, at) {
        result.has(at) == fix.boundaries().has(at)
      }
    }
  }

  // Everywhere else, what was detected stands.
  claim every at: Meter {
    if fixes.all(fix => not fix.covers(at)) { result.has(at) == detected.has(at) }
  }

  // Her boundaries keep 10 m clear of all others.
  claim if leave_room(fixes) {
    every own in result {
      if is_hers(fixes, own) {
        every at in result { at == own or (at - own).abs() >= 10 }
      }
    }
  }

  claim if leave_room(fixes) and strip.are_spaced(detected, 10) { strip.are_spaced(result, 10) }

  var boundaries = detected.list()
  for fix in fixes {
    boundaries.retain(at => not fix.covers(at))
    boundaries.extend(fix.boundaries())
  }

  boundaries
}

// Where a stand may be split, or a boundary within a pair of stands be put, if there's room at all.
pub fn room_within(span: Span) -> Span? {
  claim (result is none) == (span.end - span.start < 20)
  claim if result is some(room) { room.start == span.start + 10 and room.end == span.end - 10 }

  if span.meters() < 2 * clearance { return none }
  Span { start: span.start + clearance, end: span.end - clearance }
}
