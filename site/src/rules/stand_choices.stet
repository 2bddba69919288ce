// The corrections that are offered for the stands. Each adds, removes or moves just the boundary
// that she meant. A boundary goes by the position of the stand that starts at it.
import ./stand_fixes { Inner, StandFix }
import ./stands
import ./strip { Meter, Span }
import ./trees { Group }

// Where a stand would be split: as near to the place that she picked as there's room for.
pub fn split_place(all: [Group], index: Int, picked: Meter) -> Inner? {
  spec span = all[index].span
  claim (result is none) == (span.end - span.start < 20)
  claim if result is some(at) {
    at == max(span.start + 10, min(picked, span.end - 10))
      and (if have_room(all) { changes_just(:split(at), all, at, none) })
  }

  room = try stand_fixes.room_within(all[index].span)
  Inner.of(picked.clamp(room.start, room.end))
}

pub fn merge(all: [Group], boundary: Int) -> StandFix {
  claim if have_room(all) { changes_just(result, all, none, all[boundary].span.start) }

  :merge(pair_at(all, boundary))
}

// This is none if the boundary is there already, or would come too close to a neighbor.
pub fn move(all: [Group], boundary: Int, to: Int) -> StandFix? {
  claim (result is not none)
    == (to != all[boundary].span.start
      and all[boundary - 1].span.start + 10 <= to <= all[boundary].span.end - 10)
  claim if have_room(all) and result is some(fix) {
    changes_just(fix, all, to, all[boundary].span.start)
  }

  from = all[boundary].span.start
  room = room_to_move(all, boundary)
  if to == from or not (room.start <= to <= room.end) { return none }
  :move(from, try Inner.of(to))
}

pub fn room_to_move(all: [Group], boundary: Int) -> Span {
  at = all[boundary].span.start
  stand_fixes.room_within(pair_at(all, boundary)) else Span { start: at, end: at }
}

fn pair_at(all: [Group], boundary: Int) -> Span {
  Span { start: all[boundary - 1].span.start, end: all[boundary].span.end }
}

// `resolve` claims this of its stands, so long as each correction was one that's offered here.
spec fn have_room(all: [Group]) -> Bool {
  stands.covers_strip(all) and every stand in all { stand.span.end - stand.span.start >= 10 }
}

// Whether the correction makes these changes to the stands' boundaries, no other, and no sliver.
spec fn changes_just(fix: StandFix, all: [Group], added: Int?, removed: Int?) -> Bool {
  strip.are_spaced(fix.boundaries(), 10) and every at: Meter {
    was_cut = all.any(stand => stand.span.start == at or stand.span.end == at)
    is_cut = if fix.covers(at) { fix.boundaries().has(at) } else { was_cut }
    is_cut == (added == at or (was_cut and removed != at))
  }
}
