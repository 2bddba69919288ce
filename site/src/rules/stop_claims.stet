// README.md's rule 5: what the list of stops has to be, said apart from the code that makes it.
import ./answers
import ./notes
import ./stand_fixes { Inner }
import ./stands
import ./stops { Hints, State, Stop }
import ./strip { Meter }
import ./survey { Corrections }
import ./trees { Group }

pub spec fn is_due(at: Meter, fixes: Corrections, all: [Group], hints: Hints) -> Bool {
  gives_way = any held: Meter { is_held(held, fixes) and at - 10 < held < at + 10 }
  is_held(at, fixes)
    or (not gives_way and (is_doubted(at, fixes, all, hints) or is_hinted(at, fixes, all, hints)))
}

pub spec fn state_due(at: Meter, fixes: Corrections, all: [Group], hints: Hints) -> State {
  has_boundary = any stand in all { stand.span.start == at }
  has_one_near = any stand in all { at - 10 < stand.span.start < at + 10 }
  match answers.given_at(fixes.stands, at) {
    some(:boundary) => if has_boundary { :boundary } else { :changed_since }
    some(:no_boundary) => if has_one_near { :changed_since } else { :no_boundary }
    none if is_doubted(at, fixes, all, hints) => :doubtful
    none if is_hinted(at, fixes, all, hints) => :possible
    none => :note
  }
}

pub spec fn is_held(at: Meter, fixes: Corrections) -> Bool {
  (any note in fixes.notes { note.at == at })
    or (any fix in fixes.stands { fix is :answer(place, _) and place == at })
}

spec fn is_doubted(at: Meter, fixes: Corrections, all: [Group], hints: Hints) -> Bool {
  (any stand in all { stand.span.start == at })
    and not (any sure in hints.cautious { at - 10 <= sure <= at + 10 })
    and every fix in fixes.stands {
      match fix {
        :split(place) | :move(_, place) => place != at
        :merge(_) | :answer(..) => true
      }
    }
}

spec fn is_hinted(at: Meter, fixes: Corrections, all: [Group], hints: Hints) -> Bool {
  hints.eager.has(at)
    and not (any stand in all { at - 20 < stand.span.start < at + 20 })
    and every fix in fixes.stands {
      match fix {
        :answer(place, _) => place <= at - 20 or at + 20 <= place
        :merge(_) | :move(..) => not fix.covers(at)
        :split(_) => true
      }
    }
}

// Whether these are the stands that her corrections make of what was detected, as `resolve` claims.
spec fn are_made_from(all: [Group], fixes: Corrections, detected: [Meter]) -> Bool {
  stands.covers_strip(all) and every at in 1..strip.length_in_meters {
    all.any(stand => stand.span.start == at) == stand_fixes.is_cut(fixes.stands, detected, at)
  }
}

// README.md's rule 7: no setting takes away a stop of hers, changes its note, or changes what its
// answer has come to.
pub proof fn her_stops_survive(
  at: Inner,
  fixes: Corrections,
  detected: [Meter],
  all: [Group],
  hints: Hints,
) {
  spec listed = stops.list(fixes, all, hints)
  claim if is_held(at, fixes) {
    listed.any(stop => stop.at == at and stop.note == notes.text_at(fixes.notes, at))
  }

  claim every stop in listed {
    stop.state.is_answered == (answers.given_at(fixes.stands, stop.at) is not none)
  }

  // README.md's rule 6: only a boundary of her own, or the lack of one, makes it "Changed since".
  claim if are_made_from(all, fixes, detected)
      and answers.given_at(fixes.stands, at) is some(given) {
    (state_due(at, fixes, all, hints) == :changed_since) == match given {
      :boundary => not stand_fixes.is_cut(fixes.stands, [], at)
      :no_boundary => any near: Meter {
        (near - at).abs() < 10 and stand_fixes.is_cut(fixes.stands, [], near)
      }
    }
  }

  prove every near: Meter {
    if answers.given_at(fixes.stands, at) is not none and (near - at).abs() < 10 {
      stand_fixes.is_cut(fixes.stands, detected, near) == stand_fixes.is_cut(fixes.stands, [], near)
    }
  } by {
    stand_fixes.hers_ignore_settings(fixes.stands, detected, near)
  }
}

// She's never sent to two stops that are less than 10 m apart, unless both are her own.
pub proof fn stops_keep_apart(a: Meter, b: Meter, fixes: Corrections, all: [Group], hints: Hints) {
  require strip.are_spaced(hints.eager, 20) and stands.covers_strip(all)
  require every one in all {
    every other in all { not (0 < other.span.start - one.span.start < 10) }
  }

  claim if is_due(a, fixes, all, hints) and is_due(b, fixes, all, hints) and a < b < a + 10 {
    is_held(a, fixes) and is_held(b, fixes)
  }
}
