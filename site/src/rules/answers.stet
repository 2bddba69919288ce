// The surveyor's answers at the stops on her walk. They're in one list with her other corrections
// to the stands, since the later of two has the last word.
import ./stand_fixes { Answer, Inner, StandFix, is_cut, is_hers }
import ./strip { Meter }

pub fn given_at(fixes: [StandFix], at: Meter) -> Answer? {
  claim (result is none) == not fixes.any(fix => is_answer_at(fix, at))
  claim if result is some(given) {
    fixes.any(fix => fix is :answer(place, it) and place == at and it == given)
  }

  latest = try fixes.filter(fix => is_answer_at(fix, at)).last()
  if latest is :answer(_, given) { given } else { none }
}

// README.md's rule 6: replaces the stop's old answer, unless a boundary of hers is in the way. It
// then returns that.
pub fn give(edit fixes: List<StandFix>, at: Inner, given: Answer) -> Meter? {
  // With nothing detected, the boundaries that are left are hers.
  claim (result is none) == every other: Meter {
    not (0 < (other - at).abs() < 10 and is_cut(old fixes, [], other))
  }

  claim if result is some(own) {
    0 < (own - at).abs() < 10 and is_cut(old fixes, [], own) and identical(fixes, old fixes)
  } else {
    fixes == (old fixes).filter(fix => not is_answer_at(fix, at)) + [StandFix.answer(at, given)]
  }

  // Under any settings, it changes no boundary 10 m or more away, and settles those that are
  // nearer.
  claim every detected: List<Meter> {
    every other: Meter {
      is_cut(fixes, detected, other)
        == if result is none and (other - at).abs() < 10 {
          other == at and given == :boundary
        } else {
          is_cut(old fixes, detected, other)
        }
    }
  }

  // It makes no other boundary hers, takes no other of hers away, and answers no other stop.
  claim every other: Meter {
    if other != at {
      is_hers(fixes, other) == is_hers(old fixes, other)
        and is_cut(fixes, [], other) == is_cut(old fixes, [], other)
        and given_at(fixes, other) == given_at(old fixes, other)
    }
  }

  claim if result is none { given_at(fixes, at) == given }
  claim if stand_fixes.leave_room(old fixes) { stand_fixes.leave_room(fixes) }

  own = stand_fixes.apply(fixes, [])
  in_the_way = own.first_where(other => 0 < (other - at).abs() < stand_fixes.clearance)
  if in_the_way is none {
    prove every detected: List<Meter> {
      every other: Meter {
        if (other - at).abs() >= 10 {
          is_cut(fixes.filter(fix => not is_answer_at(fix, at)), detected, other)
            == is_cut(fixes, detected, other)
        }
      }
    } by {
      old_answer_stays_near(fixes, detected, at, other)
    }

    fixes.retain(fix => not is_answer_at(fix, at))
    fixes.push(:answer(at, given))
    prove every other: Meter {
      if other != at {
        fixes.filter(fix => is_answer_at(fix, other))
          == (old fixes).filter(fix => is_answer_at(fix, other))
      }
    } by {
      other_answers_stay(old fixes, at, other)
    }
  }

  in_the_way
}

pub fn is_answer_at(fix: StandFix, at: Meter) -> Bool { fix is :answer(place, _) and place == at }

proof fn old_answer_stays_near(fixes: [StandFix], detected: [Meter], at: Meter, other: Meter) {
  claim if (other - at).abs() >= 10 {
    is_cut(fixes.filter(fix => not is_answer_at(fix, at)), detected, other)
      == is_cut(fixes, detected, other)
  }

  if fixes.size > 0 {
    old_answer_stays_near(fixes[..fixes.size - 1], detected, at, other)
  }
}

proof fn other_answers_stay(fixes: [StandFix], at: Meter, other: Meter) {
  claim if other != at {
    fixes.filter(fix => not is_answer_at(fix, at)).filter(fix => is_answer_at(fix, other))
      == fixes.filter(fix => is_answer_at(fix, other))
  }

  if fixes.size > 0 { other_answers_stay(fixes[..fixes.size - 1], at, other) }
}
