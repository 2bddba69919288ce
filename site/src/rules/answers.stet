// The surveyor's answers at the stops on her walk. They're in one list with her other corrections
// to the stands, since the later of two has the last word.
import ./stand_fixes { Answer, Inner, StandFix }
import ./strip { Meter }

pub fn given_at(fixes: [StandFix], at: Meter) -> Answer? {
  var latest: Answer? = none
  for fix in fixes {
    if fix is :answer(place, given) and place == at { latest = given }
  }

  latest
}

// Replaces the stop's old answer, unless a boundary of hers is in the way. It then returns that.
pub fn give(edit fixes: List<StandFix>, at: Inner, given: Answer) -> Meter? {
  own = stand_fixes.apply(fixes, [])
  in_the_way = own.first_where(other => 0 < (other - at).abs() < stand_fixes.clearance)
  if in_the_way is none {
    fixes.retain(fix => not is_answer_at(fix, at))
    fixes.push(:answer(at, given))
  }

  in_the_way
}

pub fn is_answer_at(fix: StandFix, at: Meter) -> Bool { fix is :answer(place, _) and place == at }
