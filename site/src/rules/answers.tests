import ./strip { Span }

test "an answer clears what's less than 10 m away, and leaves the stand's ends to the settings" {
  detected: List<Meter> = [300, 490, 491, 500, 509, 510]
  expect stand_fixes.apply([:answer(500, :no_boundary)], detected) == [300, 490, 510]
  expect stand_fixes.apply([:answer(500, :boundary)], detected).sorted() == [300, 490, 500, 510]
  expect stand_fixes.apply([:answer(500, :no_boundary)], []).is_empty()
}

test "a new answer replaces the stop's old one, and no other" {
  var fixes: List<StandFix> = [:answer(500, :no_boundary), :answer(510, :boundary)]
  expect give(edit fixes, 500, :boundary) is none
  expect fixes == [:answer(510, :boundary), :answer(500, :boundary)]
  expect [500, 505].map(at => given_at(fixes, at)) == [some(:boundary), none]
}

test "an answer is refused beside any boundary of hers, but not on it or 10 m from it" {
  fix: StandFix = each(:split(700), :move(750, 700), :merge(Span { start: 700, end: 900 }))
  at: Inner = each(690, 691, 700, 709, 710)
  var fixes: List<StandFix> = [fix]
  is_refused = at == 691 or at == 709
  expect give(edit fixes, at, each(:boundary, :no_boundary))
    == if is_refused { some(700) } else { none }
  expect (fixes == [fix]) == is_refused
}

test "a boundary that she has since moved away is no longer in the way" {
  var fixes: List<StandFix> = [:split(700), :move(700, 750)]
  expect give(edit fixes, 705, :boundary) is none
  expect stand_fixes.apply(fixes, []).sorted() == [705, 750]
}
