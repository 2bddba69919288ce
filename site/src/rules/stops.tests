import random
import ./stand_choices
import ./stands

fn merge(start: Meter, end: Meter) -> StandFix { :merge(Span { start, end }) }

fn listed(fixes: Corrections, detected: [Meter], hints: Hints) -> List<Text> {
  all = stands.divide(stand_fixes.apply(fixes.stands, detected), [])
  list(fixes, all, hints).map(stop => "{stop.at} {stop.state.label}")
}

const no_hints = Hints { cautious: [], eager: [] }

test "a boundary is doubtful unless Sensitivity 3 has one within 10 m" {
  hints = Hints { cautious: [90, 211, 310, 389], eager: [] }
  expect listed(Corrections {}, [100, 200, 300, 400], hints) == ["200 Doubtful", "400 Doubtful"]
  expect listed(Corrections {}, [], no_hints).is_empty()
}

test "one that she split at or moved to isn't doubtful, though a merge's other ends are" {
  fixes = Corrections { stands: [:split(150), :move(400, 420), merge(150, 300)] }
  expect listed(fixes, [200, 300, 400], no_hints) == ["300 Doubtful"]
}

test "a boundary at Sensitivity 8 is possible from 20 m away, in order with the doubtful" {
  hints = Hints { cautious: [100], eager: [20, 80, 119, 281, 320, 2380] }
  expect listed(Corrections {}, [100, 300], hints)
    == ["20 Possible", "80 Possible", "300 Doubtful", "320 Possible", "2380 Possible"]
}

test "none is possible where a merge or a move keeps boundaries out" {
  fixes = Corrections { stands: [merge(100, 400), :split(200), :move(600, 700)] }
  hints = Hints { cautious: [100, 400], eager: [300, 420, each(590, 591), 650] }
  expect listed(fixes, [], hints)
    == if hints.eager.has(590) { ["420 Possible", "590 Possible"] } else { ["420 Possible"] }
}

test "an answered stop stays, and keeps possible stops 20 m away and doubtful ones 10 m" {
  fixes = Corrections { stands: [:answer(100, :no_boundary), :answer(300, :no_boundary)] }
  expect listed(fixes, [], Hints { cautious: [], eager: [81, 120, 280, 319] })
    == ["100 No boundary", "120 Possible", "280 Possible", "300 No boundary"]
  expect listed(fixes, [91, 310], no_hints)
    == ["100 No boundary", "300 No boundary", "310 Doubtful"]
}

test "an answer has changed since just while a later correction undoes it" {
  (yes, no) = (StandFix.answer(200, :boundary), StandFix.answer(200, :no_boundary))
  hints = Hints { cautious: [100, 300], eager: [] }
  cases: List<(List<StandFix>, Text)> = [
    ([yes, merge(100, 300)], "Changed since"),
    ([yes, merge(100, 300), :split(200)], "Boundary"),
    ([merge(100, 300), yes], "Boundary"),
    ([yes, merge(200, 300)], "Boundary"),
    ([yes, :move(200, 201)], "Changed since"),
    ([no, :split(209)], "Changed since"),
    ([no, :split(210)], "No boundary"),
    ([no, :move(100, 250)], "No boundary"),
  ]
  for (made, state) in cases {
    expect listed(Corrections { stands: made }, [100, 300], hints) == ["200 {state}"]
  }
}

test "a noted stop stays, keeps its own state, and has others give way within 10 m" {
  fixes = Corrections { notes: [100, 200, 300, 400].map(at => Note { at, text: "ditch" }) }
  hints = Hints { cautious: [], eager: [200, 291, 410] }
  expect listed(fixes, [100], hints)
    == ["100 Doubtful", "200 Possible", "300 Note", "400 Note", "410 Possible"]
  expect listed(fixes, [109, 190], no_hints)[..3] == ["100 Note", "190 Doubtful", "200 Note"]
}

test "a stop is added from 10 m away, and a refusal names the nearest stop" {
  all = [100, 112].map(at => Stop { at, state: :doubtful })
  var written = List<Note>()
  for (at, nearest) in [(91, 100), (100, 100), (107, 112), (121, 112)] {
    expect add(edit written, all, at, "ditch") == some(:beside(nearest))
  }

  expect add(edit written, all, 90, " ") == some(:blank)
  expect add(edit written, all, 90, "a".repeat(201)) == some(:too_long) and written.is_empty()
  expect add(edit written, all, 90, "ditch") is none and add(edit written, all, 122, "rock") is none
  expect written.map(note => note.at) == [90, 122]
}

test "a stop's sides are cut off at the strip's ends" {
  (first, last) = (Stop { at: 10, state: :doubtful }, Stop { at: 2390, state: :doubtful })
  expect [first.before(), first.after(), last.before(), last.after()].map(it => (it.start, it.end))
    == [(0, 10), (10, 60), (2340, 2390), (2390, 2400)]
}

// Boundaries in the first 200 m or so, where her corrections will often run into each other.
fn some_boundaries(edit rng: random.Rng) -> List<Meter> {
  first = 20 + rng.below(20)
  List.filled_by(4, i => first + 40 * i + rng.below(20))
}

fn starts_of(fixes: Corrections, detected: [Meter]) -> List<Meter> {
  stands.divide(stand_fixes.apply(fixes.stands, detected), []).map(stand => stand.span.start)
}

fn answered_but(all: [Stop], left_out: Inner?) -> List<(Inner, State)> {
  all.filter(stop => stop.state.is_answered and stop.at != left_out).map(it => (it.at, it.state))
}

test "whatever she does, stops keep 10 m apart, and an answer or a setting changes no other answer" (
  seed: u32,
) {
  var rng = random.new(seed), fixes = Corrections {}, detected = List<Meter>(), hints = no_hints
  for _ in 0..40 {
    all = stands.divide(stand_fixes.apply(fixes.stands, detected), [])
    before = list(fixes, all, hints)
    (spot, index) = (10 + rng.below(200), rng.below(all.size))
    stop = before.get(rng.below(before.size + 1))
    step = rng.below(9)
    match step {
      0 => {
        detected = some_boundaries(edit rng)
        hints = Hints { cautious: some_boundaries(edit rng), eager: some_boundaries(edit rng) }
      }
      1 => _ = add(edit fixes.notes, before, spot, "ditch")
      2 => expect notes.write(edit fixes.notes, stop?.at else continue, "rock".repeat(rng.below(2)))
      3 | 4 => {
        at = stop?.at else continue
        _ = answers.give(edit fixes.stands, at, Answer.all[rng.below(2)])
        expect starts_of(fixes, detected).filter(start => (start - at).abs() >= 10)
          == all.map(stand => stand.span.start).filter(start => (start - at).abs() >= 10)
      }
      5 => fixes.stands.push(:split(stand_choices.split_place(all, index, spot) else continue))
      6 if index > 0 => fixes.stands.push(stand_choices.merge(all, index))
      7 if index > 0 => fixes.stands.push(stand_choices.move(all, index, spot) else continue)
      else => if index < fixes.stands.size { fixes.stands.remove(index) }
    }

    after = list(fixes, stands.divide(stand_fixes.apply(fixes.stands, detected), []), hints)
    expect every i in 1..after.size { after[i].at - after[i - 1].at >= 10 }
    if step <= 4 {
      just_answered = if step >= 3 { stop?.at } else { none }
      expect answered_but(after, just_answered) == answered_but(before, just_answered)
    }
  }
}
