// The stops on the surveyor's walk: the boundaries that may be wrong, and those that may be
// missing.
import ./answers
import ./detection { Scan, Settings }
import ./notes { Note }
import ./stand_fixes { Answer, Inner, StandFix }
import ./stop_claims
import ./strip { Meter, Span }
import ./survey { Corrections }
import ./trees { Group }

// A boundary is sure if the cautious detection has one this near.
const sure_within = 10

// One that only the eager detection finds is news if it's this far from those that she knows of.
const news_from = 20

// How much forest a stop shows on each side.
pub const side_meters = 50

pub table State | label: Str      | is_answered: Bool {
  doubtful      | "Doubtful"      | false
  possible      | "Possible"      | false
  note          | "Note"          | false
  boundary      | "Boundary"      | true
  no_boundary   | "No boundary"   | true
  changed_since | "Changed since" | true
}

pub fn state_of(given: Answer) -> State {
  claim result.label == given.label and result.is_answered

  if given == :boundary { :boundary } else { :no_boundary }
}

// `note` is empty if she hasn't written one.
pub data Stop { at: Inner, state: State, note: Text = "" }

pub fn Stop.before(self) -> Span {
  claim result.end == @at and result.start == if @at < 50 { 0 } else { @at - 50 }

  Span { start: max(@at - side_meters, 0), end: @at }
}

pub fn Stop.after(self) -> Span {
  claim result.start == @at and result.end == if @at > 2350 { 2400 } else { @at + 50 }

  Span { start: @at, end: min(@at + side_meters, strip.length_in_meters) }
}

// The boundaries that would be detected at Sensitivity 3 and at Sensitivity 8.
pub data Hints { cautious: List<Meter>, eager: List<Meter> }

pub fn Hints.new(scan: Scan, settings: Settings) -> Hints {
  claim strip.are_spaced(result.eager, 20)

  Hints {
    cautious: detection.detect(scan, Settings { ..settings, sensitivity: 3 }).boundaries,
    eager: detection.detect(scan, Settings { ..settings, sensitivity: 8 }).boundaries,
  }
}

// README.md's rule 5. `stands` are those on the page, with her corrections made.
pub fn list(fixes: Corrections, stands: [Group], hints: Hints) -> List<Stop> {
  claim every i in 1..result.size { result[i - 1].at < result[i].at }
  claim every at: Inner {
    result.any(stop => stop.at == at) == stop_claims.is_due(at, fixes, stands, hints)
  }

  claim every stop in result {
    stop.state == stop_claims.state_due(stop.at, fixes, stands, hints)
      and stop.note == notes.text_at(fixes.notes, stop.at)
  }

  shown = stands.map(stand => stand.span.start)
  places = shown + hints.eager + held_places(fixes)
  var found = List<Stop>()
  for at in stand_fixes.clearance..=strip.length_in_meters - stand_fixes.clearance {
    invariant every done: Inner {
      found.any(stop => stop.at == done)
        == (done < at and stop_claims.is_due(done, fixes, stands, hints))
    }

    if places.has(at) and state_at(at, fixes, shown, hints) is some(state) {
      found.push(Stop { at, state, note: notes.text_at(fixes.notes, at) })
    }
  }

  found
}

pub type Refusal = beside(stop: Inner) | blank | too_long

// README.md's rule 7: adds a stop to those that are `listed`, by writing a note there.
pub fn add(edit written: List<Note>, listed: [Stop], at: Inner, line: Str) -> Refusal? {
  claim (result is none)
    == (listed.all(stop => (stop.at - at).abs() >= 10)
      and not notes.is_blank(line)
      and line.char_count() <= 200)
  claim if result is some(:beside(near)) {
    (near - at).abs() < 10 and listed.any(stop => stop.at == near)
  }

  claim if result is none {
    notes.text_at(written, at) == line
  } else {
    identical(written, old written)
  }

  claim written.filter(note => note.at != at) == (old written).filter(note => note.at != at)

  in_the_way = listed.filter(stop => is_beside(stop.at, at))
  if in_the_way.min_by(stop => (stop.at - at).abs()) is some(nearest) { return :beside(nearest.at) }
  if notes.is_blank(line) { return :blank }
  if notes.write(edit written, at, line) { none } else { :too_long }
}

// The stops that stay where they are under any settings.
fn held_places(fixes: Corrections) -> List<Meter> {
  claim every at: Meter { result.has(at) == stop_claims.is_held(at, fixes) }

  fixes.stands.filter(fix => fix is :answer(..)).map(fix => fix.span().start)
    + fixes.notes.map(note => note.at)
}

fn state_at(at: Inner, fixes: Corrections, shown: [Meter], hints: Hints) -> State? {
  if answers.given_at(fixes.stands, at) is some(given) {
    is_kept = match given {
      :boundary => shown.has(at)
      :no_boundary => not shown.any(other => is_beside(other, at))
    }

    return if is_kept { state_of(given) } else { :changed_since }
  }

  is_noted = fixes.notes.any(note => note.at == at)
  if not is_noted and held_places(fixes).any(held => is_beside(held, at)) { return none }
  if is_doubtful(at, fixes.stands, shown, hints) { return :doubtful }
  if is_possible(at, fixes.stands, shown, hints) { return :possible }
  if is_noted { :note } else { none }
}

fn is_doubtful(at: Meter, fixes: [StandFix], shown: [Meter], hints: Hints) -> Bool {
  shown.has(at)
    and hints.cautious.all(other => (other - at).abs() > sure_within)
    and not fixes.any(fix => fix is :split(place) | :move(_, place) and place == at)
}

fn is_possible(at: Meter, fixes: [StandFix], shown: [Meter], hints: Hints) -> Bool {
  hints.eager.has(at)
    and shown.all(other => (other - at).abs() >= news_from)
    and not fixes.any(fix => fix is :answer(other, _) and (other - at).abs() < news_from)
    and not fixes.any(fix => fix is :merge(_) | :move(..) and fix.covers(at))
}

fn is_beside(a: Meter, b: Meter) -> Bool { (a - b).abs() < stand_fixes.clearance }
