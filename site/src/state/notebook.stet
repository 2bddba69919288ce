// The surveyor's corrections to each parcel. They're saved apart from the settings, and nothing
// here reads those, so no change of settings can touch them.
import json { Json }
import storage
import extra/undo { History }
import ../rules/answers
import ../rules/crown_fixes { CrownFix }
import ../rules/notes { Note }
import ../rules/stand_fixes { Answer, Inner, StandFix }
import ../rules/strip { Meter }
import ../rules/survey { Corrections }
import ./parcel
import ./refusals { Refusal }

data Notebook { parcels: Map<Int, Corrections> = Map() }
Notebook is Json

// Only `:unsent` outlasts a browser that's killed.
live saved = storage.slot("corrections", Notebook {}, area: :unsent)

// The page first saved in `:local`, which still has each parcel that she hasn't changed since.
live saved_earlier = storage.slot("corrections", Notebook {})

// This tab's steps in a parcel, and the corrections that they led to.
data Trail { history: History<Corrections>, led_to: Corrections }

var trails = Map<Int, Trail>()

pub live corrections = @saved.value.parcels.get(parcel.number)
  else @saved_earlier.value.parcels.get(parcel.number)
  else Corrections {}

// This lasts until she makes a new correction. The text that couldn't be read is kept even then.
pub live is_unreadable =
  @saved.is_unreadable or (@saved.found is none and @saved_earlier.is_unreadable)

pub live is_unsaved = @saved.has_failed
pub live can_undo = current_history().can_undo()
pub live can_redo = current_history().can_redo()

pub fn fix_stands(fix: StandFix) { change(it => it.stands.push(fix)) }

pub fn fix_crowns(fix: CrownFix) { change(it => it.crowns.push(fix)) }

pub fn answer(at: Inner, given: Answer) -> Refusal? {
  var in_the_way: Meter? = none
  change(it => in_the_way = answers.give(edit it.stands, at, given))
  in_the_way.map(own => Refusal.own_boundary_beside(own))
}

// `make_change` sees the newest notes, and can't reach the stands.
pub fn change_notes(make_change: fn(edit List<Note>)) { change(it => make_change(edit it.notes)) }

pub fn take_back_stand_fix(index: Int, fix: StandFix) {
  change(it => survey.take_back(edit it.stands, index, fix))
}

pub fn take_back_crown_fix(index: Int, fix: CrownFix) {
  change(it => survey.take_back(edit it.crowns, index, fix))
}

pub fn take_back_note(index: Int, note: Note) {
  change(it => survey.take_back(edit it.notes, index, note))
}

pub fn undo_last() {
  revise((edit history, edit fixes) => history.undo(edit fixes))
}

pub fn redo_last() {
  revise((edit history, edit fixes) => history.redo(edit fixes))
}

fn change(make_change: fn(edit Corrections)) {
  revise((edit history, edit fixes) => history.change(edit fixes, make_change))
}

fn revise(step: fn(edit History<Corrections>, edit Corrections)) {
  @saved.read_again()
  number = parcel.number
  var fixes = copy @corrections, history = current_history()
  step(edit history, edit fixes)
  if fixes == @corrections { return }
  @trails[number] = Trail { history, led_to: fixes }
  @saved.change(notebook => notebook.parcels[number] = copy fixes)
}

// Undoing after another tab has changed this parcel would erase that change, so it starts over.
fn current_history() -> History<Corrections> {
  if @trails.get(parcel.number) is some(trail) and trail.led_to == @corrections {
    trail.history
  } else {
    History<Corrections>.new()
  }
}
