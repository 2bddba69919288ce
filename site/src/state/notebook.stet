// The surveyor's corrections to each parcel. They're saved apart from the settings, and nothing
// here reads those, so no change of settings can touch them.
import json { Json }
import storage
import extra/undo { History }
import ../rules/crown_fixes { CrownFix }
import ../rules/stand_fixes { StandFix }
import ../rules/survey { Corrections }
import ./parcel

data Notebook { parcels: Map<Int, Corrections> = Map() }
Notebook is Json

// Only `:unsent` outlasts a browser that's killed. Undoing after another tab's change would erase
// that change, so the history starts over.
live saved =
  storage.slot("corrections", Notebook {}, area: :unsent, on.outside_change: @histories.clear())

// The page first saved in `:local`, which still has each parcel that she hasn't changed since.
live saved_earlier = storage.slot("corrections", Notebook {}, on.outside_change: @histories.clear())

var histories = Map<Int, History<Corrections>>()

pub live corrections = @saved.value.parcels.get(parcel.number)
  else @saved_earlier.value.parcels.get(parcel.number)
  else Corrections {}

// This lasts until she makes a new correction. The text that couldn't be read is kept even then.
pub live is_unreadable =
  @saved.is_unreadable or (@saved.found is none and @saved_earlier.is_unreadable)

pub live can_undo = @histories.get(parcel.number)?.can_undo() else false
pub live can_redo = @histories.get(parcel.number)?.can_redo() else false

pub fn fix_stands(fix: StandFix) { change(it => it.stands.push(fix)) }

pub fn fix_crowns(fix: CrownFix) { change(it => it.crowns.push(fix)) }

pub fn take_back_stand_fix(index: Int, fix: StandFix) {
  change(it => survey.take_back(edit it.stands, index, fix))
}

pub fn take_back_crown_fix(index: Int, fix: CrownFix) {
  change(it => survey.take_back(edit it.crowns, index, fix))
}

pub fn undo_last() {
  revise((edit history, edit fixes) => history.undo(edit fixes))
}

pub fn redo_last() {
  revise((edit history, edit fixes) => history.redo(edit fixes))
}

fn change(make_change: fn(edit Corrections)) {
  revise((edit history, edit fixes) => history.change(edit fixes, make_change))
}

fn revise(step: fn(edit History<Corrections>, edit Corrections)) {
  @saved.read_again()
  number = parcel.number
  var fixes = copy @corrections
  var history = @histories.get(number) else History<Corrections>.new()
  step(edit history, edit fixes)
  @histories[number] = history
  @saved.change(notebook => notebook.parcels[number] = copy fixes)
}
