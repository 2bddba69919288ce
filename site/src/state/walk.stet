// The stops on the open parcel.
import ../rules/detection { Settings }
import ../rules/notes
import ../rules/stand_fixes { Inner }
import ../rules/stops { Hints, Refusal }
import ./notebook
import ./parcel

// The hints don't depend on these two settings, so their sliders needn't wait for them.
live other_settings = Settings { ..parcel.settings, sensitivity: 1, hits_needed: 1 }
live hints = Hints(parcel.scan, @other_settings)

pub live all = stops.list(notebook.corrections, parcel.survey.stands, @hints)
pub live unanswered = @all.count(stop => not stop.state.is_answered)

// What she has typed at each parcel's stops and isn't saved, because it's unfinished or too long.
var drafts = Map<(Int, Int), Text>()

pub fn draft_at(at: Inner) -> Text? { @drafts.get((parcel.number, at)) }

pub fn type_note(at: Inner, typed: Str) { @drafts[(parcel.number, at)] = notes.one_line(typed) }

pub fn save_note(at: Inner) {
  line = draft_at(at) else return
  var is_taken = false
  notebook.change_notes(it => is_taken = notes.write(edit it, at, line))
  if is_taken { @drafts.swap_remove((parcel.number, at)) }
}

pub fn add_stop(at: Inner, line: Str) -> Refusal? {
  var refusal: Refusal? = none
  notebook.change_notes(it => refusal = stops.add(edit it, @all, at, line))
  if refusal is none { @drafts.swap_remove((parcel.number, at)) }
  refusal
}
