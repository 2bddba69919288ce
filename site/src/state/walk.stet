// The stops on the open parcel.
import ../rules/detection { Settings }
import ../rules/notes
import ../rules/stand_fixes { Inner }
import ../rules/stops { Hints }
import ./drafts { Field }
import ./notebook
import ./parcel
import ./refusals { Refusal }

// The hints don't depend on these two settings, so their sliders needn't wait for them.
live other_settings = Settings { ..parcel.settings, sensitivity: 1, hits_needed: 1 }
live hints = Hints(parcel.scan, @other_settings)

pub live all = stops.list(notebook.corrections, parcel.survey.stands, @hints)
pub live unanswered = @all.count(stop => not stop.state.is_answered)

pub fn note_field(at: Inner) -> Field { :note(parcel.number, at) }

pub fn save_note(at: Inner) {
  line = drafts.text_in(note_field(at)) else return
  var is_taken = false
  notebook.change_notes(it => is_taken = notes.write(edit it, at, line))
  if is_taken { drafts.forget(note_field(at)) }
}

pub fn add_stop(at: Inner, line: Str) -> Refusal? {
  var refusal: stops.Refusal? = none
  notebook.change_notes(it => refusal = stops.add(edit it, @all, at, line))
  if refusal is some(reason) { return :new_stop(reason) }
  drafts.forget(note_field(at))
  none
}
