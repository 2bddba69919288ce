// What she has typed and hasn't entered. It goes by what it was typed for, so that it outlasts its
// field and can't pass to another stop or boundary.
import extra/undo { History }
import ../rules/stand_fixes { Inner }
import ../rules/strip { Meter }
import ./cursors { Cursor }

pub type Field =
  | note(parcel: Int, at: Inner)
  | boundary(at: Meter)
  | cursor(Cursor)
  | new_stop_place
  | new_stop_note

// A run of letters, or of erasings, is one step to undo.
pub type Stroke = letter | erasing | other

// Each has its own steps, since the browser keeps one list for all the page's fields.
data Draft { text: Text, steps: History<Text>, last: Stroke = :other }

var all = Map<Field, Draft>()

pub live fields = @all.keys()

// This is none if she has typed nothing there, or has undone it all.
pub fn text_in(field: Field) -> Text? {
  draft = try @all.get(field)
  if draft.steps.can_undo() { draft.text } else { none }
}

// `entered` is what the field shows while it has no typing.
pub fn write(field: Field, entered: Str, typed: Str, stroke: Stroke) {
  if text_in(field) is none {
    @all[field] = Draft { text: entered, steps: History<Text>.new() }
  }

  if edit @all.get(field) is some(draft) {
    continues = stroke == draft.last
      and (stroke == :erasing or (stroke == :letter and typed.size > draft.text.size))
    if not continues { draft.steps.record(copy draft.text) }
    (draft.text, draft.last) = (typed, stroke)
  }
}

// These two return false if the field has nothing to undo or redo.
pub fn undo(field: Field) -> ignorable Bool {
  if edit @all.get(field) is some(draft) {
    draft.last = :other
    return draft.steps.undo(edit draft.text)
  }

  false
}

pub fn redo(field: Field) -> ignorable Bool {
  if edit @all.get(field) is some(draft) { return draft.steps.redo(edit draft.text) }
  false
}

pub fn forget(field: Field) { @all.swap_remove(field) }
