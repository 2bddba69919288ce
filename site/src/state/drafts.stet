// What she has typed and hasn't entered. It goes by what it was typed for, so that it outlasts its
// field and can't pass to another stop or boundary.
import ../rules/stand_fixes { Inner }
import ../rules/strip { Meter }
import ./cursors { Cursor }

pub type Field = note(parcel: Int, at: Inner) | boundary(at: Meter) | cursor(Cursor)

var all = Map<Field, Text>()

pub live fields = @all.keys()

pub fn text_in(field: Field) -> Text? { @all.get(field) }

pub fn write(field: Field, text: Str) { @all[field] = text }

pub fn forget(field: Field) { @all.swap_remove(field) }
