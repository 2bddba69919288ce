// A field for a note. It's a textarea only so that a long line wraps, and Enter doesn't break it.
import ../rules/notes

pub view NoteField(label: Str, line: Str, on.type: Text, on.enter, on.leave) {
  <textarea
    rows="1"
    aria-label={label}
    placeholder="Note"
    enterkeyhint="done"
    aria-invalid={notes.is_too_long(line)}
    value={line}
    on.input={on.type(value)}
    on.keydown.enter.prevent={on.enter()}
    on.blur={on.leave()}
  ></textarea>
  if notes.is_too_long(line) {
    <small class="danger" role="alert">
      "Too long to save: a note has up to {notes.most_characters} characters, and this has {line.char_count()}."
    </small>
  }
}
