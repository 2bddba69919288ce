// A field for a note. It's a textarea only so that a long line wraps, and Enter doesn't break it.
import ../rules/notes
import ../state/drafts { Field }
import ./entry_timing
import ./field_keys

// entry_timing.stet knows this field by `data-note-field`.
pub view NoteField(label: Str, field: Field, entered: Str, on.enter) {
  line = drafts.text_in(field) else entered

  <textarea
    data-note-field=""
    rows="1"
    aria-label={label}
    placeholder="Note"
    enterkeyhint="done"
    aria-invalid={notes.is_too_long(line)}
    value={line}
    on.input={field_keys.write(field, entered, notes.one_line(value), event.handle)}
    on.beforeinput={field_keys.before_input(field, event.handle)}
    on.keydown={field_keys.press(field, event)}
    on.keydown.enter.prevent={on.enter()}
    on.blur={entry_timing.at_blur()}
  ></textarea>
  if notes.is_too_long(line) {
    <small class="danger" role="alert">
      "Too long to save: a note has up to {notes.most_characters} characters, and this has {line.char_count()}."
    </small>
  }
}
