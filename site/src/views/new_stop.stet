// The form that adds a stop of her own, by writing a note there.
import widgets/toasts
import ../rules/notes
import ../rules/stand_fixes { Inner }
import ../rules/strip
import ../state/walk
import ./note_field { NoteField }
import ./words

// These outlast the view, since a click on the picture to find the place opens another tab.
var place = ""
var line = ""

pub view NewStop() {
  var refusal = ""

  <form class="stack" id="new-stop" on.submit={@refusal = add()} on.input={@refusal = ""}>
    <h3>"Add a stop"</h3>
    <label class="input">
      <span>"At"</span>
      <input inputmode="numeric" aria-label="New stop, in meters" value={edit @place}/>
      <span>"m"</span>
    </label>
    <NoteField
      label="New stop's note"
      line={@line}
      on.type={@line = notes.one_line(value)}
      on.enter={@refusal = add()}
    />
    if not @refusal.is_empty() { <small class="danger" role="alert">{@refusal}</small> }
    <button>"Add the stop"</button>
  </form>
}

// Returns why the stop is refused, or nothing if it's added.
fn add() -> Text {
  at = read_inner(@place) else {
    last = (strip.length_in_meters - stand_fixes.clearance).with_commas()
    return "A stop takes whole meters from {stand_fixes.clearance} to {last}."
  }

  if walk.add_stop(at, @line) is some(refusal) {
    return match refusal {
      :beside(stop) => "The stop at {words.place(stop)} is less than {stand_fixes.clearance} m away. Write your note there."
      :blank => "Write a note for the new stop."
      :too_long => "Shorten the note to add the stop."
    }
  }

  (@place, @line) = ("", "")
  toasts.show("Added a stop at {words.place(at)}.")
  ""
}

fn read_inner(typed: Str) -> Inner? { Inner.of(try words.read_place(typed)) }
