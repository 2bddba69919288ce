// The form that adds a stop of her own, by writing a note there.
import widgets/toasts
import ../rules/stand_fixes { Inner }
import ../rules/strip
import ../state/drafts
import ../state/walk
import ./note_field { NoteField }
import ./place_field { PlaceField }
import ./words

// These outlast the view, since a click on the picture to find the place opens another tab.
live place = drafts.text_in(:new_stop_place) else ""
live line = drafts.text_in(:new_stop_note) else ""

pub view NewStop() {
  var refusal = ""

  task clear_refusal {
    restart on @place, @line

    @refusal = ""
  }

  <form class="stack" id="new-stop" on.submit={@refusal = add()}>
    <h3>"Add a stop"</h3>
    <label class="input">
      <span>"At"</span>
      <PlaceField field={:new_stop_place} entered="" aria-label="New stop, in meters"/>
      <span>"m"</span>
    </label>
    <NoteField
      label="New stop's note"
      field={:new_stop_note}
      entered=""
      on.enter={@refusal = add()}
    />
    if not @refusal.is_empty() { <small class="danger" role="alert">{@refusal}</small> }
    <button>"Add the stop"</button>
  </form>
}

// Returns why the stop is refused, or nothing if it's added.
fn add() -> Text {
  at = read_inner(@place) else {
    last = (strip.length_in_meters - stand_fixes.clearance).with_commas()
    return "A stop takes whole meters from {stand_fixes.clearance} to {last}."
  }

  if walk.add_stop(at, @line) is some(refusal) {
    return match refusal {
      :beside(stop) => "The stop at {words.place(stop)} is less than {stand_fixes.clearance} m away. Write your note there."
      :blank => "Write a note for the new stop."
      :too_long => "Shorten the note to add the stop."
    }
  }

  drafts.forget(:new_stop_place)
  drafts.forget(:new_stop_note)
  toasts.show("Added a stop at {words.place(at)}.")
  ""
}

fn read_inner(typed: Str) -> Inner? { Inner.of(try words.read_place(typed)) }
