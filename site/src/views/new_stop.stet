// The form that adds a stop of her own, by writing a note there.
import widgets/toasts
import ../rules/stand_fixes { Inner }
import ../state/drafts
import ../state/refusals { Refusal }
import ../state/walk
import ./note_field { NoteField }
import ./place_field { PlaceField }
import ./refusal_messages
import ./words

// These outlast the view, since a click on the picture to find the place opens another tab.
live place = drafts.text_in(:new_stop_place) else ""
live line = drafts.text_in(:new_stop_note) else ""

pub view NewStop() {
  var refusal: Refusal? = none

  task clear_refusal {
    restart on @place, @line

    @refusal = none
  }

  <form class="stack" id="new-stop" on.submit={@refusal = add()}>
    <h3>"Add a stop"</h3>
    <label class="input">
      <span>"At"</span>
      <PlaceField field={:new_stop_place} entered="" aria-label="New stop, in meters"/>
      <span>"m"</span>
    </label>
    <NoteField
      label="New stop's note"
      field={:new_stop_note}
      entered=""
      on.enter={@refusal = add()}
    />
    if @refusal is some(reason) {
      <small class="danger" role="alert">{refusal_messages.text_of(reason)}</small>
    }
    <button>"Add the stop"</button>
  </form>
}

fn add() -> Refusal? {
  at = read_inner(@place) else return :no_place_for_stop
  if walk.add_stop(at, @line) is some(refusal) { return refusal }
  drafts.forget(:new_stop_place)
  drafts.forget(:new_stop_note)
  toasts.show("Added a stop at {words.place(at)}.")
  none
}

fn read_inner(typed: Str) -> Inner? { Inner.of(try words.read_place(typed)) }
