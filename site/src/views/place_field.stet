// A field for a place. It shows what she's typing, or else the place as it is.
import ../state/drafts { Field }
import ./entry_timing
import ./field_keys

// entry_timing.stet knows this field by `data-place-field`.
pub view PlaceField(field: Field, entered: Str, ...input) {
  <input
    data-place-field=""
    inputmode="numeric"
    value={drafts.text_in(field) else entered}
    on.input={field_keys.write(field, entered, value, event.handle)}
    on.beforeinput={field_keys.before_input(field, event.handle)}
    on.keydown={
      if event.key == "Enter" {
        entry_timing.at_enter_key()
      } else {
        field_keys.press(field, event)
      }
    }
    on.blur={entry_timing.at_blur()}
    ...
  />
}
