// A field for a place. It shows what she's typing, or else the place as it is.
import ../state/drafts { Field }
import ./field_keys
import ./typing

pub view PlaceField(field: Field, entered: Str, ...input) {
  <input
    inputmode="numeric"
    value={drafts.text_in(field) else entered}
    on.input={field_keys.write(field, entered, value, event.handle)}
    on.beforeinput={field_keys.before_input(field, event.handle)}
    on.keydown={if event.key == "Enter" { typing.enter() } else { field_keys.press(field, event) }}
    on.blur={typing.leave_field()}
    ...
  />
}
