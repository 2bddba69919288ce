// A field for a place. It shows what she's typing, or else the place as it is.
import ../state/drafts { Field }
import ./typing

pub view PlaceField(field: Field, entered: Str, ...input) {
  <input
    inputmode="numeric"
    value={drafts.text_in(field) else entered}
    on.input={drafts.write(field, value)}
    on.keydown={if event.key == "Enter" { typing.enter() }}
    on.blur={typing.leave_field()}
    ...
  />
}
