// A button that entering her typing could rename or remove. The page is drawn again between that
// and an ordinary button's click, but here `on.press` has the values that she saw.
import ./entry_timing

// `data-as-drawn` tells entry_timing.stet to leave the click to this button.
pub view ButtonAsDrawn(on.press: PointerEvent, children: view(), ...button) {
  <button
    data-as-drawn=""
    on.click={
      entry_timing.before_click_as_drawn()
      on.press(event)
    }
    ...
  >
    children()
  </button>
}
