// The picked stand: its figures, and the ways to correct it.
import icons { Icon }
import ../picture/viewport { Viewport }
import ../rules/stand_fixes
import ../rules/stands
import ../rules/strip { Meter }
import ../rules/trees { Group }
import ../state/camera
import ../state/cursors
import ../state/drafts
import ../state/parcel
import ../state/selection
import ../state/stand_edits
import ./button_as_drawn { ButtonAsDrawn }
import ./clicks
import ./entry_timing
import ./place_field { PlaceField }
import ./readout { Figures }
import ./refusal_messages
import ./words

pub view StandPanel(index: Int, stand: Group) {
  stage = stands.stage_of(stand)
  is_last = index == parcel.survey.stands.size - 1

  <div class="stack" id="stand">
    <hgroup>
      <h2><i class="swatch" style.color={stage.color}></i>"Stand {index + 1}: {stage.label}"</h2>
      <p>"{words.stretch(stand.span)} · "<i lang="fi">{stage.finnish}</i></p>
    </hgroup>
    <Figures group={stand}/>
    <div class="pair">
      <button class="small" on.click={camera.glide_to(Viewport.showing(stand.span))}>
        <Icon name={icons.zoom_in}/>"Zoom to stand"
      </button>
      <button class="small" on.click={cursors.put_around(stand.span)}>"Cursors to its ends"</button>
    </div>
    <h3>"Boundaries"</h3>
    <div class="pair" key={index}>
      <BoundaryField label="Starts at" at={stand.span.start} is_fixed={index == 0}/>
      <BoundaryField label="Ends at" at={stand.span.end} is_fixed={is_last}/>
    </div>
    <div class="pair">
      <button
        disabled={index == 0}
        on.click={if clicks.is_single(event) { stand_edits.merge_across(index) }}
      >
        "Merge with previous"
      </button>
      <button
        disabled={is_last}
        on.click={if clicks.is_single(event) { stand_edits.merge_across(index + 1) }}
      >
        "Merge with next"
      </button>
    </div>
    <h3>"Split"</h3>
    <Splitter index={index} stand={stand}/>
  </div>
}

// Escape closes the panel, and calls off what she was typing.
view BoundaryField(label: Str, at: Meter, is_fixed: Bool) {
  <label>
    {label}
    <span class="input">
      <PlaceField
        field={:boundary(at)}
        entered="{at}"
        aria-label={label}
        disabled={is_fixed}
        on.keydown.escape={drafts.forget(:boundary(at))}
      />
      <span>"m"</span>
    </span>
    <small>
      if is_fixed {
        "The strip's end"
      } else if stand_edits.is_own(at) {
        <span class="own">"Yours"</span>
      } else {
        "Detected"
      }
    </small>
  </label>
}

view Splitter(index: Int, stand: Group) {
  if stand_fixes.room_within(stand.span) is some(room) and stand_edits.split_place is some(place) {
    at: Meter = place
    <input
      type="range"
      aria-label="Where to split"
      key={room}
      min={room.start}
      max={room.end}
      value={at}
      on.input={selection.pick_place(value)}
      on.change={entry_timing.after_slide()}
    />
    <ButtonAsDrawn
      id="split"
      on.press={
        if clicks.is_single(value) { refusal_messages.warn(stand_edits.split(index, place)) }
      }
    >
      <Icon name={icons.scissors}/>"Split at {words.place(at)}"
    </ButtonAsDrawn>
  } else {
    <p class="muted">
      "This stand is too short to split. Each part needs {stand_fixes.clearance} m."
    </p>
  }
}
