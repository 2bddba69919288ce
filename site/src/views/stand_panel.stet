// The picked stand: its figures, and the ways to correct it.
import icons { Icon }
import widgets/toasts
import ../picture/viewport { Viewport }
import ../rules/stand_fixes
import ../rules/stands
import ../rules/strip { Meter }
import ../rules/trees { Group }
import ../state/camera
import ../state/cursors
import ../state/parcel
import ../state/selection
import ../state/stand_edits
import ./clicks
import ./readout { Figures }
import ./words

pub view StandPanel(index: Int, stand: Group) {
  stage = stands.stage_of(stand)
  is_last = index == parcel.survey.stands.size - 1

  <div class="stack" id="stand">
    <hgroup>
      <h2><i class="swatch" style.color={stage.color}></i>"Stand {index + 1}: {stage.label}"</h2>
      <p>"{words.stretch(stand.span)} · "<i lang="fi">{stage.finnish}</i></p>
    </hgroup>
    <Figures group={stand}/>
    <div class="pair">
      <button class="small" on.click={camera.glide_to(Viewport.showing(stand.span))}>
        <Icon name={icons.zoom_in}/>"Zoom to stand"
      </button>
      <button class="small" on.click={cursors.put_around(stand.span)}>"Cursors to its ends"</button>
    </div>
    <h3>"Boundaries"</h3>
    <div class="pair" key={index}>
      <BoundaryField
        label="Starts at"
        at={stand.span.start}
        is_fixed={index == 0}
        on.move={move(index, index, value)}
      />
      <BoundaryField
        label="Ends at"
        at={stand.span.end}
        is_fixed={is_last}
        on.move={move(index, index + 1, value)}
      />
    </div>
    <div class="pair">
      <button
        disabled={index == 0}
        on.click={if clicks.is_single(event) { stand_edits.merge_across(index) }}
      >
        "Merge with previous"
      </button>
      <button
        disabled={is_last}
        on.click={if clicks.is_single(event) { stand_edits.merge_across(index + 1) }}
      >
        "Merge with next"
      </button>
    </div>
    <h3>"Split"</h3>
    <Splitter stand={stand}/>
  </div>
}

// The stand is picked again, since the place that was picked may now be in its neighbor.
fn move(index: Int, boundary: Int, typed: Str) {
  to = words.read_place(typed) else {
    room = stand_edits.room_to_move(boundary)
    (first, last) = (room.start.with_commas(), room.end.with_commas())
    return toasts.show("That boundary takes whole meters from {first} to {last}.", kind: :warning)
  }

  stand_edits.move(boundary, to)
  selection.pick_stand(index)
}

view BoundaryField(label: Str, at: Int, is_fixed: Bool, on.move: Text) {
  <label>
    {label}
    <span class="input">
      <input
        inputmode="numeric"
        aria-label={label}
        disabled={is_fixed}
        value="{at}"
        on.change={on.move(value)}
      />
      <span>"m"</span>
    </span>
    <small>
      if is_fixed {
        "The strip's end"
      } else if stand_edits.is_own(at) {
        <span class="own">"Yours"</span>
      } else {
        "Detected"
      }
    </small>
  </label>
}

view Splitter(stand: Group) {
  if stand_fixes.room_within(stand.span) is some(room) and stand_edits.split_place is some(place) {
    at: Meter = place
    <input
      type="range"
      aria-label="Where to split"
      key={room}
      min={room.start}
      max={room.end}
      value={at}
      on.input={selection.pick_place(value)}
    />
    <button id="split" on.click={if clicks.is_single(event) { stand_edits.split() }}>
      <Icon name={icons.scissors}/>"Split at {words.place(at)}"
    </button>
  } else {
    <p class="muted">
      "This stand is too short to split. Each part needs {stand_fixes.clearance} m."
    </p>
  }
}
