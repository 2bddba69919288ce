// The picked tree: how it was measured, and the ways to correct it.
import icons { Icon }
import widgets/toasts
import ../rules/crown_choices { Choice }
import ../rules/strip
import ../rules/trees { Tree }
import ../state/camera
import ../state/crown_edits
import ../state/parcel
import ../state/selection
import ./clicks
import ./closeup { Closeup }
import ./words

pub view TreePanel(tree: Tree) {
  stand = selection.stand_index_at(tree.top.distance / 100)

  <div class="stack" id="tree">
    <hgroup>
      <h2>"A tree of {words.height_of(tree)}"</h2>
      <p>
        "At {words.spot(tree.top)}, in "
        <button class="link" on.click={selection.pick_stand(stand)}>"stand {stand + 1}"</button>
      </p>
    </hgroup>
    <p id="measure">
      "Its top is at {words.short_length(tree.top.elevation)} and the ground beneath it at {words.short_length(tree.top.elevation - tree.height)}. "
      <span class.uncertain={tree.is_uncertain}>{footing(tree)}</span>
    </p>
    <Closeup tree={tree}/>
    <div class="pair">
      <button class="small" on.click={camera.show_crown(tree)}>
        <Icon name={icons.zoom_in}/>"Zoom to crown"
      </button>
      <button class="small" on.click={remove(tree)}><Icon name={icons.x}/>"Not a tree"</button>
    </div>
    <h3>"Merge or split its crown"</h3>
    <div class="choices" tabindex="-1">
      for i, choice in crown_edits.choices key i {
        <button
          class="small"
          class.lesser={choice.fix is :split(..)}
          on.click={if clicks.is_single(event) { crown_edits.make(choice.fix) }}
        >
          <b>"{i + 1}"</b>" {describe(choice, tree)}"
        </button>
      }
      if crown_edits.choices.is_empty() {
        <p class="muted">"It has no neighbor to merge with, and no peak that can be split off."</p>
      }
    </div>
  </div>
}

fn remove(tree: Tree) {
  crown_edits.make(:remove(tree.top))
  toasts.show("The top at {words.spot(tree.top)} no longer counts as a tree.")
}

fn describe(choice: Choice, tree: Tree) -> Text {
  height =
    words.height_of(trees.measure(choice.other, parcel.scan.ground, parcel.settings.hits_needed))
  gap = words.short_length(F64(strip.squared_gap(tree.top, choice.other)).sqrt().to_int_clamped())
  verb = if choice.fix is :split(..) { "Split off" } else { "Merge with" }
  "{verb} {height} top, {gap} away"
}

fn footing(tree: Tree) -> Text {
  points = tree.ground_hits.with_noun("point", "points")
  if not tree.is_uncertain { return "{points} reached the ground within 2.5 m." }
  "The height is uncertain: {points} reached the ground within 2.5 m, of the {parcel.settings.hits_needed} needed."
}
