// The picked tree: how it was measured, and the ways to correct it.
import icons { Icon }
import ../rules/trees { Tree }
import ../state/camera
import ../state/parcel
import ../state/selection
import ./closeup { Closeup }
import ./words

pub view TreePanel(tree: Tree) {
  stand = selection.stand_index_at(tree.top.distance / 100)

  <div class="stack" id="tree">
    <hgroup>
      <h2>"A tree of {words.height_of(tree)}"</h2>
      <p>
        "At {words.spot(tree.top)}, in "
        <button class="link" on.click={selection.pick_stand(stand)}>"stand {stand + 1}"</button>
      </p>
    </hgroup>
    <p id="measure">
      "Its top is at {words.short_length(tree.top.elevation)} and the ground beneath it at {words.short_length(tree.top.elevation - tree.height)}. "
      <span class.uncertain={tree.is_uncertain}>{footing(tree)}</span>
    </p>
    <Closeup tree={tree}/>
    <div class="pair">
      <button class="small" on.click={camera.show_tree(tree)}>
        <Icon name={icons.zoom_in}/>"Zoom to crown"
      </button>
    </div>
  </div>
}

fn footing(tree: Tree) -> Text {
  points = tree.ground_hits.with_noun("point", "points")
  if not tree.is_uncertain { return "{points} reached the ground within 2.5 m." }
  "The height is uncertain: {points} reached the ground within 2.5 m, of the {parcel.settings.hits_needed} needed."
}
