// What the page says about itself: a welcome beside the chart, and a dialog with the rest.
import icons { Icon }
import widgets/dialog
import widgets/shortcuts
import ../state/commands
import ../state/tour

pub view Welcome() {
  <div class="stack" id="welcome">
    <h2>"Check the stands before you walk them"</h2>
    <p class="muted">
      "Each dot is where one laser pulse from an aircraft came to a stop. From those alone, the page has found the ground, the treetops and the boundaries between stands. It gets some wrong."
    </p>
    <ul>
      <li>
        <Icon name={icons.move_horizontal}/>
        <span><b>"Drag"</b>" to travel, and scroll or pinch to zoom."</span>
      </li>
      <li>
        <Icon name={icons.tree_pine}/>
        <span><b>"Click a tree"</b>" to measure, merge or split it."</span>
      </li>
      <li>
        <Icon name={icons.scissors}/>
        <span><b>"Click a stand"</b>" to split or merge it, or drag a boundary by its grip."</span>
      </li>
      <li>
        <Icon name={icons.ruler}/>
        <span><b>"Drag A and B"</b>" to count the trees between them."</span>
      </li>
    </ul>
    <div class="pair">
      <button class="primary" on.click={tour.visit_boundary(:forward)}>"Visit a boundary"</button>
      <button on.click={tour.visit_tree(:forward, _ => true)}>"Visit a tree"</button>
    </div>
  </div>
}

pub view Help() {
  <dialog.Dialog aria-label="Help" on.close={commands.close_help()}>
    <div class="stack">
      <h2>"How it works"</h2>
      <p>
        "A tree's height is its top's elevation less that of the ground right beneath it. Where few points reached the ground, that's more of a guess, so the height is pink and has a question mark. A mean height has one when more than half of its heights do."
      </p>
      <p>
        "A tree belongs to the stand that its top is in. Your own boundaries are violet, and no setting moves them. The forests are made up, and each parcel's number always gives the same one."
      </p>
      <shortcuts.Sheet commands={commands.all}/>
      <p class="muted">
        "With the focus on a picture, the arrow keys pan, + and − zoom, and 0 shows it all."
      </p>
      <button on.click={commands.close_help()}>"Close"</button>
    </div>
  </dialog.Dialog>
}
