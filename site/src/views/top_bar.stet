// The page's name, the choice of parcel, and that parcel's totals.
import icons { Icon }
import ../state/notebook
import ../state/parcel
import ../state/selection

pub view TopBar() {
  <header class="top">
    <h1><Icon name={icons.trees}/>"A Slice of Forest"</h1>
    <select aria-label="Parcel" value={parcel.number} on.change={open_parcel(value)}>
      for number in 1..=parcel.count {
        <option value={number}>"Parcel {number}"</option>
      }
    </select>
    <p class="muted" id="totals">{totals()}</p>
    <div class="row end">
      <button class="ghost" disabled={not notebook.can_undo} on.click={notebook.undo_last()}>
        <Icon name={icons.undo_2}/>"Undo"
      </button>
      <button class="ghost" disabled={not notebook.can_redo} on.click={notebook.redo_last()}>
        <Icon name={icons.redo_2}/>"Redo"
      </button>
    </div>
  </header>
}

fn open_parcel(number: parcel.Number) {
  selection.clear()
  parcel.open(number)
}

fn totals() -> Text {
  points = parcel.scan.cloud.points.size.with_noun("laser point", "laser points")
  trees = parcel.survey.trees.size.with_noun("tree", "trees")
  stands = parcel.survey.stands.size.with_noun("stand", "stands")
  "2.4 km · {points} · {trees} · {stands}"
}
