// The page's name, the choice of parcel with its totals, and the buttons that are always at hand.
import icons { Icon }
import ../state/commands
import ../state/notebook
import ../state/parcel
import ../state/selection
import ../state/tour

pub view TopBar() {
  <header class="top">
    <h1><Icon name={icons.trees}/>"A Slice of Forest"</h1>
    <select aria-label="Parcel" value={parcel.number} on.change={open_parcel(value)}>
      for number in 1..=parcel.count {
        <option value={number}>"Parcel {number}"</option>
      }
    </select>
    <p class="muted" id="totals">{totals()}</p>
    <div class="row end">
      <Tool
        id={:previous_boundary}
        icon={icons.chevron_left}
        is_off={tour.boundary_toward(:back) is none}
      />
      <span aria-hidden="true">"Boundary"</span>
      <Tool
        id={:next_boundary}
        icon={icons.chevron_right}
        is_off={tour.boundary_toward(:forward) is none}
      />
    </div>
    <div class="row">
      <Tool id={:undo} icon={icons.undo_2} is_off={not notebook.can_undo}/>
      <Tool id={:redo} icon={icons.redo_2} is_off={not notebook.can_redo}/>
      <Tool id={:help} icon={icons.circle_question_mark}/>
    </div>
  </header>
}

view Tool(id: commands.Action, icon: icons.Drawing, is_off: Bool = false) {
  <button
    class="ghost icon"
    aria-label={id.label}
    data-tip={id.label}
    disabled={is_off}
    on.click={commands.run(id)}
  >
    <Icon name={icon}/>
  </button>
}

fn open_parcel(number: parcel.Number) {
  selection.clear()
  parcel.open(number)
}

fn totals() -> Text {
  points = parcel.scan.cloud.points.size.with_noun("laser point", "laser points")
  trees = parcel.survey.trees.size.with_noun("tree", "trees")
  stands = parcel.survey.stands.size.with_noun("stand", "stands")
  "2.4 km · {points} · {trees} · {stands}"
}
