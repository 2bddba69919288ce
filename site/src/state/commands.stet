// The keyboard's shortcuts, and the help that lists them.
import widgets/shortcuts { Command }
import ./camera
import ./cursors
import ./notebook
import ./selection
import ./tour

pub table Action    | label: Str                      | keys: Str {
  next_boundary     | "Next boundary"                 | "n"
  previous_boundary | "Previous boundary"             | "shift+n"
  next_tree         | "Next tree"                     | "t"
  previous_tree     | "Previous tree"                 | "shift+t"
  next_uncertain    | "Next tree of uncertain height" | "u"
  fetch_cursors     | "Bring the cursors into view"   | "c"
  level             | "Level the ground"              | "l"
  unpick            | "Pick nothing"                  | "escape"
  undo              | "Undo"                          | "mod+z"
  redo              | "Redo"                          | "mod+shift+z"
  help              | "Help"                          | "?"
}

pub live all = Action.all.map(id => Command { id, label: id.label, keys: id.keys })

pub var shows_help = false

pub fn run(id: Action) {
  match id {
    :next_boundary => tour.visit_boundary(:forward)
    :previous_boundary => tour.visit_boundary(:back)
    :next_tree => tour.visit_tree(:forward, _ => true)
    :previous_tree => tour.visit_tree(:back, _ => true)
    :next_uncertain => tour.visit_tree(:forward, tree => tree.is_uncertain)
    :fetch_cursors => cursors.bring_into_view()
    :level => camera.set_flat(not camera.is_flat)
    :unpick => selection.clear()
    :undo => notebook.undo_last()
    :redo => notebook.redo_last()
    :help => @shows_help = true
  }
}

pub fn close_help() { @shows_help = false }
