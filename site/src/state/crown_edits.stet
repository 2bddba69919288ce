// The corrections on offer for the picked tree.
import ../rules/crown_choices { Choice }
import ../rules/crown_fixes { CrownFix }
import ../rules/holds { Holds }
import ./notebook
import ./parcel
import ./selection

live holds = Holds(notebook.corrections.crowns)

// The merges come first. Each is known on the page by its place in this list, counted from 1.
pub live choices: List<Choice> = if selection.tree is some(tree) {
  crown_choices.merges(tree.top, parcel.survey.trees, parcel.scan.peaks, @holds)
    + crown_choices.splits(tree.top, parcel.survey.trees, parcel.scan.peaks, @holds)
} else {
  []
}

pub fn make(fix: CrownFix) {
  notebook.fix_crowns(fix)
  if fix is :merge(kept, _) { selection.pick_tree(kept.top()) }
}
