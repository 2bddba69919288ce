// Correcting one tree never takes hold of a top that another tree absorbed. A top that no
// correction covers follows the settings, so taking the merge back gives its tree back.
part of crown_choices

// The tree at `kept` absorbed `absorbed`, and she has corrected neither since. Now she picks `top`.
pub proof fn only_its_own_tree_holds_an_absorbed_top(
  fixes: [CrownFix],
  index: Size,
  kept: Point,
  absorbed: Point,
  top: Point,
  all: [Tree],
  peaks: [Peak],
) {
  require index < fixes.size and kept != absorbed
  require fixes[index] is :merge(a, b) and a.top() == kept and b.top() == absorbed
  require every later in index + 1..fixes.size { not corrects(fixes[later], kept, absorbed) }
  require is_a_top(top, all) and top != kept and not is_a_top(absorbed, all)

  spec holds = Holds(fixes)
  claim every choice in merges(top, all, peaks, holds) {
    choice.other == kept or not choice.fix.covers(absorbed)
  }

  claim every choice in splits(top, all, peaks, holds) { not choice.fix.covers(absorbed) }
}

// Whether a correction is about this tree or this top.
spec fn corrects(fix: CrownFix, tree: Point, top: Point) -> Bool {
  match fix {
    :split(from, added) => from == tree or added == tree or from == top or added == top
    :merge(a, b) => a.points().has(tree) or b.points().has(tree) or a.top() == top or b.top() == top
    :remove(removed) => removed == tree or removed == top
  }
}
