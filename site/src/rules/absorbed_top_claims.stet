// README.md's rule 4: correcting one tree never takes hold of a top that another absorbed. A top
// that no correction covers follows the settings, so taking the merge back gives its tree back.
part of crown_choices

// The tree at `kept` absorbed `absorbed`, and she has corrected neither since. Now she picks `top`.
pub proof fn only_its_own_tree_holds_an_absorbed_top(
  fixes: [CrownFix],
  kept: Point,
  absorbed: Point,
  top: Point,
  all: [Tree],
  peaks: [Peak],
) {
  require Holds(fixes) returns _
  require is_left_alone(kept, absorbed, fixes)
  require is_a_top(top, all) and top != kept and not is_a_top(absorbed, all)

  spec holds = Holds(fixes)
  claim every choice in merges(top, all, peaks, holds) {
    choice.other == kept or not choice.fix.covers(absorbed)
  }

  claim every choice in splits(top, all, peaks, holds) { not choice.fix.covers(absorbed) }

  prove holds.on.get(absorbed) == :absorbed(kept)
}
