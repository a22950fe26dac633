// The notes that open a report. Each is about a figure that's only part of a name. The drawing
// can't show whether it was meant to count, since "Bid $500" is a good name, so it isn't refused.
import ./hints
import ./rollback { Fork }

fn add_amount(name: Str, edit found: Set<Text>) {
  if hints.holds_amount(name) {
    found.add(
      "Note: the amount in \"{name}\" is only part of a name. A cost goes below its branch."
    )
  }
}

fn add_probability(name: Str, edit found: Set<Text>) {
  if hints.holds_probability(name) {
    found.add(
      "Note: the number in \"{name}\" is only part of a name. A branch from a square has no probability."
    )
  }
}

fn add_branches(fork: Fork, edit found: Set<Text>) {
  for branch in fork.branches {
    if branch.cost is none { add_amount(branch.name, edit found) }
    if fork.kind is :choice { add_probability(branch.name, edit found) }
    :fork(next) = branch.to else continue
    if branch.cost is none { add_amount(next.name, edit found) }
    add_branches(next, edit found)
  }
}

// Returns the notes from the top branch down, with none repeated.
pub fn find(root: Fork) -> List<Text> {
  var found = Set<Text>()
  add_branches(root, edit found)
  found.into_list()
}
