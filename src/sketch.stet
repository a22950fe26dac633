// A tree as it was drawn, before anything is worked out.
import ./fraction { Fraction }

// Both count from 1, and columns are as wide as they are on a screen.
pub data Place { line: Int, column: Int }

// Something that's wrong with the input, in words for the person who drew it.
pub data Problem { place: Place, message: Text }

pub type Kind = choice | chance
pub type Node = payoff(Fraction) | fork(Fork)

// A square or a circle. A name that wasn't drawn is empty, here and in a Branch.
pub data Fork { kind: Kind, name: Text, place: Place, branches: List<Branch> }
  where branches.size > 0

// No two branches of a tree have the same id.
pub type BranchId = Size

pub data Branch {
  id: BranchId,
  name: Text,
  probability: Fraction?,
  was_filled_in: Bool = false,  // An earlier run labeled the probability so.
  cost: Fraction?,
  to: Node,
}

pub data Tree {
  root: Fork,
  currency: Text,    // This is empty if no amount has a sign.
  is_redrawn: Bool,  // Some branch has a value that an earlier run wrote.
}
