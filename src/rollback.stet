// Works backward from the payoffs to the value of every branch.
import ./exact { Exactly, is_less, minus, plus, times, whole_number }
import ./fraction { Fraction, whole }
import ./odds
import ./sketch { BranchId, Kind, Place }

pub type Node = payoff(Fraction) | fork(Fork)

pub type Fork {
  pub readonly kind: Kind,
  pub readonly name: Text,
  pub readonly place: Place,
  pub readonly branches: List<Branch>,
  pub readonly value: Fraction,
}
  claim if @kind is :choice { is_highest(@value, @branches) }
  claim if @kind is :chance {
    is_distribution(@branches) and @value.exactly() == weighted_sum(@branches)
  }

pub type Branch {
  pub readonly id: BranchId,
  pub readonly name: Text,
  pub readonly probability: Fraction,  // An option's is 1, since choosing it makes it certain.
  pub readonly is_filled_in: Bool,
  pub readonly cost: Fraction?,
  pub readonly to: Node,
  pub readonly value: Fraction,
}
  // It's worth what it leads to, less its own cost, once.
  claim @value.exactly() == minus(worth(@to), charge(@cost))

pub data RejectedEvent { place: Place, reason: odds.Rejection, has_filled_in: Bool }

pub fn Node.value(self) -> Fraction {
  match self {
    :payoff(amount) => amount
    :fork(fork) => fork.value
  }
}

// Whether this one of the fork's branches is marked.
pub fn Fork.is_best(self, branch: Branch) -> Bool {
  claim result == @marks(branch)

  @kind is :choice and not branch.value.is_below(@value)
}

pub spec fn Fork.marks(self, branch: Branch) -> Bool {
  @kind is :choice and not is_less(branch.value.exactly(), @value.exactly())
}

pub spec fn worth(node: Node) -> Exactly {
  match node {
    :payoff(amount) => amount.exactly()
    :fork(fork) => fork.value.exactly()
  }
}

pub spec fn charge(cost: Fraction?) -> Exactly {
  if cost is some(amount) { amount.exactly() } else { whole_number(0) }
}

pub spec fn is_highest(value: Fraction, branches: [Branch]) -> Bool {
  (any branch in branches { branch.value == value })
    and every branch in branches { not is_less(value.exactly(), branch.value.exactly()) }
}

pub spec fn weighted_sum(branches: [Branch]) -> Exactly {
  last = branches.last() else return whole_number(0)
  plus(
    weighted_sum(branches[..branches.size - 1]),
    times(last.probability.exactly(), last.value.exactly()),
  )
}

pub spec fn is_distribution(branches: [Branch]) -> Bool {
  odds.total(branches.map(branch => branch.probability)) == whole_number(1)
    and every branch in branches { not is_less(branch.probability.exactly(), whole_number(0)) }
}

// The second tree has the shape, the names and the figures of the first. Its types' claims say that
// its values are right for those figures.
spec fn is_worked_back(drawn: sketch.Fork, fork: Fork) -> Bool {
  (fork.kind, fork.name, fork.branches.size) == (drawn.kind, drawn.name, drawn.branches.size)
    and every at, branch in drawn.branches {
      is_branch_worked_back(branch, fork.branches[at])
        and (drawn.kind is :choice or keeps_probability(branch, fork.branches[at]))
    }
}

spec fn keeps_probability(drawn: sketch.Branch, branch: Branch) -> Bool {
  if drawn.probability is some(written) {
    branch.probability == written
  } else {
    branch.is_filled_in
  }
}

spec fn is_branch_worked_back(drawn: sketch.Branch, branch: Branch) -> Bool {
  (branch.id, branch.name, branch.cost) == (drawn.id, drawn.name, drawn.cost) and match drawn.to {
    :payoff(amount) => branch.to is :payoff(kept) and kept == amount
    :fork(next) => branch.to is :fork(worked) and is_worked_back(next, worked)
  }
}

spec fn is_acceptable(drawn: sketch.Fork) -> Bool {
  drawn.kind is :choice or odds.is_acceptable(drawn.branches.map(branch => branch.probability))
}

spec fn are_all_acceptable(drawn: sketch.Fork) -> Bool {
  is_acceptable(drawn) and every branch in drawn.branches {
    if branch.to is :fork(next) { are_all_acceptable(next) }
  }
}

// The claim doesn't mention where the option is in the list, so the order can't matter.
pub proof fn marks_the_unbeaten(fork: Fork, option: Branch) {
  require fork.branches.has(option)
  claim fork.is_best(option)
    == (fork.kind is :choice and every other in fork.branches {
      not is_less(option.value.exactly(), other.value.exactly())
    })
}

fn highest_value(branches: [Branch]) -> Fraction {
  require branches.size > 0
  claim is_highest(result, branches)

  var highest = branches[0].value
  for branch in branches {
    if highest.is_below(branch.value) { highest = branch.value }
  }

  highest
}

fn average_value(branches: [Branch]) -> Fraction {
  claim result.exactly() == weighted_sum(branches)

  var sum = whole(0)
  for at, branch in branches {
    invariant sum.exactly() == weighted_sum(branches[..at])

    sum = sum.add(branch.probability.mul(branch.value))
  }

  sum
}

fn probabilities(drawn: sketch.Fork) -> List<Fraction> {
  match drawn.kind {
    :choice => drawn.branches.map(_ => whole(1))
    :chance => odds.complete(drawn.branches.map(branch => branch.probability))
  }
}

fn work_back_branch(drawn: sketch.Branch, kind: Kind, probability: Fraction) -> Branch {
  claim fails == (drawn.to is :fork(next) and not are_all_acceptable(next))
  claim if succeeds {
    is_branch_worked_back(drawn, result) and result.probability == probability
  }

  claim if succeeds and kind is :chance and drawn.probability is none { result.is_filled_in }

  to: Node = match drawn.to {
    :payoff(amount) => :payoff(amount)
    :fork(next) => :fork(work_back(next))
  }

  value = to.value().sub(drawn.cost else whole(0))
  is_filled_in = kind is :chance and (drawn.probability is none or drawn.was_filled_in)
  Branch { id: drawn.id, name: drawn.name, probability, is_filled_in, cost: drawn.cost, to, value }
}

// Fails if any chance event is rejected. `rejected_events` finds them all.
pub fn work_back(drawn: sketch.Fork) -> Fork {
  claim succeeds == are_all_acceptable(drawn)
  claim if succeeds { is_worked_back(drawn, result) }

  shares = probabilities(drawn)
  var branches = List<Branch>()
  for at, branch in drawn.branches {
    invariant branches.size == at

    invariant every done in drawn.branches[..at] {
      if done.to is :fork(next) { are_all_acceptable(next) }
    }

    branches.push(work_back_branch(branch, drawn.kind, shares[at]))
  }

  prove branches.map(branch => branch.probability) == shares
  value = match drawn.kind {
    :choice => highest_value(branches)
    :chance => average_value(branches)
  }

  Fork { kind: drawn.kind, name: drawn.name, place: drawn.place, branches, value }
}

pub fn rejected_events(drawn: sketch.Fork) -> List<RejectedEvent> {
  claim result.is_empty() == are_all_acceptable(drawn)

  var rejected = List<RejectedEvent>()
  _ = probabilities(drawn) catch reason {
    has_filled_in = drawn.branches.any(branch => branch.was_filled_in)
    rejected.push(RejectedEvent { place: drawn.place, reason, has_filled_in })
  }

  for branch in drawn.branches {
    if branch.to is :fork(next) { rejected.append(rejected_events(next)) }
  }

  rejected
}
