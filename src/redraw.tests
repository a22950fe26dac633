import ./helpers { any_tree, branch, fork, model_probability, pays, ratio }
import ./reader
import ./sketch

fn deal() -> Fork {
  bid = fork(:chance, [branch(pays(500), ratio(1, 3), name: "Win"), branch(pays(-5), name: "Lose")])
  options: List<sketch.Branch> = [branch(:fork(bid), cost: 20, name: "Pursue"), branch(pays(0))]
  rollback.work_back(fork(:choice, options, "Deal"))
}

test "values go above the lines, and the best option's line is doubled" {
  expect drawing(deal(), "$", :box) == """
                                             1/3  worth $500
               worth ~$143.33 (best)     ┌── Win ─────────────────────── $500
           ╒══ Pursue ═══════════════( )─┤
           │   cost $20                  │   2/3 (filled in)  worth -$5
    [Deal]─┤                             └── Lose ────────────────────── -$5
           │
           │   worth $0
           └──────────────────────────────────────────────────────────── $0

    """
}

fn expect_same(read: sketch.Fork, drawn: sketch.Fork) {
  expect (read.kind, read.name, read.branches.size) == (drawn.kind, drawn.name, drawn.branches.size)
  for at, original in drawn.branches {
    again = read.branches[at]
    is_missing = drawn.kind is :chance and original.probability is none
    probability = if is_missing {
      some(model_probability(drawn, original))
    } else {
      original.probability
    }

    expect (again.name, again.probability, again.was_filled_in, again.cost)
      == (original.name, probability, is_missing, original.cost)
    match (again.to, original.to) {
      (:fork(read_next), :fork(drawn_next)) => expect_same(read_next, drawn_next)
      else => expect again.to == original.to
    }
  }
}

test "a redrawn tree reads back as the tree that was drawn" (
  seed: u32,
  is_deep: Bool,
  style: Style,
  has_currency: Bool,
) {
  drawn = any_tree(seed, is_deep)
  currency = if has_currency { "€" } else { "" }
  trees = reader.read_trees(drawing(rollback.work_back(drawn), currency, style))
  expect trees.size == 1 and trees[0].currency == currency
  expect_same(trees[0].root, drawn)
}
