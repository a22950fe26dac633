import ./helpers { any_tree }
import ./printed { cells }
import ./reader
import ./sketch

// Returns the report's lines, without their comment marks, padding and blank lines.
fn reported(drawing: Str) -> List<Text> {
  tree = reader.read_trees(drawing)[0]
  lines = of(rollback.work_back(tree.root), tree.currency).lines()
  expect lines.all(line => line == "#" or line.starts_with("# "))
  lines.filter(line => line != "#").map(line => cells(line[2..]).join(" | "))
}

const flip_columns = "Estimate | Now | Flips at | Move | In favor of"

test "a later choice puts a floor under an option, and has its own flips" {
  drawing = """
    [ ]+-- Stay ------------------- 10
       |
       +-- Go ---[Size]+-- Big ---- 50
            5          |    20
                       +-- Small -- 25
    """

  expect reported(drawing) == [
    "At the start: choose Go, worth 25. That's 15 more than Stay.",
    flip_columns,
    "payoff of Stay | 10 | 25 | up 15 | Stay",
    "cost of Go | 5 | 20 | up 15 | Stay",
    "Size, after Go: choose Big, worth 30. That's 5 more than Small.",
    flip_columns,
    "cost of Big | 20 | 25 | up 5 | Small",
    "payoff of Big | 50 | 45 | down 5 | Small",
    "payoff of Small | 25 | 30 | up 5 | Small",
  ]
}

test "any move breaks a tie, and a third option has to catch up" {
  expect reported("[ ]+-- A -- 5\n   +-- B -- 3\n   +-- C -- 5") == [
    "At the start: A and C are tied, at 5.",
    flip_columns,
    "payoff of A | 5 | 5 | any rise | A",
    "payoff of A | 5 | 5 | any fall | C",
    "payoff of B | 3 | 5 | up 2 | B",
    "payoff of C | 5 | 5 | any rise | C",
    "payoff of C | 5 | 5 | any fall | A",
  ]
}

test "a probability moves against the others in proportion" {
  drawing = """
                     1/2
    [ ]+-- Bid --( )+------ 9
       |            | 1/3
       |            +------ 3
       |            +------ 0
       +-- Pass -- 3
    """

  // Without its first outcome the event is worth 2, and 9p + 2(1 - p) is 3 when p is 1/7.
  expect reported(drawing)
    .has("probability of Bid > branch 1 | 50% | ~14.29% | down ~35.71 points | Pass")
}

test "a rounded flip point is on the same side of its estimate as the true one" {
  drawing = """
              99.999%
    [ ]+--( )+-------- 0
       |     +-------- -25,000
       +-- B -- -1
    """

  expect reported(drawing)
    .has("probability of branch 1 > branch 1 | 99.999% | 99.996% | down 0.003 points | B")
}

test "branches with the same name are told apart" {
  drawing = """
    [ ]+-- A --[ ]+-- Win -- 4
       |          +-- Win -- 3
       |
       +-- B --[ ]--- Win -- 1
    """

  lines = reported(drawing)
  expect lines.has(
    "After A: choose A > Win (branch 1), worth 4. That's 1 more than A > Win (branch 2)."
  )
  expect lines.has("After B: B > Win is the only option, worth 1.")
}

test "a name that looks like a made-up label doesn't stand for two branches" {
  expect reported("[ ]+-- branch 2 -- 1\n   +-- 2")[0]
    == "At the start: choose branch 2*, worth 2. That's 1 more than branch 2."
}

fn distinct_labels(drawn: sketch.Fork) -> List<Text> {
  root = rollback.work_back(drawn)
  var counts = Map<Text, Int>()
  count_names(root, edit counts)
  labels = label_branches(root)
  expect Set.of(labels.values()).size == counts.values().sum()
  labels.values()
}

test "no two branches go by the same label" (seed: u32, is_deep: Bool) {
  _ = distinct_labels(any_tree(seed, is_deep))
}

test "labels differ even if a branch is named with another's label" {
  var drawn = any_tree(u32(each(0..100)), is_deep: false)
  label = each(distinct_labels(drawn))
  drawn.branches[each(0..drawn.branches.size)].name = label
  _ = distinct_labels(drawn)
}

expect reported("          51%\n[ ]+--( )+---- 2\n   |     +---- 0\n   +-- B -- 1")
  .has("probability of branch 1 > branch 1 | 51% | 50% | down 1 point | B")

expect reported("[ ]+-- 1" + "\n   +-- 1".repeat(2))[3].ends_with("any fall | the rest of the tie")
expect reported("(Toss)-- 4") == ["Toss: worth 4 on average."]

expect reported("[ ]+-- 9\n" + "   +-- 1\n".repeat(5))[0]
  .ends_with("than branch 2, branch 3, branch 4 and 2 others.")
