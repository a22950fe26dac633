fn outline(fork: Fork) -> Text {
  branches = fork.branches.map(branch => match branch.to {
    :tip(payoff, _) => "{branch.name?.0 else ""}:{figures.exact_amount(payoff.value, "")}"
    :fork(next) => "{branch.name?.0 else ""}:{outline(next)}"
  })

  inside = branches.join(" ")
  if fork.shape.kind is :choice {
    "{fork.shape.name}[{inside}]"
  } else {
    "{fork.shape.name}({inside})"
  }
}

// Returns the outline of each tree, or the problem.
fn traced(drawing: Str) -> Text {
  sheet = Page(drawing) catch _ { return "not a page" }
  tracing = follow_trees(sheet) catch e { return "{e.place.line}:{e.place.column}: {e.message}" }
  tracing.roots.map(outline).join(" ")
}

test "the ways to draw a fan" {
  drawing = each(
    """
          +-- a -- 1
      [ ]-+
          +-- b -- -2
      """,
    """
       .-- a --> 1
       |
      [ ]
       `-- b --> -2
      """,
    """
      □─┬─ a ─◁ 1
        ╰─ b ─◁ -2
      """,
    """
      [] ---a--- 1
      |--b---    -2
      """,
    """
           ____ a __ 1
          /
      [ ]<
          \\
           \\=== b === -2
      """,
    """
         /-- a -- 1
      [ ]
         \\-- b -- -2
      """,
  )

  expect traced(drawing) == "[a:1 b:-2]"
}

test "nested forks, with names on shapes and brackets in names" {
  drawing = """
                                     +-- Win -- 5
              +-- Bid (low) --(Tender)-- Tie -- 3
    Deal --[ ]+                      +-- No-go ( )--- 0
              +-- (b) Pass -- 0
    """

  expect traced(drawing) == "Deal[Bid (low):Tender(Win:5 Tie:3 No-go:(:0)) (b) Pass:0]"
}

expect traced("  B ( )-- 2\n\n[A]-- 1") == "B(:2) A[:1]"

test "a line that can't be followed is reported where it goes wrong" {
  expect traced("[ ]--") == "1:5: this branch ends without a payoff, a square or a circle"
  expect traced("[ ]--( )") == "1:6: no branch leaves this square or circle"
  expect traced("[ ]+-- 1\n   |") == "2:4: this line leads to no branch"
  expect traced("[ ]-- a --+-- 1") == "1:11: a branch can only fork or bend at a square or a circle"
  expect traced("[ ]-- Bid - -( )-- 1") == "1:7: there's a gap in the line beside this name"
  expect traced("[ ]-- a -- b -- 1") == "1:12: this branch already has a name"
  expect traced("[ ]+-- 1\n( )+-- 2") == "2:4: two lines meet here: move them apart"
  expect traced("[ ]+--[ ]+-- 1\n   +--[ ]+-- 2") == "2:10: two lines meet here: move them apart"
  expect traced("[ ]+-- 1\n   | --( )-- 2\n   +-- 3") == "2:8: this isn't joined to the tree"
}

test "a figure that might be misread is refused" {
  expect traced("[ ]---500") == "1:7: leave a space before a payoff, so that its sign is clear"
  expect traced("[ ]-- Plan 2").ends_with("but found \"Plan 2\"")
  expect traced("[ ]-- (500)").ends_with("but found \"(500)\"")
  expect traced("[ ]-- 30%") == "1:7: a payoff can't be a percentage or a fraction"
  expect traced(each("[ ]-- $50 -- 900", "[ ]---($50)-- 900"))
    .starts_with("1:7: a figure can't be on")
  expect traced("[ ]+--      50\n   +------------ 9").starts_with("1:13: this could be a payoff or")
}
