// Whole runs of the command, on plain trees with no comments or notes.
import server/scenarios { CommandResult, run_command, write_file }
import /src/main { expect_answer, refusal, with_tool }

test "a sloping sketch in pounds is read from a file" with scenarios {
  with_tool(() => {
    write_file("well.txt", well)
    expect run_command("--ascii well.txt") == CommandResult { stdout: well_answer }
  })
}

const well = """
                          p=0.25
                       /-- Oil -----> £800k
           /-- Drill -○
          /    £100k   \\-- Dry -----> £0
  Well --□
          \\
           \\-- Sell ----------------> £60k
  """

const well_answer = """
                                           25%  worth £800,000
             worth £100,000 (best)     +-- Oil ---------------------- £800,000
         +== Drill ================( )-+
         |   cost £100,000             |   75% (filled in)  worth £0
  [Well]-+                             +-- Dry ---------------------- £0
         |
         |   worth £60,000
         +-- Sell --------------------------------------------------- £60,000

  # Well: choose Drill, worth £100,000. That's £40,000 more than Sell.
  #
  #   Estimate                 Now      Flips at  Move              In favor of
  #   cost of Drill       £100,000      £140,000  up £40,000        Sell
  #   probability of Oil       25%           20%  down 5 points     Sell
  #   payoff of Oil       £800,000      £640,000  down £160,000     Sell
  #   probability of Dry       75%           80%  up 5 points       Sell
  #   payoff of Dry             £0  ~-£53,333.33  down ~£53,333.33  Sell
  #   payoff of Sell       £60,000      £100,000  up £40,000        Sell
  #
  # When a probability moves, the others of its event keep their proportions.

  """

test "a branch with no name, or a repeated one, goes by the way to it" with scenarios {
  expect_answer("--ascii", same_names, same_names_answer)
}

const same_names = """
  [ ]+-- Buy ---[ ]+-- Wait -- 4
     |             +-- Wait -- 3
     |
     +-- Rent --[ ]--- Wait -- 1
     |
     +------------------------ 2
  """

const same_names_answer = """
                                 worth 4 (best)
          worth 4 (best)     +== Wait ========== 4
      +== Buy ===========[ ]-+
      |                      |   worth 3
      |                      +-- Wait ---------- 3
      |
  [ ]-+   worth 1                worth 1 (best)
      +-- Rent ----------[ ]-=== Wait ========== 1
      |
      |   worth 2
      +----------------------------------------- 2

  # At the start: choose Buy, worth 4. That's 2 more than branch 3.
  #
  #   Estimate               Now  Flips at  Move  In favor of
  #   payoff of Rent > Wait    1         4  up 3  Rent
  #   payoff of branch 3       2         4  up 2  branch 3
  #
  # After Buy: choose Buy > Wait (branch 1), worth 4. That's 1 more than Buy > Wait (branch 2).
  #
  #   Estimate                         Now  Flips at  Move    In favor of
  #   payoff of Buy > Wait (branch 1)    4         3  down 1  Buy > Wait (branch 2)
  #   payoff of Buy > Wait (branch 2)    3         4  up 1    Buy > Wait (branch 2)
  #
  # After Rent: Rent > Wait is the only option, worth 1.

  """

test "three tied options are all marked, and any move breaks the tie" with scenarios {
  expect_answer("", three_tied, three_tied_answer)
}

const three_tied = """
         ┌── Red ──── 5
  [Pick]─┼── Green ── 5
         ├── Blue ─── 7
         │   2
         └── Grey ─── 3
  """

const three_tied_answer = """
             worth 5 (best)
         ╒══ Red ═══════════ 5
         │
         │   worth 5 (best)
         ╞══ Green ═════════ 5
  [Pick]─┤
         │   worth 5 (best)
         ╞══ Blue ══════════ 7
         │   cost 2
         │   worth 3
         └── Grey ────────── 3

  # Pick: Red, Green and Blue are tied, at 5.
  #
  #   Estimate         Now  Flips at  Move      In favor of
  #   payoff of Red      5         5  any rise  Red
  #   payoff of Red      5         5  any fall  the rest of the tie
  #   payoff of Green    5         5  any rise  Green
  #   payoff of Green    5         5  any fall  the rest of the tie
  #   cost of Blue       2         2  any fall  Blue
  #   payoff of Blue     7         7  any rise  Blue
  #   cost of Blue       2         2  any rise  the rest of the tie
  #   payoff of Blue     7         7  any fall  the rest of the tie
  #   payoff of Grey     3         5  up 2      Grey

  """

test "a tree can't mix currencies" with scenarios {
  with_tool(() => {
    expect run_command("--ascii", input: "[ ]+-- Home ---- $30k\n   +-- Abroad -- €25k\n")
      == refusal(1, "line 2, column 18: this tree has amounts in both $ and €")
  })
}
