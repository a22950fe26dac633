// Whole runs of the command, on drawings with comments.
import server/scenarios { run_command }
import /src/main { deal, expect_answer, refusal, with_tool }

test "a comment is copied above its tree" with scenarios {
  expect_answer("", "# 30% is last year's win rate.\n{deal}", commented_deal_answer)
}

const commented_deal_answer = """
  # 30% is last year's win rate.

                                           30%  worth $500,000
             worth $130,000 (best)     ┌── Win ────────────────────── $500,000
         ╒══ Pursue ═══════════════( )─┤
         │   cost $20,000              │   70% (filled in)  worth $0
  [Deal]─┤                             └── Lose ───────────────────── $0
         │
         │   worth $0
         └── Walk away ────────────────────────────────────────────── $0

  # Deal: choose Pursue, worth $130,000. That's $130,000 more than Walk away.
  #
  #   Estimate                  Now       Flips at  Move               In favor of
  #   cost of Pursue        $20,000       $150,000  up $130,000        Walk away
  #   probability of Win        30%             4%  down 26 points     Walk away
  #   payoff of Win        $500,000    ~$66,666.67  down ~$433,333.33  Walk away
  #   probability of Lose       70%            96%  up 26 points       Walk away
  #   payoff of Lose             $0  ~-$185,714.29  down ~$185,714.29  Walk away
  #   payoff of Walk away        $0       $130,000  up $130,000        Walk away
  #
  # When a probability moves, the others of its event keep their proportions.

  """

test "comments are copied word for word, in order, from above and below" with scenarios {
  expect_answer("--ascii", odd_comments, odd_comments_answer)
}

const odd_comments = """
  ## Spring launch

     # Quotes from 3 March → both firm.  \t
  #
  # To check
  # To check

          +-- Hotel --- €9,000
          |   €4,000
  [Venue]-+
          +-- Office -- €3,000

  # Hotel asks\t€500 more\u{7}in June.\u{1b}

  """

const odd_comments_answer = """
  ## Spring launch
  # Quotes from 3 March → both firm.
  #
  # To check
  # To check
  # Hotel asks\t€500 more in June.

              worth €5,000 (best)
          +== Hotel ============== €9,000
  [Venue]-+   cost €4,000
          |   worth €3,000
          +-- Office ------------- €3,000

  # Venue: choose Hotel, worth €5,000. That's €2,000 more than Office.
  #
  #   Estimate             Now  Flips at  Move         In favor of
  #   cost of Hotel     €4,000    €6,000  up €2,000    Office
  #   payoff of Hotel   €9,000    €7,000  down €2,000  Office
  #   payoff of Office  €3,000    €5,000  up €2,000    Office

  """

test "a comment belongs to the next tree below it, or else to the last" with scenarios {
  expect_answer("--ascii", both_commented, both_commented_answer)
}

const both_commented = """
  # From the demo log
             40%
         +-- Signs --- $50k
  (Demo)-+
         +-- Passes -- $0
  # Prices include VAT.

  # The office is free on Fridays.
          +-- Hotel --- €9,000
          |   €4,000
  [Venue]-+
          +-- Office -- €3,000
  # Decide by Monday.
  """

const both_commented_answer = """
  # From the demo log

             40%  worth $50,000
         +-- Signs -------------------- $50,000
  (Demo)-+
         |   60% (filled in)  worth $0
         +-- Passes ------------------- $0

  # Demo: worth $20,000 on average.

  # Prices include VAT.
  # The office is free on Fridays.
  # Decide by Monday.

              worth €5,000 (best)
          +== Hotel ============== €9,000
  [Venue]-+   cost €4,000
          |   worth €3,000
          +-- Office ------------- €3,000

  # Venue: choose Hotel, worth €5,000. That's €2,000 more than Office.
  #
  #   Estimate             Now  Flips at  Move         In favor of
  #   cost of Hotel     €4,000    €6,000  up €2,000    Office
  #   payoff of Hotel   €9,000    €7,000  down €2,000  Office
  #   payoff of Office  €3,000    €5,000  up €2,000    Office

  """

test "a tree with no comments gets nothing above it" with scenarios {
  expect_answer("--ascii", second_commented, second_commented_answer)
}

const second_commented = """
             40%
         +-- Signs --- $50k
  (Demo)-+
         +-- Passes -- $0

  # Only the second tree has a comment.
          +-- Hotel --- €9,000
          |   €4,000
  [Venue]-+
          +-- Office -- €3,000
  """

pub const second_commented_answer = """
             40%  worth $50,000
         +-- Signs -------------------- $50,000
  (Demo)-+
         |   60% (filled in)  worth $0
         +-- Passes ------------------- $0

  # Demo: worth $20,000 on average.

  # Only the second tree has a comment.

              worth €5,000 (best)
          +== Hotel ============== €9,000
  [Venue]-+   cost €4,000
          |   worth €3,000
          +-- Office ------------- €3,000

  # Venue: choose Hotel, worth €5,000. That's €2,000 more than Office.
  #
  #   Estimate             Now  Flips at  Move         In favor of
  #   cost of Hotel     €4,000    €6,000  up €2,000    Office
  #   payoff of Hotel   €9,000    €7,000  down €2,000  Office
  #   payoff of Office  €3,000    €5,000  up €2,000    Office

  """

test "a rejected tree's comments are left out with it" with scenarios {
  with_tool(() => {
    found = run_command("--ascii", input: rejected_comments)
    expect found.exit_code == 1 and found.stdout == rejected_comments_answer
    expect found.stderr
      == [4, 16]
        .map(
          line => "workback: line {line}, column 1: this chance event is rejected: its probabilities add up to 90%, not 100%\n"
        )
        .join("")
  })
}

const rejected_comments = """
  # Acme is up in May.
             60%
         +-- Renews -- $80k
  (Acme)-+   30%
         +-- Leaves -- $0

  # From the demo log
             40%
         +-- Signs --- $50k
  (Demo)-+
         +-- Passes -- $0

  # Acme again, a year on.
             60%
         +-- Renews -- $80k
  (Acme)-+   30%
         +-- Leaves -- $0
  # Ask Acme.
  """

const rejected_comments_answer = """
  # From the demo log

             40%  worth $50,000
         +-- Signs -------------------- $50,000
  (Demo)-+
         |   60% (filled in)  worth $0
         +-- Passes ------------------- $0

  # Demo: worth $20,000 on average.

  """

test "a figure in a comment isn't counted, and gets no note" with scenarios {
  expect_answer("--ascii --max-loss 0", figures_in_comments, figures_in_comments_answer)
}

const figures_in_comments = """
  # A proposal has cost $20k before, and we won 30% of them.
      +-- Pursue ($20k) -- $15,000
  [ ]-+
      +-- Walk away ------ $0
  # Finance wants no loss at all.
  """

const figures_in_comments_answer = """
  # A proposal has cost $20k before, and we won 30% of them.
  # Finance wants no loss at all.

          worth $15,000 (best)
      +== Pursue ($20k) ======= $15,000
  [ ]-+
      |   worth $0
      +-- Walk away ----------- $0

  # Note: the amount in "Pursue ($20k)" is only part of a name. A cost goes below its branch.
  #
  # At the start: choose Pursue ($20k), worth $15,000. That's $15,000 more than Walk away.
  #
  #   Estimate                     Now  Flips at  Move          In favor of
  #   payoff of Pursue ($20k)  $15,000        $0  down $15,000  Walk away
  #   payoff of Walk away           $0   $15,000  up $15,000    Walk away
  #
  # Risk, after all costs:
  #
  #   Plan             Worth    Worst     Best  Chance of a loss
  #   Pursue ($20k)  $15,000  $15,000  $15,000                0%
  #   Walk away           $0       $0       $0                0%
  #   Within $0      $15,000  $15,000  $15,000                0%
  #
  # Plan: Pursue ($20k)
  #
  #    Result  Chance  This or worse  Ends at
  #   $15,000    100%           100%  Pursue ($20k)
  #
  # Plan: Walk away
  #
  #   Result  Chance  This or worse  Ends at
  #       $0    100%           100%  Walk away
  #
  # Plan: Within $0
  #   At the start: choose Pursue ($20k).
  #
  #    Result  Chance  This or worse  Ends at
  #   $15,000    100%           100%  Pursue ($20k)

  """

test "no comment is printed if the whole file is stopped, or has no tree" with scenarios {
  with_tool(() => {
    stray = "# Which first?\n    +-- Call -- 5\n[ ]-+\n    +-- Wait -- 3\n\n        20%\n"
    expect run_command("--ascii", input: stray) == refusal(
      1,
      "line 6, column 9: this isn't directly above or below a branch (start a comment with \"# \")",
    )
    expect run_command("", input: "# Nothing drawn yet.\n#\n")
      == refusal(1, "there's no tree in the input")
  })
}
