// Whole runs of the command, on its own output once that has been edited.
import server/scenarios { CommandResult, run_command }
import /src/main { deal, expect_answer, with_tool }
import ./comments { second_commented_answer }

test "carrying on from the output keeps my comments, old and new, and renews the report"
    with scenarios {
  with_tool(() => {
    first = run_command("--risk", input: "# Old\n{deal}").stdout
    edited = first.replace("cost $20,000", "cost $200k  ") + "# New\n"
    expected = run_command("", input: deal.replace("$20,000", "$200k  ")).stdout
    expect expected.contains("# Deal: choose Walk away")
    expect run_command("", input: edited) == CommandResult { stdout: "# Old\n# New\n\n{expected}" }
  })
}

test "the old report of a tree that's now rejected doesn't pass to the next tree" with scenarios {
  with_tool(() => {
    found = run_command("--ascii", input: second_commented_answer.replace("40%", "50%"))
    expect found.exit_code == 1
    expect found.stdout == "# Only{second_commented_answer.split_text("# Only")[1]}"
  })
}

test "a verdict or a row that I've added a remark to is my comment" with scenarios {
  expect_answer("--ascii", remarked_deal, remarked_deal_answer)
}

const remarked_deal = """
                                           30%  worth $500,000
             worth $130,000 (best)     +-- Win ---------------------- $500,000
         +== Pursue ===============( )-+
         |   cost $25,000              |   70% (filled in)  worth $0
  [Deal]-+                             +-- Lose --------------------- $0
         |
         |   worth $0
         +-- Walk away ---------------------------------------------- $0

  # Deal: choose Pursue, worth $130,000. That's $130,000 more than Walk away. Agreed in May.
  #
  #   Estimate                  Now       Flips at  Move               In favor of
  #   cost of Pursue        $20,000       $150,000  up $130,000        Walk away   <- quote runs out in June
  #   probability of Win        30%             4%  down 26 points     Walk away
  #   payoff of Win        $500,000    ~$66,666.67  down ~$433,333.33  Walk away
  #   probability of Lose       70%            96%  up 26 points       Walk away
  #   payoff of Lose             $0  ~-$185,714.29  down ~$185,714.29  Walk away
  #   payoff of Walk away        $0       $130,000  up $130,000        Walk away
  #
  # When a probability moves, the others of its event keep their proportions.
  """

const remarked_deal_answer = """
  # Deal: choose Pursue, worth $130,000. That's $130,000 more than Walk away. Agreed in May.
  #   cost of Pursue        $20,000       $150,000  up $130,000        Walk away   <- quote runs out in June

                                           30%  worth $500,000
             worth $125,000 (best)     +-- Win ---------------------- $500,000
         +== Pursue ===============( )-+
         |   cost $25,000              |   70% (filled in)  worth $0
  [Deal]-+                             +-- Lose --------------------- $0
         |
         |   worth $0
         +-- Walk away ---------------------------------------------- $0

  # Deal: choose Pursue, worth $125,000. That's $125,000 more than Walk away.
  #
  #   Estimate                  Now       Flips at  Move               In favor of
  #   cost of Pursue        $25,000       $150,000  up $125,000        Walk away
  #   probability of Win        30%             5%  down 25 points     Walk away
  #   payoff of Win        $500,000    ~$83,333.33  down ~$416,666.67  Walk away
  #   probability of Lose       70%            95%  up 25 points       Walk away
  #   payoff of Lose             $0  ~-$178,571.43  down ~$178,571.43  Walk away
  #   payoff of Walk away        $0       $125,000  up $125,000        Walk away
  #
  # When a probability moves, the others of its event keep their proportions.

  """

test "a pick or a result that I've added a remark to is my comment" with scenarios {
  expect_answer("--ascii --risk", remarked_plan, remarked_plan_answer)
}

const remarked_plan = """
                                                                 50%  worth 100
                                         worth 50 (best)     +-- Win --------------------- 100
                                     +== Bid low ========( )-+
             worth 40 (best)         |                       |   50% (filled in)  worth 0
         +== Try ============[Price]-+                       +-- Lose -------------------- 0
         |   cost 10                 |
         |                           |   worth 30
  [Deal]-+                           +-- Bid --------------------------------------------- 30
         |
         |   worth 0
         +-- Skip ------------------------------------------------------------------------ 0

  # Deal: choose Try, worth 40. That's 40 more than Skip.
  #
  #   Estimate        Now  Flips at  Move   In favor of
  #   cost of Try      10        50  up 40  Skip
  #   payoff of Skip    0        40  up 40  Skip
  #
  # Price, after Try: choose Bid low, worth 50. That's 20 more than Bid.
  #
  #   Estimate             Now  Flips at  Move            In favor of
  #   probability of Win   50%       30%  down 20 points  Bid
  #   payoff of Win        100        60  down 40         Bid
  #   probability of Lose  50%       70%  up 20 points    Bid
  #   payoff of Lose         0       -40  down 40         Bid
  #   payoff of Bid         30        50  up 20           Bid
  #
  # When a probability moves, the others of its event keep their proportions.
  #
  # Risk, after all costs:
  #
  #   Plan  Worth  Worst  Best  Chance of a loss
  #   Try      40    -10    90               50%
  #   Skip      0      0     0                0%
  #
  # Plan: Try
  #   Price, after Try: choose Bid low. Check with finance.
  #
  #   Result  Chance  This or worse  Ends at
  #      -10     50%            50%  Lose (too much for us)
  #       90     50%           100%  Win
  #
  # Plan: Skip
  #
  #   Result  Chance  This or worse  Ends at
  #        0    100%           100%  Skip
  """

const remarked_plan_answer = """
  #   Price, after Try: choose Bid low. Check with finance.
  #      -10     50%            50%  Lose (too much for us)

                                                                 50%  worth 100
                                         worth 50 (best)     +-- Win --------------------- 100
                                     +== Bid low ========( )-+
             worth 40 (best)         |                       |   50% (filled in)  worth 0
         +== Try ============[Price]-+                       +-- Lose -------------------- 0
         |   cost 10                 |
         |                           |   worth 30
  [Deal]-+                           +-- Bid --------------------------------------------- 30
         |
         |   worth 0
         +-- Skip ------------------------------------------------------------------------ 0

  # Deal: choose Try, worth 40. That's 40 more than Skip.
  #
  #   Estimate        Now  Flips at  Move   In favor of
  #   cost of Try      10        50  up 40  Skip
  #   payoff of Skip    0        40  up 40  Skip
  #
  # Price, after Try: choose Bid low, worth 50. That's 20 more than Bid.
  #
  #   Estimate             Now  Flips at  Move            In favor of
  #   probability of Win   50%       30%  down 20 points  Bid
  #   payoff of Win        100        60  down 40         Bid
  #   probability of Lose  50%       70%  up 20 points    Bid
  #   payoff of Lose         0       -40  down 40         Bid
  #   payoff of Bid         30        50  up 20           Bid
  #
  # When a probability moves, the others of its event keep their proportions.
  #
  # Risk, after all costs:
  #
  #   Plan  Worth  Worst  Best  Chance of a loss
  #   Try      40    -10    90               50%
  #   Skip      0      0     0                0%
  #
  # Plan: Try
  #   Price, after Try: choose Bid low.
  #
  #   Result  Chance  This or worse  Ends at
  #      -10     50%            50%  Lose
  #       90     50%           100%  Win
  #
  # Plan: Skip
  #
  #   Result  Chance  This or worse  Ends at
  #        0    100%           100%  Skip

  """

test "each verdict that I've moved is copied above its own tree, and no old table is"
    with scenarios {
  expect_answer("--ascii", saved_verdicts, saved_verdicts_answer)
}

const saved_verdicts = """
  # Venue: choose Hotel, worth 9. That's 6 more than Office.

              worth 9 (best)
          +== Hotel ========= 9
  [Venue]-+
          |   worth 3
          +-- Office -------- 3

  #
  #   Estimate          Now  Flips at  Move    In favor of
  #   payoff of Hotel     9         3  down 6  Office
  #   payoff of Office    3         9  up 6    Office

  # Food: choose Dinner, worth 6. That's 2 more than Buffet.

             worth 4
         +-- Buffet -------- 4
  [Food]-+
         |   worth 6 (best)
         +== Dinner ======== 6

  #
  #   Estimate          Now  Flips at  Move    In favor of
  #   payoff of Buffet    4         6  up 2    Buffet
  #   payoff of Dinner    6         4  down 2  Buffet

  # Demo: worth 20 on average.

             40%  worth 50
         +-- Signs ------------------- 50
  (Demo)-+
         |   60% (filled in)  worth 0
         +-- Passes ------------------ 0
  """

const saved_verdicts_answer = """
  # Venue: choose Hotel, worth 9. That's 6 more than Office.

              worth 9 (best)
          +== Hotel ========= 9
  [Venue]-+
          |   worth 3
          +-- Office -------- 3

  # Venue: choose Hotel, worth 9. That's 6 more than Office.
  #
  #   Estimate          Now  Flips at  Move    In favor of
  #   payoff of Hotel     9         3  down 6  Office
  #   payoff of Office    3         9  up 6    Office

  # Food: choose Dinner, worth 6. That's 2 more than Buffet.

             worth 4
         +-- Buffet -------- 4
  [Food]-+
         |   worth 6 (best)
         +== Dinner ======== 6

  # Food: choose Dinner, worth 6. That's 2 more than Buffet.
  #
  #   Estimate          Now  Flips at  Move    In favor of
  #   payoff of Buffet    4         6  up 2    Buffet
  #   payoff of Dinner    6         4  down 2  Buffet

  # Demo: worth 20 on average.

             40%  worth 50
         +-- Signs ------------------- 50
  (Demo)-+
         |   60% (filled in)  worth 0
         +-- Passes ------------------ 0

  # Demo: worth 20 on average.

  """

test "saved lines stay, and a moved verdict's # and a renamed root's report go" with scenarios {
  expect_answer("--ascii", saved_lines, saved_lines_answer)
}

const saved_lines = """
  # Fair: worth 80 on average.
             100% (filled in)  worth 80
  (Fair)---- Stall $50 ----------------- 80

  # Note: the amount in "Stall $50" is only part of a name. A cost goes below its branch.
  #

            worth 6 (best)
        +== Hire ========== 6
  [Car]-+
        |   worth 4
        +-- Buy ----------- 9

  # Van: choose Hire, worth 6. That's 2 more than Buy.
  #
  #   Estimate        Now  Flips at  Move    In favor of
  #   payoff of Hire    6         4  down 2  Buy
  ##   payoff of Buy     4         6  up 2    Buy
  """

const saved_lines_answer = """
  # Fair: worth 80 on average.

             100% (filled in)  worth 80
  (Fair)---- Stall $50 ----------------- 80

  # Note: the amount in "Stall $50" is only part of a name. A cost goes below its branch.
  #
  # Fair: worth 80 on average.

  ##   payoff of Buy     4         6  up 2    Buy

            worth 6
        +-- Hire ---------- 6
  [Car]-+
        |   worth 9 (best)
        +== Buy =========== 9

  # Car: choose Buy, worth 9. That's 3 more than Hire.
  #
  #   Estimate        Now  Flips at  Move    In favor of
  #   payoff of Hire    6         9  up 3    Hire
  #   payoff of Buy     9         6  down 3  Hire

  """
