// Whole runs of the command with --max-loss.
import server/scenarios { run_command }
import /src/main { expect_answer, with_tool }

test "the plan within a limit may pick an option that isn't marked" with scenarios {
  expect_answer("--ascii --max-loss 30k", lead, lead_answer)
}

const lead = """
                                                              50%
                                                          +-- Lands --- $400k
                                          +-- Custom --( )+
                           80%            |   $30k        +-- Fails --- $0
                       +-- Heard --[Offer]+
                       |                  |                     60%
                       |                  |                 +-- Sold ---- $200k
         +-- Pitch -( )+                  +-- Standard --( )+
         |   $20k      |                      $10k          +-- Unsold -- $0
  [Lead]-+             +-- Ignored -- $0
         |
         +-- Refer -- $15k
  """

const lead_answer = """
                                                                                                         50%  worth $400,000
                                                                           worth $170,000 (best)     +-- Lands -------------------- $400,000
                                                                       +== Custom ===============( )-+
                                                                       |   cost $30,000              |   50% (filled in)  worth $0
                                           80%  worth $170,000         |                             +-- Fails -------------------- $0
                                       +-- Heard --------------[Offer]-+
                                       |                               |                                 60%  worth $200,000
                                       |                               |   worth $110,000            +-- Sold --------------------- $200,000
             worth $116,000 (best)     |                               +-- Standard -------------( )-+
         +== Pitch ================( )-+                                   cost $10,000              |   40% (filled in)  worth $0
         |   cost $20,000              |                                                             +-- Unsold ------------------- $0
         |                             |
  [Lead]-+                             |   20% (filled in)  worth $0
         |                             +-- Ignored -------------------------------------------------------------------------------- $0
         |
         |   worth $15,000
         +-- Refer ---------------------------------------------------------------------------------------------------------------- $15,000

  # Lead: choose Pitch, worth $116,000. That's $101,000 more than Refer.
  #
  #   Estimate                    Now   Flips at  Move                In favor of
  #   cost of Pitch           $20,000   $121,000  up $101,000         Refer
  #   probability of Heard        80%    ~20.59%  down ~59.41 points  Refer
  #   probability of Ignored      20%    ~79.41%  up ~59.41 points    Refer
  #   payoff of Ignored            $0  -$505,000  down $505,000       Refer
  #   payoff of Refer         $15,000   $116,000  up $101,000         Refer
  #
  # Offer, after Heard: choose Custom, worth $170,000. That's $60,000 more than Standard.
  #
  #   Estimate                    Now   Flips at  Move            In favor of
  #   cost of Custom          $30,000    $90,000  up $60,000      Standard
  #   probability of Lands        50%        35%  down 15 points  Standard
  #   payoff of Lands        $400,000   $280,000  down $120,000   Standard
  #   probability of Fails        50%        65%  up 15 points    Standard
  #   payoff of Fails              $0  -$120,000  down $120,000   Standard
  #   probability of Sold         60%        90%  up 30 points    Standard
  #   payoff of Sold         $200,000   $300,000  up $100,000     Standard
  #   probability of Unsold       40%        10%  down 30 points  Standard
  #   payoff of Unsold             $0   $150,000  up $150,000     Standard
  #
  # When a probability moves, the others of its event keep their proportions.
  #
  # Risk, after all costs:
  #
  #   Plan               Worth     Worst      Best  Chance of a loss
  #   Pitch           $116,000  -$50,000  $350,000               60%
  #   Refer            $15,000   $15,000   $15,000                0%
  #   Within $30,000   $68,000  -$30,000  $170,000               52%
  #
  # Plan: Pitch
  #   Offer, after Heard: choose Custom.
  #
  #     Result  Chance  This or worse  Ends at
  #   -$50,000     40%            40%  Fails
  #   -$20,000     20%            60%  Ignored
  #   $350,000     40%           100%  Lands
  #
  # Plan: Refer
  #
  #    Result  Chance  This or worse  Ends at
  #   $15,000    100%           100%  Refer
  #
  # Plan: Within $30,000
  #   Lead: choose Pitch.
  #   Offer, after Heard: choose Standard.
  #
  #     Result  Chance  This or worse  Ends at
  #   -$30,000     32%            32%  Unsold
  #   -$20,000     20%            52%  Ignored
  #   $170,000     48%           100%  Sold

  """

test "a limit applies to each tree, in its own currency" with scenarios {
  expect_answer("--ascii --risk --max-loss 0", gamble_and_fire, gamble_and_fire_answer)
}

const gamble_and_fire = """
                          50%
  [ ]-+-- Gamble --( )+-- Heads -- 30
      |               +-- Tails -- -4
      |
      |                   0%
      +-- Insure --( )+-- Void --- -50
      |   2           +-- Paid --- 7
      |
      +-- Sell -- 5

         1%
  ( )+-- Fire -- -£900
     +-- Calm -- £100
  """

const gamble_and_fire_answer = """
                                  50%  worth 30
          worth 13 (best)     +-- Heads -------------------- 30
      +== Gamble =========( )-+
      |                       |   50% (filled in)  worth -4
      |                       +-- Tails -------------------- -4
      |
      |                           0%  worth -50
  [ ]-+   worth 5             +-- Void --------------------- -50
      +-- Insure ---------( )-+
      |   cost 2              |   100% (filled in)  worth 7
      |                       +-- Paid --------------------- 7
      |
      |   worth 5
      +-- Sell --------------------------------------------- 5

  # At the start: choose Gamble, worth 13. That's 8 more than Insure and Sell.
  #
  #   Estimate              Now  Flips at  Move                In favor of
  #   probability of Heads  50%   ~26.47%  down ~23.53 points  Insure and Sell
  #   payoff of Heads        30        14  down 16             Insure and Sell
  #   probability of Tails  50%   ~73.53%  up ~23.53 points    Insure and Sell
  #   payoff of Tails        -4       -20  down 16             Insure and Sell
  #   payoff of Paid          7        15  up 8                Insure
  #   payoff of Sell          5        13  up 8                Sell
  #
  # When a probability moves, the others of its event keep their proportions.
  #
  # Risk, after all costs:
  #
  #   Plan      Worth  Worst  Best  Chance of a loss
  #   Gamble       13     -4    30               50%
  #   Insure        5      5     5                0%
  #   Sell          5      5     5                0%
  #   Within 0      5      5     5                0%
  #
  # Plan: Gamble
  #
  #   Result  Chance  This or worse  Ends at
  #       -4     50%            50%  Tails
  #       30     50%           100%  Heads
  #
  # Plan: Insure
  #
  #   Result  Chance  This or worse  Ends at
  #        5    100%           100%  Paid
  #
  # Plan: Sell
  #
  #   Result  Chance  This or worse  Ends at
  #        5    100%           100%  Sell
  #
  # Plan: Within 0
  #   At the start: choose Insure (tied).
  #
  #   Result  Chance  This or worse  Ends at
  #        5    100%           100%  Paid

          1%  worth -£900
      +-- Fire ----------------------- -£900
  ( )-+
      |   99% (filled in)  worth £100
      +-- Calm ----------------------- £100

  # At the start: worth £90 on average.
  #
  # Risk, after all costs:
  #
  #   Plan       Worth  Worst  Best  Chance of a loss
  #   Best plan    £90  -£900  £100                1%
  #
  # Plan: Best plan
  #
  #   Result  Chance  This or worse  Ends at
  #    -£900      1%             1%  Fire
  #     £100     99%           100%  Calm
  #
  # No plan keeps the loss within £0.

  """

test "a long list of tips is cut short, and a limit is shown in full" with scenarios {
  expect_answer("--ascii --max-loss 999.99", regions, regions_answer)
}

const regions = """
          10%
  ( )-+-- North --- 5
      |   10%
      +-- South --- 5
      |   10%
      +-- East ---- 5
      |   10%
      +-- West ---- 5
      |   10%
      +-- Online -- 5
      |
      +-- Nobody -- -1,000
  """

const regions_answer = """
          10%  worth 5
      +-- North ------------------------ 5
      |
      |   10%  worth 5
      +-- South ------------------------ 5
      |
      |   10%  worth 5
      +-- East ------------------------- 5
  ( )-+
      |   10%  worth 5
      +-- West ------------------------- 5
      |
      |   10%  worth 5
      +-- Online ----------------------- 5
      |
      |   50% (filled in)  worth -1,000
      +-- Nobody ----------------------- -1,000

  # At the start: worth -497.5 on average.
  #
  # Risk, after all costs:
  #
  #   Plan        Worth   Worst  Best  Chance of a loss
  #   Best plan  -497.5  -1,000     5               50%
  #
  # Plan: Best plan
  #
  #   Result  Chance  This or worse  Ends at
  #   -1,000     50%            50%  Nobody
  #        5     50%           100%  North, South, East and 2 others
  #
  # No plan keeps the loss within 999.99.

  """

const stay_or_go = "[ ]+-- Stay -- 1\n   +-- Go ---- 2\n"

test "a limit that isn't a plain amount is refused, by the option's name" with scenarios {
  with_tool(() => {
    limit = each(" 5%", " 1/2", " $30k", " -5", "=-0.01k", " -k", " 1,5", " 1e3", " (30k)", "=", "")
    found = run_command("--max-loss{limit}", input: stay_or_go)
    expect found.exit_code == 2 and found.stdout == "" and found.stderr.contains("--max-loss")
  })
}

test "a limit may be spelled as any cost is" with scenarios {
  with_tool(() => {
    limit = each("30000", "30,000", "30k", "30K", ".03M", "+30,000.00")
    expect run_command("--max-loss {limit} deal").stdout.contains("# Plan: Within $30,000\n")
  })
}
