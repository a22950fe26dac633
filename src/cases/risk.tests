// Whole runs of the command with --risk.
import server/scenarios { run_command }
import /src/main { expect_answer, with_tool }

test "each option's plan is shown with its results and its chance of a loss" with scenarios {
  expect_answer("--risk", tender, tender_answer)
}

const tender = """
                                                                     Win 1/3
                                                                  +----------- $900k
                                                +-- Bid high --( )+
                            Shortlisted 60%     |   $15k          +-- Lose --- $0
                         +-------------- [Price]+
                         |                      |                    Win 0.7
         +-- Pursue --( )+                      |                 +----------- $500k
         |   $40k        |                      +-- Bid low ---( )+    $30k
  [Deal]-+               |                          $15k          +-- Lose --- $0
         |               +-- Dropped -- $0
         |
         +-- Subcontract --- $160k
             $25k
  """

const tender_answer = """
                                                                                                         1/3  worth $900,000
                                                                           worth $285,000            ┌── Win ────────────────────── $900,000
                                                                       ┌── Bid high ─────────────( )─┤
                                                                       │   cost $15,000              │   2/3 (filled in)  worth $0
                                           60%  worth $314,000         │                             └── Lose ───────────────────── $0
                                       ┌── Shortlisted ────────[Price]─┤
                                       │                               │                                 70%  worth $470,000
                                       │                               │   worth $314,000 (best)     ┌── Win ────────────────────── $500,000
             worth $148,400 (best)     │                               ╘══ Bid low ══════════════( )─┤   cost $30,000
         ╒══ Pursue ═══════════════( )─┤                                   cost $15,000              │   30% (filled in)  worth $0
         │   cost $40,000              │                                                             └── Lose ───────────────────── $0
         │                             │
  [Deal]─┤                             │   40% (filled in)  worth $0
         │                             └── Dropped ──────────────────────────────────────────────────────────────────────────────── $0
         │
         │   worth $135,000
         └── Subcontract ────────────────────────────────────────────────────────────────────────────────────────────────────────── $160,000
             cost $25,000

  # Deal: choose Pursue, worth $148,400. That's $13,400 more than Subcontract.
  #
  #   Estimate                            Now      Flips at  Move                In favor of
  #   cost of Pursue                  $40,000       $53,400  up $13,400          Subcontract
  #   probability of Shortlisted          60%       ~55.73%  down ~4.268 points  Subcontract
  #   cost of Bid low                 $15,000   ~$37,333.33  up ~$22,333.33      Subcontract
  #   probability of Bid low > Win        70%       ~65.25%  down ~4.752 points  Subcontract
  #   cost of Bid low > Win           $30,000   ~$61,904.76  up ~$31,904.76      Subcontract
  #   payoff of Bid low > Win        $500,000  ~$468,095.24  down ~$31,904.76    Subcontract
  #   probability of Bid low > Lose       30%       ~34.75%  up ~4.752 points    Subcontract
  #   payoff of Bid low > Lose             $0  ~-$74,444.44  down ~$74,444.44    Subcontract
  #   probability of Dropped              40%       ~44.27%  up ~4.268 points    Subcontract
  #   payoff of Dropped                    $0      -$33,500  down $33,500        Subcontract
  #   cost of Subcontract             $25,000       $11,600  down $13,400        Subcontract
  #   payoff of Subcontract          $160,000      $173,400  up $13,400          Subcontract
  #
  # Price, after Shortlisted: choose Bid low, worth $314,000. That's $29,000 more than Bid high.
  #
  #   Estimate                             Now      Flips at  Move                In favor of
  #   probability of Bid high > Win        1/3       ~36.56%  up ~3.222 points    Bid high
  #   payoff of Bid high > Win        $900,000      $987,000  up $87,000          Bid high
  #   probability of Bid high > Lose       2/3       ~63.44%  down ~3.222 points  Bid high
  #   payoff of Bid high > Lose             $0       $43,500  up $43,500          Bid high
  #   cost of Bid low                  $15,000       $44,000  up $29,000          Bid high
  #   probability of Bid low > Win         70%       ~63.83%  down ~6.17 points   Bid high
  #   cost of Bid low > Win            $30,000   ~$71,428.57  up ~$41,428.57      Bid high
  #   payoff of Bid low > Win         $500,000  ~$458,571.43  down ~$41,428.57    Bid high
  #   probability of Bid low > Lose        30%       ~36.17%  up ~6.17 points     Bid high
  #   payoff of Bid low > Lose              $0  ~-$96,666.67  down ~$96,666.67    Bid high
  #
  # When a probability moves, the others of its event keep their proportions.
  #
  # Risk, after all costs:
  #
  #   Plan            Worth     Worst      Best  Chance of a loss
  #   Pursue       $148,400  -$55,000  $415,000               58%
  #   Subcontract  $135,000  $135,000  $135,000                0%
  #
  # Plan: Pursue
  #   Price, after Shortlisted: choose Bid low.
  #
  #     Result  Chance  This or worse  Ends at
  #   -$55,000     18%            18%  Bid low > Lose
  #   -$40,000     40%            58%  Dropped
  #   $415,000     42%           100%  Bid low > Win
  #
  # Plan: Subcontract
  #
  #     Result  Chance  This or worse  Ends at
  #   $135,000    100%           100%  Subcontract

  """

test "equal results share a row, and an outcome at 0% has none" with scenarios {
  expect_answer("--ascii --risk", demo, demo_answer)
}

const demo = """
                          1/3
                      +-- Full order --- $90k
                      |   $30k
                      |   1/6
                      +-- Part order --- $60k
  [Demo]-+-- Run --( )+
         |   $10k     |   1/6
         |            +-- Pilot -------- $10k
         |            |
         |            |   0%
         |            +-- Sued --------- -$1M
         |            |
         |            +-- No order ----- $0
         |
         +-- Skip -- $0
  """

const demo_answer = """
                                              1/3  worth $60,000
                                          +-- Full order --------------- $90,000
                                          |   cost $30,000
                                          |   1/6  worth $60,000
                                          +-- Part order --------------- $60,000
                                          |
             worth ~$21,666.67 (best)     |   1/6  worth $10,000
         +== Run =====================( )-+-- Pilot -------------------- $10,000
         |   cost $10,000                 |
         |                                |   0%  worth -$1,000,000
         |                                +-- Sued --------------------- -$1,000,000
  [Demo]-+                                |
         |                                |   1/3 (filled in)  worth $0
         |                                +-- No order ----------------- $0
         |
         |   worth $0
         +-- Skip ------------------------------------------------------ $0

  # Demo: choose Run, worth ~$21,666.67. That's ~$21,666.67 more than Skip.
  #
  #   Estimate                     Now     Flips at  Move              In favor of
  #   cost of Run              $10,000  ~$31,666.67  up ~$21,666.67    Skip
  #   cost of Full order       $30,000      $95,000  up $65,000        Skip
  #   payoff of Full order     $90,000      $25,000  down $65,000      Skip
  #   payoff of Part order     $60,000     -$70,000  down $130,000     Skip
  #   probability of Pilot         1/6         100%  up ~83.33 points  Skip
  #   payoff of Pilot          $10,000    -$120,000  down $130,000     Skip
  #   probability of Sued           0%        ~2.1%  up ~2.1 points    Skip
  #   probability of No order      1/3      ~78.95%  up ~45.61 points  Skip
  #   payoff of No order            $0     -$65,000  down $65,000      Skip
  #   payoff of Skip                $0  ~$21,666.67  up ~$21,666.67    Skip
  #
  # When a probability moves, the others of its event keep their proportions.
  #
  # Risk, after all costs:
  #
  #   Plan        Worth     Worst     Best  Chance of a loss
  #   Run   ~$21,666.67  -$10,000  $50,000           ~33.33%
  #   Skip           $0        $0       $0                0%
  #
  # Plan: Run
  #
  #     Result   Chance  This or worse  Ends at
  #   -$10,000  ~33.33%        ~33.33%  No order
  #         $0  ~16.67%            50%  Pilot
  #    $50,000      50%           100%  Full order and Part order
  #
  # Plan: Skip
  #
  #   Result  Chance  This or worse  Ends at
  #       $0    100%           100%  Skip

  """

test "a plan breaks a tie toward the safer option, or else the upper one" with scenarios {
  expect_answer("--ascii --risk", ties, ties_answer)
}

const ties = """
                                        50%
                                    +-- Big ---- 120
                   +-- Direct ---( )+
                   |                +-- None --- 0
                   |
  [ ]-+-- Go ---[ ]+                    25%
      |   10       |                +-- Flop --- 0
      |            +-- Partner --( )+
      |                             +-- Steady -- 80
      |
      |                +-- Lease -- 45
      +-- Wait --[Kit]-+   5
                       |
                       +-- Rent --- 40
  """

const ties_answer = """
                                                          50%  worth 120
                                  worth 60 (best)     +-- Big ---------------------- 120
                              +== Direct =========( )-+
                              |                       |   50% (filled in)  worth 0
          worth 50 (best)     |                       +-- None --------------------- 0
      +== Go =============[ ]-+
      |   cost 10             |                           25%  worth 0
      |                       |   worth 60 (best)     +-- Flop --------------------- 0
      |                       +== Partner ========( )-+
  [ ]-+                                               |   75% (filled in)  worth 80
      |                                               +-- Steady ------------------- 80
      |
      |                           worth 40 (best)
      |   worth 40            +== Lease ============================================ 45
      +-- Wait ---------[Kit]-+   cost 5
                              |   worth 40 (best)
                              +== Rent ============================================= 40

  # At the start: choose Go, worth 50. That's 10 more than Wait.
  #
  #   Estimate         Now  Flips at  Move   In favor of
  #   cost of Go        10        20  up 10  Wait
  #   payoff of Lease   45        55  up 10  Wait
  #   payoff of Rent    40        50  up 10  Wait
  #
  # After Go: Direct and Partner are tied, at 60.
  #
  #   Estimate               Now  Flips at  Move      In favor of
  #   probability of Big     50%       50%  any rise  Direct
  #   payoff of Big          120       120  any rise  Direct
  #   probability of None    50%       50%  any fall  Direct
  #   payoff of None           0         0  any rise  Direct
  #   probability of Big     50%       50%  any fall  Partner
  #   payoff of Big          120       120  any fall  Partner
  #   probability of None    50%       50%  any rise  Partner
  #   payoff of None           0         0  any fall  Partner
  #   probability of Flop    25%       25%  any fall  Partner
  #   payoff of Flop           0         0  any rise  Partner
  #   probability of Steady  75%       75%  any rise  Partner
  #   payoff of Steady        80        80  any rise  Partner
  #   probability of Flop    25%       25%  any rise  Direct
  #   payoff of Flop           0         0  any fall  Direct
  #   probability of Steady  75%       75%  any fall  Direct
  #   payoff of Steady        80        80  any fall  Direct
  #
  # Kit, after Wait: Lease and Rent are tied, at 40.
  #
  #   Estimate         Now  Flips at  Move      In favor of
  #   cost of Lease      5         5  any fall  Lease
  #   payoff of Lease   45        45  any rise  Lease
  #   cost of Lease      5         5  any rise  Rent
  #   payoff of Lease   45        45  any fall  Rent
  #   payoff of Rent    40        40  any rise  Rent
  #   payoff of Rent    40        40  any fall  Lease
  #
  # When a probability moves, the others of its event keep their proportions.
  #
  # Risk, after all costs:
  #
  #   Plan  Worth  Worst  Best  Chance of a loss
  #   Go       50    -10    70               25%
  #   Wait     40     40    40                0%
  #
  # Plan: Go
  #   After Go: choose Partner (tied).
  #
  #   Result  Chance  This or worse  Ends at
  #      -10     25%            25%  Flop
  #       70     75%           100%  Steady
  #
  # Plan: Wait
  #   Kit, after Wait: choose Lease (tied).
  #
  #   Result  Chance  This or worse  Ends at
  #       40    100%           100%  Lease

  """

test "a tree that starts at a circle has one plan, and a rejected tree has none" with scenarios {
  with_tool(() => {
    found = run_command("--ascii --risk", input: invited)
    expect found.exit_code == 1 and found.stdout == invited_answer
    expect found.stderr.contains("rejected")
  })
}

const invited = """
                40%            +-- Bid €500 -- €500
            +-- Invited ----[ ]+
            |   €120.50        +-- Pass ------ €0
  (Tender)--+
            +-- Left out -- -€0.005

         60%
  ( )+-- Up ---- 10
     |   60%
     +-- Down -- 5
  """

const invited_answer = """
                                                  worth €500 (best)
               40%  worth €379.50             +== Bid €500 ========= €500
           +-- Invited -------------------[ ]-+
           |   cost €120.50                   |   worth €0
  (Tender)-+                                  +-- Pass ------------- €0
           |
           |   60% (filled in)  worth -€0.005
           +-- Left out -------------------------------------------- -€0.005

  # Note: the amount in "Bid €500" is only part of a name. A cost goes below its branch.
  #
  # Tender: worth ~€151.80 on average.
  #
  # After Invited: choose Bid €500, worth €500. That's €500 more than Pass.
  #
  #   Estimate             Now  Flips at  Move       In favor of
  #   payoff of Bid €500  €500        €0  down €500  Pass
  #   payoff of Pass        €0      €500  up €500    Pass
  #
  # Risk, after all costs:
  #
  #   Plan          Worth    Worst     Best  Chance of a loss
  #   Best plan  ~€151.80  -€0.005  €379.50               60%
  #
  # Plan: Best plan
  #   After Invited: choose Bid €500.
  #
  #    Result  Chance  This or worse  Ends at
  #   -€0.005     60%            60%  Left out
  #   €379.50     40%           100%  Bid €500

  """
