// These tests run the real main on a simulated machine.
import server/scenarios { CommandResult, run_command, start_command }

const deal = """
                               30%
                           +-- Win ---- $500,000
         +-- Pursue ---( )-+
         |   $20,000       +-- Lose --- $0
  [Deal]-+
         +-- Walk away ---------------- $0
  """

fn with_tool(scene: fn()) {
  scenarios.run(main, autostart: false, files: [("deal", deal)], scene)
}

fn refusal(exit_code: Int, message: Str) -> CommandResult {
  CommandResult { exit_code, stderr: "workback: {message}\n" }
}

test "a deal is worked out" with scenarios {
  with_tool(() => {
    expect run_command("--ascii deal") == CommandResult { stdout: deal_answer }
  })
}

const deal_answer = """
                                           30%  worth $500,000
             worth $130,000 (best)     +-- Win ---------------------- $500,000
         +== Pursue ===============( )-+
         |   cost $20,000              |   70% (filled in)  worth $0
  [Deal]-+                             +-- Lose --------------------- $0
         |
         |   worth $0
         +-- Walk away ---------------------------------------------- $0

  # Deal: choose Pursue, worth $130,000. That's $130,000 more than Walk away.
  #
  #   Estimate                  Now       Flips at  Move               In favor of
  #   cost of Pursue        $20,000       $150,000  up $130,000        Walk away
  #   probability of Win        30%             4%  down 26 points     Walk away
  #   payoff of Win        $500,000    ~$66,666.67  down ~$433,333.33  Walk away
  #   probability of Lose       70%            96%  up 26 points       Walk away
  #   payoff of Lose             $0  ~-$185,714.29  down ~$185,714.29  Walk away
  #   payoff of Walk away        $0       $130,000  up $130,000        Walk away
  #
  # When a probability moves, the others of its event keep their proportions.

  """

test "the output can be read again, from standard input" with scenarios {
  with_tool(() => {
    first = run_command("deal")
    expect first.stdout.contains("╒══ Pursue ══")
    expect run_command(each("", "-"), input: first.stdout) == first
  })
}

test "a filled-in probability that's edited in the output is never overruled" with scenarios {
  with_tool(() => {
    edited = deal_answer.replace("70% (filled in)", "50% (filled in)")
    expect run_command("", input: edited) == refusal(
      1,
      "line 3, column 34: this chance event is rejected: its probabilities add up to 80%, not 100% (to have one filled in again, replace it with ?)",
    )

    even_odds = run_command("", input: deal.replace("30%", "50%"))
    expect even_odds.exit_code == 0
    expect run_command("", input: edited.replace("30%  worth", "50%  worth")) == even_odds
    expect run_command(
      "",
      input: deal_answer
        .replace("30%  worth", "50%  worth")
        .replace("70% (filled in)", "?              "),
    ) == even_odds
  })
}

test "each rejected event is named, and the other trees are still worked out" with scenarios {
  with_tool(() => {
    result = run_command("", input: "{two_rejected_events}\n\n{deal}")
    expect result.exit_code == 1 and result.stdout == run_command("deal").stdout
    expect result.stderr.lines() == [
      "workback: line 2, column 1: this chance event is rejected: its probabilities add up to 99.9%, not 100%",
      "workback: line 4, column 13: this chance event is rejected: more than one probability is missing",
    ]
  })
}

const two_rejected_events = """
       33.3%
  ( )+------- 1
     | 66.6%
     +--------( )+--- 2
                 +--- 3
  """

test "input that can't be used" with scenarios {
  with_tool(() => {
    expect run_command("", input: "[ ]--")
      == refusal(1, "line 1, column 5: this branch ends without a payoff, a square or a circle")
    expect run_command("", input: "") == refusal(1, "there's no tree in the input")
    expect run_command("", input: [0xff]) == refusal(2, "the input isn't UTF-8 text")
    expect run_command("x") == refusal(2, "\"x\": no such file or folder")
    expect run_command("--wrong").exit_code == 2
  })
}

test "a reader that goes away ends the tool with 141" with scenarios {
  with_tool(() => {
    process = start_command("deal")
    process.close_output()
    expect process.wait_for_exit(1m) == 141
  })
}

// The answer is a drawing too, so it has to give itself again.
fn expect_answer(args: Str, drawing: Str, expected: Str) {
  with_tool(() => {
    expect run_command(args, input: drawing) == CommandResult { stdout: expected }
    expect run_command(args, input: expected) == CommandResult { stdout: expected }
  })
}

test "an amount in a name isn't charged, and the report says so" with scenarios {
  expect_answer("--ascii", amount_in_name, amount_in_name_answer)
}

const amount_in_name = """
                                    30%
                                +-- Win ---- $50,000
      +-- Pursue ($20k) ----( )-+
      |                         +-- Lose --- $0
  [ ]-+
      +-- Walk away ------------------------ $0
  """

const amount_in_name_answer = """
                                       30%  worth $50,000
          worth $15,000 (best)     +-- Win ---------------------- $50,000
      +== Pursue ($20k) =======( )-+
      |                            |   70% (filled in)  worth $0
  [ ]-+                            +-- Lose --------------------- $0
      |
      |   worth $0
      +-- Walk away --------------------------------------------- $0

  # Note: the amount in "Pursue ($20k)" is only part of a name. A cost goes below its branch.
  #
  # At the start: choose Pursue ($20k), worth $15,000. That's $15,000 more than Walk away.
  #
  #   Estimate                 Now      Flips at  Move              In favor of
  #   probability of Win       30%            0%  down 30 points    Walk away
  #   payoff of Win        $50,000            $0  down $50,000      Walk away
  #   probability of Lose      70%          100%  up 30 points      Walk away
  #   payoff of Lose            $0  ~-$21,428.57  down ~$21,428.57  Walk away
  #   payoff of Walk away       $0       $15,000  up $15,000        Walk away
  #
  # When a probability moves, the others of its event keep their proportions.

  """

test "a cost below the line, even 0, stops the note" with scenarios {
  expect_answer("--ascii", several_amounts, several_amounts_answer)
}

const several_amounts = """
      +-- Bid $500 --------- $90
      |   0
      |
      +-- Bid, fee $5k ----- $80
  [ ]-+
      +-- Lease (1.5M) ----- $70
      |
      +-- Rent($9/month) --- $60
  """

const several_amounts_answer = """
          worth $90 (best)
      +== Bid $500 ========= $90
      |   cost $0
      |   worth $80
      +-- Bid, fee $5k ----- $80
  [ ]-+
      |   worth $70
      +-- Lease (1.5M) ----- $70
      |
      |   worth $60
      +-- Rent($9/month) --- $60

  # Note: the amount in "Bid, fee $5k" is only part of a name. A cost goes below its branch.
  # Note: the amount in "Lease (1.5M)" is only part of a name. A cost goes below its branch.
  # Note: the amount in "Rent($9/month)" is only part of a name. A cost goes below its branch.
  #
  # At the start: choose Bid $500, worth $90. That's $10 more than Bid, fee $5k.
  #
  #   Estimate                  Now  Flips at  Move      In favor of
  #   cost of Bid $500           $0       $10  up $10    Bid, fee $5k
  #   payoff of Bid $500        $90       $80  down $10  Bid, fee $5k
  #   payoff of Bid, fee $5k    $80       $90  up $10    Bid, fee $5k
  #   payoff of Lease (1.5M)    $70       $90  up $20    Lease (1.5M)
  #   payoff of Rent($9/month)  $60       $90  up $30    Rent($9/month)

  """

test "a rejected tree gets no note, and the next one gets its own" with scenarios {
  with_tool(() => {
    expect run_command("--ascii", input: two_events) == CommandResult {
      ..refusal(
        1,
        "line 3, column 1: this chance event is rejected: its probabilities add up to 120%, not 100%",
      ),
      stdout: two_events_answer,
    }
  })
}

const two_events = """
          60%
      +-- Sales $9k --- $900
  ( )-+
      |   60%
      +-- Flop -------- $0


          0.4
      +-- Sales 2k ---- $200
  ( )-+
      +-- Flop -------- $0
  """

const two_events_answer = """
          40%  worth $200
      +-- Sales 2k ----------------- $200
  ( )-+
      |   60% (filled in)  worth $0
      +-- Flop --------------------- $0

  # Note: the amount in "Sales 2k" is only part of a name. A cost goes below its branch.
  #
  # At the start: worth $80 on average.

  """

test "an amount that's called a cost is refused, and not just noted" with scenarios {
  with_tool(() => {
    expect run_command("--ascii", input: called_a_cost) == refusal(
      1,
      "line 1, column 9: this could be a name or a cost: put the cost, or a 0, below the line",
    )
  })
}

const called_a_cost = """
      +-- Bid, cost $5k --- $4k
  [ ]-+
      +-- Pass ------------ $0
  """

test "a square that's drawn for a circle is still a choice, and the report says so" with scenarios {
  expect_answer("", square_for_circle, square_for_circle_answer)
}

const square_for_circle = """
          Win 30%
      +------------ $100
  [ ]-+
      |   Lose 70%
      +------------ $0
  """

const square_for_circle_answer = """
          worth $100 (best)
      ╒══ Win 30% ══════════ $100
  [ ]─┤
      │   worth $0
      └── Lose 70% ───────── $0

  # Note: the number in "Win 30%" is only part of a name. A branch from a square has no probability.
  # Note: the number in "Lose 70%" is only part of a name. A branch from a square has no probability.
  #
  # At the start: choose Win 30%, worth $100. That's $100 more than Lose 70%.
  #
  #   Estimate             Now  Flips at  Move       In favor of
  #   payoff of Win 30%   $100        $0  down $100  Lose 70%
  #   payoff of Lose 70%    $0      $100  up $100    Lose 70%

  """

test "notes go from the top branch down, and none is repeated" with scenarios {
  expect_answer("--ascii", many_notes, many_notes_answer)
}

const many_notes = """
                                                          25%
                                                      +-- Fine -$2k --- $100
                 +-- Cut (10%) to $45 ---(Audit $1k)--+
                 |                                    +-- Clear ------- $500
                 |
  [Acme $2M]-----+                                        50%
                 |                                    +-- Fine -$2k --- $100
                 +-- Share 1/2 ----------(Audit $3k)--+
                     $50                              +-- Clear ------- $600
  """

const many_notes_answer = """
                                                     25%  worth $100
                 worth $400 (best)               +-- Fine -$2k ------------------ $100
             +== Cut (10%) to $45 ===(Audit $1k)-+
             |                                   |   75% (filled in)  worth $500
             |                                   +-- Clear ---------------------- $500
  [Acme $2M]-+
             |                                       50%  worth $100
             |   worth $300                      +-- Fine -$2k ------------------ $100
             +-- Share 1/2 ----------(Audit $3k)-+
                 cost $50                        |   50% (filled in)  worth $600
                                                 +-- Clear ---------------------- $600

  # Note: the amount in "Cut (10%) to $45" is only part of a name. A cost goes below its branch.
  # Note: the number in "Cut (10%) to $45" is only part of a name. A branch from a square has no probability.
  # Note: the amount in "Audit $1k" is only part of a name. A cost goes below its branch.
  # Note: the amount in "Fine -$2k" is only part of a name. A cost goes below its branch.
  # Note: the number in "Share 1/2" is only part of a name. A branch from a square has no probability.
  #
  # Acme $2M: choose Cut (10%) to $45, worth $400. That's $100 more than Share 1/2.
  #
  #   Estimate                                      Now  Flips at  Move            In favor of
  #   probability of Cut (10%) to $45 > Fine -$2k   25%       50%  up 25 points    Share 1/2
  #   payoff of Cut (10%) to $45 > Fine -$2k       $100     -$300  down $400       Share 1/2
  #   probability of Cut (10%) to $45 > Clear       75%       50%  down 25 points  Share 1/2
  #   payoff of Cut (10%) to $45 > Clear           $500  ~$366.67  down ~$133.33   Share 1/2
  #   probability of Share 1/2 > Fine -$2k          50%       30%  down 20 points  Share 1/2
  #   payoff of Share 1/2 > Fine -$2k              $100      $300  up $200         Share 1/2
  #   probability of Share 1/2 > Clear              50%       70%  up 20 points    Share 1/2
  #   payoff of Share 1/2 > Clear                  $600      $800  up $200         Share 1/2
  #
  # When a probability moves, the others of its event keep their proportions.

  """

test "a plain number, a percentage above 100 or an outcome's percentage gets no note"
    with scenarios {
  expect_answer("--ascii", no_notes, no_notes_answer)
}

const no_notes = """
                                     30%
                                 +-- Down 5% --- 100
      +-- B2B tier 1 --------( )-+
      |                          +-- Lose 50 --- 0
  [ ]-+
      +-- Pursue (20,000) ---------------------- 20
      |
      +-- Raise 150% --------------------------- 10
  """

const no_notes_answer = """
                                  30%  worth 100
          worth 30 (best)     +-- Down 5% ----------------- 100
      +== B2B tier 1 =====( )-+
      |                       |   70% (filled in)  worth 0
      |                       +-- Lose 50 ----------------- 0
      |
  [ ]-+   worth 20
      +-- Pursue (20,000) --------------------------------- 20
      |
      |   worth 10
      +-- Raise 150% -------------------------------------- 10

  # At the start: choose B2B tier 1, worth 30. That's 10 more than Pursue (20,000).
  #
  #   Estimate                   Now  Flips at  Move            In favor of
  #   probability of Down 5%     30%       20%  down 10 points  Pursue (20,000)
  #   payoff of Down 5%          100    ~66.67  down ~33.33     Pursue (20,000)
  #   probability of Lose 50     70%       80%  up 10 points    Pursue (20,000)
  #   payoff of Lose 50            0   ~-14.29  down ~14.29     Pursue (20,000)
  #   payoff of Pursue (20,000)   20        30  up 10           Pursue (20,000)
  #   payoff of Raise 150%        10        30  up 20           Raise 150%
  #
  # When a probability moves, the others of its event keep their proportions.

  """

test "each option's plan is shown with its results and its chance of a loss" with scenarios {
  expect_answer("--risk", tender, tender_answer)
}

const tender = """
                                                                     Win 1/3
                                                                  +----------- $900k
                                                +-- Bid high --( )+
                            Shortlisted 60%     |   $15k          +-- Lose --- $0
                         +-------------- [Price]+
                         |                      |                    Win 0.7
         +-- Pursue --( )+                      |                 +----------- $500k
         |   $40k        |                      +-- Bid low ---( )+    $30k
  [Deal]-+               |                          $15k          +-- Lose --- $0
         |               +-- Dropped -- $0
         |
         +-- Subcontract --- $160k
             $25k
  """

const tender_answer = """
                                                                                                         1/3  worth $900,000
                                                                           worth $285,000            ┌── Win ────────────────────── $900,000
                                                                       ┌── Bid high ─────────────( )─┤
                                                                       │   cost $15,000              │   2/3 (filled in)  worth $0
                                           60%  worth $314,000         │                             └── Lose ───────────────────── $0
                                       ┌── Shortlisted ────────[Price]─┤
                                       │                               │                                 70%  worth $470,000
                                       │                               │   worth $314,000 (best)     ┌── Win ────────────────────── $500,000
             worth $148,400 (best)     │                               ╘══ Bid low ══════════════( )─┤   cost $30,000
         ╒══ Pursue ═══════════════( )─┤                                   cost $15,000              │   30% (filled in)  worth $0
         │   cost $40,000              │                                                             └── Lose ───────────────────── $0
         │                             │
  [Deal]─┤                             │   40% (filled in)  worth $0
         │                             └── Dropped ──────────────────────────────────────────────────────────────────────────────── $0
         │
         │   worth $135,000
         └── Subcontract ────────────────────────────────────────────────────────────────────────────────────────────────────────── $160,000
             cost $25,000

  # Deal: choose Pursue, worth $148,400. That's $13,400 more than Subcontract.
  #
  #   Estimate                            Now      Flips at  Move                In favor of
  #   cost of Pursue                  $40,000       $53,400  up $13,400          Subcontract
  #   probability of Shortlisted          60%       ~55.73%  down ~4.268 points  Subcontract
  #   cost of Bid low                 $15,000   ~$37,333.33  up ~$22,333.33      Subcontract
  #   probability of Bid low > Win        70%       ~65.25%  down ~4.752 points  Subcontract
  #   cost of Bid low > Win           $30,000   ~$61,904.76  up ~$31,904.76      Subcontract
  #   payoff of Bid low > Win        $500,000  ~$468,095.24  down ~$31,904.76    Subcontract
  #   probability of Bid low > Lose       30%       ~34.75%  up ~4.752 points    Subcontract
  #   payoff of Bid low > Lose             $0  ~-$74,444.44  down ~$74,444.44    Subcontract
  #   probability of Dropped              40%       ~44.27%  up ~4.268 points    Subcontract
  #   payoff of Dropped                    $0      -$33,500  down $33,500        Subcontract
  #   cost of Subcontract             $25,000       $11,600  down $13,400        Subcontract
  #   payoff of Subcontract          $160,000      $173,400  up $13,400          Subcontract
  #
  # Price, after Shortlisted: choose Bid low, worth $314,000. That's $29,000 more than Bid high.
  #
  #   Estimate                             Now      Flips at  Move                In favor of
  #   probability of Bid high > Win        1/3       ~36.56%  up ~3.222 points    Bid high
  #   payoff of Bid high > Win        $900,000      $987,000  up $87,000          Bid high
  #   probability of Bid high > Lose       2/3       ~63.44%  down ~3.222 points  Bid high
  #   payoff of Bid high > Lose             $0       $43,500  up $43,500          Bid high
  #   cost of Bid low                  $15,000       $44,000  up $29,000          Bid high
  #   probability of Bid low > Win         70%       ~63.83%  down ~6.17 points   Bid high
  #   cost of Bid low > Win            $30,000   ~$71,428.57  up ~$41,428.57      Bid high
  #   payoff of Bid low > Win         $500,000  ~$458,571.43  down ~$41,428.57    Bid high
  #   probability of Bid low > Lose        30%       ~36.17%  up ~6.17 points     Bid high
  #   payoff of Bid low > Lose              $0  ~-$96,666.67  down ~$96,666.67    Bid high
  #
  # When a probability moves, the others of its event keep their proportions.
  #
  # Risk, after all costs:
  #
  #   Plan            Worth     Worst      Best  Chance of a loss
  #   Pursue       $148,400  -$55,000  $415,000               58%
  #   Subcontract  $135,000  $135,000  $135,000                0%
  #
  # Plan: Pursue
  #   Price, after Shortlisted: choose Bid low.
  #
  #     Result  Chance  This or worse  Ends at
  #   -$55,000     18%            18%  Bid low > Lose
  #   -$40,000     40%            58%  Dropped
  #   $415,000     42%           100%  Bid low > Win
  #
  # Plan: Subcontract
  #
  #     Result  Chance  This or worse  Ends at
  #   $135,000    100%           100%  Subcontract

  """

test "equal results share a row, and an outcome at 0% has none" with scenarios {
  expect_answer("--ascii --risk", demo, demo_answer)
}

const demo = """
                          1/3
                      +-- Full order --- $90k
                      |   $30k
                      |   1/6
                      +-- Part order --- $60k
  [Demo]-+-- Run --( )+
         |   $10k     |   1/6
         |            +-- Pilot -------- $10k
         |            |
         |            |   0%
         |            +-- Sued --------- -$1M
         |            |
         |            +-- No order ----- $0
         |
         +-- Skip -- $0
  """

const demo_answer = """
                                              1/3  worth $60,000
                                          +-- Full order --------------- $90,000
                                          |   cost $30,000
                                          |   1/6  worth $60,000
                                          +-- Part order --------------- $60,000
                                          |
             worth ~$21,666.67 (best)     |   1/6  worth $10,000
         +== Run =====================( )-+-- Pilot -------------------- $10,000
         |   cost $10,000                 |
         |                                |   0%  worth -$1,000,000
         |                                +-- Sued --------------------- -$1,000,000
  [Demo]-+                                |
         |                                |   1/3 (filled in)  worth $0
         |                                +-- No order ----------------- $0
         |
         |   worth $0
         +-- Skip ------------------------------------------------------ $0

  # Demo: choose Run, worth ~$21,666.67. That's ~$21,666.67 more than Skip.
  #
  #   Estimate                     Now     Flips at  Move              In favor of
  #   cost of Run              $10,000  ~$31,666.67  up ~$21,666.67    Skip
  #   cost of Full order       $30,000      $95,000  up $65,000        Skip
  #   payoff of Full order     $90,000      $25,000  down $65,000      Skip
  #   payoff of Part order     $60,000     -$70,000  down $130,000     Skip
  #   probability of Pilot         1/6         100%  up ~83.33 points  Skip
  #   payoff of Pilot          $10,000    -$120,000  down $130,000     Skip
  #   probability of Sued           0%        ~2.1%  up ~2.1 points    Skip
  #   probability of No order      1/3      ~78.95%  up ~45.61 points  Skip
  #   payoff of No order            $0     -$65,000  down $65,000      Skip
  #   payoff of Skip                $0  ~$21,666.67  up ~$21,666.67    Skip
  #
  # When a probability moves, the others of its event keep their proportions.
  #
  # Risk, after all costs:
  #
  #   Plan        Worth     Worst     Best  Chance of a loss
  #   Run   ~$21,666.67  -$10,000  $50,000           ~33.33%
  #   Skip           $0        $0       $0                0%
  #
  # Plan: Run
  #
  #     Result   Chance  This or worse  Ends at
  #   -$10,000  ~33.33%        ~33.33%  No order
  #         $0  ~16.67%            50%  Pilot
  #    $50,000      50%           100%  Full order and Part order
  #
  # Plan: Skip
  #
  #   Result  Chance  This or worse  Ends at
  #       $0    100%           100%  Skip

  """

test "a plan breaks a tie toward the safer option, or else the upper one" with scenarios {
  expect_answer("--ascii --risk", ties, ties_answer)
}

const ties = """
                                        50%
                                    +-- Big ---- 120
                   +-- Direct ---( )+
                   |                +-- None --- 0
                   |
  [ ]-+-- Go ---[ ]+                    25%
      |   10       |                +-- Flop --- 0
      |            +-- Partner --( )+
      |                             +-- Steady -- 80
      |
      |                +-- Lease -- 45
      +-- Wait --[Kit]-+   5
                       |
                       +-- Rent --- 40
  """

const ties_answer = """
                                                          50%  worth 120
                                  worth 60 (best)     +-- Big ---------------------- 120
                              +== Direct =========( )-+
                              |                       |   50% (filled in)  worth 0
          worth 50 (best)     |                       +-- None --------------------- 0
      +== Go =============[ ]-+
      |   cost 10             |                           25%  worth 0
      |                       |   worth 60 (best)     +-- Flop --------------------- 0
      |                       +== Partner ========( )-+
  [ ]-+                                               |   75% (filled in)  worth 80
      |                                               +-- Steady ------------------- 80
      |
      |                           worth 40 (best)
      |   worth 40            +== Lease ============================================ 45
      +-- Wait ---------[Kit]-+   cost 5
                              |   worth 40 (best)
                              +== Rent ============================================= 40

  # At the start: choose Go, worth 50. That's 10 more than Wait.
  #
  #   Estimate         Now  Flips at  Move   In favor of
  #   cost of Go        10        20  up 10  Wait
  #   payoff of Lease   45        55  up 10  Wait
  #   payoff of Rent    40        50  up 10  Wait
  #
  # After Go: Direct and Partner are tied, at 60.
  #
  #   Estimate               Now  Flips at  Move      In favor of
  #   probability of Big     50%       50%  any rise  Direct
  #   payoff of Big          120       120  any rise  Direct
  #   probability of None    50%       50%  any fall  Direct
  #   payoff of None           0         0  any rise  Direct
  #   probability of Big     50%       50%  any fall  Partner
  #   payoff of Big          120       120  any fall  Partner
  #   probability of None    50%       50%  any rise  Partner
  #   payoff of None           0         0  any fall  Partner
  #   probability of Flop    25%       25%  any fall  Partner
  #   payoff of Flop           0         0  any rise  Partner
  #   probability of Steady  75%       75%  any rise  Partner
  #   payoff of Steady        80        80  any rise  Partner
  #   probability of Flop    25%       25%  any rise  Direct
  #   payoff of Flop           0         0  any fall  Direct
  #   probability of Steady  75%       75%  any fall  Direct
  #   payoff of Steady        80        80  any fall  Direct
  #
  # Kit, after Wait: Lease and Rent are tied, at 40.
  #
  #   Estimate         Now  Flips at  Move      In favor of
  #   cost of Lease      5         5  any fall  Lease
  #   payoff of Lease   45        45  any rise  Lease
  #   cost of Lease      5         5  any rise  Rent
  #   payoff of Lease   45        45  any fall  Rent
  #   payoff of Rent    40        40  any rise  Rent
  #   payoff of Rent    40        40  any fall  Lease
  #
  # When a probability moves, the others of its event keep their proportions.
  #
  # Risk, after all costs:
  #
  #   Plan  Worth  Worst  Best  Chance of a loss
  #   Go       50    -10    70               25%
  #   Wait     40     40    40                0%
  #
  # Plan: Go
  #   After Go: choose Partner (tied).
  #
  #   Result  Chance  This or worse  Ends at
  #      -10     25%            25%  Flop
  #       70     75%           100%  Steady
  #
  # Plan: Wait
  #   Kit, after Wait: choose Lease (tied).
  #
  #   Result  Chance  This or worse  Ends at
  #       40    100%           100%  Lease

  """

test "a tree that starts at a circle has one plan, and a rejected tree has none" with scenarios {
  with_tool(() => {
    found = run_command("--ascii --risk", input: invited)
    expect found.exit_code == 1 and found.stdout == invited_answer
    expect found.stderr.contains("rejected")
  })
}

const invited = """
                40%            +-- Bid €500 -- €500
            +-- Invited ----[ ]+
            |   €120.50        +-- Pass ------ €0
  (Tender)--+
            +-- Left out -- -€0.005

         60%
  ( )+-- Up ---- 10
     |   60%
     +-- Down -- 5
  """

const invited_answer = """
                                                  worth €500 (best)
               40%  worth €379.50             +== Bid €500 ========= €500
           +-- Invited -------------------[ ]-+
           |   cost €120.50                   |   worth €0
  (Tender)-+                                  +-- Pass ------------- €0
           |
           |   60% (filled in)  worth -€0.005
           +-- Left out -------------------------------------------- -€0.005

  # Note: the amount in "Bid €500" is only part of a name. A cost goes below its branch.
  #
  # Tender: worth ~€151.80 on average.
  #
  # After Invited: choose Bid €500, worth €500. That's €500 more than Pass.
  #
  #   Estimate             Now  Flips at  Move       In favor of
  #   payoff of Bid €500  €500        €0  down €500  Pass
  #   payoff of Pass        €0      €500  up €500    Pass
  #
  # Risk, after all costs:
  #
  #   Plan          Worth    Worst     Best  Chance of a loss
  #   Best plan  ~€151.80  -€0.005  €379.50               60%
  #
  # Plan: Best plan
  #   After Invited: choose Bid €500.
  #
  #    Result  Chance  This or worse  Ends at
  #   -€0.005     60%            60%  Left out
  #   €379.50     40%           100%  Bid €500

  """

test "the plan within a limit may pick an option that isn't marked" with scenarios {
  expect_answer("--ascii --max-loss 30k", lead, lead_answer)
}

const lead = """
                                                              50%
                                                          +-- Lands --- $400k
                                          +-- Custom --( )+
                           80%            |   $30k        +-- Fails --- $0
                       +-- Heard --[Offer]+
                       |                  |                     60%
                       |                  |                 +-- Sold ---- $200k
         +-- Pitch -( )+                  +-- Standard --( )+
         |   $20k      |                      $10k          +-- Unsold -- $0
  [Lead]-+             +-- Ignored -- $0
         |
         +-- Refer -- $15k
  """

const lead_answer = """
                                                                                                         50%  worth $400,000
                                                                           worth $170,000 (best)     +-- Lands -------------------- $400,000
                                                                       +== Custom ===============( )-+
                                                                       |   cost $30,000              |   50% (filled in)  worth $0
                                           80%  worth $170,000         |                             +-- Fails -------------------- $0
                                       +-- Heard --------------[Offer]-+
                                       |                               |                                 60%  worth $200,000
                                       |                               |   worth $110,000            +-- Sold --------------------- $200,000
             worth $116,000 (best)     |                               +-- Standard -------------( )-+
         +== Pitch ================( )-+                                   cost $10,000              |   40% (filled in)  worth $0
         |   cost $20,000              |                                                             +-- Unsold ------------------- $0
         |                             |
  [Lead]-+                             |   20% (filled in)  worth $0
         |                             +-- Ignored -------------------------------------------------------------------------------- $0
         |
         |   worth $15,000
         +-- Refer ---------------------------------------------------------------------------------------------------------------- $15,000

  # Lead: choose Pitch, worth $116,000. That's $101,000 more than Refer.
  #
  #   Estimate                    Now   Flips at  Move                In favor of
  #   cost of Pitch           $20,000   $121,000  up $101,000         Refer
  #   probability of Heard        80%    ~20.59%  down ~59.41 points  Refer
  #   probability of Ignored      20%    ~79.41%  up ~59.41 points    Refer
  #   payoff of Ignored            $0  -$505,000  down $505,000       Refer
  #   payoff of Refer         $15,000   $116,000  up $101,000         Refer
  #
  # Offer, after Heard: choose Custom, worth $170,000. That's $60,000 more than Standard.
  #
  #   Estimate                    Now   Flips at  Move            In favor of
  #   cost of Custom          $30,000    $90,000  up $60,000      Standard
  #   probability of Lands        50%        35%  down 15 points  Standard
  #   payoff of Lands        $400,000   $280,000  down $120,000   Standard
  #   probability of Fails        50%        65%  up 15 points    Standard
  #   payoff of Fails              $0  -$120,000  down $120,000   Standard
  #   probability of Sold         60%        90%  up 30 points    Standard
  #   payoff of Sold         $200,000   $300,000  up $100,000     Standard
  #   probability of Unsold       40%        10%  down 30 points  Standard
  #   payoff of Unsold             $0   $150,000  up $150,000     Standard
  #
  # When a probability moves, the others of its event keep their proportions.
  #
  # Risk, after all costs:
  #
  #   Plan               Worth     Worst      Best  Chance of a loss
  #   Pitch           $116,000  -$50,000  $350,000               60%
  #   Refer            $15,000   $15,000   $15,000                0%
  #   Within $30,000   $68,000  -$30,000  $170,000               52%
  #
  # Plan: Pitch
  #   Offer, after Heard: choose Custom.
  #
  #     Result  Chance  This or worse  Ends at
  #   -$50,000     40%            40%  Fails
  #   -$20,000     20%            60%  Ignored
  #   $350,000     40%           100%  Lands
  #
  # Plan: Refer
  #
  #    Result  Chance  This or worse  Ends at
  #   $15,000    100%           100%  Refer
  #
  # Plan: Within $30,000
  #   Lead: choose Pitch.
  #   Offer, after Heard: choose Standard.
  #
  #     Result  Chance  This or worse  Ends at
  #   -$30,000     32%            32%  Unsold
  #   -$20,000     20%            52%  Ignored
  #   $170,000     48%           100%  Sold

  """

test "a limit applies to each tree, in its own currency" with scenarios {
  expect_answer("--ascii --risk --max-loss 0", gamble_and_fire, gamble_and_fire_answer)
}

const gamble_and_fire = """
                          50%
  [ ]-+-- Gamble --( )+-- Heads -- 30
      |               +-- Tails -- -4
      |
      |                   0%
      +-- Insure --( )+-- Void --- -50
      |   2           +-- Paid --- 7
      |
      +-- Sell -- 5

         1%
  ( )+-- Fire -- -£900
     +-- Calm -- £100
  """

const gamble_and_fire_answer = """
                                  50%  worth 30
          worth 13 (best)     +-- Heads -------------------- 30
      +== Gamble =========( )-+
      |                       |   50% (filled in)  worth -4
      |                       +-- Tails -------------------- -4
      |
      |                           0%  worth -50
  [ ]-+   worth 5             +-- Void --------------------- -50
      +-- Insure ---------( )-+
      |   cost 2              |   100% (filled in)  worth 7
      |                       +-- Paid --------------------- 7
      |
      |   worth 5
      +-- Sell --------------------------------------------- 5

  # At the start: choose Gamble, worth 13. That's 8 more than Insure and Sell.
  #
  #   Estimate              Now  Flips at  Move                In favor of
  #   probability of Heads  50%   ~26.47%  down ~23.53 points  Insure and Sell
  #   payoff of Heads        30        14  down 16             Insure and Sell
  #   probability of Tails  50%   ~73.53%  up ~23.53 points    Insure and Sell
  #   payoff of Tails        -4       -20  down 16             Insure and Sell
  #   payoff of Paid          7        15  up 8                Insure
  #   payoff of Sell          5        13  up 8                Sell
  #
  # When a probability moves, the others of its event keep their proportions.
  #
  # Risk, after all costs:
  #
  #   Plan      Worth  Worst  Best  Chance of a loss
  #   Gamble       13     -4    30               50%
  #   Insure        5      5     5                0%
  #   Sell          5      5     5                0%
  #   Within 0      5      5     5                0%
  #
  # Plan: Gamble
  #
  #   Result  Chance  This or worse  Ends at
  #       -4     50%            50%  Tails
  #       30     50%           100%  Heads
  #
  # Plan: Insure
  #
  #   Result  Chance  This or worse  Ends at
  #        5    100%           100%  Paid
  #
  # Plan: Sell
  #
  #   Result  Chance  This or worse  Ends at
  #        5    100%           100%  Sell
  #
  # Plan: Within 0
  #   At the start: choose Insure (tied).
  #
  #   Result  Chance  This or worse  Ends at
  #        5    100%           100%  Paid

          1%  worth -£900
      +-- Fire ----------------------- -£900
  ( )-+
      |   99% (filled in)  worth £100
      +-- Calm ----------------------- £100

  # At the start: worth £90 on average.
  #
  # Risk, after all costs:
  #
  #   Plan       Worth  Worst  Best  Chance of a loss
  #   Best plan    £90  -£900  £100                1%
  #
  # Plan: Best plan
  #
  #   Result  Chance  This or worse  Ends at
  #    -£900      1%             1%  Fire
  #     £100     99%           100%  Calm
  #
  # No plan keeps the loss within £0.

  """

test "a long list of tips is cut short, and a limit is shown in full" with scenarios {
  expect_answer("--ascii --max-loss 999.99", regions, regions_answer)
}

const regions = """
          10%
  ( )-+-- North --- 5
      |   10%
      +-- South --- 5
      |   10%
      +-- East ---- 5
      |   10%
      +-- West ---- 5
      |   10%
      +-- Online -- 5
      |
      +-- Nobody -- -1,000
  """

const regions_answer = """
          10%  worth 5
      +-- North ------------------------ 5
      |
      |   10%  worth 5
      +-- South ------------------------ 5
      |
      |   10%  worth 5
      +-- East ------------------------- 5
  ( )-+
      |   10%  worth 5
      +-- West ------------------------- 5
      |
      |   10%  worth 5
      +-- Online ----------------------- 5
      |
      |   50% (filled in)  worth -1,000
      +-- Nobody ----------------------- -1,000

  # At the start: worth -497.5 on average.
  #
  # Risk, after all costs:
  #
  #   Plan        Worth   Worst  Best  Chance of a loss
  #   Best plan  -497.5  -1,000     5               50%
  #
  # Plan: Best plan
  #
  #   Result  Chance  This or worse  Ends at
  #   -1,000     50%            50%  Nobody
  #        5     50%           100%  North, South, East and 2 others
  #
  # No plan keeps the loss within 999.99.

  """

const stay_or_go = "[ ]+-- Stay -- 1\n   +-- Go ---- 2\n"

test "a limit that isn't a plain amount is refused, by the option's name" with scenarios {
  with_tool(() => {
    limit = each(" 5%", " 1/2", " $30k", " -5", "=-0.01k", " -k", " 1,5", " 1e3", " (30k)", "=", "")
    found = run_command("--max-loss{limit}", input: stay_or_go)
    expect found.exit_code == 2 and found.stdout == "" and found.stderr.contains("--max-loss")
  })
}

test "a limit may be spelled as any cost is" with scenarios {
  with_tool(() => {
    limit = each("30000", "30,000", "30k", "30K", ".03M", "+30,000.00")
    expect run_command("--max-loss {limit} deal").stdout.contains("# Plan: Within $30,000\n")
  })
}

test "the help covers both options" with scenarios {
  with_tool(() => {
    help = run_command("--help").stdout
    expect help.contains("--risk  ") and help.contains("--max-loss AMOUNT  ")
  })
}

test "a comment is copied above its tree" with scenarios {
  expect_answer("", "# 30% is last year's win rate.\n{deal}", commented_deal_answer)
}

const commented_deal_answer = """
  # 30% is last year's win rate.

                                           30%  worth $500,000
             worth $130,000 (best)     ┌── Win ────────────────────── $500,000
         ╒══ Pursue ═══════════════( )─┤
         │   cost $20,000              │   70% (filled in)  worth $0
  [Deal]─┤                             └── Lose ───────────────────── $0
         │
         │   worth $0
         └── Walk away ────────────────────────────────────────────── $0

  # Deal: choose Pursue, worth $130,000. That's $130,000 more than Walk away.
  #
  #   Estimate                  Now       Flips at  Move               In favor of
  #   cost of Pursue        $20,000       $150,000  up $130,000        Walk away
  #   probability of Win        30%             4%  down 26 points     Walk away
  #   payoff of Win        $500,000    ~$66,666.67  down ~$433,333.33  Walk away
  #   probability of Lose       70%            96%  up 26 points       Walk away
  #   payoff of Lose             $0  ~-$185,714.29  down ~$185,714.29  Walk away
  #   payoff of Walk away        $0       $130,000  up $130,000        Walk away
  #
  # When a probability moves, the others of its event keep their proportions.

  """

test "comments are copied word for word, in order, from above and below" with scenarios {
  expect_answer("--ascii", odd_comments, odd_comments_answer)
}

const odd_comments = """
  ## Spring launch

     # Quotes from 3 March → both firm.  \t
  #
  # To check
  # To check

          +-- Hotel --- €9,000
          |   €4,000
  [Venue]-+
          +-- Office -- €3,000

  # Hotel asks\t€500 more\u{7}in June.\u{1b}

  """

const odd_comments_answer = """
  ## Spring launch
  # Quotes from 3 March → both firm.
  #
  # To check
  # To check
  # Hotel asks\t€500 more in June.

              worth €5,000 (best)
          +== Hotel ============== €9,000
  [Venue]-+   cost €4,000
          |   worth €3,000
          +-- Office ------------- €3,000

  # Venue: choose Hotel, worth €5,000. That's €2,000 more than Office.
  #
  #   Estimate             Now  Flips at  Move         In favor of
  #   cost of Hotel     €4,000    €6,000  up €2,000    Office
  #   payoff of Hotel   €9,000    €7,000  down €2,000  Office
  #   payoff of Office  €3,000    €5,000  up €2,000    Office

  """

test "a comment belongs to the next tree below it, or else to the last" with scenarios {
  expect_answer("--ascii", both_commented, both_commented_answer)
}

const both_commented = """
  # From the demo log
             40%
         +-- Signs --- $50k
  (Demo)-+
         +-- Passes -- $0
  # Prices include VAT.

  # The office is free on Fridays.
          +-- Hotel --- €9,000
          |   €4,000
  [Venue]-+
          +-- Office -- €3,000
  # Decide by Monday.
  """

const both_commented_answer = """
  # From the demo log

             40%  worth $50,000
         +-- Signs -------------------- $50,000
  (Demo)-+
         |   60% (filled in)  worth $0
         +-- Passes ------------------- $0

  # Demo: worth $20,000 on average.

  # Prices include VAT.
  # The office is free on Fridays.
  # Decide by Monday.

              worth €5,000 (best)
          +== Hotel ============== €9,000
  [Venue]-+   cost €4,000
          |   worth €3,000
          +-- Office ------------- €3,000

  # Venue: choose Hotel, worth €5,000. That's €2,000 more than Office.
  #
  #   Estimate             Now  Flips at  Move         In favor of
  #   cost of Hotel     €4,000    €6,000  up €2,000    Office
  #   payoff of Hotel   €9,000    €7,000  down €2,000  Office
  #   payoff of Office  €3,000    €5,000  up €2,000    Office

  """

test "a tree with no comments gets nothing above it" with scenarios {
  expect_answer("--ascii", second_commented, second_commented_answer)
}

const second_commented = """
             40%
         +-- Signs --- $50k
  (Demo)-+
         +-- Passes -- $0

  # Only the second tree has a comment.
          +-- Hotel --- €9,000
          |   €4,000
  [Venue]-+
          +-- Office -- €3,000
  """

const second_commented_answer = """
             40%  worth $50,000
         +-- Signs -------------------- $50,000
  (Demo)-+
         |   60% (filled in)  worth $0
         +-- Passes ------------------- $0

  # Demo: worth $20,000 on average.

  # Only the second tree has a comment.

              worth €5,000 (best)
          +== Hotel ============== €9,000
  [Venue]-+   cost €4,000
          |   worth €3,000
          +-- Office ------------- €3,000

  # Venue: choose Hotel, worth €5,000. That's €2,000 more than Office.
  #
  #   Estimate             Now  Flips at  Move         In favor of
  #   cost of Hotel     €4,000    €6,000  up €2,000    Office
  #   payoff of Hotel   €9,000    €7,000  down €2,000  Office
  #   payoff of Office  €3,000    €5,000  up €2,000    Office

  """

test "a rejected tree's comments are left out with it" with scenarios {
  with_tool(() => {
    found = run_command("--ascii", input: rejected_comments)
    expect found.exit_code == 1 and found.stdout == rejected_comments_answer
    expect found.stderr
      == [4, 16]
        .map(
          line => "workback: line {line}, column 1: this chance event is rejected: its probabilities add up to 90%, not 100%\n"
        )
        .join("")
  })
}

const rejected_comments = """
  # Acme is up in May.
             60%
         +-- Renews -- $80k
  (Acme)-+   30%
         +-- Leaves -- $0

  # From the demo log
             40%
         +-- Signs --- $50k
  (Demo)-+
         +-- Passes -- $0

  # Acme again, a year on.
             60%
         +-- Renews -- $80k
  (Acme)-+   30%
         +-- Leaves -- $0
  # Ask Acme.
  """

const rejected_comments_answer = """
  # From the demo log

             40%  worth $50,000
         +-- Signs -------------------- $50,000
  (Demo)-+
         |   60% (filled in)  worth $0
         +-- Passes ------------------- $0

  # Demo: worth $20,000 on average.

  """

test "a figure in a comment isn't counted, and gets no note" with scenarios {
  expect_answer("--ascii --max-loss 0", figures_in_comments, figures_in_comments_answer)
}

const figures_in_comments = """
  # A proposal has cost $20k before, and we won 30% of them.
      +-- Pursue ($20k) -- $15,000
  [ ]-+
      +-- Walk away ------ $0
  # Finance wants no loss at all.
  """

const figures_in_comments_answer = """
  # A proposal has cost $20k before, and we won 30% of them.
  # Finance wants no loss at all.

          worth $15,000 (best)
      +== Pursue ($20k) ======= $15,000
  [ ]-+
      |   worth $0
      +-- Walk away ----------- $0

  # Note: the amount in "Pursue ($20k)" is only part of a name. A cost goes below its branch.
  #
  # At the start: choose Pursue ($20k), worth $15,000. That's $15,000 more than Walk away.
  #
  #   Estimate                     Now  Flips at  Move          In favor of
  #   payoff of Pursue ($20k)  $15,000        $0  down $15,000  Walk away
  #   payoff of Walk away           $0   $15,000  up $15,000    Walk away
  #
  # Risk, after all costs:
  #
  #   Plan             Worth    Worst     Best  Chance of a loss
  #   Pursue ($20k)  $15,000  $15,000  $15,000                0%
  #   Walk away           $0       $0       $0                0%
  #   Within $0      $15,000  $15,000  $15,000                0%
  #
  # Plan: Pursue ($20k)
  #
  #    Result  Chance  This or worse  Ends at
  #   $15,000    100%           100%  Pursue ($20k)
  #
  # Plan: Walk away
  #
  #   Result  Chance  This or worse  Ends at
  #       $0    100%           100%  Walk away
  #
  # Plan: Within $0
  #   At the start: choose Pursue ($20k).
  #
  #    Result  Chance  This or worse  Ends at
  #   $15,000    100%           100%  Pursue ($20k)

  """

test "no comment is printed if the whole file is stopped, or has no tree" with scenarios {
  with_tool(() => {
    stray = "# Which first?\n    +-- Call -- 5\n[ ]-+\n    +-- Wait -- 3\n\n        20%\n"
    expect run_command("--ascii", input: stray) == refusal(
      1,
      "line 6, column 9: this isn't directly above or below a branch (start a comment with \"# \")",
    )
    expect run_command("", input: "# Nothing drawn yet.\n#\n")
      == refusal(1, "there's no tree in the input")
  })
}

test "carrying on from the output keeps my comments, old and new, and renews the report"
    with scenarios {
  with_tool(() => {
    first = run_command("--risk", input: "# Old\n{deal}").stdout
    edited = first.replace("cost $20,000", "cost $200k  ") + "# New\n"
    expected = run_command("", input: deal.replace("$20,000", "$200k  ")).stdout
    expect expected.contains("# Deal: choose Walk away")
    expect run_command("", input: edited) == CommandResult { stdout: "# Old\n# New\n\n{expected}" }
  })
}

test "the old report of a tree that's now rejected doesn't pass to the next tree" with scenarios {
  with_tool(() => {
    found = run_command("--ascii", input: second_commented_answer.replace("40%", "50%"))
    expect found.exit_code == 1
    expect found.stdout == "# Only{second_commented_answer.split_text("# Only")[1]}"
  })
}

const name_or_probability =
  "this could be a name or a probability: put the probability, or a ?, above the line"

test "half a percent that's written in words is refused, and isn't 50%" with scenarios {
  with_tool(() => {
    expect run_command("--ascii", input: breach)
      == refusal(1, "line 1, column 21: {name_or_probability}")
  })
}

const breach = """
                      Breach 0.5 percent
  [ ]-+-- Skip --( )-+---------------------- -$100,000
      |              +-- No breach -- $0
      +-- Insure -- -$2,000
  """

test "a percentage in words, or odds, stay in the name of a branch with a probability or a ?"
    with scenarios {
  expect_answer("--ascii", rates, rates_answer)
}

const rates = """
          Rates up 0.5 Per cent  30%
      +--------------------------------- 100
      |
      |   Rates down 1/4 pct 0.1
      +--------------------------------- 200
      |
      |   0.2 Flat
  ( )-+--------------------------------- 50
      |
      |   ?
      +-- Flood 1-in-100 --------------- 0

          90%
  ( )-+-- Dry -------- 10
      +-- Phase 2 ---- 0
  """

const rates_answer = """
          30%  worth 100
      +-- Rates up 0.5 Per cent --- 100
      |
      |   10%  worth 200
      +-- Rates down 1/4 pct ------ 200
  ( )-+
      |   20%  worth 50
      +-- Flat -------------------- 50
      |
      |   40% (filled in)  worth 0
      +-- Flood 1-in-100 ---------- 0

  # At the start: worth 60 on average.

          90%  worth 10
      +-- Dry --------------------- 10
  ( )-+
      |   10% (filled in)  worth 0
      +-- Phase 2 ----------------- 0

  # At the start: worth 9 on average.

  """

test "a name with the word cost and a digit gets a note, unless its branch has a cost"
    with scenarios {
  expect_answer("--ascii", costs_in_names, costs_in_names_answer)
}

const costs_in_names = """
                     +-- Pursue (cost: USD 20,000) -- 50,000
                     |
                     +-- Lease, 9,000 Costs --------- 45,000
                     |
  [Cost review 2027]-+-- Build, cost of 8,000 ------- 48,000
                     |   8,000
                     |
                     +-- Costa Rica 2 --------------- 30,000
                     |
                     +-- Low cost ------------------- 20,000
  """

const costs_in_names_answer = """
                         worth 50,000 (best)
                     +== Pursue (cost: USD 20,000) === 50,000
                     |
                     |   worth 45,000
                     +-- Lease, 9,000 Costs ---------- 45,000
                     |
                     |   worth 40,000
  [Cost review 2027]-+-- Build, cost of 8,000 -------- 48,000
                     |   cost 8,000
                     |   worth 30,000
                     +-- Costa Rica 2 ---------------- 30,000
                     |
                     |   worth 20,000
                     +-- Low cost -------------------- 20,000

  # Note: the amount in "Pursue (cost: USD 20,000)" is only part of a name. A cost goes below its branch.
  # Note: the amount in "Lease, 9,000 Costs" is only part of a name. A cost goes below its branch.
  #
  # Cost review 2027: choose Pursue (cost: USD 20,000), worth 50,000. That's 5,000 more than Lease, 9,000 Costs.
  #
  #   Estimate                                Now  Flips at  Move        In favor of
  #   payoff of Pursue (cost: USD 20,000)  50,000    45,000  down 5,000  Lease, 9,000 Costs
  #   payoff of Lease, 9,000 Costs         45,000    50,000  up 5,000    Lease, 9,000 Costs
  #   payoff of Build, cost of 8,000       48,000    58,000  up 10,000   Build, cost of 8,000
  #   payoff of Costa Rica 2               30,000    50,000  up 20,000   Costa Rica 2
  #   payoff of Low cost                   20,000    50,000  up 30,000   Low cost

  """

test "odds in a name are refused, and not overruled by filling in" with scenarios {
  with_tool(() => {
    name = each("Flood 1-in-100", "A one-in-100-year flood")
    input = "        90%\n( )-+-- Dry -- $0\n    +-- {name} -- -$500k\n"
    expect run_command("--ascii", input) == refusal(1, "line 3, column 9: {name_or_probability}")
  })
}

test "a verdict or a row that I've added a remark to is my comment" with scenarios {
  expect_answer("--ascii", remarked_deal, remarked_deal_answer)
}

const remarked_deal = """
                                           30%  worth $500,000
             worth $130,000 (best)     +-- Win ---------------------- $500,000
         +== Pursue ===============( )-+
         |   cost $25,000              |   70% (filled in)  worth $0
  [Deal]-+                             +-- Lose --------------------- $0
         |
         |   worth $0
         +-- Walk away ---------------------------------------------- $0

  # Deal: choose Pursue, worth $130,000. That's $130,000 more than Walk away. Agreed in May.
  #
  #   Estimate                  Now       Flips at  Move               In favor of
  #   cost of Pursue        $20,000       $150,000  up $130,000        Walk away   <- quote runs out in June
  #   probability of Win        30%             4%  down 26 points     Walk away
  #   payoff of Win        $500,000    ~$66,666.67  down ~$433,333.33  Walk away
  #   probability of Lose       70%            96%  up 26 points       Walk away
  #   payoff of Lose             $0  ~-$185,714.29  down ~$185,714.29  Walk away
  #   payoff of Walk away        $0       $130,000  up $130,000        Walk away
  #
  # When a probability moves, the others of its event keep their proportions.
  """

const remarked_deal_answer = """
  # Deal: choose Pursue, worth $130,000. That's $130,000 more than Walk away. Agreed in May.
  #   cost of Pursue        $20,000       $150,000  up $130,000        Walk away   <- quote runs out in June

                                           30%  worth $500,000
             worth $125,000 (best)     +-- Win ---------------------- $500,000
         +== Pursue ===============( )-+
         |   cost $25,000              |   70% (filled in)  worth $0
  [Deal]-+                             +-- Lose --------------------- $0
         |
         |   worth $0
         +-- Walk away ---------------------------------------------- $0

  # Deal: choose Pursue, worth $125,000. That's $125,000 more than Walk away.
  #
  #   Estimate                  Now       Flips at  Move               In favor of
  #   cost of Pursue        $25,000       $150,000  up $125,000        Walk away
  #   probability of Win        30%             5%  down 25 points     Walk away
  #   payoff of Win        $500,000    ~$83,333.33  down ~$416,666.67  Walk away
  #   probability of Lose       70%            95%  up 25 points       Walk away
  #   payoff of Lose             $0  ~-$178,571.43  down ~$178,571.43  Walk away
  #   payoff of Walk away        $0       $125,000  up $125,000        Walk away
  #
  # When a probability moves, the others of its event keep their proportions.

  """

test "a pick or a result that I've added a remark to is my comment" with scenarios {
  expect_answer("--ascii --risk", remarked_plan, remarked_plan_answer)
}

const remarked_plan = """
                                                                 50%  worth 100
                                         worth 50 (best)     +-- Win --------------------- 100
                                     +== Bid low ========( )-+
             worth 40 (best)         |                       |   50% (filled in)  worth 0
         +== Try ============[Price]-+                       +-- Lose -------------------- 0
         |   cost 10                 |
         |                           |   worth 30
  [Deal]-+                           +-- Bid --------------------------------------------- 30
         |
         |   worth 0
         +-- Skip ------------------------------------------------------------------------ 0

  # Deal: choose Try, worth 40. That's 40 more than Skip.
  #
  #   Estimate        Now  Flips at  Move   In favor of
  #   cost of Try      10        50  up 40  Skip
  #   payoff of Skip    0        40  up 40  Skip
  #
  # Price, after Try: choose Bid low, worth 50. That's 20 more than Bid.
  #
  #   Estimate             Now  Flips at  Move            In favor of
  #   probability of Win   50%       30%  down 20 points  Bid
  #   payoff of Win        100        60  down 40         Bid
  #   probability of Lose  50%       70%  up 20 points    Bid
  #   payoff of Lose         0       -40  down 40         Bid
  #   payoff of Bid         30        50  up 20           Bid
  #
  # When a probability moves, the others of its event keep their proportions.
  #
  # Risk, after all costs:
  #
  #   Plan  Worth  Worst  Best  Chance of a loss
  #   Try      40    -10    90               50%
  #   Skip      0      0     0                0%
  #
  # Plan: Try
  #   Price, after Try: choose Bid low. Check with finance.
  #
  #   Result  Chance  This or worse  Ends at
  #      -10     50%            50%  Lose (too much for us)
  #       90     50%           100%  Win
  #
  # Plan: Skip
  #
  #   Result  Chance  This or worse  Ends at
  #        0    100%           100%  Skip
  """

const remarked_plan_answer = """
  #   Price, after Try: choose Bid low. Check with finance.
  #      -10     50%            50%  Lose (too much for us)

                                                                 50%  worth 100
                                         worth 50 (best)     +-- Win --------------------- 100
                                     +== Bid low ========( )-+
             worth 40 (best)         |                       |   50% (filled in)  worth 0
         +== Try ============[Price]-+                       +-- Lose -------------------- 0
         |   cost 10                 |
         |                           |   worth 30
  [Deal]-+                           +-- Bid --------------------------------------------- 30
         |
         |   worth 0
         +-- Skip ------------------------------------------------------------------------ 0

  # Deal: choose Try, worth 40. That's 40 more than Skip.
  #
  #   Estimate        Now  Flips at  Move   In favor of
  #   cost of Try      10        50  up 40  Skip
  #   payoff of Skip    0        40  up 40  Skip
  #
  # Price, after Try: choose Bid low, worth 50. That's 20 more than Bid.
  #
  #   Estimate             Now  Flips at  Move            In favor of
  #   probability of Win   50%       30%  down 20 points  Bid
  #   payoff of Win        100        60  down 40         Bid
  #   probability of Lose  50%       70%  up 20 points    Bid
  #   payoff of Lose         0       -40  down 40         Bid
  #   payoff of Bid         30        50  up 20           Bid
  #
  # When a probability moves, the others of its event keep their proportions.
  #
  # Risk, after all costs:
  #
  #   Plan  Worth  Worst  Best  Chance of a loss
  #   Try      40    -10    90               50%
  #   Skip      0      0     0                0%
  #
  # Plan: Try
  #   Price, after Try: choose Bid low.
  #
  #   Result  Chance  This or worse  Ends at
  #      -10     50%            50%  Lose
  #       90     50%           100%  Win
  #
  # Plan: Skip
  #
  #   Result  Chance  This or worse  Ends at
  #        0    100%           100%  Skip

  """

test "each verdict that I've moved is copied above its own tree, and no old table is"
    with scenarios {
  expect_answer("--ascii", saved_verdicts, saved_verdicts_answer)
}

const saved_verdicts = """
  # Venue: choose Hotel, worth 9. That's 6 more than Office.

              worth 9 (best)
          +== Hotel ========= 9
  [Venue]-+
          |   worth 3
          +-- Office -------- 3

  #
  #   Estimate          Now  Flips at  Move    In favor of
  #   payoff of Hotel     9         3  down 6  Office
  #   payoff of Office    3         9  up 6    Office

  # Food: choose Dinner, worth 6. That's 2 more than Buffet.

             worth 4
         +-- Buffet -------- 4
  [Food]-+
         |   worth 6 (best)
         +== Dinner ======== 6

  #
  #   Estimate          Now  Flips at  Move    In favor of
  #   payoff of Buffet    4         6  up 2    Buffet
  #   payoff of Dinner    6         4  down 2  Buffet

  # Demo: worth 20 on average.

             40%  worth 50
         +-- Signs ------------------- 50
  (Demo)-+
         |   60% (filled in)  worth 0
         +-- Passes ------------------ 0
  """

const saved_verdicts_answer = """
  # Venue: choose Hotel, worth 9. That's 6 more than Office.

              worth 9 (best)
          +== Hotel ========= 9
  [Venue]-+
          |   worth 3
          +-- Office -------- 3

  # Venue: choose Hotel, worth 9. That's 6 more than Office.
  #
  #   Estimate          Now  Flips at  Move    In favor of
  #   payoff of Hotel     9         3  down 6  Office
  #   payoff of Office    3         9  up 6    Office

  # Food: choose Dinner, worth 6. That's 2 more than Buffet.

             worth 4
         +-- Buffet -------- 4
  [Food]-+
         |   worth 6 (best)
         +== Dinner ======== 6

  # Food: choose Dinner, worth 6. That's 2 more than Buffet.
  #
  #   Estimate          Now  Flips at  Move    In favor of
  #   payoff of Buffet    4         6  up 2    Buffet
  #   payoff of Dinner    6         4  down 2  Buffet

  # Demo: worth 20 on average.

             40%  worth 50
         +-- Signs ------------------- 50
  (Demo)-+
         |   60% (filled in)  worth 0
         +-- Passes ------------------ 0

  # Demo: worth 20 on average.

  """
