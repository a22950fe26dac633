// These tests run the real main on a simulated machine.
import server/scenarios { CommandResult, run_command, start_command }

const deal = """
                               30%
                           +-- Win ---- $500,000
         +-- Pursue ---( )-+
         |   $20,000       +-- Lose --- $0
  [Deal]-+
         +-- Walk away ---------------- $0
  """

fn with_tool(scene: fn()) {
  scenarios.run(main, autostart: false, files: [("deal", deal)], scene)
}

fn refusal(exit_code: Int, message: Str) -> CommandResult {
  CommandResult { exit_code, stderr: "workback: {message}\n" }
}

test "a deal is worked out" with scenarios {
  with_tool(() => {
    expect run_command("--ascii deal") == CommandResult { stdout: deal_answer }
  })
}

const deal_answer = """
                                           30%  worth $500,000
             worth $130,000 (best)     +-- Win ---------------------- $500,000
         +== Pursue ===============( )-+
         |   cost $20,000              |   70% (filled in)  worth $0
  [Deal]-+                             +-- Lose --------------------- $0
         |
         |   worth $0
         +-- Walk away ---------------------------------------------- $0

  # Deal: choose Pursue, worth $130,000. That's $130,000 more than Walk away.
  #
  #   Estimate                  Now       Flips at  Move               In favor of
  #   cost of Pursue        $20,000       $150,000  up $130,000        Walk away
  #   probability of Win        30%             4%  down 26 points     Walk away
  #   payoff of Win        $500,000    ~$66,666.67  down ~$433,333.33  Walk away
  #   probability of Lose       70%            96%  up 26 points       Walk away
  #   payoff of Lose             $0  ~-$185,714.29  down ~$185,714.29  Walk away
  #   payoff of Walk away        $0       $130,000  up $130,000        Walk away
  #
  # When a probability moves, the others of its event keep their proportions.

  """

test "the output can be read again, from standard input" with scenarios {
  with_tool(() => {
    first = run_command("deal")
    expect first.stdout.contains("╒══ Pursue ══")
    expect run_command(each("", "-"), input: first.stdout) == first
  })
}

test "a filled-in probability that's edited in the output is never overruled" with scenarios {
  with_tool(() => {
    edited = deal_answer.replace("70% (filled in)", "50% (filled in)")
    expect run_command("", input: edited) == refusal(
      1,
      "line 3, column 34: this chance event is rejected: its probabilities add up to 80%, not 100% (to have one filled in again, replace it with ?)",
    )

    even_odds = run_command("", input: deal.replace("30%", "50%"))
    expect even_odds.exit_code == 0
    expect run_command("", input: edited.replace("30%  worth", "50%  worth")) == even_odds
    expect run_command(
      "",
      input: deal_answer
        .replace("30%  worth", "50%  worth")
        .replace("70% (filled in)", "?              "),
    ) == even_odds
  })
}

test "each rejected event is named, and the other trees are still worked out" with scenarios {
  with_tool(() => {
    result = run_command("", input: "{two_rejected_events}\n\n{deal}")
    expect result.exit_code == 1 and result.stdout == run_command("deal").stdout
    expect result.stderr.lines() == [
      "workback: line 2, column 1: this chance event is rejected: its probabilities add up to 99.9%, not 100%",
      "workback: line 4, column 13: this chance event is rejected: more than one probability is missing",
    ]
  })
}

const two_rejected_events = """
       33.3%
  ( )+------- 1
     | 66.6%
     +--------( )+--- 2
                 +--- 3
  """

test "input that can't be used" with scenarios {
  with_tool(() => {
    expect run_command("", input: "[ ]--")
      == refusal(1, "line 1, column 5: this branch ends without a payoff, a square or a circle")
    expect run_command("", input: "") == refusal(1, "there's no tree in the input")
    expect run_command("", input: [0xff]) == refusal(2, "the input isn't UTF-8 text")
    expect run_command("x") == refusal(2, "\"x\": no such file or folder")
    expect run_command("--wrong").exit_code == 2
  })
}

test "a reader that goes away ends the tool with 141" with scenarios {
  with_tool(() => {
    process = start_command("deal")
    process.close_output()
    expect process.wait_for_exit(1m) == 141
  })
}

// The answer is a drawing too, so it has to give itself again.
fn expect_answer(args: Str, drawing: Str, expected: Str) {
  with_tool(() => {
    expect run_command(args, input: drawing) == CommandResult { stdout: expected }
    expect run_command(args, input: expected) == CommandResult { stdout: expected }
  })
}

test "an amount in a name isn't charged, and the report says so" with scenarios {
  expect_answer("--ascii", amount_in_name, amount_in_name_answer)
}

const amount_in_name = """
                                    30%
                                +-- Win ---- $50,000
      +-- Pursue ($20k) ----( )-+
      |                         +-- Lose --- $0
  [ ]-+
      +-- Walk away ------------------------ $0
  """

const amount_in_name_answer = """
                                       30%  worth $50,000
          worth $15,000 (best)     +-- Win ---------------------- $50,000
      +== Pursue ($20k) =======( )-+
      |                            |   70% (filled in)  worth $0
  [ ]-+                            +-- Lose --------------------- $0
      |
      |   worth $0
      +-- Walk away --------------------------------------------- $0

  # Note: the amount in "Pursue ($20k)" is only part of a name. A cost goes below its branch.
  #
  # At the start: choose Pursue ($20k), worth $15,000. That's $15,000 more than Walk away.
  #
  #   Estimate                 Now      Flips at  Move              In favor of
  #   probability of Win       30%            0%  down 30 points    Walk away
  #   payoff of Win        $50,000            $0  down $50,000      Walk away
  #   probability of Lose      70%          100%  up 30 points      Walk away
  #   payoff of Lose            $0  ~-$21,428.57  down ~$21,428.57  Walk away
  #   payoff of Walk away       $0       $15,000  up $15,000        Walk away
  #
  # When a probability moves, the others of its event keep their proportions.

  """

test "a cost below the line, even 0, stops the note" with scenarios {
  expect_answer("--ascii", several_amounts, several_amounts_answer)
}

const several_amounts = """
      +-- Bid $500 --------- $90
      |   0
      |
      +-- Bid, fee $5k ----- $80
  [ ]-+
      +-- Lease (1.5M) ----- $70
      |
      +-- Rent($9/month) --- $60
  """

const several_amounts_answer = """
          worth $90 (best)
      +== Bid $500 ========= $90
      |   cost $0
      |   worth $80
      +-- Bid, fee $5k ----- $80
  [ ]-+
      |   worth $70
      +-- Lease (1.5M) ----- $70
      |
      |   worth $60
      +-- Rent($9/month) --- $60

  # Note: the amount in "Bid, fee $5k" is only part of a name. A cost goes below its branch.
  # Note: the amount in "Lease (1.5M)" is only part of a name. A cost goes below its branch.
  # Note: the amount in "Rent($9/month)" is only part of a name. A cost goes below its branch.
  #
  # At the start: choose Bid $500, worth $90. That's $10 more than Bid, fee $5k.
  #
  #   Estimate                  Now  Flips at  Move      In favor of
  #   cost of Bid $500           $0       $10  up $10    Bid, fee $5k
  #   payoff of Bid $500        $90       $80  down $10  Bid, fee $5k
  #   payoff of Bid, fee $5k    $80       $90  up $10    Bid, fee $5k
  #   payoff of Lease (1.5M)    $70       $90  up $20    Lease (1.5M)
  #   payoff of Rent($9/month)  $60       $90  up $30    Rent($9/month)

  """

test "a rejected tree gets no note, and the next one gets its own" with scenarios {
  with_tool(() => {
    expect run_command("--ascii", input: two_events) == CommandResult {
      ..refusal(
        1,
        "line 3, column 1: this chance event is rejected: its probabilities add up to 120%, not 100%",
      ),
      stdout: two_events_answer,
    }
  })
}

const two_events = """
          60%
      +-- Sales $9k --- $900
  ( )-+
      |   60%
      +-- Flop -------- $0


          0.4
      +-- Sales 2k ---- $200
  ( )-+
      +-- Flop -------- $0
  """

const two_events_answer = """
          40%  worth $200
      +-- Sales 2k ----------------- $200
  ( )-+
      |   60% (filled in)  worth $0
      +-- Flop --------------------- $0

  # Note: the amount in "Sales 2k" is only part of a name. A cost goes below its branch.
  #
  # At the start: worth $80 on average.

  """

test "an amount that's called a cost is refused, and not just noted" with scenarios {
  with_tool(() => {
    expect run_command("--ascii", input: called_a_cost) == refusal(
      1,
      "line 1, column 9: this could be a name or a cost: put the cost, or a 0, below the line",
    )
  })
}

const called_a_cost = """
      +-- Bid, cost $5k --- $4k
  [ ]-+
      +-- Pass ------------ $0
  """

test "a square that's drawn for a circle is still a choice, and the report says so" with scenarios {
  expect_answer("", square_for_circle, square_for_circle_answer)
}

const square_for_circle = """
          Win 30%
      +------------ $100
  [ ]-+
      |   Lose 70%
      +------------ $0
  """

const square_for_circle_answer = """
          worth $100 (best)
      ╒══ Win 30% ══════════ $100
  [ ]─┤
      │   worth $0
      └── Lose 70% ───────── $0

  # Note: the number in "Win 30%" is only part of a name. A branch from a square has no probability.
  # Note: the number in "Lose 70%" is only part of a name. A branch from a square has no probability.
  #
  # At the start: choose Win 30%, worth $100. That's $100 more than Lose 70%.
  #
  #   Estimate             Now  Flips at  Move       In favor of
  #   payoff of Win 30%   $100        $0  down $100  Lose 70%
  #   payoff of Lose 70%    $0      $100  up $100    Lose 70%

  """

test "notes go from the top branch down, and none is repeated" with scenarios {
  expect_answer("--ascii", many_notes, many_notes_answer)
}

const many_notes = """
                                                          25%
                                                      +-- Fine -$2k --- $100
                 +-- Cut (10%) to $45 ---(Audit $1k)--+
                 |                                    +-- Clear ------- $500
                 |
  [Acme $2M]-----+                                        50%
                 |                                    +-- Fine -$2k --- $100
                 +-- Share 1/2 ----------(Audit $3k)--+
                     $50                              +-- Clear ------- $600
  """

const many_notes_answer = """
                                                     25%  worth $100
                 worth $400 (best)               +-- Fine -$2k ------------------ $100
             +== Cut (10%) to $45 ===(Audit $1k)-+
             |                                   |   75% (filled in)  worth $500
             |                                   +-- Clear ---------------------- $500
  [Acme $2M]-+
             |                                       50%  worth $100
             |   worth $300                      +-- Fine -$2k ------------------ $100
             +-- Share 1/2 ----------(Audit $3k)-+
                 cost $50                        |   50% (filled in)  worth $600
                                                 +-- Clear ---------------------- $600

  # Note: the amount in "Cut (10%) to $45" is only part of a name. A cost goes below its branch.
  # Note: the number in "Cut (10%) to $45" is only part of a name. A branch from a square has no probability.
  # Note: the amount in "Audit $1k" is only part of a name. A cost goes below its branch.
  # Note: the amount in "Fine -$2k" is only part of a name. A cost goes below its branch.
  # Note: the number in "Share 1/2" is only part of a name. A branch from a square has no probability.
  #
  # Acme $2M: choose Cut (10%) to $45, worth $400. That's $100 more than Share 1/2.
  #
  #   Estimate                                      Now  Flips at  Move            In favor of
  #   probability of Cut (10%) to $45 > Fine -$2k   25%       50%  up 25 points    Share 1/2
  #   payoff of Cut (10%) to $45 > Fine -$2k       $100     -$300  down $400       Share 1/2
  #   probability of Cut (10%) to $45 > Clear       75%       50%  down 25 points  Share 1/2
  #   payoff of Cut (10%) to $45 > Clear           $500  ~$366.67  down ~$133.33   Share 1/2
  #   probability of Share 1/2 > Fine -$2k          50%       30%  down 20 points  Share 1/2
  #   payoff of Share 1/2 > Fine -$2k              $100      $300  up $200         Share 1/2
  #   probability of Share 1/2 > Clear              50%       70%  up 20 points    Share 1/2
  #   payoff of Share 1/2 > Clear                  $600      $800  up $200         Share 1/2
  #
  # When a probability moves, the others of its event keep their proportions.

  """

test "a plain number, a percentage above 100 or an outcome's percentage gets no note"
    with scenarios {
  expect_answer("--ascii", no_notes, no_notes_answer)
}

const no_notes = """
                                     30%
                                 +-- Down 5% --- 100
      +-- B2B tier 1 --------( )-+
      |                          +-- Lose 50 --- 0
  [ ]-+
      +-- Pursue (20,000) ---------------------- 20
      |
      +-- Raise 150% --------------------------- 10
  """

const no_notes_answer = """
                                  30%  worth 100
          worth 30 (best)     +-- Down 5% ----------------- 100
      +== B2B tier 1 =====( )-+
      |                       |   70% (filled in)  worth 0
      |                       +-- Lose 50 ----------------- 0
      |
  [ ]-+   worth 20
      +-- Pursue (20,000) --------------------------------- 20
      |
      |   worth 10
      +-- Raise 150% -------------------------------------- 10

  # At the start: choose B2B tier 1, worth 30. That's 10 more than Pursue (20,000).
  #
  #   Estimate                   Now  Flips at  Move            In favor of
  #   probability of Down 5%     30%       20%  down 10 points  Pursue (20,000)
  #   payoff of Down 5%          100    ~66.67  down ~33.33     Pursue (20,000)
  #   probability of Lose 50     70%       80%  up 10 points    Pursue (20,000)
  #   payoff of Lose 50            0   ~-14.29  down ~14.29     Pursue (20,000)
  #   payoff of Pursue (20,000)   20        30  up 10           Pursue (20,000)
  #   payoff of Raise 150%        10        30  up 20           Raise 150%
  #
  # When a probability moves, the others of its event keep their proportions.

  """
