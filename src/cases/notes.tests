// Whole runs of the command, on names with figures that get a note, or that need none.
import server/scenarios { CommandResult, run_command }
import /src/main { expect_answer, refusal, with_tool }

test "an amount in a name isn't charged, and the report says so" with scenarios {
  expect_answer("--ascii", amount_in_name, amount_in_name_answer)
}

const amount_in_name = """
                                    30%
                                +-- Win ---- $50,000
      +-- Pursue ($20k) ----( )-+
      |                         +-- Lose --- $0
  [ ]-+
      +-- Walk away ------------------------ $0
  """

const amount_in_name_answer = """
                                       30%  worth $50,000
          worth $15,000 (best)     +-- Win ---------------------- $50,000
      +== Pursue ($20k) =======( )-+
      |                            |   70% (filled in)  worth $0
  [ ]-+                            +-- Lose --------------------- $0
      |
      |   worth $0
      +-- Walk away --------------------------------------------- $0

  # Note: the amount in "Pursue ($20k)" is only part of a name. A cost goes below its branch.
  #
  # At the start: choose Pursue ($20k), worth $15,000. That's $15,000 more than Walk away.
  #
  #   Estimate                 Now      Flips at  Move              In favor of
  #   probability of Win       30%            0%  down 30 points    Walk away
  #   payoff of Win        $50,000            $0  down $50,000      Walk away
  #   probability of Lose      70%          100%  up 30 points      Walk away
  #   payoff of Lose            $0  ~-$21,428.57  down ~$21,428.57  Walk away
  #   payoff of Walk away       $0       $15,000  up $15,000        Walk away
  #
  # When a probability moves, the others of its event keep their proportions.

  """

test "a cost below the line, even 0, stops the note" with scenarios {
  expect_answer("--ascii", several_amounts, several_amounts_answer)
}

const several_amounts = """
      +-- Bid $500 --------- $90
      |   0
      |
      +-- Bid, fee $5k ----- $80
  [ ]-+
      +-- Lease (1.5M) ----- $70
      |
      +-- Rent($9/month) --- $60
  """

const several_amounts_answer = """
          worth $90 (best)
      +== Bid $500 ========= $90
      |   cost $0
      |   worth $80
      +-- Bid, fee $5k ----- $80
  [ ]-+
      |   worth $70
      +-- Lease (1.5M) ----- $70
      |
      |   worth $60
      +-- Rent($9/month) --- $60

  # Note: the amount in "Bid, fee $5k" is only part of a name. A cost goes below its branch.
  # Note: the amount in "Lease (1.5M)" is only part of a name. A cost goes below its branch.
  # Note: the amount in "Rent($9/month)" is only part of a name. A cost goes below its branch.
  #
  # At the start: choose Bid $500, worth $90. That's $10 more than Bid, fee $5k.
  #
  #   Estimate                  Now  Flips at  Move      In favor of
  #   cost of Bid $500           $0       $10  up $10    Bid, fee $5k
  #   payoff of Bid $500        $90       $80  down $10  Bid, fee $5k
  #   payoff of Bid, fee $5k    $80       $90  up $10    Bid, fee $5k
  #   payoff of Lease (1.5M)    $70       $90  up $20    Lease (1.5M)
  #   payoff of Rent($9/month)  $60       $90  up $30    Rent($9/month)

  """

test "a rejected tree gets no note, and the next one gets its own" with scenarios {
  with_tool(() => {
    expect run_command("--ascii", input: two_events) == CommandResult {
      ..refusal(
        1,
        "line 3, column 1: this chance event is rejected: its probabilities add up to 120%, not 100%",
      ),
      stdout: two_events_answer,
    }
  })
}

const two_events = """
          60%
      +-- Sales $9k --- $900
  ( )-+
      |   60%
      +-- Flop -------- $0


          0.4
      +-- Sales 2k ---- $200
  ( )-+
      +-- Flop -------- $0
  """

const two_events_answer = """
          40%  worth $200
      +-- Sales 2k ----------------- $200
  ( )-+
      |   60% (filled in)  worth $0
      +-- Flop --------------------- $0

  # Note: the amount in "Sales 2k" is only part of a name. A cost goes below its branch.
  #
  # At the start: worth $80 on average.

  """

test "a square that's drawn for a circle is still a choice, and the report says so" with scenarios {
  expect_answer("", square_for_circle, square_for_circle_answer)
}

const square_for_circle = """
          Win 30%
      +------------ $100
  [ ]-+
      |   Lose 70%
      +------------ $0
  """

const square_for_circle_answer = """
          worth $100 (best)
      ╒══ Win 30% ══════════ $100
  [ ]─┤
      │   worth $0
      └── Lose 70% ───────── $0

  # Note: the number in "Win 30%" is only part of a name. A branch from a square has no probability.
  # Note: the number in "Lose 70%" is only part of a name. A branch from a square has no probability.
  #
  # At the start: choose Win 30%, worth $100. That's $100 more than Lose 70%.
  #
  #   Estimate             Now  Flips at  Move       In favor of
  #   payoff of Win 30%   $100        $0  down $100  Lose 70%
  #   payoff of Lose 70%    $0      $100  up $100    Lose 70%

  """

test "notes go from the top branch down, and none is repeated" with scenarios {
  expect_answer("--ascii", many_notes, many_notes_answer)
}

const many_notes = """
                                                          25%
                                                      +-- Fine -$2k --- $100
                 +-- Cut (10%) to $45 ---(Audit $1k)--+
                 |                                    +-- Clear ------- $500
                 |
  [Acme $2M]-----+                                        50%
                 |                                    +-- Fine -$2k --- $100
                 +-- Share 1/2 ----------(Audit $3k)--+
                     $50                              +-- Clear ------- $600
  """

const many_notes_answer = """
                                                     25%  worth $100
                 worth $400 (best)               +-- Fine -$2k ------------------ $100
             +== Cut (10%) to $45 ===(Audit $1k)-+
             |                                   |   75% (filled in)  worth $500
             |                                   +-- Clear ---------------------- $500
  [Acme $2M]-+
             |                                       50%  worth $100
             |   worth $300                      +-- Fine -$2k ------------------ $100
             +-- Share 1/2 ----------(Audit $3k)-+
                 cost $50                        |   50% (filled in)  worth $600
                                                 +-- Clear ---------------------- $600

  # Note: the amount in "Cut (10%) to $45" is only part of a name. A cost goes below its branch.
  # Note: the number in "Cut (10%) to $45" is only part of a name. A branch from a square has no probability.
  # Note: the amount in "Audit $1k" is only part of a name. A cost goes below its branch.
  # Note: the amount in "Fine -$2k" is only part of a name. A cost goes below its branch.
  # Note: the number in "Share 1/2" is only part of a name. A branch from a square has no probability.
  #
  # Acme $2M: choose Cut (10%) to $45, worth $400. That's $100 more than Share 1/2.
  #
  #   Estimate                                      Now  Flips at  Move            In favor of
  #   probability of Cut (10%) to $45 > Fine -$2k   25%       50%  up 25 points    Share 1/2
  #   payoff of Cut (10%) to $45 > Fine -$2k       $100     -$300  down $400       Share 1/2
  #   probability of Cut (10%) to $45 > Clear       75%       50%  down 25 points  Share 1/2
  #   payoff of Cut (10%) to $45 > Clear           $500  ~$366.67  down ~$133.33   Share 1/2
  #   probability of Share 1/2 > Fine -$2k          50%       30%  down 20 points  Share 1/2
  #   payoff of Share 1/2 > Fine -$2k              $100      $300  up $200         Share 1/2
  #   probability of Share 1/2 > Clear              50%       70%  up 20 points    Share 1/2
  #   payoff of Share 1/2 > Clear                  $600      $800  up $200         Share 1/2
  #
  # When a probability moves, the others of its event keep their proportions.

  """

test "a plain number, a percentage above 100 or an outcome's percentage gets no note"
    with scenarios {
  expect_answer("--ascii", no_notes, no_notes_answer)
}

const no_notes = """
                                     30%
                                 +-- Down 5% --- 100
      +-- B2B tier 1 --------( )-+
      |                          +-- Lose 50 --- 0
  [ ]-+
      +-- Pursue (20,000) ---------------------- 20
      |
      +-- Raise 150% --------------------------- 10
  """

const no_notes_answer = """
                                  30%  worth 100
          worth 30 (best)     +-- Down 5% ----------------- 100
      +== B2B tier 1 =====( )-+
      |                       |   70% (filled in)  worth 0
      |                       +-- Lose 50 ----------------- 0
      |
  [ ]-+   worth 20
      +-- Pursue (20,000) --------------------------------- 20
      |
      |   worth 10
      +-- Raise 150% -------------------------------------- 10

  # At the start: choose B2B tier 1, worth 30. That's 10 more than Pursue (20,000).
  #
  #   Estimate                   Now  Flips at  Move            In favor of
  #   probability of Down 5%     30%       20%  down 10 points  Pursue (20,000)
  #   payoff of Down 5%          100    ~66.67  down ~33.33     Pursue (20,000)
  #   probability of Lose 50     70%       80%  up 10 points    Pursue (20,000)
  #   payoff of Lose 50            0   ~-14.29  down ~14.29     Pursue (20,000)
  #   payoff of Pursue (20,000)   20        30  up 10           Pursue (20,000)
  #   payoff of Raise 150%        10        30  up 20           Raise 150%
  #
  # When a probability moves, the others of its event keep their proportions.

  """

test "a name with the word cost and a digit gets a note, unless its branch has a cost"
    with scenarios {
  expect_answer("--ascii", costs_in_names, costs_in_names_answer)
}

const costs_in_names = """
                     +-- Pursue (cost: USD 20,000) -- 50,000
                     |
                     +-- Lease, 9,000 Costs --------- 45,000
                     |
  [Cost review 2027]-+-- Build, cost of 8,000 ------- 48,000
                     |   8,000
                     |
                     +-- Costa Rica 2 --------------- 30,000
                     |
                     +-- Low cost ------------------- 20,000
  """

const costs_in_names_answer = """
                         worth 50,000 (best)
                     +== Pursue (cost: USD 20,000) === 50,000
                     |
                     |   worth 45,000
                     +-- Lease, 9,000 Costs ---------- 45,000
                     |
                     |   worth 40,000
  [Cost review 2027]-+-- Build, cost of 8,000 -------- 48,000
                     |   cost 8,000
                     |   worth 30,000
                     +-- Costa Rica 2 ---------------- 30,000
                     |
                     |   worth 20,000
                     +-- Low cost -------------------- 20,000

  # Note: the amount in "Pursue (cost: USD 20,000)" is only part of a name. A cost goes below its branch.
  # Note: the amount in "Lease, 9,000 Costs" is only part of a name. A cost goes below its branch.
  #
  # Cost review 2027: choose Pursue (cost: USD 20,000), worth 50,000. That's 5,000 more than Lease, 9,000 Costs.
  #
  #   Estimate                                Now  Flips at  Move        In favor of
  #   payoff of Pursue (cost: USD 20,000)  50,000    45,000  down 5,000  Lease, 9,000 Costs
  #   payoff of Lease, 9,000 Costs         45,000    50,000  up 5,000    Lease, 9,000 Costs
  #   payoff of Build, cost of 8,000       48,000    58,000  up 10,000   Build, cost of 8,000
  #   payoff of Costa Rica 2               30,000    50,000  up 20,000   Costa Rica 2
  #   payoff of Low cost                   20,000    50,000  up 30,000   Low cost

  """

test "punctuation ends a word in a name, unless it's part of a number" with scenarios {
  expect_answer("--ascii", punctuated, punctuated_answer)
}

const punctuated = """
  [ ]+-- Bid(20k) ------ 9
     +-- F-35B --------- 8
     +-- Fee 1,5M ------ 7
     +-- Low-cost 2 ---- 6
     +-- Costa Rica 2 -- 5
     +-- Win-30% ------- 4
     +-- Win ½ --------- 3
     +-- Price -10% ---- 2
  """

const punctuated_answer = """
          worth 9 (best)
      +== Bid(20k) ======= 9
      |
      |   worth 8
      +-- F-35B ---------- 8
      |
      |   worth 7
      +-- Fee 1,5M ------- 7
      |
      |   worth 6
      +-- Low-cost 2 ----- 6
  [ ]-+
      |   worth 5
      +-- Costa Rica 2 --- 5
      |
      |   worth 4
      +-- Win-30% -------- 4
      |
      |   worth 3
      +-- Win ½ ---------- 3
      |
      |   worth 2
      +-- Price -10% ----- 2

  # Note: the amount in "Bid(20k)" is only part of a name. A cost goes below its branch.
  # Note: the amount in "F-35B" is only part of a name. A cost goes below its branch.
  # Note: the amount in "Fee 1,5M" is only part of a name. A cost goes below its branch.
  # Note: the amount in "Low-cost 2" is only part of a name. A cost goes below its branch.
  # Note: the number in "Win-30%" is only part of a name. A branch from a square has no probability.
  # Note: the number in "Win ½" is only part of a name. A branch from a square has no probability.
  #
  # At the start: choose Bid(20k), worth 9. That's 1 more than F-35B.
  #
  #   Estimate                Now  Flips at  Move    In favor of
  #   payoff of Bid(20k)        9         8  down 1  F-35B
  #   payoff of F-35B           8         9  up 1    F-35B
  #   payoff of Fee 1,5M        7         9  up 2    Fee 1,5M
  #   payoff of Low-cost 2      6         9  up 3    Low-cost 2
  #   payoff of Costa Rica 2    5         9  up 4    Costa Rica 2
  #   payoff of Win-30%         4         9  up 5    Win-30%
  #   payoff of Win ½           3         9  up 6    Win ½
  #   payoff of Price -10%      2         9  up 7    Price -10%

  """
