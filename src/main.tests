// These tests run the real main on a simulated machine, and try its input, options and exit codes.
// The files in cases/ run it in the same way, each on its own subject.
import server/scenarios { CommandResult, run_command, start_command }

pub const deal = """
                               30%
                           +-- Win ---- $500,000
         +-- Pursue ---( )-+
         |   $20,000       +-- Lose --- $0
  [Deal]-+
         +-- Walk away ---------------- $0
  """

pub fn with_tool(scene: fn()) {
  scenarios.run(main, autostart: false, files: [("deal", deal)], scene)
}

pub fn refusal(exit_code: Int, message: Str) -> CommandResult {
  CommandResult { exit_code, stderr: "workback: {message}\n" }
}

// The answer is a drawing too, so it has to give itself again.
pub fn expect_answer(args: Str, drawing: Str, expected: Str) {
  with_tool(() => {
    expect run_command(args, input: drawing) == CommandResult { stdout: expected }
    expect run_command(args, input: expected) == CommandResult { stdout: expected }
  })
}

test "a deal is worked out" with scenarios {
  with_tool(() => {
    expect run_command("--ascii deal") == CommandResult { stdout: deal_answer }
  })
}

const deal_answer = """
                                           30%  worth $500,000
             worth $130,000 (best)     +-- Win ---------------------- $500,000
         +== Pursue ===============( )-+
         |   cost $20,000              |   70% (filled in)  worth $0
  [Deal]-+                             +-- Lose --------------------- $0
         |
         |   worth $0
         +-- Walk away ---------------------------------------------- $0

  # Deal: choose Pursue, worth $130,000. That's $130,000 more than Walk away.
  #
  #   Estimate                  Now       Flips at  Move               In favor of
  #   cost of Pursue        $20,000       $150,000  up $130,000        Walk away
  #   probability of Win        30%             4%  down 26 points     Walk away
  #   payoff of Win        $500,000    ~$66,666.67  down ~$433,333.33  Walk away
  #   probability of Lose       70%            96%  up 26 points       Walk away
  #   payoff of Lose             $0  ~-$185,714.29  down ~$185,714.29  Walk away
  #   payoff of Walk away        $0       $130,000  up $130,000        Walk away
  #
  # When a probability moves, the others of its event keep their proportions.

  """

test "the output can be read again, from standard input" with scenarios {
  with_tool(() => {
    first = run_command("deal")
    expect first.stdout.contains("╒══ Pursue ══")
    expect run_command(each("", "-"), input: first.stdout) == first
  })
}

test "a filled-in probability that's edited in the output is never overruled" with scenarios {
  with_tool(() => {
    edited = deal_answer.replace("70% (filled in)", "50% (filled in)")
    expect run_command("", input: edited) == refusal(
      1,
      "line 3, column 34: this chance event is rejected: its probabilities add up to 80%, not 100% (to have one filled in again, replace it with ?)",
    )

    even_odds = run_command("", input: deal.replace("30%", "50%"))
    expect even_odds.exit_code == 0
    expect run_command("", input: edited.replace("30%  worth", "50%  worth")) == even_odds
    expect run_command(
      "",
      input: deal_answer
        .replace("30%  worth", "50%  worth")
        .replace("70% (filled in)", "?              "),
    ) == even_odds
  })
}

test "each rejected event is named, and the other trees are still worked out" with scenarios {
  with_tool(() => {
    result = run_command("", input: "{two_rejected_events}\n\n{deal}")
    expect result.exit_code == 1 and result.stdout == run_command("deal").stdout
    expect result.stderr.lines() == [
      "workback: line 2, column 1: this chance event is rejected: its probabilities add up to 99.9%, not 100%",
      "workback: line 4, column 13: this chance event is rejected: more than one probability is missing",
    ]
  })
}

const two_rejected_events = """
       33.3%
  ( )+------- 1
     | 66.6%
     +--------( )+--- 2
                 +--- 3
  """

test "input that can't be used" with scenarios {
  with_tool(() => {
    expect run_command("", input: "[ ]--")
      == refusal(1, "line 1, column 5: this branch ends without a payoff, a square or a circle")
    expect run_command("", input: "") == refusal(1, "there's no tree in the input")
    expect run_command("", input: [0xff]) == refusal(2, "the input isn't UTF-8 text")
    expect run_command("x") == refusal(2, "\"x\": no such file or folder")
    expect run_command("--wrong").exit_code == 2
  })
}

test "a reader that goes away ends the tool with 141" with scenarios {
  with_tool(() => {
    process = start_command("deal")
    process.close_output()
    expect process.wait_for_exit(1m) == 141
  })
}

test "the help covers both options" with scenarios {
  with_tool(() => {
    help = run_command("--help").stdout
    expect help.contains("--risk  ") and help.contains("--max-loss AMOUNT  ")
  })
}
