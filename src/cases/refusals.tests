// Whole runs of the command, on names with figures that are refused.
import server/scenarios { run_command }
import /src/main { expect_answer, refusal, with_tool }
import /src/refusals { name_or_cost, name_or_probability }

test "an amount that's called a cost is refused, and not just noted" with scenarios {
  with_tool(() => {
    expect run_command("--ascii", input: called_a_cost)
      == refusal(1, "line 1, column 9: {name_or_cost}")
  })
}

const called_a_cost = """
      +-- Bid, cost $5k --- $4k
  [ ]-+
      +-- Pass ------------ $0
  """

test "half a percent that's written in words is refused, and isn't 50%" with scenarios {
  with_tool(() => {
    expect run_command("--ascii", input: breach)
      == refusal(1, "line 1, column 21: {name_or_probability}")
  })
}

const breach = """
                      Breach 0.5 percent
  [ ]-+-- Skip --( )-+---------------------- -$100,000
      |              +-- No breach -- $0
      +-- Insure -- -$2,000
  """

test "odds in a name are refused, and not overruled by filling in" with scenarios {
  with_tool(() => {
    name = each("Flood 1-in-100", "A one-in-100-year flood")
    input = "        90%\n( )-+-- Dry -- $0\n    +-- {name} -- -$500k\n"
    expect run_command("--ascii", input) == refusal(1, "line 3, column 9: {name_or_probability}")
  })
}

test "a percentage in words, or odds, stay in the name of a branch with a probability or a ?"
    with scenarios {
  expect_answer("--ascii", rates, rates_answer)
}

const rates = """
          Rates up 0.5 Per cent  30%
      +--------------------------------- 100
      |
      |   Rates down 1/4 pct 0.1
      +--------------------------------- 200
      |
      |   0.2 Flat
  ( )-+--------------------------------- 50
      |
      |   ?
      +-- Flood 1-in-100 --------------- 0

          90%
  ( )-+-- Dry -------- 10
      +-- Phase 2 ---- 0
  """

const rates_answer = """
          30%  worth 100
      +-- Rates up 0.5 Per cent --- 100
      |
      |   10%  worth 200
      +-- Rates down 1/4 pct ------ 200
  ( )-+
      |   20%  worth 50
      +-- Flat -------------------- 50
      |
      |   40% (filled in)  worth 0
      +-- Flood 1-in-100 ---------- 0

  # At the start: worth 60 on average.

          90%  worth 10
      +-- Dry --------------------- 10
  ( )-+
      |   10% (filled in)  worth 0
      +-- Phase 2 ----------------- 0

  # At the start: worth 9 on average.

  """

test "a number that only looks like odds or a percentage isn't refused" with scenarios {
  expect_answer("--ascii", near_misses, near_misses_answer)
}

const near_misses = """
           Win 30% in 2027
  (Year)+------------------------- 100
        |
        |  Flood 0.5 per century
        +------------------------- -20
        |
        +-- Phase 1: 100 units --- 10
  """

const near_misses_answer = """
             30%  worth 100
         +-- Win in 2027 -------------- 100
         |
         |   50%  worth -20
  (Year)-+-- Flood per century -------- -20
         |
         |   20% (filled in)  worth 10
         +-- Phase 1: 100 units ------- 10

  # Year: worth 22 on average.

  """

test "a decimal before the word in and a year is refused as odds" with scenarios {
  with_tool(() => {
    expect run_command("--ascii", input: in_a_year)
      == refusal(1, "line 1, column 7: {name_or_probability}")
  })
}

const in_a_year = """
        Win 0.3 in 2027
  ( )+-------------------- 100
     |
     +-- Lose ------------ 0
  """
