// These tests go from a drawing to the notes that are printed for it.
import random
import ./answer
import ./by_hand
import ./helpers { any_tree }
import ./printed { split_output }
import ./sketch

fn amount_line(name: Str) -> Text {
  "# Note: the amount in \"{name}\" is only part of a name. A cost goes below its branch."
}

fn probability_line(name: Str) -> Text {
  "# Note: the number in \"{name}\" is only part of a name. A branch from a square has no probability."
}

// Returns the output, which has to give itself again.
fn output_of(drawing: Str) -> Text {
  found = answer.of(drawing, :box)
  expect found.problems.is_empty()
  expect answer.of(found.output, :box) == found
  found.output
}

fn noted(drawing: Str) -> List<Text> {
  output_of(drawing).lines().filter(line => line.starts_with("# Note")).map(line => Text(line))
}

// Each * is a name that's on, above or at the end of a branch, which is the last row.
const branch_name_places: List<Text> = [
  "[ ]-- *  -- 1",
  "   ?\n( )-- *  -- 1",
  "    *\n[ ]------ 1",
  "    *  100%\n( ){"-".repeat(70)} 1",
  "[ ]------[*]-- 1",
  "   ?\n( )------(*)-- 1",
]

// Each * is a word, with what may be around it.
const around_one_word: List<Text> = [
  "Go *",
  "* go",
  "Go * now",
  "Go (*)",
  "Go [*]",
  "Go \{*}",
  "Go (*),",
  "Go *.",
  "Go *?!",
  "Go ~*",
  "Go +*",
  "Go \"*\"",
  "Go “*”",
  "Go （*）",
  "Go *…",
  "Go(*)",
  "Go:*",
  "Go,*",
  "Go */year",
]

fn expect_amount_noted(name: Str) {
  drawing = each(branch_name_places).replace("*", name)
  expect noted(drawing) == [amount_line(name)]
  expect noted("{drawing}\n    {each(0, 7)}") == []
}

test "a currency sign and a digit are an amount wherever they are in a name" {
  expect_amount_noted(
    each(
      "Bid, fee $5k",
      "Bid -$5k",
      "Rent($9/month)",
      "US$5",
      "Go 5 €",
      "£ plan 2",
      "Go ₩500",
      "Go ¥５",
    )
  )
}

test "a number with k, M or B is an amount whatever is around it" {
  set_time_limit(120s)
  number = each("20k", "20K", "1.5M", "2m", ".5B", "1,200b", "1,5M", "-20k", "−20k", "２０k")
  expect_amount_noted(each(around_one_word).replace("*", number))
}

test "no other word is an amount" {
  set_time_limit(120s)
  word = each("20,000", "50", "2.5", "B2B", "20kg", "500m²", "Q4M", "k", "$", "€uro")
  expect noted(each(branch_name_places).replace("*", each(around_one_word).replace("*", word)))
    == []
}

expect noted(each("[Acme $2M]-- 1", "Acme 2M ( )-- 1")) == []

const option_places: List<Text> = ["[ ]-- *  -- 1", "    *\n[ ]------ 1"]

test "a percentage, a fraction or a decimal from 0 to 1 is noted in an option's name" {
  set_time_limit(120s)
  number = each(
    "30%",
    "0%",
    "100%",
    "12.5%",
    "1/3",
    "0/2",
    "2/2",
    "0.3",
    ".3",
    "0.0",
    "1.0",
    "p=0.3",
    "0,3",
    "½",
    "５０％",
  )
  name = each(around_one_word).replace("*", number)
  drawing = each(option_places).replace("*", name)
  expect noted(drawing + each("", "\n    7")) == [probability_line(name)]
}

test "no other word is a probability" {
  set_time_limit(120s)
  word = each(
    "0",
    "1",
    "50",
    "1,000",
    "101%",
    "1.01",
    "24/7",
    "1/0",
    "-10%",
    "−0.5",
    "-.5",
    "v0.5",
    "No.5",
    "0.1.2",
    "1/2/2027",
    "0.5kg",
    "0.5M",
    "$0.50",
    "$.50",
    "$-0.50",
    "0.50€",
  )
  drawing = each(option_places).replace("*", each(around_one_word).replace("*", word))
  expect noted("{drawing}\n    0") == []
}

expect noted("[ ]-- Win-30% -- 1") == [probability_line("Win-30%")]
expect noted("[ ]-- Win 30 % -- 1") == [probability_line("Win 30 %")]
expect noted("    - Win 30 %\n[ ]------ 1") == [probability_line("Win 30%")]

test "only an option's name is noted for a probability" {
  expect noted(each("[Win 30%]-- 1", "[ ]--[Win 30%]-- 1", "[ ]--(Win 30%)-- 1")) == []
  expect noted("   {each("?", "100%")}\n( )-- Down 5% -- 1") == []
}

const amounts: List<Text> = ["Bid $5", "Fee (20k)", "Go 1.5M", "契約 €3", "$4, 10% off"]
const probabilities: List<Text> = ["Win 30%", "Share (1/2)", "$4, 10% off"]
const other_names: List<Text> = ["", "Win", "Plan 2", "B2B"]

// Above an outcome, a probability would be read as one, so it's only put in names after a square.
fn pick_name(edit dice: random.Rng, after: sketch.Kind) -> Text {
  names = (amounts + probabilities + other_names).filter(
    name => after is :choice or not probabilities.has(name)
  )
  names[dice.below(names.size)]
}

// Gives out names at random, and adds the note that each one calls for.
fn name_at_random(edit fork: sketch.Fork, edit dice: random.Rng, edit expected: List<Text>) {
  for edit branch in fork.branches {
    branch.name = pick_name(edit dice, after: fork.kind)
    if branch.cost is none and amounts.has(branch.name) {
      expected.push_unique(amount_line(branch.name))
    }

    if probabilities.has(branch.name) { expected.push_unique(probability_line(branch.name)) }

    if edit branch.to is :fork(next) {
      next.name = pick_name(edit dice, after: fork.kind)
      if branch.cost is none and amounts.has(next.name) {
        expected.push_unique(amount_line(next.name))
      }

      name_at_random(edit next, edit dice, edit expected)
    }
  }
}

// Puts letters in place of the digits of the names that get notes, which moves nothing.
fn without_figures(take text: Text) -> Text {
  for name in amounts + probabilities {
    text =
      text.replace(name, name.char_list().map(c => if c.is_digit() { "x" } else { "{c}" }).join(""))
  }

  text
}

test "a report opens with each note that its tree calls for, in order, and nothing else changes" {
  set_time_limit(120s)
  seed = u32(each(0..400))
  var drawn = any_tree(seed, is_deep: seed % 4 == 0), dice = random.new(seed)
  var expected = List<Text>()
  drawn.name = pick_name(edit dice, after: :choice)
  name_at_random(edit drawn, edit dice, edit expected)
  input = by_hand.drawing(drawn, seed + 1)

  (drawing, report) = split_output(output_of(input))
  opening = if expected.is_empty() { "" } else { "{expected.join("\n")}\n#\n" }
  expect report.starts_with(opening)
  expect without_figures("{drawing}\n\n{report[opening.size..]}")
    == output_of(without_figures(input))
}

const cost_words: List<Text> = ["cost", "costs", "COST", "Costs"]
const figure_words: List<Text> = ["20,000", "7", "2.5", "Q3", "1.5bn", "２０", "٥"]
const other_words: List<Text> = ["of", "is", "USD", "about", "Costa", "accost", "costly", "Costco"]
const word_gaps: List<Text> = [" ", " ", ", ", ": ", "-", "/", "_", "; ", " ~", "…", " “"]

// Makes a name of words in any order, and says whether it has both the word cost and a digit.
fn any_wording(seed: u32) -> (Text, Bool) {
  var dice = random.new(seed), name = "Go", has_cost = false, has_digit = false
  for _ in 0..=dice.below(4) {
    pool = [cost_words, figure_words, other_words][dice.below(3)]
    word = pool[dice.below(pool.size)]
    name += word_gaps[dice.below(word_gaps.size)]
    name += if dice.below(4) == 0 { "({word})" } else { word }
    has_cost = has_cost or cost_words.has(word)
    has_digit = has_digit or figure_words.has(word)
  }

  // A stroke that touches a bracket is a line to or from a circle, so it can't be in a name.
  for stroke in ["-", "_"] {
    name = name.replace("{stroke}(", " (").replace("){stroke}", ") ")
  }

  (name, has_cost and has_digit)
}

test "a name with the word cost and a digit is refused or noted, in any order and with any words" {
  set_time_limit(120s)
  (name, names_a_cost) = any_wording(u32(each(0..400)))
  drawing = each(branch_name_places).replace("*", name)
  expect noted("{drawing}\n    0") == []

  problems = answer.of(drawing, :box).problems
  if problems.is_empty() {
    expect noted(drawing) == if names_a_cost { [amount_line(name)] } else { [] }
    expect noted("[{name}]-- 1") == []
  } else {
    expect names_a_cost and problems[0].message.starts_with("this could be a name or a cost")
  }
}
