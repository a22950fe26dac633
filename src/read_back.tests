// The output is a drawing too, so running it again has to give the same output, whatever its names.
import random
import ./answer
import ./fraction { whole }
import ./page
import ./redraw { Style }

fn expect_same_again(drawing: Str) {
  first = answer.of(drawing, each(Style.all))
  expect first.problems.is_empty()
  expect answer.of(first.output, :ascii) == answer.of(drawing, :ascii)

  with_risk = answer.of(drawing, :ascii, :with_limit(whole(0)))
  expect answer.of(with_risk.output, :ascii, :with_limit(whole(0))) == with_risk
}

test "the output can be run again when a name has a dash or brackets" {
  expect_same_again(
    each(
      "      Win - 30%\n( )+------------ 100\n   +------------ 0",
      "      (Win) 30%\n( )+------------ 100\n   +------------ 0",
      "      (no bid)\n[ ]+------------ 100\n   +------------ 0",
      "1) Launch ( )--- 100",
      "      [☺]\u{fe0f}\n[ ]------------ 100",
    )
  )
}

const name_parts: List<Text> = [
  "Win", "Win", "5", " ", " ", "-", "=", "_", "(", ")", "[", "]", "(a)", "[b]", "+", "<", "/", "?",
  ".", "#", "契",
]

// Each * is somewhere that a name can go.
const any_name_places: List<Text> = [
  "      *\n[ ]+------------------------------ 1\n   +-- 2",
  "      * 30%\n( )+------------------------------ 1\n   +-- 2",
  "      30% *\n( )+------------------------------ 1\n   +-- 2",
  "      * ( 30% )\n( )+------------------------------ 1\n   +-- 2",
  "      30% $ *k\n( )+------------------------------ 1\n   +-- 2",
  "[ ]-- * -- 1\n   5",
  "[ ]-- *  -- 1\n   5",
  "[ ]--(*)-- 1",
  "[ ]--[*]-- 1",
  "* ( )-- 1",
  "* [ ]-- 1",
]

test "whatever name is accepted, the output gives the same answer again" {
  set_time_limit(120s)
  var dice = random.new(u32(each(0..600))), written = ""
  for _ in 0..=dice.below(4) { written += name_parts[dice.below(name_parts.size)] }
  drawing = each(any_name_places).replace("*", written)
  if answer.of(drawing, :ascii).problems.is_empty() { expect_same_again(drawing) }
}

const report_words: List<Text> = [
  "Plan",
  "Plan: A",
  "Note",
  "After A",
  "A, after B",
  "A: choose B.",
  "Within 0",
  "Best plan",
  "worth 5 on average.",
  "A: worth 5 on average.",
  "A. That's 1 more than B",
  "A are tied, at 1.",
  "cost of A",
  "Estimate",
  "Result",
  "up A",
  "# A",
  "A\u{d4e}  B",
  "A \u{903} B",
  "A $5, 10% off",
]

test "an old report is left out even if its names are like a report's own words" {
  set_time_limit(120s)
  (outer, inner) = (each(report_words), each(report_words))
  gap = " ".repeat(page.text_width(outer) + 2)
  drawing = "[{outer}]+-- {inner} --[{inner}]-- {outer} -- 1\n{gap}+-- Other -- 0\n"
  expect_same_again("{drawing}\n# Mine\n{drawing}")
}

test "an old report is left out if a branch's name has joined up with the space beside it" {
  (first, second) = (each("\u{903}A", "A\u{d4e}"), each("\u{903}B", "B\u{d4e}"))
  expect_same_again("[ ]+-- {first}  -- 1\n   +-- {second}  -- 1\n   +-- C -- {each(0, 2)}")
}

test "a tree's own verdicts are left out, even if they could have the next tree's name" {
  first = each(
    "[Deal]+-- Win --[ ]-- Go -- 2\n      +-- Lose --[Price]-- Go -- 1",
    "[Deal]-- Win: big -- 2",
    "[Deal]+-- Win: big -- 2\n      +-- Lose -- 1",
    "[Deal: Win]-- Go -- 2",
    "[ ]-- Go -- 2",
  )
  name = each("", "Deal", "Deal: Win", "Deal: choose Win", "After Win", "Price, after Lose")
  expect_same_again("{first}\n\n[{name}]-- Go -- 3")
}
