// Decides what a phrase above or below a branch means, and which branch it belongs to.
import unicode
import ./figures { Figure }
import ./fraction { Fraction }
import ./hints
import ./name_words
import ./sketch { Kind }
import ./strokes

// The words that the redrawn tree puts around what it has worked out.
pub const value_prefix = "worth "
pub const best_suffix = " (best)"
pub const filled_in_suffix = " (filled in)"

// A cost belongs to the branch over the phrase, and the others to the branch under it.
pub type Meaning =
  | cost(Figure)
  | probability(Fraction)
  // a probability that an earlier run filled in, and that may have been edited
  | filled_in(Fraction)
  | left_out  // a ? in place of a probability
  | name(Text)
  | probability_or_cost(Figure)  // a bare number from 0 to 1, between two branches
  | value                        // what an earlier run found the branch to be worth

// Whether there's a branch directly over the phrase, and what the one directly under it leaves.
pub data Neighbors { has_over: Bool, under: Kind? }

pub table Misfit        | message: Str {
  unattached            | "this isn't directly above or below a branch (start a comment with \"# \")"
  not_a_figure          | "expected one figure such as 30%, 1/3 or $20k, with two spaces before the next"
  not_a_cost            | "only a cost, such as 500 or $20k, can be below a branch"
  cost_above            | "a cost goes below its branch, not above it"
  negative_cost         | "write a cost without a minus sign, since it's always subtracted"
  probability_below     | "a probability goes above its branch, not below it"
  probability_of_option | "a branch from a square has no probability, and its cost goes below it"
  not_a_probability     | "a probability is from 0 to 1, or from 0% to 100%, and a cost goes below"
  amount_or_probability | "this could be an amount or a probability: write it as in $0.5M or 50%, with two spaces before any name"
  stray_question_mark   | "a ? can only stand for a probability, above a branch from a circle"
  name_or_cost          | "this could be a name or the upper branch's cost: add a blank row"
}

// The value that an earlier run wrote isn't a name or a figure, so that a redrawn tree can be read
// again.
fn is_result(phrase: Str) -> Bool {
  value = phrase.strip_prefix(value_prefix) else return false
  figures.parse(value.trim_suffix(best_suffix).trim_prefix("~")) is some(figure)
    and figure.form is not :share
}

fn place_figure(take figure: Figure, neighbors: Neighbors) -> Meaning {
  if neighbors.under == :chance and figure.is_probability() {
    if neighbors.has_over and figure.form is :bare { return :probability_or_cost(figure) }
    return :probability(figure.value)
  }

  if neighbors.has_over and figure.form is not :share {
    if figure.value.is_negative() { fail Misfit.negative_cost }
    return :cost(figure)
  }

  if figure.form is :amount { fail Misfit.cost_above }
  match neighbors.under {
    none => fail Misfit.probability_below
    some(:choice) => fail Misfit.probability_of_option
    some(:chance) => fail Misfit.not_a_probability
  }
}

// Nothing shows whether this number or one of its siblings was edited, so it has to be kept.
fn place_filled_in(number: Str, neighbors: Neighbors) -> List<Meaning> {
  if number == "" or number == "?" { return read("?", neighbors) }
  figure = figures.parse_labeled(number) else fail Misfit.not_a_figure
  under = neighbors.under else fail Misfit.probability_below
  if under is :choice { fail Misfit.probability_of_option }
  if not figure.is_probability() { fail Misfit.not_a_probability }
  [:filled_in(figure.value)]
}

// Takes text with a digit in it. It's no name if it's one word such as 3O%, or has no letters.
fn is_mistyped_figure(text: Str) -> Bool {
  chars = text.char_list()
  if text.has(' ') { not chars.any(unicode.is_letter) } else { not unicode.is_letter(chars[0]) }
}

// Drops what only set a name apart from its probability, as in "Win - 30%" or "Win ( 30% )". On a
// line, that would be read as a gap or a shape.
fn without_separators(words: [Str]) -> Text {
  var kept = List<Text>()
  for word in words.join(" ").replace("( )", " ").replace("[ ]", " ").words() {
    if not kept.is_empty() or not strokes.is_dash(word) { kept.push(word) }
  }

  while kept.last() is some(word) and strokes.is_dash(word) { _ = kept.pop() }
  kept.join(" ")
}

// Reads a name, which may have a probability in it, as in "Win (30%)".
fn place_words(words: [Str], neighbors: Neighbors) -> List<Meaning> {
  under = neighbors.under else fail Misfit.not_a_cost
  var found = List<Meaning>(), in_name = List<Str>()
  in_odds = hints.words_in_odds(words)
  for at, word in words {
    // The 0.5 in "0.5 percent" or "0.5 in 100" is only part of a probability.
    if under is :chance
        and figures.probability_among_words(word) is some(value)
        and not hints.is_marked_as_percent(words, at)
        and not in_odds.has(at) {
      if hints.is_marked_as_money(words, at) { fail Misfit.amount_or_probability }
      found.push(:probability(value))
    } else {
      in_name.push(word)
    }
  }

  name = without_separators(in_name)
  if name_words.has_digit(name) {
    if is_mistyped_figure(name) or figures.parse(name) is not none { fail Misfit.not_a_figure }
    if neighbors.has_over { fail Misfit.name_or_cost }
  }

  if name.is_empty() { found } else { found + [:name(name)] }
}

pub fn read(phrase: Str, neighbors: Neighbors) -> List<Meaning> {
  if not neighbors.has_over and neighbors.under is none { fail Misfit.unattached }
  if phrase == "?" {
    if neighbors.under != :chance { fail Misfit.stray_question_mark }
    return [:left_out]
  }

  if neighbors.under is not none and is_result(phrase) { return [:value] }

  text = phrase.replace("p = ", "p=").replace("P = ", "P=").replace(" %", "%")
  if text.strip_suffix(filled_in_suffix.trim()) is some(number) {
    return place_filled_in(number.trim(), neighbors)
  }

  if figures.parse_labeled(text) is some(figure) { return [place_figure(figure, neighbors)] }
  place_words(text.words().list(), neighbors)
}
