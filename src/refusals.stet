// The names that stop a file, because a figure in them may have been meant to count, and the answer
// would be wrong without it. A figure that's likelier to be just part of a name is for notes.stet.
import ./figures
import ./hints
import ./name_words { with_ascii_numbers }
import ./page { Span }

const probability_labels: List<Text> = ["p", "prob", "probability", "chance", "odds"]

// As in "p 50" or "odds 2:1".
fn has_labeled_probability(words: [Str]) -> Bool {
  for at in 1..words.size {
    is_number = name_words.has_digit(name_words.trimmed(words[at]).first_bytes(1))
    if is_number and probability_labels.has(name_words.trimmed(words[at - 1])) { return true }
  }

  false
}

// As in 0.5, 0,5 or 1/2, but not a whole number.
fn is_part_of_one(number: Str) -> Bool {
  number.starts_with("0,") or figures.probability_among_words(number) is not none
}

fn could_be_probability(word: Str) -> Bool {
  if figures.parse_labeled(word)?.form == :amount { return false }
  word.trim_prefix("(").starts_with("p=") or name_words.number_runs(word).any(is_part_of_one)
}

// Whether a name has something in it that could have been meant as a probability, even a mistyped
// one such as 150%. It errs toward yes.
fn is_refused_for_probability(name: Str) -> Bool {
  text = with_ascii_numbers(name).lower_ascii().replace(" =", "=")
  words = text.words().list()
  hints.mentions_percent(text)
    or not hints.words_in_odds(words).is_empty()
    or has_labeled_probability(words)
    or words.any(could_be_probability)
}

// Whether a name calls something a cost, and says how much. "Low cost 30%" doesn't.
fn is_refused_for_cost(name: Str) -> Bool {
  lower = with_ascii_numbers(name).lower_ascii()
  words = name_words.labels_and_figures(lower)
  has_amount = words.any(word => figures.parse_labeled(word)?.form == :amount)
  for at, word in words {
    if word.starts_with("cost") and figures.parse_labeled(word) is not none { return true }
    if not hints.is_cost_label(word) { continue }
    has_number = words.get(at + 1) is some(next) and figures.parse_labeled(next)?.form == :bare
    if has_amount or has_number { return true }
  }

  false
}

// Filling in a branch's probability would overrule one that's been taken for part of a name.
pub fn check_not_probability(name: Str, span: Span) {
  if is_refused_for_probability(name) {
    fail span.problem(
      "this could be a name or a probability: put the probability, or a ?, above the line"
    )
  }
}

// A branch would go uncharged if its cost had been taken for part of a name.
pub fn check_not_cost(name: Str, span: Span) {
  if is_refused_for_cost(name) {
    fail span.problem("this could be a name or a cost: put the cost, or a 0, below the line")
  }
}

// A root has no branch that its cost could go below.
pub fn check_root_not_cost(name: Str, span: Span) {
  if is_refused_for_cost(name) {
    fail span.problem(
      "this could be a name or a cost: put a cost below a branch, or a title in a comment"
    )
  }
}
