// The notes that open a report. Each is about a figure that's only part of a name. The drawing
// can't show whether it was meant to count, since "Bid $500" is a good name, so it isn't refused.
import ./figures
import ./hints
import ./name_words
import ./rollback { Fork }
import ./wording

// Returns the words of a name that mix digits with something else. A decimal comma, as in 1,5M,
// becomes a point.
fn number_words(name: Str) -> List<Text> {
  name_words.bare(name)
    .filter(word => 0 < word.bytes.count(byte => byte.is_digit()) < word.size)
    .map(word => if figures.parse(word) is none { word.replace(",", ".") } else { word })
}

// Whether a name has a word such as 20k, or a digit and either a currency sign or the word "cost".
fn is_noted_for_amount(name: Str) -> Bool {
  is_about_money = name.char_list().any(name_words.is_currency_sign)
    or name_words.letter_runs(name.lower_ascii()).any(hints.is_cost_label)
  if is_about_money { return name_words.has_digit(name) }
  number_words(name).any(word => figures.parse(word)?.form == :amount)
}

// Whether a name has a word that's a percentage, a fraction or a decimal, from 0 to 1. Unlike a
// refusal, this passes over 150% and the like, since an option has no probability to get wrong.
fn is_noted_for_probability(name: Str) -> Bool {
  number_words(name.replace(" %", "%"))
    .any(word => figures.probability_among_words(word) is not none)
}

fn add_amount(name: Str, edit found: Set<Text>) {
  if is_noted_for_amount(name) { found.add(wording.amount_note(name)) }
}

fn add_probability(name: Str, edit found: Set<Text>) {
  if is_noted_for_probability(name) { found.add(wording.probability_note(name)) }
}

fn add_branches(fork: Fork, edit found: Set<Text>) {
  for branch in fork.branches {
    if branch.cost is none { add_amount(branch.name, edit found) }
    if fork.kind is :choice { add_probability(branch.name, edit found) }
    :fork(next) = branch.to else continue
    if branch.cost is none { add_amount(next.name, edit found) }
    add_branches(next, edit found)
  }
}

// Returns the notes from the top branch down, with none repeated.
pub fn find(root: Fork) -> List<Text> {
  var found = Set<Text>()
  add_branches(root, edit found)
  found.into_list()
}
