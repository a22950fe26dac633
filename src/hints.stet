// Spots what could have been meant as a figure among words, so that it's reported and not misread.
// Nothing here ever gives a figure its value.
import ./figures { Figure }
import ./fraction { whole }
import ./name_words { has_digit, is_currency_sign, with_ascii_numbers }

const probability_labels: List<Text> = ["p", "prob", "probability", "chance", "odds"]

// Whether a name has something in it that could have been meant as a probability, even a mistyped
// one. It errs toward yes.
pub fn at_probability(name: Str) -> Bool {
  text = with_ascii_numbers(name).lower_ascii().replace(" =", "=")
  if ["%", "percent", "per cent"].any(sign => text.contains(sign)) { return true }
  not words_in_odds(text.words().list()).is_empty()
    or has_spelled_out_share(text.words().map(name_words.trimmed))
    or text.words().any(word => {
      if figures.parse_labeled(word)?.form == :amount { return false }
      word.trim_prefix("(").starts_with("p=") or name_words.number_runs(word).any(is_part_of_one)
    })
}

// As in "30 pct" or "odds 2:1".
fn has_spelled_out_share(words: [Text]) -> Bool {
  for at in 0..words.size {
    following = words[at + 1..].first_items(2).join(" ")
    is_share = match words[at..] {
      [number, ..] if has_digit(number) and starts_with_percent(following) => true
      [label, number, ..] if probability_labels.has(label) => has_digit(number.first_bytes(1))
      [word, ..] => word.ends_with("pct") and has_digit(word)
      [] => false
    }

    if is_share { return true }
  }

  false
}

fn starts_with_percent(text: Str) -> Bool {
  match name_words.bare(text.lower_ascii()) {
    ["percent" | "pct", ..] | ["per", "cent", ..] => true
    [word, ..] => word.starts_with("%")
    [] => false
  }
}

// Whether the words after this number make it hundredths, as in "0.5 percent".
pub fn is_marked_as_percent(words: [Str], at: Size) -> Bool {
  not words[at].has('%') and starts_with_percent(words[at + 1..].first_items(2).join(" "))
}

fn odds_number(piece: Str) -> Figure? {
  if piece.has('%') { return none }
  figure = try (figures.parse(piece) else figures.parse(piece.replace(",", ".")))
  if figure.currency is none { figure } else { none }
}

// If these pieces start with odds from 0 to 1, returns where their second number is.
fn odds_end(pieces: [Text]) -> Int? {
  link = if pieces.get(1) is some("chance" | "chances") { 2 } else { 1 }
  end = match pieces.get(link) {
    some("in") => link + 1
    some("out") if pieces.get(link + 1) == "of" => link + 2
    else => return none
  }

  top = try odds_number(if pieces[0] == "one" { "1" } else { pieces[0] })
  share = try top.value.div((try odds_number(try pieces.get(end))).value)
  if top.form is :amount or whole(1).is_below(share) { none } else { end }
}

// Returns the positions of the words that have a number of some odds, such as "3 chances in 10".
pub fn words_in_odds(words: [Str]) -> Set<Int> {
  var pieces = List<Text>(), owners = List<Int>(), found = Set<Int>()
  for at, word in words {
    pieces.append(name_words.odds_pieces(word))
    owners.grow_to(pieces.size, at)
  }

  for start in 0..pieces.size {
    if odds_end(pieces[start..]) is some(end) { found.extend([owners[start], owners[start + end]]) }
  }

  found
}

// Whether a name calls something a cost, and says how much. "Low cost 30%" doesn't.
pub fn at_cost(name: Str) -> Bool {
  lower = with_ascii_numbers(name).lower_ascii()
  words = name_words.labels_and_figures(lower)
  has_amount = words.any(word => figures.parse_labeled(word)?.form == :amount)
  for at, word in words {
    if word.starts_with("cost") and figures.parse_labeled(word) is not none { return true }
    if not is_cost_label(word) { continue }
    if has_amount
        or words.get(at + 1) is some(next) and figures.parse_labeled(next)?.form == :bare {
      return true
    }
  }

  false
}

fn is_cost_label(word: Str) -> Bool { word is "cost" | "costs" }

// As in 0.5, 0,5 or 1/2, but not a whole number.
fn is_part_of_one(number: Str) -> Bool {
  number.starts_with("0,") or figures.probability_among_words(number) is not none
}

const multipliers: List<Text> = ["k", "m", "b", "mn", "bn", "thousand", "million", "billion"]
const currency_codes: List<Text> = ["usd", "eur", "gbp", "jpy", "inr"]

// As in €, M€ or USD, with no number of its own.
fn is_currency_word(word: Str) -> Bool {
  currency_codes.has(name_words.trimmed(word))
    or not has_digit(word) and word.char_list().any(is_currency_sign)
}

// Whether the words beside this number suggest that it's money. In "Low cost 0.3" they don't.
pub fn is_marked_as_money(words: [Str], at: Size) -> Bool {
  if at == 1 and is_cost_label(name_words.trimmed(words[0])) { return true }
  if words[at].has('%') or words[at].has('=') { return false }
  if words.get(at - 1) is some(before) and is_currency_word(before) { return true }
  words.get(at + 1) is some(next)
    and (is_currency_word(next) or multipliers.has(name_words.trimmed(next)))
}

// Returns the words of a name that mix digits with something else. A decimal comma, as in 1,5M,
// becomes a point.
fn number_words(name: Str) -> List<Text> {
  name_words.bare(name)
    .filter(word => 0 < word.bytes.count(byte => byte.is_digit()) < word.size)
    .map(word => if figures.parse(word) is none { word.replace(",", ".") } else { word })
}

fn has_cost_label(name: Str) -> Bool {
  name_words.letter_runs(name.lower_ascii()).any(is_cost_label)
}

// Whether a name has a word such as 20k, or a digit and either a currency sign or the word "cost".
pub fn holds_amount(name: Str) -> Bool {
  if name.char_list().any(is_currency_sign) or has_cost_label(name) { return has_digit(name) }
  number_words(name).any(word => figures.parse(word)?.form == :amount)
}

// Whether a name has a word that's a percentage, a fraction or a decimal, from 0 to 1. Unlike
// `at_probability`, this passes over 150% and the like.
pub fn holds_probability(name: Str) -> Bool {
  number_words(name.replace(" %", "%"))
    .any(word => figures.probability_among_words(word) is not none)
}
