// What the words around a number say about it: that it's a percentage, one side of some odds, or
// money. Nothing here gives a figure its value, or decides what's refused or noted.
import ./figures { Figure }
import ./fraction { whole }
import ./name_words { has_digit, is_currency_sign }

const percent_sign = "%"
const percent_in_full: List<Text> = ["percent", "per cent"]
const percent_for_short = "pct"
const percent_words: List<Text> = percent_in_full + [percent_for_short]

// Whether the words after this number make it hundredths, as in "0.5 percent". They have to be
// whole words, so that "0.5 per century" can be read as 50%.
pub fn is_marked_as_percent(words: [Str], at: Size) -> Bool {
  if words[at].contains(percent_sign) { return false }
  next = name_words.bare(words[at + 1..].first_items(2).join(" ").lower_ascii()).join(" ") + " "
  next.starts_with(percent_sign)
    or percent_words.any(word => next.strip_prefix(word)?.starts_with(" ") == true)
}

// Takes a name in lower case. This is looser than `is_marked_as_percent`, since it only has to
// raise a doubt: "five percent" and "5 percentage points" count. But "pct" needs a number before
// it, since "PCT filing" is a plain name.
pub fn mentions_percent(name: Str) -> Bool {
  if name.contains(percent_sign) or percent_in_full.any(word => name.contains(word)) { return true }
  words = name.words().list()
  for at, word in words {
    if not has_digit(word) { continue }
    if name_words.trimmed(word).ends_with(percent_for_short) or is_marked_as_percent(words, at) {
      return true
    }
  }

  false
}

fn odds_number(piece: Str) -> Figure? {
  if piece.has('%') { return none }
  figure = try (figures.parse(piece) else figures.parse(piece.replace(",", ".")))
  if figure.currency is none { figure } else { none }
}

// If these pieces start with odds from 0 to 1, returns where their second number is.
fn odds_end(pieces: [Text]) -> Int? {
  link = if pieces.get(1) is some("chance" | "chances") { 2 } else { 1 }
  end = match pieces.get(link) {
    some("in") => link + 1
    some("out") if pieces.get(link + 1) == "of" => link + 2
    else => return none
  }

  top = try odds_number(if pieces[0] == "one" { "1" } else { pieces[0] })
  share = try top.value.div((try odds_number(try pieces.get(end))).value)
  if top.form is :amount or whole(1).is_below(share) { none } else { end }
}

// Returns the positions of the words that have a number of some odds, such as "3 chances in 10".
pub fn words_in_odds(words: [Str]) -> Set<Int> {
  var pieces = List<Text>(), owners = List<Int>(), found = Set<Int>()
  for at, word in words {
    pieces.append(name_words.odds_pieces(word))
    owners.grow_to(pieces.size, at)
  }

  for start in 0..pieces.size {
    if odds_end(pieces[start..]) is some(end) { found.extend([owners[start], owners[start + end]]) }
  }

  found
}

pub fn is_cost_label(word: Str) -> Bool { word is "cost" | "costs" }

const multipliers: List<Text> = ["k", "m", "b", "mn", "bn", "thousand", "million", "billion"]
const currency_codes: List<Text> = ["usd", "eur", "gbp", "jpy", "inr"]

// As in €, M€ or USD, with no number of its own.
fn is_currency_word(word: Str) -> Bool {
  currency_codes.has(name_words.trimmed(word))
    or not has_digit(word) and word.char_list().any(is_currency_sign)
}

// Whether the words beside this number suggest that it's money. In "Low cost 0.3" they don't.
pub fn is_marked_as_money(words: [Str], at: Size) -> Bool {
  if at == 1 and is_cost_label(name_words.trimmed(words[0])) { return true }
  if words[at].has('%') or words[at].has('=') { return false }
  if words.get(at - 1) is some(before) and is_currency_word(before) { return true }
  words.get(at + 1) is some(next)
    and (is_currency_word(next) or multipliers.has(name_words.trimmed(next)))
}
