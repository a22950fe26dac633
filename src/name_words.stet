// The ways to cut a name into words, to look for figures in it. `bare` is the usual one. Each of
// the others says why it has to differ, and name_words.tests has those examples.
import unicode

// Respells numbers such as ５０％ and ½ in ASCII. That's only for finding them, and not for
// reading.
pub fn with_ascii_numbers(text: Str) -> Text {
  if text.is_ascii() { return text }
  text.char_list()
    .map(glyph => {
      if unicode.digit_value(glyph) is some(digit) { return "{digit}" }
      is_part_of_number = glyph is '％' | '．' | '\u{ff0f}' | '\u{2044}' | '¼'..='¾' | '⅐'..='⅞'
      if is_part_of_number { unicode.nfkc("{glyph}").replace("\u{2044}", "/") } else { "{glyph}" }
    })
    .join("")
}

pub fn has_digit(text: Str) -> Bool { with_ascii_numbers(text).bytes.any(byte => byte.is_digit()) }

pub fn is_currency_sign(glyph: Char) -> Bool { unicode.category(glyph) is :currency_symbol }

fn is_word_glyph(glyph: Char) -> Bool {
  unicode.is_letter(glyph)
    or unicode.category(glyph) is :decimal_number | :other_number
    or is_currency_sign(glyph)
    or glyph == '%'
}

fn is_in_word(before: Char, glyph: Char, after: Char) -> Bool {
  match glyph {
    '.' => after.is_digit() and not unicode.is_letter(before) and before != '.'
    ',' | '/' => before.is_digit() and after.is_digit()
    '-' | '−' =>
      (after.is_digit() or after == '.') and (is_currency_sign(before) or not is_word_glyph(before))
    else => is_word_glyph(glyph)
  }
}

// Punctuation ends a word, as in "Bid(20k)", "No.5" or "Win-30%", unless it's part of a number.
pub fn bare(name: Str) -> List<Text> {
  glyphs = " {with_ascii_numbers(name)} ".char_list()
  var text = ""
  for at in 1..glyphs.size - 1 {
    text.push_char(
      if is_in_word(glyphs[at - 1], glyphs[at], glyphs[at + 1]) { glyphs[at] } else { ' ' }
    )
  }

  text.words().map(word => Text(word))
}

// Cuts one word of some odds. `bare` would drop the sign in "1:100" or "1 / 100", so that becomes
// "in" first. A hyphen is never a minus sign here, so "1 in -100" has a 100.
pub fn odds_pieces(word: Str) -> List<Text> {
  if word is "/" | ":" { return ["in"] }
  var text = ""
  for side in with_ascii_numbers(word).lower_ascii().replace("-", " ").split(':') {
    is_ratio = has_digit(text.last_bytes(1)) and has_digit(side.trim_prefix(".").first_bytes(1))
    text += if is_ratio { " in {side}" } else { " {side}" }
  }

  bare(text)
}

// Finds numbers where `bare` leaves them joined to a letter or a sign, as in "Lose0.5" or "-0.5",
// since a mistyped probability is refused too.
pub fn number_runs(word: Str) -> List<Text> {
  runs = word.bytes.split_where(byte => not byte.is_digit() and not ".,/".has(byte))
  runs.map(run => Text(run.utf8_lossy().trim_end_chars(ascii_set(".,/"))))
}

// Finds words where `bare` leaves them joined to a digit, so "Q3cost" has the word "cost".
pub fn letter_runs(name: Str) -> List<Str> {
  unicode.split_where(name, glyph => not unicode.is_letter(glyph))
}

// Cuts only at what may come between a label and its figure, as in "(cost: 500)". Unlike `bare`, it
// leaves "Low-cost" whole, so "Low-cost 2" isn't taken to give a cost.
pub fn labels_and_figures(name: Str) -> List<Str> {
  name.split_in(ascii_set(" :;=~()[]"))
    .map(word => word.trim_end_chars(ascii_set(".,")))
    .filter(word => word != "")
}

// Tidies a word without cutting it, to see what's right beside a number. `bare` would find a B in
// "B-grade", and make billions of "0.5 B-grade".
pub fn trimmed(word: Str) -> Text { word.trim_chars(ascii_set("():.,")).lower_ascii() }
