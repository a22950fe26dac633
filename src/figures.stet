// Reads and writes the numbers in a drawing.
import big { Integer }
import ./fraction { Fraction, of_integer, whole }

// How a figure was written, which may tell what it's for.
pub type Form =
  | share   // 30% or 1/3, which can only be a probability
  | amount  // $500 or 20k, which can only be money
  | bare    // 0.3 or 500

pub data Figure { value: Fraction, form: Form, currency: Text? = none }

const currencies: List<Text> = ["$", "€", "£", "¥", "₹"]
const minus_signs: List<Text> = ["-", "−"]

table multiplier(suffix: u8) -> Int? {
  'k' or 'K' => 1_000
  'm' or 'M' => 1_000_000
  'b' or 'B' => 1_000_000_000
  else       => none
}

fn power_of_ten(exponent: Size) -> Integer { Integer.from_int(10).pow(exponent) }

fn is_digits(text: Str) -> Bool {
  not text.is_empty() and text.bytes.all(byte => byte.is_digit())
}

// Commas have to group thousands, so that a decimal comma, as in 0,300 or 1,5, isn't misread.
fn has_valid_commas(digits: Str) -> Bool {
  groups = digits.split(',').list()
  if groups.size == 1 { return true }
  1 <= groups[0].size <= 3 and groups[0][0] != '0' and groups[1..].all(group => group.size == 3)
}

// Reads a number such as 1,250.75 or .5, with no sign.
fn parse_decimal(text: Str) -> Fraction? {
  (units, after_point) = text.cut('.')
  if not has_valid_commas(units) { return none }
  if after_point is some(written) and written.is_empty() { return none }

  decimals = after_point else ""
  digits = units.replace(",", "") + decimals
  if not is_digits(digits) { return none }
  top = try Integer.parse_decimal(digits, digits.size)
  of_integer(top).div(of_integer(power_of_ten(decimals.size)))
}

fn parse_share(text: Str) -> Fraction? {
  if text.strip_suffix("%") is some(percent) {
    return (try parse_decimal(percent.trim_suffix(" "))).div(whole(100))
  }

  (top, bottom) = text.cut('/')
  (try parse_decimal(top)).div(try parse_decimal(try bottom))
}

fn parse_unsigned(text: Str, take currency: Text?) -> Figure? {
  if multiplier(try text.bytes.last()) is some(factor) {
    value = try parse_decimal(text[..text.size - 1])
    return Figure { value: value.mul(whole(factor)), form: :amount, currency }
  }

  if currency is not none {
    return Figure { value: try parse_decimal(text), form: :amount, currency }
  }

  if parse_share(text) is some(value) { return Figure { value, form: :share } }
  Figure { value: try parse_decimal(text), form: :bare }
}

// Removes the first of the prefixes that the text starts with, if any, and returns it.
fn take_prefix(edit text: Text, prefixes: [Text]) -> Text? {
  prefix = try prefixes.first_where(each_prefix => text.starts_with(each_prefix))
  text = text.trim_prefix(prefix)
  prefix
}

// Returns none unless the whole text is one figure. A minus sign may be on either side of a
// currency sign.
pub fn parse(text: Str) -> Figure? {
  var rest: Text = text.trim_prefix("+")
  var is_negative = take_prefix(edit rest, minus_signs) is not none
  currency = take_prefix(edit rest, currencies)
  if currency is not none { rest = rest.trim_prefix(" ") }
  if not is_negative {
    is_negative = take_prefix(edit rest, minus_signs) is not none
  }

  var figure = try parse_unsigned(rest, currency)
  if is_negative { figure.value = whole(0).sub(figure.value) }
  figure
}

// Reads an amount that's written like a cost, with no currency sign.
pub fn parse_plain_cost(text: Str) -> Fraction? {
  figure = try parse(text)
  if figure.form is :share or figure.currency is not none or figure.value.is_negative() {
    return none
  }

  figure.value
}

// Reads a figure that may be in parentheses, and may have a label that says what it is, as
// p=0.3 and cost:20k do.
pub fn parse_labeled(word: Str) -> Figure? {
  text = if word.starts_with("(") and word.ends_with(")") {
    word.trim_prefix("(").trim_suffix(")")
  } else {
    word
  }

  lower = text.lower_ascii()
  if lower.starts_with("p=") {
    figure = try parse(text[2..])
    return if figure.form is :amount { none } else { Figure { ..figure, form: :share } }
  }

  if lower.starts_with("cost") {
    figure = try parse(text[4..].trim_start_chars(ascii_set(":= ")))
    return if figure.form is :share { none } else { Figure { ..figure, form: :amount } }
  }

  parse(text)
}

pub fn Figure.is_probability(self) -> Bool {
  @form is not :amount and not @value.is_negative() and not whole(1).is_below(@value)
}

// Among words, a whole number is part of the name, as in "Tier 1".
pub fn probability_among_words(word: Str) -> Fraction? {
  figure = try parse_labeled(word)
  if figure.is_probability() and (figure.form is :share or word.has('.')) {
    figure.value
  } else {
    none
  }
}

// Writes the size of a number, rounded to this many places, with no trailing zeros.
fn decimal_text(value: Fraction, places: Size) -> Text {
  scaled = value.top.abs().mul(power_of_ten(places))
  rounded = scaled.div_rounded(value.bottom, :half_up) else panic("a denominator isn't 0")
  digits = rounded.decimal().pad_start(places + 1, '0')
  point = digits.size - places
  "{digits[..point]}.{digits[point..]}".without_trailing_zeros().with_commas()
}

fn fits_places(value: Fraction, places: Size) -> Bool {
  value.mul(of_integer(power_of_ten(places))).bottom == Integer.from_int(1)
}

// A number whose decimals end has no more of them than this.
fn most_places(value: Fraction) -> Size { value.bottom.magnitude.bit_length() }

// Two places, or as many as show four digits, so that a small difference never looks like none.
fn rounding_places(value: Fraction) -> Size {
  if value.is_zero() { return 2 }
  var places = max(2, value.bottom.decimal().size - value.top.abs().decimal().size + 3)
  while value.abs().mul(of_integer(power_of_ten(places))).is_below(whole(1000)) { places += 1 }
  places
}

// The text starts with ~ if it's rounded.
fn number_text(value: Fraction, places: Size, currency: Str) -> Text {
  var digits = decimal_text(value, places)
  if not currency.is_empty() and digits.cut('.').1?.size == 1 { digits += "0" }
  mark = if fits_places(value, places) { "" } else { "~" }
  sign = if value.is_negative() { "-" } else { "" }
  "{mark}{sign}{currency}{digits}"
}

// Writes an amount that was read from a drawing, with all of its digits.
pub fn exact_amount(value: Fraction, currency: Str) -> Text {
  number_text(value, most_places(value), currency)
}

pub fn rounded_amount(value: Fraction, currency: Str) -> Text {
  number_text(value, rounding_places(value), currency)
}

// Writes where a move from `start` ends, with enough places to show which way it went.
pub fn rounded_end(end: Fraction, start: Fraction, currency: Str) -> Text {
  if end == start and fits_places(end, most_places(end)) { return exact_amount(end, currency) }
  first_digit_of_move = rounding_places(end.sub(start)) - 3
  number_text(end, max(rounding_places(end), first_digit_of_move), currency)
}

// Writes a percentage, or a fraction such as 1/3 if no percentage is exact.
pub fn exact_probability(value: Fraction) -> Text {
  percent = value.mul(whole(100))
  if not fits_places(percent, most_places(percent)) { return "{value.top}/{value.bottom}" }
  exact_amount(percent, "") + "%"
}

// Writes a number of hundredths, with no unit.
pub fn rounded_percent(value: Fraction) -> Text { rounded_amount(value.mul(whole(100)), "") }

const printed_bytes = ascii_set("0123456789,./%")

// Whether the text looks like a figure that one of the functions above wrote. It isn't worked out,
// since a report may have a great many.
pub fn is_as_printed(text: Str) -> Bool {
  var rest = text.trim_prefix("~").trim_prefix("-")
  for sign in currencies { rest = rest.trim_prefix(sign) }
  rest.bytes.first() is some('0'..='9') and rest.bytes.all(byte => printed_bytes.has(byte))
}
