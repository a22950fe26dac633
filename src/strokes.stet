// Recognizes the pieces of a drawing: lines, joints, squares and circles.
import ./page { Page, Span }
import ./sketch { Kind }

pub table Heading | step: Int | slope: Char {
  up              | -1        | '/'
  down            | 1         | '\\'
}

// A square or a circle, with the name that's inside it.
pub data Shape { kind: Kind, name: Text, span: Span }

pub fn is_line(glyph: Char) -> Bool { glyph is '-' | '=' | '_' | '─' | '━' | '═' }
pub fn is_arrowhead(glyph: Char) -> Bool { glyph is '>' | '<' | '◁' | '◀' | '▷' | '▶' }

// Whether this word is nothing but a piece of a line.
pub fn is_dash(word: Str) -> Bool { word.char_list().all(is_line) }

// Whether a vertical line can pass through this glyph.
pub fn is_upright(glyph: Char) -> Bool {
  glyph is '|' | '+' | '│' | '├' | '┤' | '┼' | '╞' | '╪' | '┃' | '┣' | '┫' | '╋' | '║' | '╠' | '╣'
    | '╬'
}

// Whether a vertical line that's heading this way can end at this glyph.
fn is_corner(glyph: Char, heading: Heading) -> Bool {
  match heading {
    :up => glyph is '┌' | '┬' | '┐' | '╭' | '╮' | '╒' | '┏' | '┳' | '╔' | '╦'
    :down => glyph is '└' | '┴' | '┘' | '╰' | '╯' | '╘' | '┗' | '┻' | '╚' | '╩'
  }
}

// These are only corners if a line leaves them.
fn is_typed_corner(glyph: Char, heading: Heading) -> Bool {
  match heading {
    :up => glyph is '.' | ','
    :down => glyph is '\'' | '`'
  }
}

pub fn is_joint(glyph: Char) -> Bool {
  is_upright(glyph) or is_corner(glyph, :up) or is_corner(glyph, :down)
}

// Whether this glyph, at a joint, connects to the row that's this way.
pub fn opens_toward(glyph: Char, heading: Heading) -> Bool { not is_corner(glyph, heading) }

// The slash in 1/3 or and/or isn't a slope.
pub fn is_slope(sheet: Page, row: Int, column: Int, heading: Heading) -> Bool {
  before = sheet.glyph(row, column - 1)
  sheet.glyph(row, column) == heading.slope and before is not '0'..='9' | 'a'..='z' | 'A'..='Z'
}

// Whether a vertical or sloping line that's heading this way can enter this cell.
pub fn can_enter(sheet: Page, row: Int, column: Int, heading: Heading) -> Bool {
  glyph = sheet.glyph(row, column)
  is_upright(glyph)
    or is_corner(glyph, heading)
    or is_slope(sheet, row, column, heading)
    or is_typed_corner(glyph, heading) and is_line(sheet.glyph(row, column + 1))
}

fn is_shape_start(glyph: Char) -> Bool { glyph is '[' | '(' or symbol_kind(glyph) is not none }

// Whether this is a line or the end of a shape, which would join whatever is to its right.
pub fn leads_right(glyph: Char) -> Bool {
  is_line(glyph) or glyph is ']' | ')' or symbol_kind(glyph) is not none
}

// Tells a horizontal line from a hyphen or a minus sign, which stands alone.
pub fn starts_line(sheet: Page, row: Int, column: Int) -> Bool {
  glyph = sheet.glyph(row, column)
  next = sheet.glyph(row, column + 1)
  is_line(glyph) and (is_never_text(glyph) or is_line(next) or is_shape_start(next))
}

fn is_never_text(glyph: Char) -> Bool { glyph is '|' | '─'..='╿' }

// Whether words that reach this cell end there.
pub fn ends_text(sheet: Page, row: Int, column: Int) -> Bool {
  starts_line(sheet, row, column)
    or is_never_text(sheet.glyph(row, column))
    or empty_shape_at(sheet, row, column) is not none
}

// Whether this is a piece of a drawing, and not just words or figures.
pub fn has_strokes(sheet: Page, span: Span) -> Bool {
  for column in span.from..span.to {
    if ends_text(sheet, span.row, column) { return true }
  }

  text = sheet.text(span).trim()
  not text.is_empty() and text.bytes.all(byte => " +-=_/\\<>.,'`".has(byte))
}

table symbol_kind(glyph: Char) -> Kind? {
  '□' or '■' or '☐' => :choice
  '○' or '●' or '◯' => :chance
  else              => none
}

table brackets(opener: Char) -> (Kind, Char)? {
  '['  => (:choice, ']')
  '('  => (:chance, ')')
  else => none
}

// Finds a symbol, or brackets with nothing in them. Those can't be part of any words.
pub fn empty_shape_at(sheet: Page, row: Int, column: Int) -> Shape? {
  glyph = sheet.glyph(row, column)
  if symbol_kind(glyph) is some(kind) {
    return Shape { kind, name: "", span: page.cell(row, column) }
  }

  (kind, closer) = try brackets(glyph)
  last = sheet.skip_spaces(row, column + 1)
  if sheet.glyph(row, last) != closer { return none }
  Shape { kind, name: "", span: Span { row, from: column, to: last + 1 } }
}

// Also finds brackets around words, which are only a shape if a line leaves them.
pub fn possible_shape_at(sheet: Page, row: Int, column: Int) -> Shape? {
  if empty_shape_at(sheet, row, column) is some(shape) { return shape }

  opener = sheet.glyph(row, column)
  (kind, closer) = try brackets(opener)
  var depth = 0
  for at in column..sheet.width(row) {
    if ends_text(sheet, row, at) { return none }
    if sheet.glyph(row, at) == opener { depth += 1 }
    if sheet.glyph(row, at) == closer { depth -= 1 }
    if depth == 0 {
      name = sheet.text(Span { row, from: column + 1, to: at }).words().list().join(" ")
      return Shape { kind, name, span: Span { row, from: column, to: at + 1 } }
    }
  }

  none
}
