// The input as a grid, laid out as a terminal would show it, so that "above" means what it looks
// like.
import unicode
import ./sketch { Place, Problem }

// The cells of one row from `from` up to but not including `to`. Both count from 0.
pub data Span { row: Int, from: Int, to: Int }

pub fn cell(row: Int, column: Int) -> Span { Span { row, from: column, to: column + 1 } }
pub fn Span.place(self) -> Place { Place { line: @row + 1, column: @from + 1 } }
pub fn Span.problem(self, take message: Text) -> Problem { Problem { place: @place(), message } }

// Each column has a glyph, and the offset in `text` where that glyph starts.
type Row { text: Text = "", glyphs: List<Char> = [], starts: List<Size> = [] }
pub type Page { rows: List<Row> }

const tab_width = 8
const wide_filler: Char = '\u{fffd}'  // the second column of a wide character

fn grapheme_width(grapheme: Str) -> Int { max(unicode.display_width(grapheme), 1) }

pub fn text_width(text: Str) -> Int { unicode.graphemes(text).map(grapheme_width).sum() }

fn Row.push(edit self, grapheme: Str, glyph: Char) {
  for column in 0..grapheme_width(grapheme) {
    @glyphs.push(if column == 0 { glyph } else { wide_filler })
    @starts.push(@text.size)
  }

  @text.add(grapheme)
}

fn is_space(glyph: Char) -> Bool { glyph == '\t' or unicode.category(glyph) is :space_separator }

fn is_control(glyph: Char) -> Bool { glyph != '\t' and glyph.is_unsafe_to_print() }

// Whether this is some kind of space, or takes no room at all.
fn is_blank(glyph: Char) -> Bool { is_space(glyph) or unicode.char_width(glyph) == 0 }

fn is_comment(line: Str) -> Bool {
  (_, text) = unicode.split_prefix_where(line, is_blank)
  (word, _) = unicode.split_prefix_where(text, glyph => not is_space(glyph))
  word != "" and word.bytes.all(byte => byte == '#')
}

// The text runs from the first # to the last character that isn't a space or a control character.
pub data Comment { line: Int, text: Str }

pub fn comments(text: Str) -> List<Comment> {
  var found = List<Comment>()
  for row_number, line in text.lines() {
    if not is_comment(line) { continue }
    (_, rest) = unicode.split_prefix_where(line, is_blank)
    (kept, _) = unicode.split_suffix_where(rest, glyph => is_space(glyph) or is_control(glyph))
    found.push(Comment { line: row_number + 1, text: kept })
  }

  found
}

// Returns the comment as a line of output, with a space for each control character.
pub fn Comment.printed(self) -> Text {
  var line = ""
  for glyph in @text.chars {
    line.push_char(if is_control(glyph) { ' ' } else { glyph })
  }

  line + "\n"
}

fn lay_out(line: Str, row_number: Int) -> Row {
  var row = Row {}
  if is_comment(line) { return row }
  for grapheme in unicode.graphemes(line) {
    (glyph, _) = grapheme.bytes.decode_char(0) else panic("a grapheme has a character")
    if glyph == '\t' {
      for _ in 0..tab_width - row.glyphs.size % tab_width { row.push(" ", ' ') }
    } else if is_control(glyph) {
      fail cell(row_number, row.glyphs.size).problem("there's a control character here")
    } else if grapheme.size > 1 and is_blank(glyph) and grapheme.char_list().all(is_blank) {
      for _ in 0..grapheme.char_list().sum(unicode.char_width) { row.push(" ", ' ') }
    } else {
      row.push(grapheme, glyph)
    }
  }

  row
}

pub fn Page.new(text: Str) -> Page {
  var rows = List<Row>()
  for row_number, line in text.trim_prefix("\u{feff}").lines() {
    rows.push(lay_out(line, row_number))
  }

  Page { rows }
}

pub fn Page.height(self) -> Int { @rows.size }
pub fn Page.width(self, row: Int) -> Int { @rows[row].glyphs.size }

// The page is blank beyond its edges.
pub fn Page.glyph(self, row: Int, column: Int) -> Char {
  cells = @rows.get(row) else return ' '
  cells.glyphs.get(column) else ' '
}

pub fn Page.text(self, span: Span) -> Str {
  row = @rows[span.row]
  start = row.starts.get(span.from) else row.text.size
  end = row.starts.get(span.to) else row.text.size
  row.text[start..end]
}

// Returns the first column at or after this one whose glyph doesn't match, or the row's end.
pub fn Page.skip(self, row: Int, from: Int, matches: fn(Char) -> Bool) -> Int {
  var column = from
  while column < @width(row) and matches(@glyph(row, column)) { column += 1 }
  column
}

pub fn Page.skip_spaces(self, row: Int, from: Int) -> Int {
  @skip(row, from, glyph => glyph == ' ')
}

// Returns the words that start here, as far as a gap of two spaces or a column where `stops`.
pub fn Page.phrase(self, row: Int, from: Int, stops: fn(Int) -> Bool) -> Span {
  var to = from + 1
  loop {
    next = if @glyph(row, to) == ' ' { to + 1 } else { to }
    if @glyph(row, next) == ' ' or stops(next) { return Span { row, from, to } }
    to = next + 1
  }
}
