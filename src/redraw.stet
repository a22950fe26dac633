// Draws a tree afresh, with its values and its best options, in a form that the reader accepts.
//
// Each tip gets a band of three rows: what's above the line, the line, and the cost. A fork's band
// is made of its branches' bands, and forks of the same depth share a column.
import ./figures
import ./page { Page, text_width }
import ./phrases
import ./rollback { Branch, Fork }
import ./sketch { Kind }
import ./strokes

pub table Style | line: Str | best_line: Str {
  box           | "─"       | "═"
  ascii         | "-"       | "="
}

// The sides that lines leave a cell of a fork's trunk by.
data Joint { left: Bool, up: Bool, down: Bool, right: Right }
type Right = nothing | line | best_line

table box_joint(left: Bool, up: Bool, down: Bool, right: Right) -> Str {
  _     | false | false | :best_line => "═"
  _     | false | false | _          => "─"
  _     | false | true  | :best_line => "╒"
  _     | false | true  | _          => "┌"
  _     | true  | false | :best_line => "╘"
  _     | true  | false | _          => "└"
  false | true  | true  | :nothing   => "│"
  false | true  | true  | :line      => "├"
  false | true  | true  | :best_line => "╞"
  true  | true  | true  | :nothing   => "┤"
  true  | true  | true  | :line      => "┼"
  true  | true  | true  | :best_line => "╪"
}

fn Joint.glyph(self, style: Style) -> Str {
  if style is :box { return box_joint(@left, @up, @down, @right) }
  if not @up and not @down {
    return if @right is :best_line { "=" } else { "-" }
  }

  if @left or @right is not :nothing { "+" } else { "|" }
}

// A branch with its text worked out and its row chosen. `end` is its shape, or else its payoff.
data Placed {
  row: Size,
  above: Text,
  name: Text,
  below: Text,
  is_best: Bool,
  end: Text,
  next: List<Placed>,
}

const rows_per_tip = 3
const indent = 3  // from a trunk to the text above, on and below its branches

fn shape_text(kind: Kind, name: Str) -> Text {
  inside = if name.is_empty() { " " } else { name }
  if kind is :choice { "[{inside}]" } else { "({inside})" }
}

// A title such as "1) Launch" wouldn't read back from inside the brackets, so it stays outside.
fn root_text(root: Fork) -> Text {
  named = shape_text(root.kind, root.name)
  sheet = Page(named) catch _ { panic("a name has no control characters") }
  if strokes.possible_shape_at(sheet, 0, 0)?.name == root.name { return named }
  "{root.name} {shape_text(root.kind, "")}"
}

// A name in brackets needs a second space after it, or the line would make it a square or a circle.
fn name_on_line(name: Str) -> Text {
  if name.is_empty() { return "" }
  if name[0] is '(' | '[' { " {name}  " } else { " {name} " }
}

fn text_above(fork: Fork, branch: Branch, currency: Str) -> Text {
  value = phrases.value_prefix + figures.rounded_amount(branch.value, currency)
  if fork.kind is :choice {
    return if fork.is_best(branch) { value + phrases.best_suffix } else { value }
  }

  suffix = if branch.is_filled_in { phrases.filled_in_suffix } else { "" }
  "{figures.exact_probability(branch.probability)}{suffix}  {value}"
}

fn middle_row(branches: [Placed]) -> Size {
  (branches[0].row + branches[branches.size - 1].row) / 2
}

// `height` is the number of rows that are taken so far.
fn place(fork: Fork, currency: Str, edit height: Size) -> List<Placed> {
  var placed = List<Placed>()
  for branch in fork.branches {
    (row, end, next) = match branch.to {
      :payoff(amount) => {
        height += rows_per_tip
        (height - 2, " " + figures.exact_amount(amount, currency), List<Placed>())
      }
      :fork(inner) => {
        branches = place(inner, currency, edit height)
        (middle_row(branches), shape_text(inner.kind, inner.name), branches)
      }
    }

    placed.push(Placed {
      row,
      above: text_above(fork, branch, currency),
      name: name_on_line(branch.name),
      below: branch.cost.map(cost => "cost {figures.exact_amount(cost, currency)}") else "",
      is_best: fork.is_best(branch),
      end,
      next,
    })
  }

  placed
}

// Widens each depth's distance from one trunk to the next, until all of its text fits.
fn measure(branches: [Placed], depth: Size, edit widths: List<Int>) {
  widths.grow_to(depth + 1, 0)
  for branch in branches {
    name_width = text_width(branch.name) + 2
    text = max(name_width, max(text_width(branch.above), text_width(branch.below)) + 1)
    shape = if branch.next.is_empty() { 0 } else { text_width(branch.end) + 1 }
    widths[depth] = max(widths[depth], indent + 1 + text + shape)
    if not branch.next.is_empty() { measure(branch.next, depth + 1, edit widths) }
  }
}

type Row { text: Text = "", width: Int = 0 }

// A row can only be written from left to right, so nothing is ever overwritten.
fn Row.write(edit self, column: Int, text: Str, fill: Str = " ") {
  require column >= @width

  @text.add(fill.repeat(column - @width))
  @text.add(text)
  @width = column + text_width(text)
}

// `trunks` has the column of each depth's trunk, and then the column where the tips end.
type Canvas { rows: List<Row>, trunks: List<Int>, style: Style }

fn Canvas.draw_trunk(edit self, branches: [Placed], column: Int) {
  top = branches[0].row
  bottom = branches[branches.size - 1].row
  var next = 0
  for row in top..=bottom {
    var right = Right.nothing
    if branches[next].row == row {
      right = if branches[next].is_best { :best_line } else { :line }
      next += 1
    }

    joint = Joint { left: row == middle_row(branches), up: row > top, down: row < bottom, right }
    @rows[row].write(column, joint.glyph(@style))
  }
}

fn Canvas.draw_branch(edit self, branch: Placed, depth: Size) {
  column = @trunks[depth] + indent
  line = if branch.is_best { @style.best_line } else { @style.line }
  @rows[branch.row - 1].write(column + 1, branch.above)
  if not branch.below.is_empty() { @rows[branch.row + 1].write(column + 1, branch.below) }

  edit row = @rows[branch.row]
  if not branch.name.is_empty() { row.write(column, branch.name, fill: line) }
  if branch.next.is_empty() {
    return row.write(@trunks[@trunks.size - 1], branch.end, fill: line)
  }

  row.write(@trunks[depth + 1] - 1 - text_width(branch.end), branch.end + @style.line, fill: line)
  @draw_fan(branch.next, depth + 1)
}

fn Canvas.draw_fan(edit self, branches: [Placed], depth: Size) {
  @draw_trunk(branches, @trunks[depth])
  for branch in branches { @draw_branch(branch, depth) }
}

pub fn drawing(root: Fork, currency: Str, style: Style) -> Text {
  var height: Size = 0, widths = List<Int>()
  branches = place(root, currency, edit height)
  measure(branches, 0, edit widths)

  stem = root_text(root) + style.line
  var trunks: List<Int> = [text_width(stem)]
  for depth, width in widths { trunks.push(trunks[depth] + width) }

  var canvas = Canvas { rows: List.filled(height, Row {}), trunks, style }
  canvas.rows[middle_row(branches)].write(0, stem)
  canvas.draw_fan(branches, 0)
  canvas.rows.map(row => row.text).join("\n").trim_end() + "\n"
}
