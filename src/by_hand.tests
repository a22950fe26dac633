// Draws a tree as a person might, with none of the program's own drawing code. The rows are
// cramped, the lines may slope, and each figure is spelled any way and put anywhere along its line.
import random
import ./fraction { Fraction }
import ./sketch { Branch, BranchId, Fork, Kind }

// A branch, with the rows of its line and of the branches after it.
type Laid { branch: Branch, row: Int, next: List<Laid> }
type Line { branch: Branch, leaves: Kind, row: Int, from: Int, to: Int }

type Paper {
  dice: random.Rng,
  cells: Map<(Int, Int), Text> = Map(),
  words: Set<(Int, Int)> = Set(),  // the cells that have words or figures
  lines: List<Line> = [],
  labeled: Set<BranchId> = Set(),  // the branches with a ?, or a probability that isn't bare
  last_row: Int = 0,
}

fn Paper.pick(edit self, choices: [Text]) -> Text { choices[@dice.below(choices.size)] }

// A Chinese character takes a second column.
fn columns(text: Str) -> List<Text> {
  text.char_list()
    .flat_map(glyph => if Int(glyph) >= 0x4e00 { ["{glyph}", ""] } else { ["{glyph}"] })
}

// Returns the column after the text.
fn Paper.write(edit self, row: Int, from: Int, text: Str) -> Int {
  for at, cell in columns(text) { @cells[(row, from + at)] = cell }
  from + columns(text).size
}

fn Paper.write_words(edit self, row: Int, from: Int, text: Str) {
  for column in from..@write(row, from, text) { @words.add((row, column)) }
}

fn Paper.row_among(edit self, branches: [Laid]) -> Int {
  @dice.between(branches[0].row, branches[branches.size - 1].row)
}

fn Paper.choose_rows(edit self, fork: Fork) -> List<Laid> {
  var laid = List<Laid>()
  for branch in fork.branches {
    if branch.to is :fork(inner) {
      next = @choose_rows(inner)
      laid.push(Laid { branch, row: @row_among(next), next })
      continue
    }

    can_touch = branch.probability is none
      and laid.last() is some(upper)
      and upper.next.is_empty()
      and upper.branch.cost is none
    @last_row += [if can_touch { 1 } else { 2 }, 2, 2, 3][@dice.below(4)]
    laid.push(Laid { branch, row: @last_row, next: [] })
  }

  laid
}

// Each of the fans returns the column where each branch's line starts.
fn Paper.upright_fan(edit self, branches: [Laid], row: Int, column: Int) -> List<Int> {
  [upright, joint, top, bottom] =
    @pick(["|+++", "|+.'", "||,`", "│├┌└", "│├╭╰"]).char_list() else panic("four glyphs")
  (first, last) = (branches[0].row, branches[branches.size - 1].row)
  for at in first..=last {
    has_branch = branches.any(laid => laid.row == at)
    glyph = if at == first {
      top
    } else if at == last {
      bottom
    } else if has_branch {
      joint
    } else {
      upright
    }

    if at != row { _ = @write(at, column, "{glyph}") }
  }

  branches.map(_ => column + 1)
}

fn Paper.sloping_fan(edit self, branches: [Laid], row: Int, column: Int) -> List<Int> {
  (first, last) = (branches[0].row, branches[branches.size - 1].row)
  for at in first..row { _ = @write(at, column + row - at - 1, "/") }
  for at in row + 1..=last { _ = @write(at, column + at - row - 1, "\\") }
  branches.map(laid => column + (laid.row - row).abs())
}

fn Paper.draw_fork(edit self, fork: Fork, branches: [Laid], row: Int, column: Int) {
  shape = match (fork.kind, fork.name.is_empty()) {
    (:choice, true) => @pick(["[ ]", "[]", "□"])
    (:chance, true) => @pick(["( )", "()", "○"])
    (:choice, false) => "[{fork.name}]"
    (:chance, false) => "({fork.name})"
  }

  end = @write(row, column, shape)
  starts = match @dice.below(4) {
    _ if branches.size == 1 => [end]
    0 => @upright_fan(branches, row, @dice.between(column, end - 1))
    1 => {
      joint = @write(row, end, @pick(["+", "-+", "──┼"])) - 1
      @upright_fan(branches, row, joint)
    }
    2 => @sloping_fan(branches, row, end)
    else => @sloping_fan(branches, row, @write(row, end, "<"))
  }

  clear = max(starts.max() else end, end)
  for at, laid in branches {
    from = if laid.row == row { max(starts[at], end) } else { starts[at] }
    @draw_branch(laid, fork.kind, from, to: clear + @dice.between(26, 34))
  }
}

fn Paper.draw_branch(edit self, laid: Laid, leaves: Kind, from: Int, to: Int) {
  _ = @write(laid.row, from, @pick(["-", "-", "=", "_", "─"]).repeat(to - from))
  @lines.push(Line { branch: laid.branch, leaves, row: laid.row, from, to })
  match laid.branch.to {
    :fork(next) => @draw_fork(next, laid.next, laid.row, to)
    :payoff(amount) => {
      (sign, size) = (if amount.is_negative() { "-" } else { "" }, amount.top.abs())
      payoff = @pick(["{sign}{size}", "{sign}{size}", "{sign}${size}", "${sign}{size}.00"])
      start = @write(laid.row, to, @pick([" ", " ", "> "]))
      @write_words(laid.row, start, payoff)
    }
  }
}

fn Paper.lines_across(self, row: Int, from: Int, to: Int) -> List<Line> {
  @lines.filter(line => line.row == row and line.from < to and from < line.to)
}

fn Paper.is_free(self, row: Int, from: Int, to: Int) -> Bool {
  for column in from - 1..=to {
    if @cells.has((row, column)) { return false }
  }

  not @words.has((row, from - 2)) and not @words.has((row, to + 1))
}

// Writes the text above (-1) or below (1) the line, wherever it shares a column with it. It may
// touch one line on its far side too, if `may_touch` allows. Returns false if there's no room.
fn Paper.write_beside(
  edit self,
  line: Line,
  side: Int,
  text: Str,
  may_touch: fn(Line) -> Bool,
) -> Bool {
  (row, width) = (line.row + side, columns(text).size)

  // Brackets that touch a vertical line are a circle.
  overhang = if text.starts_with("(") { 0 } else { width - 1 }
  var starts = List<Int>()
  for from in max(line.from - overhang, 0)..line.to { starts.push(from) }
  @dice.shuffle(edit starts)
  from = starts.first_where(start => {
    far = @lines_across(row + side, start, start + width)
    @is_free(row, start, start + width)
      and @lines_across(line.row, start, start + width).size == 1
      and far.size <= 1
      and far.all(may_touch)
  }) else return false

  @write_words(row, from, text)
  true
}

fn Paper.spell_probability(edit self, share: Fraction) -> Text {
  (top, bottom) =
    (share.top.to_int() else panic("it's small"), share.bottom.to_int() else panic("it's small"))
  if 100 * top % bottom != 0 { return @pick(["{top}/{bottom}", "p={top}/{bottom}"]) }
  percent = 100 * top / bottom
  bare = if bottom == 1 { "{top}" } else { "0.{percent.zero_pad(2)}" }
  @pick([bare, bare, bare, "({bare})", "p = {bare}", "{percent}%", "{percent} %"])
}

// NOTES.md gives a bare 0 or 1 to the outcome under it, if that has no probability.
fn Paper.write_cost(edit self, line: Line, cost: Fraction) -> Bool {
  if @dice.below(3) == 0 {
    return @write_beside(
      line,
      1,
      @pick(["${cost.top}", "cost {cost.top}", "0.00{cost.top}k"]),
      _ => true,
    )
  }

  labeled = copy @labeled
  is_small = cost.top.to_int() is some(0 | 1)
  @write_beside(
    line,
    1,
    @pick(["{cost.top}", "({cost.top})"]),
    lower => not is_small or lower.leaves is :choice or labeled.has(lower.branch.id),
  ) or @write_beside(line, 1, "${cost.top}", _ => true)
}

fn Paper.write_probability(edit self, line: Line) -> Bool {
  share = line.branch.probability else {
    if line.leaves is :chance and @dice.below(2) == 0 and @write_beside(line, -1, "?", _ => true) {
      @labeled.add(line.branch.id)
    }

    return true
  }

  text = @spell_probability(share)
  if text.has('%') or text.has('p') or text.has('/') { @labeled.add(line.branch.id) }
  @write_beside(line, -1, text, _ => true)
}

// A name with a number in it can't go where it could be a cost.
fn Paper.write_name(edit self, line: Line) {
  name = line.branch.name
  has_digit = name.bytes.any(byte => byte.is_digit())
  if name.is_empty() or @dice.below(2) == 0 and @write_beside(line, -1, name, _ => not has_digit) {
    return
  }

  _ = @write(line.row, line.to - 4 - columns(name).size - @dice.below(6), " {name} ")
}

fn Paper.text(self) -> Text {
  var rows = List.filled(@last_row + 2, List<Text>())
  for (row, column), cell in @cells {
    rows[row].grow_to(column + 1, " ")
    rows[row][column] = cell
  }

  rows.map(row => row.join("")).join("\n")
}

// The tree's costs and payoffs have to be whole, and its costs below 10.
pub fn drawing(root: Fork, seed: u32) -> Text {
  var paper = Paper { dice: random.new(seed) }
  branches = paper.choose_rows(root)
  paper.draw_fork(root, branches, paper.row_among(branches), 0)
  lines = copy paper.lines
  for line in lines { expect paper.write_probability(line) }
  for line in lines {
    if line.branch.cost is some(cost) { expect paper.write_cost(line, cost) }
  }

  for line in lines { paper.write_name(line) }
  paper.text()
}
