// Follows a drawing's lines from each root to its tips. It records what each cell is used for,
// so that whatever is left can be attached to a branch or reported.
import ./figures { Figure }
import ./page { Page, Span, cell }
import ./sketch { BranchId, Kind }
import ./strokes { Heading, Shape, is_line }

pub data Fork { shape: Shape, branches: List<Branch> }
pub data Branch { id: BranchId, name: (Text, Span)?, to: End }
pub type End = tip(Figure, Span) | fork(Fork)

// `branch` covers a branch's horizontal line, and says what kind of fork it leaves.
pub type Use = free | other | branch(BranchId, Kind)

pub type Tracing {
  sheet: read Page,
  uses: List<List<Use>>,
  pub readonly branch_count: Size = 0,
  pub readonly roots: List<Fork> = [],
}

// The later steps recurse as deep as the tree goes, and this is well within their stack.
const max_forks_on_path = 5000

pub const not_joined = "this isn't joined to the tree"
const lines_meet = "two lines meet here: move them apart"

pub fn Tracing.use_at(self, row: Int, column: Int) -> Use {
  cells = @uses.get(row) else return :free
  cells.get(column) else :free
}

fn Tracing.occupy(edit self, span: Span, use: Use = :other) {
  for column in span.from..span.to {
    if @use_at(span.row, column) is not :free { fail cell(span.row, column).problem(lines_meet) }

    @uses[span.row][column] = use
  }
}

// Returns the first cell of each vertical or sloping line that leaves a shape or a joint.
fn Tracing.arms(self, hub: Span) -> List<(Span, Heading)> {
  var arms = List<(Span, Heading)>()
  for heading in Heading.all {
    row = hub.row + heading.step
    if not strokes.opens_toward(@sheet.glyph(hub.row, hub.from), heading) { continue }
    for column in hub.from..hub.to {
      if strokes.can_enter(@sheet, row, column, heading) { arms.push((cell(row, column), heading)) }
    }

    if strokes.is_slope(@sheet, row, hub.to, heading) { arms.push((cell(row, hub.to), heading)) }
  }

  arms
}

// Returns the first cell of whatever line leaves a shape to the right, perhaps after one space.
fn Tracing.stem(self, shape: Span) -> Span? {
  row = shape.row
  if is_line(@sheet.glyph(row, shape.to)) { return cell(row, shape.to) }
  column = if @sheet.glyph(row, shape.to) == ' ' { shape.to + 1 } else { shape.to }
  is_stem = strokes.starts_line(@sheet, row, column) or is_hub(@sheet.glyph(row, column))
  if is_stem { cell(row, column) } else { none }
}

fn is_hub(glyph: Char) -> Bool { glyph == '<' or strokes.is_joint(glyph) }

// Finds a square or a circle that a line leaves, which tells it from words in brackets.
fn Tracing.shape_at(self, row: Int, column: Int) -> Shape? {
  shape = try strokes.possible_shape_at(@sheet, row, column)
  var exits = @arms(shape.span).map(((first, _)) => first)
  if @stem(shape.span) is some(first) { exits.push(first) }
  if exits.any(first => @use_at(first.row, first.from) is :free) { shape } else { none }
}

// Returns the first cell of each branch that leaves this vertical or sloping line.
fn Tracing.follow_arm(edit self, first: Span, heading: Heading) -> List<Span> {
  var starts = List<Span>(), at = first
  loop {
    if strokes.leads_right(@sheet.glyph(at.row, at.from - 1)) { fail at.problem(lines_meet) }
    @occupy(at)
    has_branch = is_line(@sheet.glyph(at.row, at.to))
    if has_branch { starts.push(cell(at.row, at.to)) }

    glyph = @sheet.glyph(at.row, at.from)
    slopes = glyph == heading.slope
    next = cell(at.row + heading.step, if slopes { at.to } else { at.from })
    if (slopes or strokes.is_upright(glyph))
        and strokes.can_enter(@sheet, next.row, next.from, heading) {
      at = next
    } else if has_branch {
      return starts
    } else if slopes and is_line(@sheet.glyph(next.row, next.from)) {
      return starts + [next]
    } else {
      fail at.problem("this line leads to no branch")
    }
  }
}

// Returns the first cell of each branch that leaves a shape, from the top down. The branches fan
// out from the shape itself, or from one joint to its right.
fn Tracing.follow_fan(edit self, shape: Span) -> List<Span> {
  var arms = @arms(shape), starts = List<Span>()
  if @stem(shape) is some(stem) {
    joint = cell(stem.row, @sheet.skip(stem.row, stem.from, is_line))
    if is_hub(@sheet.glyph(joint.row, joint.from)) and (arms.is_empty() or joint == stem) {
      @occupy(Span { ..stem, to: joint.to })
      for arm in @arms(joint) { arms.push_unique(arm) }
      if is_line(@sheet.glyph(joint.row, joint.to)) { starts.push(cell(joint.row, joint.to)) }
    } else {
      starts.push(stem)
    }
  }

  for (first, heading) in arms { starts.append(@follow_arm(first, heading)) }
  starts.sorted_by(start => start.row)
}

// `depth` counts this shape and those on the way to it.
fn Tracing.follow_fork(edit self, take shape: Shape, depth: Int) -> Fork {
  if depth > max_forks_on_path {
    fail shape.span.problem(
      "a path can't have more than {max_forks_on_path.with_commas()} squares and circles"
    )
  }

  @occupy(shape.span)
  starts = @follow_fan(shape.span)
  if starts.is_empty() {
    fail shape.span.problem("no branch leaves this square or circle")
  }

  // This would lose the figure, since --($500)-- has the form of a circle with one branch.
  if starts.size == 1 and figures.parse(shape.name) is not none { fail on_the_line(shape.span) }

  var branches = List<Branch>()
  for start in starts { branches.push(@follow_branch(start, shape.kind, depth)) }
  Fork { shape, branches }
}

fn on_the_line(span: Span) -> sketch.Problem {
  span.problem("a figure can't be on the line: put a probability above it, or a cost below it")
}

// What comes after a stretch of a branch's line.
type Next = name(Span) | shape(Shape) | tip(Figure, Span)

fn Tracing.read_after_line(self, row: Int, line_end: Int) -> Next {
  last = cell(row, line_end - 1)
  if strokes.is_joint(@sheet.glyph(row, line_end)) {
    fail cell(row, line_end).problem("a branch can only fork or bend at a square or a circle")
  }

  has_arrowhead = strokes.is_arrowhead(@sheet.glyph(row, line_end))
  column = @sheet.skip_spaces(row, if has_arrowhead { line_end + 1 } else { line_end })
  if (strokes.empty_shape_at(@sheet, row, column) else @shape_at(row, column)) is some(shape) {
    return :shape(shape)
  }

  if column == @sheet.width(row) or strokes.ends_text(@sheet, row, column) {
    fail last.problem("this branch ends without a payoff, a square or a circle")
  }

  words = @sheet.phrase(row, column, at => strokes.ends_text(@sheet, row, at))
  after = @sheet.skip_spaces(row, words.to)
  goes_on = strokes.starts_line(@sheet, row, after)
    or strokes.empty_shape_at(@sheet, row, after) is not none
  figure = figures.parse(@sheet.text(words)) else {
    if goes_on { return :name(words) }
    fail words.problem(
      "expected a payoff, as in \"-- Lose -- -$20k\", but found \"{@sheet.text(words)}\""
    )
  }

  if goes_on and after <= words.to + 1 { fail on_the_line(words) }
  @check_payoff(figure, words, gap: column - line_end)
  :tip(figure, words)
}

fn Tracing.check_payoff(self, payoff: Figure, span: Span, gap: Int) {
  if payoff.form is :share {
    fail span.problem("a payoff can't be a percentage or a fraction")
  }

  if gap == 0 {
    fail span.problem("leave a space before a payoff, so that its sign is clear")
  }

  if gap <= 2 { return }

  for column in span.from..span.to {
    if Heading.all.any(heading => strokes.starts_line(@sheet, span.row + heading.step, column)) {
      fail span.problem("this could be a payoff or another branch's figure: draw the line up to it")
    }
  }
}

fn has_loose_dash(name: Str) -> Bool {
  words = name.words().list()
  [words[0], words[words.size - 1]].any(strokes.is_dash)
}

fn Tracing.follow_branch(edit self, start: Span, leaves: Kind, depth: Int) -> Branch {
  id = @branch_count
  @branch_count += 1

  row = start.row
  var name: (Text, Span)? = none, column = start.from
  loop {
    line_end = @sheet.skip(row, column, is_line)
    match @read_after_line(row, line_end) {
      :name(words) => {
        if name is not none { fail words.problem("this branch already has a name") }
        name = (@sheet.text(words), words)
        if has_loose_dash(@sheet.text(words)) {
          fail words.problem("there's a gap in the line beside this name")
        }

        column = @sheet.skip_spaces(row, words.to)
      }
      :shape(shape) => {
        @occupy(Span { ..start, to: shape.span.from }, :branch(id, leaves))
        return Branch { id, name, to: :fork(@follow_fork(shape, depth + 1)) }
      }
      :tip(payoff, span) => {
        @occupy(Span { ..start, to: line_end }, :branch(id, leaves))
        @occupy(Span { ..span, from: line_end })
        return Branch { id, name, to: :tip(payoff, span) }
      }
    }
  }
}

// Nothing in a title is charged or attached, so it has to be just a name.
fn Tracing.check_title(self, title: Span) {
  var column = @sheet.skip_spaces(title.row, 0)
  while column < title.to {
    words = @sheet.phrase(title.row, column, at => at >= title.to)
    if figures.parse_labeled(@sheet.text(words)) is not none {
      fail words.problem(
        "a figure can't be to the left of a root: put it beside a branch, or a name in the brackets"
      )
    }

    for at in words.from..words.to {
      if Heading.all.any(heading => @use_at(title.row + heading.step, at) is :branch(_, _)) {
        fail words.problem("this could name a root or belong to another tree: add a blank row")
      }
    }

    column = @sheet.skip_spaces(title.row, words.to)
  }
}

// A root may have a line and a title to its left. Anything else there means that it's a part of
// another tree that has come loose.
fn Tracing.follow_tree(edit self, take root: Shape) -> Fork {
  row = root.span.row
  var title = Span { row, from: 0, to: root.span.from }
  while title.to > 0 and @sheet.glyph(row, title.to - 1) == ' ' { title.to -= 1 }
  while is_line(@sheet.glyph(row, title.to - 1)) { title.to -= 1 }
  if strokes.has_strokes(@sheet, title) or @uses[row].any(use => use is not :free) {
    fail root.span.problem(not_joined)
  }

  @check_title(title)
  @occupy(Span { row, from: 0, to: root.span.from })
  var tree = @follow_fork(root, depth: 1)
  tree.shape.name = "{@sheet.text(title)} {tree.shape.name}".words().list().join(" ")
  tree
}

pub fn follow_trees(sheet: Page) -> Tracing {
  var uses = List<List<Use>>(), candidates = List<Span>()
  for row in 0..sheet.height() {
    uses.push(List.filled(sheet.width(row), Use.free))
    for column in 0..sheet.width(row) {
      if strokes.possible_shape_at(sheet, row, column) is some(shape) {
        candidates.push(shape.span)
      }
    }
  }

  // Going from left to right, a shape that no tree has reached yet is a root.
  var tracing = Tracing { sheet, uses }
  for span in candidates.sorted_by(span => span.from) {
    if tracing.use_at(span.row, span.from) is :free
        and tracing.shape_at(span.row, span.from) is some(root) {
      tree = tracing.follow_tree(root)
      tracing.roots.push(tree)
    }
  }

  tracing.roots.sort_by(root => root.shape.span.row)
  tracing
}
