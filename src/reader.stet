// Reads the trees in a drawing. Whatever isn't part of a line has to be attached to a branch, or
// it's reported.
import ./figures { Figure }
import ./fraction { Fraction }
import ./page { Page, Span }
import ./phrases { Meaning, Neighbors }
import ./refusals
import ./sketch { BranchId, Kind, Problem }
import ./strokes
import ./trace { Tracing }

pub data Unreadable { problems: List<Problem> }

// What's written above and below one branch.
type Attached {
  name: (Text, Span)? = none,
  probability: Fraction? = none,
  was_filled_in: Bool = false,
  is_left_out: Bool = false,
  is_in_doubt: Bool = false,  // The probability is a bare number that could have been a cost.
  cost: (Figure, Span)? = none,
  has_value: Bool = false,
}

// A phrase, with the branches that are directly over and under it.
type Position { span: Span, over: BranchId?, under: BranchId? }

// Returns the phrases that aren't part of any line, in reading order.
fn free_phrases(sheet: Page, tracing: Tracing) -> List<Span> {
  var found = List<Span>()
  for row in 0..sheet.height() {
    var column = 0
    while column < sheet.width(row) {
      if sheet.glyph(row, column) == ' ' or tracing.use_at(row, column) is not :free {
        column += 1
        continue
      }

      phrase = sheet.phrase(row, column, at => tracing.use_at(row, at) is not :free)
      found.push(phrase)
      column = phrase.to
    }
  }

  found
}

// Returns the branch in this row that shares a column with the phrase.
fn branch_beside(tracing: Tracing, phrase: Span, row: Int) -> (BranchId, Kind)? {
  var found = List<(BranchId, Kind)>()
  for column in phrase.from..phrase.to {
    if tracing.use_at(row, column) is :branch(id, leaves) { found.push_unique((id, leaves)) }
  }

  if found.size > 1 {
    fail phrase.problem("this reaches across two branches: move it along to one")
  }

  found.first()
}

fn read_phrase(sheet: Page, tracing: Tracing, span: Span) -> List<(Meaning, Position)> {
  if strokes.has_strokes(sheet, span) { fail span.problem(trace.not_joined) }
  over = branch_beside(tracing, span, span.row - 1)
  under = branch_beside(tracing, span, span.row + 1)
  found = phrases.read(sheet.text(span), Neighbors {
    has_over: over is not none,
    under: under?.1,
  }) catch misfit {
    fail span.problem(misfit.message)
  }

  found.map(meaning => (meaning, Position { span, over: over?.0, under: under?.0 }))
}

fn attach(edit branches: [Attached], meaning: Meaning, position: Position) {
  span = position.span
  id = (if meaning is :cost(_) { position.over } else { position.under })
    else panic("a phrase is beside its branch")
  edit branch = branches[id]
  match meaning {
    :cost(figure) => {
      if branch.cost is not none {
        fail span.problem("the branch above this already has a cost")
      }

      branch.cost = (figure, span)
    }
    :probability(value) | :filled_in(value) => {
      if branch.probability is not none {
        fail span.problem("the branch below this already has a probability")
      }

      branch.probability = value
      branch.was_filled_in = meaning is :filled_in(_)
    }
    :left_out => {
      if position.over is not none and (branch.probability is not none or branch.is_left_out) {
        fail span.problem(
          "the branch below this already has a probability, and a cost can't be a ?"
        )
      }

      branch.is_left_out = true
    }
    :name(name) => {
      if branch.name is not none { fail span.problem(second_name) }
      branch.name = (name, span)
    }
    :value => branch.has_value = true
    :probability_or_cost(figure) => {
      if branch.is_in_doubt {
        fail span.problem(
          "two numbers here could each be a probability or a cost: add a %, or the word cost"
        )
      }

      branch.is_in_doubt = branch.probability is none and not branch.is_left_out
      settled: Meaning = if branch.is_in_doubt { :probability(figure.value) } else { :cost(figure) }
      attach(edit branches, settled, position)
    }
  }
}

const second_name = "the branch below this already has a name"

// Returns what's attached to each branch, by its id.
fn attach_phrases(sheet: Page, tracing: Tracing) -> List<Attached> {
  var problems = List<Problem>(), found = List<(Meaning, Position)>()
  for span in free_phrases(sheet, tracing) {
    found.append(read_phrase(sheet, tracing, span)) catch problem { problems.push(problem) }
  }

  // A ? has to see any probability that it contradicts. A number that's in doubt goes last, and
  // takes whichever place is left.
  found.sort_by(((meaning, _)) => (meaning is :probability_or_cost(_), meaning is :left_out))
  var branches = List.filled(tracing.branch_count, Attached {})
  for (meaning, position) in found {
    attach(edit branches, meaning, position) catch problem { problems.push(problem) }
  }

  if problems.is_empty() { return branches }
  fail Unreadable {
    problems: problems.sorted_by(problem => (problem.place.line, problem.place.column)),
  }
}

// Returns the figure's value, once it's sure to be in the same currency as the rest of its tree.
fn amount(figure: Figure, span: Span, edit currency: Text) -> Fraction {
  if figure.currency is some(sign) {
    if currency.is_empty() { currency = sign }
    if currency != sign {
      fail span.problem("this tree has amounts in both {currency} and {sign}")
    }
  }

  figure.value
}

fn assemble(fork: trace.Fork, attached: [Attached], edit currency: Text) -> sketch.Fork {
  var branches = List<sketch.Branch>()
  for branch in fork.branches {
    written = attached[branch.id]
    if written.name is some((_, span)) and branch.name is not none {
      fail span.problem(second_name)
    }

    name = written.name else branch.name
    var names = List<(Text, Span)>()
    if name is some(own) { names.push(own) }
    if branch.to is :fork(next) { names.push((next.shape.name, next.shape.span)) }
    for (text, span) in names {
      if fork.shape.kind is :chance and written.probability is none and not written.is_left_out {
        refusals.check_not_probability(text, span)
      }

      if written.cost is none { refusals.check_not_cost(text, span) }
    }

    cost = if written.cost is some((figure, span)) {
      some(amount(figure, span, edit currency))
    } else {
      none
    }

    to: sketch.Node = match branch.to {
      :tip(figure, span) => :payoff(amount(figure, span, edit currency))
      :fork(next) => :fork(assemble(next, attached, edit currency))
    }

    branches.push(sketch.Branch {
      id: branch.id,
      name: name?.0 else "",
      probability: written.probability,
      was_filled_in: written.was_filled_in,
      cost,
      to,
    })
  }

  sketch.Fork {
    kind: fork.shape.kind,
    name: fork.shape.name,
    place: fork.shape.span.place(),
    branches,
  }
}

fn has_value(fork: trace.Fork, attached: [Attached]) -> Bool {
  fork.branches.any(
    branch => attached[branch.id].has_value
      or branch.to is :fork(next) and has_value(next, attached)
  )
}

fn read_page(sheet: Page) -> List<sketch.Tree> {
  tracing = trace.follow_trees(sheet)
  attached = attach_phrases(sheet, tracing)
  var trees = List<sketch.Tree>()
  for fork in tracing.roots {
    refusals.check_root_not_cost(fork.shape.name, fork.shape.span)
    var currency = ""
    root = assemble(fork, attached, edit currency)
    trees.push(sketch.Tree { root, currency, is_redrawn: has_value(fork, attached) })
  }

  trees
}

// Returns the trees from the top down. There are none if the text has only blanks and comments.
pub fn read_trees(text: Str) -> List<sketch.Tree> {
  read_page(Page(text)) catch Problem(problem) { fail Unreadable { problems: [problem] } }
}
