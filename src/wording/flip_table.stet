// The table of flip points below a square's verdict.
part of wording

pub const flip_heading: List<Str> = ["Estimate", "Now", "Flips at", "Move", "In favor of"]

const estimate_link = " of "

pub fn estimate_of(estimate: Estimate, label: Str) -> Text {
  "{estimate.name}{estimate_link}{label}"
}

// A move starts with one of these words.
const up = "up"
const down = "down"
const any_size = "any"

pub fn move_by(size: Str, direction: Direction) -> Text {
  "{if direction is :rise { up } else { down }} {size}"
}

pub fn any_move(direction: Direction) -> Text { "{any_size} {direction.name}" }

pub fn points(number: Str) -> Text {
  if number == "1" { "1 point" } else { "{number} points" }
}

// This stands in the last column, in place of a name.
pub const rest_of_tie = "the rest of the tie"

// If this is a row of flip points, returns which cell has the move. Some letters join up with a
// space, so a name may have two in a row and take several cells.
fn find_move(row: [Str]) -> Int? {
  (estimate, some(rest)) = (try row.first()).cut(' ') else return none
  if Estimate.from_name(estimate) is none or rest.cut(' ').0 != estimate_link.trim() { return none }
  for at in 3..row.size - 1 {
    word = row[at].cut(' ').0
    is_move = word == up or word == down or word == any_size
    if is_move and row[at - 2..at].all(figures.is_as_printed) { return at }
  }

  none
}

pub const proportions =
  "{margin}When a probability moves, the others of its event keep their proportions."

// No tree gives this line, since some payoff can always rise. It's only recognized, so that a file
// which has it in place of a table reads as it always has.
const no_flips = "{margin}No estimate can change this choice on its own."
