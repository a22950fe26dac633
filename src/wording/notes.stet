// The notes on figures that are only part of a name.
part of wording

const amount_note_start = "{margin}Note: the amount in \""
const amount_note_end = "\" is only part of a name. A cost goes below its branch."
const probability_note_start = "{margin}Note: the number in \""
const probability_note_end = "\" is only part of a name. A branch from a square has no probability."

pub fn amount_note(name: Str) -> Text { "{amount_note_start}{name}{amount_note_end}" }

pub fn probability_note(name: Str) -> Text {
  "{probability_note_start}{name}{probability_note_end}"
}

fn is_note(line: Str) -> Bool {
  is_between(line, amount_note_start, amount_note_end)
    or is_between(line, probability_note_start, probability_note_end)
}
