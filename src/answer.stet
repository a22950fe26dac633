// Turns the text of a drawing into everything that the command has to say about it.
import ./comments
import ./figures
import ./reader
import ./redraw { Style }
import ./report { Risk }
import ./rollback { RejectedEvent }
import ./sketch { Problem }

// A tree with a rejected event adds problems and no output, and doesn't affect the other trees.
pub data Answer { output: Text, problems: List<Problem> }

fn rejection_message(event: RejectedEvent) -> Text {
  why = match event.reason {
    :negative => "a probability is below 0"
    :several_missing => "more than one probability is missing"
    :wrong_total(total) =>
      "its probabilities add up to {figures.exact_probability(total)}, not 100%"
  }

  hint = if event.has_filled_in { " (to have one filled in again, replace it with ?)" } else { "" }
  "this chance event is rejected: {why}{hint}"
}

pub fn of(text: Str, style: Style, risk: Risk = :left_out) -> Answer {
  trees = reader.read_trees(text) catch reader.Unreadable(e) {
    return Answer { output: "", problems: e.problems }
  }

  written = comments.by_tree(text, trees)
  var sections = List<Text>(), problems = List<Problem>()
  for at, tree in trees {
    root = rollback.work_back(tree.root) catch _ {
      for event in rollback.rejected_events(tree.root) {
        problems.push(Problem { place: event.place, message: rejection_message(event) })
      }

      continue
    }

    if not written[at].is_empty() {
      sections.push(written[at].map(comment => comment.printed()).join(""))
    }

    sections.push(redraw.drawing(root, tree.currency, style))
    sections.push(report.of(root, tree.currency, risk))
  }

  Answer { output: sections.join("\n"), problems }
}
