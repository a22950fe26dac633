// workback [--ascii] [--risk] [FILE]
//
// Exits with 1 for a mistake in the drawing, 2 for a wrong option or input that can't be read, and
// 3 if output was lost.
import cli
import io
import system
import ./answer
import ./report { Risk }

// Works back through sideways decision trees. It redraws each one with the value of every branch
// and the best choices marked, and shows where each decision would flip.
data Options {
  file: cli.FileOrDash?,  // the drawing, which is standard input if it's left out
  ascii: Bool,            // draw with + - | = in place of box-drawing characters
  risk: Bool,             // list each plan's results, their chances and the chance of a loss
}

Options is cli.Cli { file as "FILE" }

fn read_input(file: cli.FileOrDash?) -> List<u8> { io.reader_or_stdin(file?.path()).read_all() }

// Prints the message on standard error, with any control characters escaped, and returns the code.
fn report_error(exit_code: u8, message: Str) -> u8 {
  io.report(exit_code, "workback: {system.unquoted_line(message)}")
}

fn main() -> u8 {
  options = cli.read<Options>("workback") catch e { return cli.report(e) }
  input = read_input(options.file) catch e { return report_error(2, "{e}") }
  text = input.utf8() else return report_error(2, "the input isn't UTF-8 text")

  risk: Risk = if options.risk { :shown } else { :left_out }
  found = answer.of(text, if options.ascii { :ascii } else { :box }, risk)
  if found.output.is_empty() and found.problems.is_empty() {
    return report_error(1, "there's no tree in the input")
  }

  io.with_stdout(print => print(found.output)) catch e {
    return report_error(3, "the output is incomplete: {e.text()}")
  }

  for problem in found.problems {
    _ = report_error(
      1,
      "line {problem.place.line}, column {problem.place.column}: {problem.message}",
    )
  }

  if found.problems.is_empty() { 0 } else { 1 }
}
