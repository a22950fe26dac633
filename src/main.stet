// workback [--ascii] [--risk] [--max-loss AMOUNT] [FILE]
//
// Exits with 1 for a mistake in the drawing, 2 for a wrong option or input that can't be read, and
// 3 if output was lost.
import cli
import io
import system
import ./answer
import ./figures
import ./report { Risk }

// Works back through sideways decision trees. It redraws each one with the value of every branch
// and the best choices marked, and shows where each decision would flip.
data Options {
  file: cli.FileOrDash?,  // the drawing, which is standard input if it's left out
  ascii: Bool,            // draw with + - | = in place of box-drawing characters
  risk: Bool,             // list each plan's results, their chances and the chance of a loss
  // as --risk, and add the best plan that can't lose more than AMOUNT, such as 30k
  max_loss: Text?,
}

Options is cli.Cli { file as "FILE", max_loss as "--max-loss AMOUNT" }

fn Options.risk_section(self) -> Risk {
  written = @max_loss else return if @risk { :shown } else { :left_out }
  max_loss = figures.parse_plain_cost(written) else fail cli.invalid(
    "workback",
    "--max-loss has to be an amount such as 0, 30,000 or 30k, with no currency sign or minus sign",
  )
  :with_limit(max_loss)
}

fn read_input(file: cli.FileOrDash?) -> List<u8> { io.reader_or_stdin(file?.path()).read_all() }

// Prints the message on standard error, with any control characters escaped, and returns the code.
fn report_error(exit_code: u8, message: Str) -> u8 {
  io.report(exit_code, "workback: {system.unquoted_line(message)}")
}

fn main() -> u8 {
  options = cli.read<Options>("workback") catch e { return cli.report(e) }
  risk = options.risk_section() catch e { return cli.report(e) }
  input = read_input(options.file) catch e { return report_error(2, "{e}") }
  text = input.utf8() else return report_error(2, "the input isn't UTF-8 text")

  found = answer.of(text, if options.ascii { :ascii } else { :box }, risk)
  if found.output.is_empty() and found.problems.is_empty() {
    return report_error(1, "there's no tree in the input")
  }

  io.with_stdout(print => print(found.output)) catch e {
    return report_error(3, "the output is incomplete: {e.text()}")
  }

  for problem in found.problems {
    _ = report_error(
      1,
      "line {problem.place.line}, column {problem.place.column}: {problem.message}",
    )
  }

  if found.problems.is_empty() { 0 } else { 1 }
}
