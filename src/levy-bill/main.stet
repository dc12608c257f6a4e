// levy-bill [--json] [FILE]
//
// Reads a property, its districts and a proposal as JSON, and prints what the proposal would cost.
must only panic explicitly

import cli
import io
import system
import ./answers { answer }

// Shows what a proposed levy would add to a property's tax bill.
data Options {
  file: cli.File?,  // the property, its area and the proposal, as JSON (default: standard input)
  as_json: Bool,    // print JSON in place of the report
}

Options is cli.Cli { file as "FILE", as_json as "--json" }

fn read_input(file: cli.File?) -> List<u8> {
  reader = io.reader_or_stdin(file?.path())
  reader.read_all()
}

// Prints the message on standard error, with any control characters escaped, and returns the code.
fn report_error(exit_code: u8, message: Str) -> u8 {
  io.report(exit_code, "levy-bill: {system.unquoted_line(message)}")
}

// Returns the exit code.
fn print(output: Str) -> u8 {
  io.write_stdout(output) catch e { return report_error(3, "the output is incomplete: {e}") }
  0
}

fn main() -> u8 {
  // If cli printed the help itself, losing it would exit with 101.
  options = cli.read<Options>("levy-bill", prints_help: false) catch e {
    if e.reason is :help { return print(e.help.map(line => "{line}\n").join("")) }
    return cli.report(e)
  }

  input = read_input(options.file) catch e { return report_error(2, "{e}") }
  output = answer(input, options.as_json) catch e { return report_error(1, "{e}") }
  print(output)
}
