// The command, which reads the books as JSON and prints a decision for each new invoice.
import cli
import io
import json
import system
import ./books { Books }
import ./decision { Decision }
import ./report

// Clears or holds supplier invoices, by comparing them with orders and receipts. Exits with 0 if
// all are clear, 1 if any is held, and 2 if the input is refused.
data Options {
  file: cli.FileOrDash?,  // the books, in JSON (standard input if there's none)
  as_json: Bool,          // print the decisions as JSON
}

Options is cli.Cli { file as "FILE", as_json as "--json" }

fn decide(options: Options) -> List<Decision> {
  input = io.reader_or_stdin(options.file?.path()).read_all()
  Books.from_json(input).decide()
}

fn report_error(exit_code: u8, message: Str) -> u8 {
  io.report(exit_code, "invoice-match: {system.unquoted_line(message)}")
}

fn main() -> u8 {
  options = cli.read<Options>("invoice-match") catch e { return cli.report(e) }
  decisions = decide(options) catch e { return report_error(2, "{e}") }
  output = if options.as_json {
    "{json.pretty(json.encode(decisions))}\n"
  } else {
    decisions.map(decision => report.describe(decision)).join("")
  }

  io.write_stdout(output) catch e { return report_error(3, "the output is incomplete: {e}") }
  if decisions.all(decision => decision.status == :clear) { 0 } else { 1 }
}
