// plainrows [FILE] [--csv LIST]
//
// Exits with 1 if the output has something that a person should look at, with 2 if the input can't
// be used, and with 3 if output was lost.
import cli
import io
import system
import ./export
import ./output
import ./report

// Turns spreadsheets that are laid out for printing into plain rows.
data Options {
  file: cli.FileOrDash?,  // a JSON export of the sheets, or standard input if there's none
  csv: output.Part?,      // print this list as CSV, instead of everything as JSON
}

Options is cli.Cli { file as "FILE", csv as "--csv" }

fn read_sheets(file: cli.FileOrDash?) -> List<export.Sheet> {
  input = io.reader_or_stdin(file?.path())
  export.read_sheets(input.read_all())
}

fn report_error(exit_code: u8, message: Str) -> u8 {
  io.report(exit_code, "plainrows: {system.unquoted_line(message)}")
}

fn main() -> u8 {
  options = cli.read<Options>("plainrows") catch e { return cli.report(e) }
  sheets = read_sheets(options.file) catch e { return report_error(2, "{e}") }
  converted = report.convert(sheets)
  text = if options.csv is some(part) {
    output.to_csv(converted, part)
  } else {
    output.to_json(converted)
  }

  io.write_stdout(text) catch e { return report_error(3, "the output is incomplete: {e}") }

  problems = converted.problems()
  for problem in problems { _ = report_error(1, problem) }
  if problems.is_empty() { 0 } else { 1 }
}
