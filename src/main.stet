// plainrows [FILE] [--csv LIST]
//
// Exits with 1 if the output has something that a person should look at, with 2 if the input can't
// be used, and with 3 if output was lost.
import cli
import io
import system
import ./export
import ./output
import ./report

// Turns spreadsheets that are laid out for printing into plain rows.
data Options {
  file: cli.FileOrDash?,  // a JSON export of the sheets, or standard input if there's none
  csv: output.Part?,      // print this list as CSV, instead of everything as JSON
}

Options is cli.Cli { file as "FILE", csv as "--csv" }

fn read_sheets(file: cli.FileOrDash?) -> List<export.Sheet> {
  input = io.reader_or_stdin(file?.path())
  export.read_sheets(input.read_all())
}

fn report_error(exit_code: u8, message: Str) -> u8 {
  claim io.report(exit_code, "plainrows: {system.unquoted_line(message)}") called
  claim result == exit_code

  io.report(exit_code, "plainrows: {system.unquoted_line(message)}")
}

// Returns the exit code.
fn print_report(converted: report.Report, part: output.Part?) -> u8 {
  // The report is printed once, and the exit code is 3 just when that fails.
  claim io.write_stdout.calls.size == 1
  claim before io.write_stdout(text) { text == output.render(converted, part) }
  claim (result == 3) == not io.write_stdout returned _

  // Otherwise each message goes to standard error, and the exit code is 0 just when there's
  // nothing to look at.
  claim if result != 3 {
    result == (if converted.needs_a_look() { 1 } else { 0 })
      and every line in converted.messages() { report_error(message: line) called }
  }

  io.write_stdout(output.render(converted, part)) catch e {
    return report_error(3, "the output is incomplete: {e}")
  }

  exit_code: u8 = if converted.is_in_order() { 0 } else { 1 }
  for message in converted.messages() { _ = report_error(exit_code, message) }
  exit_code
}

fn main() -> u8 {
  // Once the sheets are read, it's their report that's printed, and that decides the exit code.
  claim before report.convert(sheets) {
    last read_sheets returned found and identical(found, sheets)
  }

  claim before print_report(printed, _) {
    last report.convert returned converted and identical(converted, printed)
  }

  claim after read_sheets(_) returned _ { print_report called }

  // Once the options are read, the exit code is 0 or 1 only if a report was printed.
  claim cli.read called
  claim if result <= 1 {
    after cli.read(_, _, _, _, _) returned _ { print_report called }
  }

  claim every print_report(_, _) returned exit_code { result == exit_code }
  claim never uses Stdout except [print_report, cli.read, cli.report]

  options = cli.read<Options>("plainrows") catch e { return cli.report(e) }
  sheets = read_sheets(options.file) catch e { return report_error(2, "{e}") }
  print_report(report.convert(sheets), options.csv)
}
