// plainrows [FILE]
import cli
import io
import system
import ./export

// Turns spreadsheets that are laid out for printing into plain rows.
data Options {
  file: cli.FileOrDash?,  // a JSON export of the sheets, or standard input if there's none
}

Options is cli.Cli { file as "FILE" }

fn read_sheets(file: cli.FileOrDash?) -> List<export.Sheet> {
  input = io.reader_or_stdin(file?.path())
  export.read_sheets(input.read_all())
}

fn report_error(exit_code: u8, message: Str) -> u8 {
  io.report(exit_code, "plainrows: {system.unquoted_line(message)}")
}

fn main() -> u8 {
  options = cli.read<Options>("plainrows") catch e { return cli.report(e) }
  sheets = read_sheets(options.file) catch e { return report_error(2, "{e}") }
  for sheet in sheets {
    Console.print("{sheet.name}: {sheet.cells.size.with_noun("cell", "cells")}")
  }

  0
}
