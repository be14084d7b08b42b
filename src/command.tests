// Lets a test run the real main on a simulated machine. The test has to say `with scenarios`.
import json
import server/scenarios { CommandResult, run_command }
import ./drawing { draw }
import ./export { Export, Sheet }
import ./main

// Gives it a sheet for each picture. The sheets are named S, T, U and so on.
pub fn run(arguments: Str, pictures: [Str], ruled: [Str] = []) -> CommandResult {
  sheets = List.filled_by(pictures.size, index => Sheet {
    ..draw(pictures[index], ruled),
    name: "{Char(u8('S' + index))}",
  })

  run_with_input(arguments, export_of(sheets))
}

// For input that pictures can't give. It's both standard input and the file april.json.
pub fn run_with_input(arguments: Str, input: Str) -> CommandResult {
  var result = CommandResult {}
  scenarios.run(main.main, autostart: false, files: [("april.json", input.bytes)], () => {
    result = run_command(arguments, input: input)
  })

  result
}

pub fn export_of(take sheets: List<Sheet>) -> Text { json.encode(Export { sheets }) }
