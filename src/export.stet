// The input: a JSON export of each sheet's cell text, spans and borders.
import json { Json }
import ./area { Area }

pub type Rule = thin | thick | double

pub data Borders {
  top: Rule? = none,
  bottom: Rule? = none,
  left: Rule? = none,
  right: Rule? = none,
}

// A merged cell is listed once, with its whole range in `at`.
pub data ExportedCell { at: Area, text: Text = "", borders: Borders = Borders {} }
pub data Sheet { name: Text, cells: List<ExportedCell> }

pub data Export { sheets: List<Sheet> }
pub Export is Json

// In either case an address wouldn't identify one cell.
pub type Ambiguity = repeated_sheet(Text) | overlap(sheet: Text, first: Area, second: Area)

pub Ambiguity is Shown {
  fn text(self) -> Text {
    match self {
      :repeated_sheet(name) => "two sheets are named {name}"
      :overlap(sheet, first, second) => "{sheet}: cells {first} and {second} overlap"
    }
  }
}

// Returns the sheets, with their cells in reading order. An unknown field is refused, since a
// misspelled "text" would otherwise make a cell blank.
pub fn read_sheets(input: [u8]) -> List<Sheet> {
  var export = json.decode_strict<Export>(input), names = Set<Text>()
  for edit sheet in export.sheets {
    if names.has(sheet.name) { fail Ambiguity.repeated_sheet(sheet.name) }
    names.add(sheet.name)

    sheet.cells.sort_by(cell => (cell.at.top, cell.at.left))
    if find_overlap(sheet.cells) is some((first, second)) {
      fail Ambiguity.overlap(sheet.name, first, second)
    }
  }

  export.sheets
}

// The cells are in reading order, so each can only overlap the latest one in one of its columns.
fn find_overlap(cells: [ExportedCell]) -> (Area, Area)? {
  var latest = List<Area?>()
  for cell in cells {
    latest.grow_to(cell.at.right + 1, none)
    for column in cell.at.left..=cell.at.right {
      if latest[column] is some(above) and above.bottom >= cell.at.top { return (above, cell.at) }
      latest[column] = cell.at
    }
  }

  none
}
