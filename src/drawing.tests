// Lets a test draw a sheet as text. Cells are separated by |. A cell that holds < is merged with
// the one on its left, and one that holds ^ with the one above. A " stands for the Japanese ditto
// mark, which can't be written in source code without an escape.
import random
import ./area { Area }
import ./cell { Cell, read_cell }
import ./export { Borders, ExportedCell, Sheet }

pub fn area(text: Str) -> Area { Area.read(text) else panic("the test has a bad address") }

pub fn square(row: Int, column: Int) -> Area {
  Area { top: row, bottom: row, left: column, right: column }
}

fn is_inside(inner: Area, outer: Area) -> Bool { outer.joined(inner) == outer }

fn overlap(first: Area, second: Area) -> Bool {
  first.shares_column_with(second) and first.top <= second.bottom and second.top <= first.bottom
}

// Every cell in a `ruled` range has all four borders. A `boxed` range only has an outline.
pub fn draw(picture: Str, ruled: [Str] = [], boxed: [Str] = []) -> Sheet {
  var cells = List<ExportedCell>()
  for y, line in picture.lines() {
    for x, part in line.split('|').list() {
      at = square(y + 1, x + 1)
      if part.trim() is "<" | "^" {
        neighbor = if part.trim() == "<" { square(y + 1, x) } else { square(y, x + 1) }
        index =
          cells.find_where(cell => is_inside(neighbor, cell.at)) else panic("nothing to merge")
        cells[index].at = cells[index].at.joined(at)
      } else {
        cells.push(ExportedCell { at, text: part.trim().replace("\"", "\u{3003}") })
      }
    }
  }

  for edit cell in cells {
    if ruled.any(range => is_inside(cell.at, area(range))) {
      cell.borders = outline(cell.at, cell.at)
    }

    for range in boxed {
      if is_inside(cell.at, area(range)) { cell.borders = outline(cell.at, area(range)) }
    }
  }

  // The program refuses an export whose cells overlap, so nothing after that has to cope with one.
  for merged in cells.filter(cell => cell.at.is_wide() and cell.at.is_tall()) {
    if cells.count(cell => overlap(cell.at, merged.at)) > 1 { panic("the picture's cells overlap") }
  }

  Sheet { name: "S", cells }
}

fn outline(at: Area, box: Area) -> Borders {
  Borders {
    top: if at.top == box.top { :thin } else { none },
    bottom: if at.bottom == box.bottom { :thin } else { none },
    left: if at.left == box.left { :thin } else { none },
    right: if at.right == box.right { :thin } else { none },
  }
}

pub fn cells_of(sheet: Sheet) -> List<Cell> { sheet.cells.map(cell => read_cell(cell)) }

// Takes a list of ranges, such as C2:C4 C6.
pub fn cells_in(list: Str) -> List<Area> {
  var cells = List<Area>()
  for address in list.words() {
    range = area(address)
    for row in range.top..=range.bottom {
      for column in range.left..=range.right { cells.push(square(row, column)) }
    }
  }

  cells
}

pub fn rows_in(list: Str) -> List<Int> { cells_in(list).map(cell => Int(cell.top)) }

// Puts two words in place of the X and the Y in a picture.
pub fn filled_in(picture: Str, words: (Str, Str)) -> Text {
  picture.replace("X", words.0).replace("Y", words.1)
}

pub fn pick(edit rng: random.Rng, choices: [Str]) -> Str { choices[rng.below(choices.size)] }

// A column that a generated table may have, with what each line has under it.
pub table ColumnKind | heading: Str | text: Str {
  money              | "金額"       | "7"
  quantity           | "数量"       | "5"
  price              | "単価"       | "3"
  remark             | "備考"       | "至急"
  units              | "単位"       | "箱"
}
