// Cell addresses such as B3, and ranges such as B3:D4.

// A sheet ends at XFD1048576, as it does in Excel.
pub type RowNumber = Int where 1 <= it <= 1_048_576
pub type ColumnNumber = Int where 1 <= it <= 16_384

// A rectangle of cells, which includes all four of its edges.
pub data Area { top: RowNumber, left: ColumnNumber, bottom: RowNumber, right: ColumnNumber }
  where top <= bottom and left <= right

pub Area is Shown {
  fn text(self) -> Text {
    first = "{column_name(@left)}{@top}"
    if @is_wide() or @is_tall() { "{first}:{column_name(@right)}{@bottom}" } else { first }
  }
}

pub Area is FromText {
  misfit = "must be a cell such as B3, or a range such as B3:D4"

  fn read(text: Str) -> Area? {
    (first, last) = text.cut(':')
    (top, left) = try read_address(first)
    (bottom, right) = try read_address(last else first)
    if top > bottom or left > right { return none }
    Area { top, left, bottom, right }
  }
}

pub fn Area.is_wide(self) -> Bool { @left < @right }

pub fn Area.is_tall(self) -> Bool { @top < @bottom }

pub fn Area.shares_column_with(self, other: Area) -> Bool {
  @left <= other.right and other.left <= @right
}

// Returns the smallest area that covers both.
pub fn Area.joined(self, other: Area) -> Area {
  Area {
    top: min(@top, other.top),
    left: min(@left, other.left),
    bottom: max(@bottom, other.bottom),
    right: max(@right, other.right),
  }
}

// Lists areas as a formula would, with neighbors joined into ranges, as in C2:C4 C6.
pub fn list_areas(areas: [Area]) -> Text { join_neighbors(areas).map(range => "{range}").join(" ") }

fn join_neighbors(areas: [Area]) -> List<Area> {
  // Joining neither adds a cell to the list nor drops one.
  claim every cell: (RowNumber, ColumnNumber) {
    times_listed(cell, result) == times_listed(cell, areas)
  }

  var ranges = List<Area>()
  for area in areas {
    if edit ranges.last() is some(last) and last.is_continued_by(area) {
      last = last.joined(area)
    } else {
      ranges.push(area)
    }
  }

  ranges
}

spec fn times_listed(cell: (Int, Int), areas: [Area]) -> Int {
  areas.count(area => area.top <= cell.0 <= area.bottom and area.left <= cell.1 <= area.right)
}

fn Area.is_continued_by(self, next: Area) -> Bool {
  (next.left == @left and next.right == @right and next.top == @bottom + 1)
    or (next.top == @top and next.bottom == @bottom and next.left == @right + 1)
}

fn column_name(column: ColumnNumber) -> Text {
  var name = "", rest: Int = column
  while rest > 0 {
    name = "{Char(u8((rest - 1) % 26) + 'A')}{name}"
    rest = (rest - 1) / 26
  }

  name
}

const capitals = ascii_set_where(c => c is 'A'..='Z')

fn read_address(text: Str) -> (RowNumber, ColumnNumber)? {
  letter_count = text.bytes.skip(0, capitals)
  var column = 0
  for letter in text.bytes[..letter_count] {
    column = try ColumnNumber.of(column * 26 + Int(letter) - 64)
  }

  row = try text.bytes[letter_count..].parse_digits(10)
  (try RowNumber.of(row), try ColumnNumber.of(column))
}

expect Area.read("B3:AA4") == Area { top: 3, left: 2, bottom: 4, right: 27 }
expect Area.read("XFD1048576") is not none

test "an area reads back as it's printed" (area: Area) { expect Area.read("{area}") == area }

test "a malformed or impossible address is refused" {
  expect Area.read(each("", "A", "1", "A0", "a1", "XFE1", "A1048577", "B2:A1", "A1:", "A+1"))
    is none
}
