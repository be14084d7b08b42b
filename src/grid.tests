import ./drawing { cells_of, draw }

fn grid_of(picture: Str) -> Grid {
  parts = headings.split_headings(cells_of(draw(picture))) else panic("it's a table")
  arrange(parts.headings, parts.body)
}

// Shows each entry as its headings and its text.
fn lines_of(picture: Str) -> List<Text> {
  grid = grid_of(picture)
  grid.lines.map(
    line => line.entries
      .map(entry => {
        path = grid.columns[entry.column].headings.map(cell => cell.text).join("/")
        "{if entry.straddles() { "?" } else { path }}={entry.cell.text}"
      })
      .join(" ")
  )
}

test "each cell is placed under every heading that's over it" {
  expect lines_of("""
    品名 | <    | 4月  | <
    ^    | ^    | 数量 | 金額
    金属 | 鋼材 | 1    | 500
    銅線 | <    | 7    | <
    """)
    == ["品名=金属 品名=鋼材 4月/数量=1 4月/金額=500", "品名=銅線 ?=7"]
}

test "a merged label is on each of its lines, and a merged amount only on the first" {
  expect lines_of("""
    港   | 数量 | 運賃
    横浜 | 1    | 900
    ^    | 2    | ^
         | 3    |
    """)
    == ["港=横浜 数量=1 運賃=900", "港=横浜 数量=2", "数量=3"]
}

test "a form that merges every cell reads like a plain one" {
  expect lines_of("""
    品名 | < | 数量 | <
    鋼材 | < | 1    | <
    ^    | ^ | ^    | ^
    銅線 | < |      | 2
    """)
    == ["品名=鋼材 数量=1", "品名=銅線 数量=2"]
}

test "a column's role comes from its heading and what's in it" {
  grid = grid_of("""
         | 伝票No | 品名 | 数量 | 単価 | 4月 | 達成 |
    横浜 | 1001   | 鋼材 | 未定 | 50   | 3   | 80%  | 9
    神戸 | 1002   | 銅線 | 2    | 70   | 4   | 90%  |
    """)
  expect grid.columns.map(column => column.role.name).join(" ")
    == "row_heading code label amount rate amount rate unheaded"
}

test "a value that's merged across different upper headings straddles them" {
  expect lines_of("""
    品名 | 4月  | 5月
    ^    | 数量 | <
    鋼材 | 1    | 5
    銅線 | 7    | <
    """)
    == ["品名=鋼材 4月/数量=1 5月/数量=5", "品名=銅線 ?=7"]
}
