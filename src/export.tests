fn one_sheet(cells: Str) -> Text { `{"sheets":[{"name":"S","cells":[` + cells + "]}]}" }

test "cells are put in reading order, with their spans and borders" {
  sheets =
    read_sheets(one_sheet(`{"at":"A2","borders":{"top":"double"}},{"at":"A1:B1","text":"品名"}`))
  expect sheets[0].cells.map(cell => "{cell.at} {cell.text}") == ["A1:B1 品名", "A2 "]
  expect sheets[0].cells[1].borders == Borders { top: :double }
}

test "a misspelled field, a bad address and text that isn't a string are refused" {
  cell = each(`{"at":"A1","txt":"5"}`, `{"at":"1A"}`, `{"at":"A1","text":5}`)
  expect read_sheets(one_sheet(cell)) fails json.Error { .. }
}

test "two sheets can't share a name" {
  expect read_sheets(
    `{"sheets":[{"name":"S","cells":[]},{"name":"S","cells":[]}]}`
  ) fails Ambiguity.repeated_sheet("S")
}

type Small = Int where 1 <= it <= 5

test "cells are refused just when two of them overlap" (
  corners: List<(Small, Small, Small, Small)>,
) {
  areas = corners.first_items(4).map(((a, b, c, d)) => {
    Area { top: min(a, b), bottom: max(a, b), left: min(c, d), right: max(c, d) }
  })

  var squares = List<(Int, Int)>()
  for area in areas {
    for row in area.top..=area.bottom {
      for column in area.left..=area.right { squares.push((row, column)) }
    }
  }

  input = one_sheet(areas.map(area => "\{\"at\":\"{area}\"}").join(","))
  if Set.of(squares).size < squares.size {
    expect read_sheets(input) fails Ambiguity.overlap(_, _, _)
  } else {
    expect read_sheets(input)[0].cells.size == areas.size
  }
}
