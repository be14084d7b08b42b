// Generated tables that stand side by side, and share the headings of their sections.
import ./area { Area }
import ./drawing { draw, square }
import ./report { convert }

type Gap = Int where 0 <= it <= 2

// A table that touches the one before has the same headings, or they'd be one table. One that
// `is_short` has no shipments in the last section.
data Side { gap: Gap, has_other_headings: Bool, is_short: Bool }

type UnitNote = unstated | beside | below | merged_below

// If it `stops_short`, it's only merged as far as the first column of the last table.
data Section { is_marked: Bool, stops_short: Bool, is_spaced: Bool, note: UnitNote }

data Plan { second: Side, third: Side?, sections: [Section; 2], has_title: Bool, is_ruled: Bool }

fn section_lines(section: Section, name: Str, width: Int) -> List<Text> {
  merged = " | <".repeat(if section.stops_short { width - 2 } else { width - 1 })
  match section.note {
    :unstated => ["{name}{merged}"]
    :beside => ["{name}{merged} | 単位:kg"]
    :below => ["{name}{merged}", "{"|".repeat(width - 1)} (kg)"]
    :merged_below => ["{name}{merged}", "単位:kg{merged}"]
  }
}

fn across(sides: [Side], cells: fn(Side) -> Text) -> Text {
  sides.map(side => "{"|".repeat(side.gap)}{cells(side)}").join("|")
}

test "a section governs each table that it's merged across, and each keeps to its columns" (
  plan: Plan,
) {
  first = Side { gap: 0, has_other_headings: false, is_short: false }
  var sides = [some(first), some(plan.second), plan.third].filter_map(side => side)
  var lefts: List<Int> = [1]
  for index in 1..sides.size {
    if sides[index].gap == 0 {
      sides[index].has_other_headings = sides[index - 1].has_other_headings
    }

    lefts.push(lefts[index - 1] + 2 + sides[index].gap)
  }

  width = lefts[lefts.size - 1] + 1
  var lines: List<Text> = [
    if plan.has_title { "出荷表{" | <".repeat(width - 1)}" } else { "" },
    across(sides, side => if side.has_other_headings { "得意先 | 出荷量" } else { "品名 | 重量" }),
  ]

  var expected = List.filled(sides.size, List<Text>()), names = List<Area>()
  for number, section in plan.sections {
    name = if section.is_marked { "【第{number}便】" } else { "第{number}便" }
    if section.is_spaced and number > 0 { lines.push("") }
    names.push(square(lines.size + 1, 1))
    lines.append(section_lines(section, name, width))
    lines.push(across(sides, side => if side.is_short and number > 0 {
      "|"
    } else {
      "鋼材 | {number + 7}"
    }))

    for index, side in sides {
      if side.is_short and number > 0 { continue }
      at = square(lines.size, lefts[index]).joined(square(lines.size, lefts[index] + 1))
      expected[index].push(
        "{at} {name} / 鋼材 {number + 7}{if section.note == :unstated { "" } else { "kg" }}"
      )
    }
  }

  ranges = lefts.map(left => "{square(2, left).joined(square(lines.size, left + 1))}")
  ruled = if plan.is_ruled { ranges.map(range => range[..]) } else { [] }
  report = convert([draw(lines.join("\n"), ruled)])
  expect report.rows.filter_map(
    row => "{row.shipment} {row.row_headings} {try row.number}{row.unit else ""}"
  ) == expected.flat_map(values => values)
  expect report.rows.all(
    row => (row.table.left, row.table.right) == (row.shipment.left, row.shipment.right)
  )
  expect names.all(
    name => report.cells.any(
      cell => cell.cell.joined(name) == cell.cell and cell.class == "heading"
    )
  )
  expect report.problems() == []
}
