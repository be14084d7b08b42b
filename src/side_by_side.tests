// Generated tables that stand side by side, and share the headings of their sections.
import server/scenarios
import ./area { Area }
import ./command { run }
import ./summary { report_of }

type Gap = Int where 0 <= it <= 2

type Count = Int where 0 <= it <= 3

// A table that touches the one before has the same headings, or they'd be one table. `counts` has
// its number of shipments in each section.
data Side { gap: Gap, has_other_headings: Bool, counts: [Count; 3] }

type UnitNote = unstated | in_cell | beside | below | merged_below

// If it `stops_short`, it's only merged as far as the first column of the last table.
data Section { is_marked: Bool, stops_short: Bool, is_spaced: Bool, note: UnitNote }

data Plan {
  first: Side,
  second: Side,
  third: Side?,
  sections: [Section; 3],
  has_title: Bool,
  is_ruled: Bool,
}

fn section_lines(section: Section, name: Str, width: Int) -> List<Text> {
  merged = " | <".repeat(if section.stops_short { width - 2 } else { width - 1 })
  match section.note {
    :unstated | :in_cell => ["{name}{merged}"]
    :beside => ["{name}{merged} | 単位:kg"]
    :below => ["{name}{merged}", "{"|".repeat(width - 1)} (kg)"]
    :merged_below => ["{name}{merged}", "単位:kg{merged}"]
  }
}

fn across(sides: [Side], cells: fn(Side) -> Text) -> Text {
  sides.map(side => "{"|".repeat(side.gap)}{cells(side)}").join("|")
}

// Gives each table a shipment, and each section too.
fn sides_of(plan: Plan) -> List<Side> {
  var sides = [some(plan.first), some(plan.second), plan.third].filter_map(side => side)
  sides[0].gap = 0
  for index in 1..sides.size {
    if sides[index].gap == 0 {
      sides[index].has_other_headings = sides[index - 1].has_other_headings
    }
  }

  for number in 0..3 {
    edit count = sides[number % sides.size].counts[number]
    count = max(count, 1)
  }

  sides
}

fn columns_of(sides: [Side], index: Int, top: Int, bottom: Int) -> Area {
  right = sides[..index + 1].sum(side => side.gap + 2)
  Area { top, bottom, left: right - 1, right }
}

test "a section governs each table that it's merged across, and each keeps to its columns" (
  plan: Plan,
) {
  sides = sides_of(plan)
  width = sides.sum(side => side.gap + 2)
  var lines: List<Text> = [
    if plan.has_title { "出荷表{" | <".repeat(width - 1)}" } else { "" },
    across(sides, side => if side.has_other_headings { "得意先 | 出荷量" } else { "品名 | 重量" }),
  ]

  var expected = List.filled(sides.size, List<Text>()), names = List<Text>()
  for number, section in plan.sections {
    bare = if section.is_marked { "【第{number}便】" } else { "第{number}便" }
    name = if section.note == :in_cell { "{bare}(単位:kg)" } else { bare }
    names.push(name)
    if section.is_spaced and number > 0 { lines.push("") }
    lines.append(section_lines(section, name, width))
    for line in 0..(sides.map(side => side.counts[number]).max() else 0) {
      figure = Int(3).pow(lines.size)
      unit = if section.note == :unstated { "" } else { "kg" }
      lines.push(across(sides, side => if line < side.counts[number] {
        "鋼材 | {figure}"
      } else {
        "|"
      }))

      for index, side in sides {
        at = columns_of(sides, index, lines.size, lines.size)
        if line < side.counts[number] { expected[index].push("{at} {name} / 鋼材 {figure}{unit}") }
      }
    }
  }

  ranges = List.filled_by(sides.size, index => "{columns_of(sides, index, 2, lines.size)}")
  report =
    report_of(lines.join("\n"), if plan.is_ruled { ranges.map(range => range[..]) } else { [] })
  values = report.rows.filter_map(row => {
    "{row.shipment} {row.row_headings} {try row.number}{row.unit else ""}"
  })

  expect values == expected.flat_map(own => own)
  expect report.rows.all(
    row => (row.table.left, row.table.right) == (row.shipment.left, row.shipment.right)
  )
  expect report.cells.filter(cell => names.has(cell.text)).map(cell => cell.class)
    == ["heading", "heading", "heading"]
  expect report.messages() == []
}

// Gives each figure's table, headings and unit.
fn figures_by_table(picture: Str) -> List<Text> {
  report_of(picture).rows
    .filter_map(row => "{row.table} {row.row_headings} {try row.number}{row.unit else ""}")
}

test "a section doesn't govern a table that it doesn't reach, and may have inner ones in each" {
  expect figures_by_table("""
    品名    | 数量 | 品名    | 数量 | 品名 | 数量
    ■4月    | <    | <       | <    | 鉛   | 1
    【陸】  |      | 【海】  |      | 錫   | 5
    鋼材    | 10   | 綿布    | 3
    """)
    == ["A1:B4 ■4月 / 【陸】 / 鋼材 10", "C1:D4 ■4月 / 【海】 / 綿布 3", "E1:F3 鉛 1", "E1:F3 錫 5"]
}

test "tables that share a section may each have their own unit under it" {
  expect figures_by_table("""
    品名    | 重量   | 品名 | 重量
    【4月】 | <      | <    | <
            | 単位:t |      | 単位:kg
    鋼材    | 10     | 綿布 | 3
    """)
    == ["A1:B4 【4月】 / 鋼材 10t", "C1:D4 【4月】 / 綿布 3kg"]
}

test "a remark that's merged across two tables is a note of both, and widens neither" {
  report =
    report_of("品名 | 数量 | 品名 | 数量\n鋼材 | 1 | 綿布 | 3\n※分納 | < | < | <\n鉛 | 5 | 錫 | 9")
  expect report.notes.map(note => "{note.cell} {note.tables}") == ["A3:D3 A1:B4 C1:D4"]
}

test "words that are merged across two tables are their title if headings follow" {
  top = "品名 | 数量 | 品名 | 数量"
  report = report_of("{top}\n鋼材 | 1 | 綿布 | 3\n【5月】 | < | < | <\n{top}\n鉛 | 5 | 錫 | 9")
  expect report.rows.filter_map(row => "{row.table} {row.title else "-"} {try row.number}")
    == ["A1:B2 - 1", "C1:D2 - 3", "A4:B5 【5月】 5", "C4:D5 【5月】 9"]
}

test "a section still holds one table together across an empty column" {
  (headings, line) = each(
    ("品名 | 数量 | | 備考", "鋼材 | 10 | | 至急"),
    ("品名 | | 数量 | 備考", "鋼材 | | 10 | 至急"),
  )
  expect figures_by_table("{headings}\n【4月】 | < | < | <\n{line}") == ["A1:D3 【4月】 / 鋼材 10"]
}

test "a section that's merged across two tables governs both" with scenarios {
  result = run("--csv shipments", [
    """
      品名    | 数量 | 品名 | 数量
      【4月】 | <    | <    | <
      鋼材    | 10   | 綿布 | 3
      銅線    | 25   | 石炭 | 4
      【5月】 | <    | <    | <
      鉄板    | 7    | 亜鉛 | 9
      合計    | 42   | 合計 | 16
      """,
  ])
  expect result.exit_code == 0
  expect result.stdout.lines() == [
    "sheet,table,title,shipment,row_headings,doubt,品名,数量",
    "S,A1:B7,,A3:B3,【4月】,,鋼材,10",
    "S,A1:B7,,A4:B4,【4月】,,銅線,25",
    "S,A1:B7,,A6:B6,【5月】,,鉄板,7",
    "S,C1:D7,,C3:D3,【4月】,,綿布,3",
    "S,C1:D7,,C4:D4,【4月】,,石炭,4",
    "S,C1:D7,,C6:D6,【5月】,,亜鉛,9",
  ]
}
