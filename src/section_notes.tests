// Sections that have their own notes of units.
import server/scenarios
import ./command { run }
import ./drawing { filled_in }
import ./summary { cells_classed, report_of, shipments, values_in }

// A note suits 重量, 金額, both or neither.
table Note  | text: Str     | weight: Str? | money: Str? {
  nothing   | ""            | none         | none
  tons      | "単位:t"      | "t"          | none
  kilograms | "(単位:kg)"   | "kg"         | none
  dollars   | "※単位はドル" | none         | "ドル"
  both      | "単位:kg、円" | "kg"         | "円"
  boxes     | "単位:箱"     | none         | none
}

// Where a note stands. The tables have three columns.
table Place | before: Str {
  same_cell | ""
  spaced    | " "
  beside    | " | "
  far_end   | " | | "
  outside   | " | | | "
  next_line | "\n"
  next_end  | "\n | | "
}

data Heading { note: Note, place: Place, is_spaced: Bool }
data Port { heading: Heading, has_two_lines: Bool }
data Region { heading: Heading, first: Port, second: Port? }
type Subtotals = left_out | below | above | plain

// An `empty` section comes last, and has no shipments.
data Plan { note: Note, first: Region, second: Region?, subtotals: Subtotals, empty: Heading? }

// A shipment has the same figure in both columns.
data Shipped { figure: Int, units: [Text?; 2] }

// `units` has the unit that each figure should have, in reading order.
data Ledger { note: Note, lines: List<Text>, units: List<Text?> = [], problems: List<Text> = [] }

fn units_under(notes: [Note]) -> [Text?; 2] {
  [
    notes.filter_map(note => Text(try note.weight)).last(),
    notes.filter_map(note => Text(try note.money)).last(),
  ]
}

fn Ledger.add_heading(edit self, name: Str, heading: Heading) {
  if heading.is_spaced and @lines.size > 2 { @lines.push("") }
  @lines.push(
    "{name}{if heading.note == :nothing { "" } else { heading.place.before }}{heading.note.text}"
  )
}

fn Ledger.add_total(edit self, label: Str, covered: [Shipped]) {
  row = @lines.sum(each => each.count("\n") + 1) + 1
  var line = Text(label)
  for column in 0..2 {
    first = covered[0].units[column]
    is_shared = covered.all(each => each.units[column] == first)
    unit = if is_shared { first } else { units_under([@note])[column] }
    added = covered.filter(each => unit is none or each.units[column] == unit)
    sum = added.sum(each => each.figure)
    line.add(" | {sum}")
    @units.push(unit)

    stated = Set.of(added.filter_map(each => each.units[column])).keys()
    if column == 1 and stated.size > 1 {
      @problems.push(
        "S!C{row}: the total is {sum}, but it adds money in different units: {stated.join(", ")}"
      )
    }
  }

  @lines.push(line)
}

fn ledger_of(plan: Plan) -> Ledger {
  var ledger = Ledger { note: plan.note, lines: [" | | {plan.note.text}", "品名 | 重量 | 金額"] }
  var all = List<Shipped>()
  for region in [some(plan.first), plan.second].filter_map(each => each) {
    // A name that has an empty row on both sides ends its table.
    is_spaced = region.heading.is_spaced and not region.first.heading.is_spaced
    ledger.add_heading("■地方", Heading { ..region.heading, is_spaced })
    for port in [some(region.first), region.second].filter_map(each => each) {
      ledger.add_heading("【港】", port.heading)
      units = units_under([plan.note, region.heading.note, port.heading.note])
      shipped = List.filled_by(if port.has_two_lines { 2 } else { 1 }, at => Shipped {
        figure: Int(3).pow(all.size + at),
        units,
      })

      if plan.subtotals == :above { ledger.add_total("小計", shipped) }
      for each in shipped {
        ledger.lines.push("鋼材 | {each.figure} | {each.figure}")
        ledger.units.extend(units)
      }

      if plan.subtotals == :below { ledger.add_total("小計", shipped) }
      if plan.subtotals == :plain { ledger.add_total("計", shipped) }
      all.append(shipped)
    }
  }

  if plan.empty is some(heading) { ledger.add_heading("【港】", heading) }
  if plan.subtotals != :left_out {
    ledger.add_total(if plan.subtotals == :plain { "計" } else { "合計" }, all)
  }

  ledger
}

test "each figure has the unit of the closest section that it's in, and each total its shipments'" (
  plan: Plan,
) {
  ledger = ledger_of(plan)
  report = report_of(ledger.lines.join("\n"))
  figures = report.rows.filter(row => row.number is not none).map(row => (row.cell, row.unit))
    + report.totals.map(total => (total.cell, total.unit))
  expect figures.sorted_by(((cell, _)) => (cell.top, cell.left)).map(((_, unit)) => unit)
    == ledger.units
  expect report.messages() == ledger.problems
}

// Gives the unit of each of the shipments' figures, or a dash.
fn bare_units_in(picture: Str) -> Text {
  report_of(picture).rows
    .filter(row => row.number is not none)
    .map(row => row.unit else "-")
    .join(" ")
}

fn totals_in(picture: Str) -> List<Text> {
  report_of(picture).totals.map(total => "{total.unit else "-"} {total.status} {total.added}")
}

test "a section's note doesn't outrank a cell, a 単位 column or a heading" {
  expect bare_units_in("""
    品名     | 陸 | 海(t) | 空 | 単位
    【神戸】 | 単位:kg
    鋼材     | 1  | 5     | 9  | 箱
    銅線     | 2g | 7     | 4
    """)
    == "kg t 箱 g t -"
}

test "a section that gives a column two units gives it none, and not the table's" {
  expect bare_units_in("単位:t\n品名 | 重量\n【神戸】 | 単位:kg、g\n鋼材 | 1\n【門司】\n銅線 | 5")
    == "- t"
}

test "a ditto mark has the unit of its own section" {
  expect bare_units_in("品名 | 重量\n【横浜】 | 単位:t\n鋼材 | 1\n【神戸】\n銅線 | \"") == "t -"
}

test "a note that's further from a section's name is the table's" {
  top = "品名 | 重量\n【横浜】\n鋼材 | 1\n【神戸】"
  rest = each("※速報\n単位:kg\n銅線 | 5", "銅線 | 5\n単位:kg", "銅線 | 5\n【備考】 | 単位:kg")
  expect bare_units_in("{top}\n{rest}") == "kg kg"
  expect bare_units_in("品名 | 重量\n鋼材 | 1\n\n■注意事項\n※単位はkg") == "kg"
}

test "a section with no shipments gives its unit to nothing" {
  top = each("", "【横浜】\n")
  expect bare_units_in("品名 | 重量\n{top}鋼材 | 1\n【神戸】{each(" | ", "\n")}単位:kg") == "-"
  expect bare_units_in("日付 | 重量\n横浜\n4/1 | 1\n神戸\n単位:kg") == "-"
}

test "a section's note between two tables is for neither's other lines" {
  expect bare_units_in("""
    品名     | 重量 |         | 品名 | 重量
    鋼材     | 1    |         | 綿布 | 3
    【神戸】 |      | 単位:kg | 石炭 | 9
    銅線     | 5    |         | 亜鉛 | 4
    """)
    == "- kg - - -"
}

const two_ports: Str = "【横浜】\n鋼材 | 10 | 1\n銅線 | 25 | 2\n【神戸】 | 単位:kg\n亜鉛 | 570 | 4"

test "a total may have a line for the table's unit, and one for a section's" {
  (label, next) = each(("合計", "合計"), ("合計", ""), ("計", ""))
  expect totals_in("単位:t\n品名 | 重量 | 運賃\n{two_ports}\n{label} | 35 | 3\n{next} | 570kg | 4")
    == ["t agrees B4:B5", "- agrees C4:C5", "kg agrees B7", "- agrees C7"]
}

test "totals that follow each other aren't one total for having different noted units" {
  ports = two_ports.replace("【神戸】", "計 | 35\n【神戸】")
  expect totals_in("単位:t\n品名 | 重量 | 運賃\n{ports}\n鉄板 | 2t\n計 | 570\n計 | 37")
    == ["t agrees B4:B5", "kg agrees B8", "t agrees B4:B5 B9"]
}

test "a total's shipments are those of its group, of its line's share, and of its earlier parts" {
  expect totals_in("品名 | 重量 | 運賃\n{two_ports}\n【門司】\n綿布 | 8\n亜鉛計 | 570")
    == ["kg agrees B6"]

  sections = "【国内】 | 単位:t、円\n鋼材 | 10 | 800\n【輸出】 | 単位:kg、ドル\n銅線 | 500 | 7"
  expect totals_in("品名 | 重量 | 金額\n{sections}\n合計 | 10t | 800\n合計 | 500kg | 7")
    == ["t agrees B3", "円 agrees C3", "kg agrees B5", "ドル agrees C5"]

  top = "単位:t\n品名 | 重量"
  parts = "{top}\n鋼材 | 10\n\n{top}\n【神戸】 | 単位:kg\n銅線 | 500"
  expect totals_in("{parts}\n合計 | 10") == ["t agrees B3"]
  expect totals_in("{parts}\n合計 | 500") == ["kg agrees B8"]
}

// Each picture has X and Y for the notes of its two sections.
const layouts: [Str] = [
  "品名 | 重量\n【横浜】X | <\n鋼材 | 10\n【神戸】Y | <\n銅線 | 20\n【門司】 | <\n石炭 | 7",
  "品名 | 重量\n■横浜X\n鋼材 | 10\n\n■神戸Y\n銅線 | 20\n■門司\n石炭 | 7",
  "品名 | 重量\n\n輸出商品X | <\n鋼材 | 10\n国内運賃Y | <\n銅線 | 20\n門司 | <\n石炭 | 7",
  "品名 | 重量\n国内運賃X | <\n鋼材 | 10\n輸出商品Y | <\n銅線 | 20\n門司 | <\n石炭 | 7",
  "No | 重量\n横浜X\n1 | 10\n神戸Y\n2 | 20\n門司\n3 | 7",
  "品名 | 重量\n | 【横浜】X\n鋼材 | 10\n | 【神戸】Y\n銅線 | 20\n | 【門司】\n石炭 | 7",
  "品名 | 出荷 | <\n^ | 陸 | 海\n横浜X | < | <\n鋼材 | 10\n神戸Y | < | <\n銅線 | 20\n門司 | < | <\n石炭 | | 7",
  "品名 | 重量 | 品名 | 重量\n横浜X | < | 神戸Y | <\n鋼材 | 10 | 銅線 | 20\n | | 門司 | <\n | | 石炭 | 7",
  "品名 | 重量\n【横浜X】\n鋼材 | 10\n【神戸Y】\n銅線 | 20\n【門司】\n石炭 | 7",
]

// Z is the unit.
const notes_in_cell: [Str] = [
  "(単位:Z)", " 単位:Z", "単位:Z", "(Z)", " [Z]", "【単位:Z】", "(単位 Z)", " ※単位はZ。",
  " Unit: Z", "(Z)(%)",
]

// Gives each cell's class, and each figure's headings.
fn layout_of(picture: Str) -> List<Text> {
  report = report_of(picture)
  report.cells.map(cell => "{cell.cell} {cell.class}")
    + report.rows.map(row => "{row.cell} {row.heading_cells}")
}

test "a note in its section's cell governs that section, and leaves the layout as it would be" {
  (layout, note) = (each(layouts), each(notes_in_cell))
  picture = layout.replace("X", note.replace("Z", "t")).replace("Y", note.replace("Z", "kg"))
  expect layout_of(picture) == layout_of(layout.replace("X", "").replace("Y", ""))
  expect bare_units_in(picture) == "t kg -"
}

test "a note in its cell doesn't make a section of what wouldn't be one" {
  line = each("鉄板X", "備考X | <", "※速報X | <", "4月1日現在X | <", "東京小計X | <")
  layout = "品名 | 重量\n鋼材 | 10\n{line}\n銅線 | 20"
  report = report_of(layout.replace("X", each("(単位:kg)", " 単位:kg", "(kg)")))
  expect cells_classed(report, "heading") == "A1 B1"
}

test "a section with no shipments gives the note in its cell to nothing" {
  top = each("", "【横浜】\n")
  last = each("【神戸】(単位:kg)", "【神戸】 単位:kg | <", "【神戸】単位:kg\n【門司】単位:kg")
  expect bare_units_in("品名 | 重量\n{top}鋼材 | 1\n{last}{each("", "\n合計 | 1")}") == "-"
  expect bare_units_in("日付 | 重量\n横浜\n4/1 | 1\n神戸(単位:kg)") == "-"
}

test "a title or a footnote that ends in a note of units is still the table's" {
  table = "品名 | 重量\n【横浜】\n鋼材 | 1"
  expect bare_units_in("【4月】(単位:kg)\n{table}") == "kg"
  footnote =
    each("【備考】単位:kg", "(注)単位:kg", "重量(単位:kg) | <", "上記の単位:kg | <", "概算 単位:kg")
  expect bare_units_in("{table}\n{footnote}") == "kg"
}

test "a lower heading with a unit isn't taken for a section" {
  expect bare_units_in("出荷 | 備考\n重量(kg)\n10 | 至急") == "kg"
  expect bare_units_in("品名 | 重量\n | 正味(kg)\n鋼材 | 10") == "kg"
  expect bare_units_in("品名 | 陸 | 海\n | 【国内】(t) | 【輸出】(kg)\n鋼材 | 10 | 5") == "t kg"
}

test "a subtotal names its section without the note" {
  name = each("山田商事", "漁業協会", "田中")
  picture = "品名 | 重量\n【横浜】\n鋼材 | 1\n【{name}】(単位:kg)\n銅線 | 5\n{name}計 | 7"
  expect totals_in(picture) == ["kg mismatch B5"]
}

// A section has a shipment of its own before its inner sections, or else starts with one of those.
data Branch { has_note: Bool, has_own_line: Bool, inner: u8 }

// `expected` has the row headings and the unit of each figure.
data Outline { lines: List<Text>, expected: List<(Text, Text?)> = [] }

const outline_units: [Str] = ["kg", "g", "lb"]

// X stands for the name in each of the `marks`, which go from the outermost in.
fn Outline.add(edit self, branches: [Branch], marks: [Str], path: Str, unit: Str) {
  branch = branches[@lines.size % branches.size]
  own_unit = if branch.has_note { outline_units[marks.size - 1] } else { unit }
  note = if branch.has_note { "(単位:{own_unit})" } else { "" }
  line = marks[0].replace("X", "港{@lines.size}{note}")
  @lines.push(line)

  own_path = "{path}{line.cut('|').0.trim()} / "
  inner = if marks.size == 1 { 0 } else { branch.inner % 3 }
  if inner == 0 or branch.has_own_line {
    @lines.push("鋼材 | 7")
    @expected.push(("{own_path}鋼材", own_unit))
  }

  for _ in 0..inner { @add(branches, marks[1..], own_path, own_unit) }
}

test "a figure has just the sections that it's in, whichever others have inner ones" (
  branches: [Branch; 7],
  full_at: u8,
) {
  marks: [Str] = each(["【X】", "■X"], ["■X", "【X】"], ["X | <", "○X"], ["◆X", "[X]", "●X"])
  var outline = Outline { lines: ["単位:t", "品名 | 重量"] }
  for at in 0..4 {
    // One section has each level straight below the one before, which tells the marks apart.
    full = Branch { ..branches[0], has_own_line: false, inner: 1 }
    outline.add(if at == full_at % 4 { [full] } else { branches }, marks, "", "t")
  }

  figures = report_of(outline.lines.join("\n")).rows.filter(row => row.number is not none)
  expect figures.map(row => (row.row_headings, row.unit)) == outline.expected
}

test "a section's note of units governs just its own lines" with scenarios {
  result = run("--csv shipments", [
    """
      品名     | 重量
      【横浜】
      鋼材     | 10
      銅線     | 25
      【神戸】 | 単位：kg
      亜鉛     | 500
      鉄板     | 2t
      【門司】
               | （単位：t）
      石炭     | 70
      """,
  ])
  expect result.exit_code == 0
  expect result.stdout.lines() == [
    "sheet,table,title,shipment,row_headings,doubt,品名,重量,重量 unit",
    "S,A1:B10,,A3:B3,【横浜】,,鋼材,10,",
    "S,A1:B10,,A4:B4,【横浜】,,銅線,25,",
    "S,A1:B10,,A6:B6,【神戸】,,亜鉛,500,kg",
    "S,A1:B10,,A7:B7,【神戸】,,鉄板,2,t",
    "S,A1:B10,,A10:B10,【門司】,,石炭,70,t",
  ]
}

test "a total has the noted unit of all its shipments, or else the table's" with scenarios {
  result = run("--csv totals", [
    """
               | （単位：t）
      品名     | 重量
      【横浜】
      鋼材     | 10
      銅線     | 25
      小計     | 35
      【神戸】 | 単位：kg
      亜鉛     | 500
      鉄板     | 70
      小計     | 570
      合計     | 605
      """,
  ])
  expect result.stdout.lines()[1..] == [
    "S,A2:B11,小計,label,重量,B6,35,35,t,agrees,35,0,B4:B5,",
    "S,A2:B11,小計,label,重量,B10,570,570,kg,agrees,570,0,B8:B9,",
    "S,A2:B11,合計,label,重量,B11,605,605,t,mismatch,35,570,B4:B5,B8:B9",
  ]
  expect result.exit_code == 1
  expect result.stderr.lines() == [
    "plainrows: S!B11: the total is 605, but the sum of B4:B5 is 35, a difference of 570 (left out: B8:B9)",
  ]
}

test "a note of units may be in the same cell as its section's name" with scenarios {
  result = run("--csv shipments", [
    """
      品名                | 重量
      【横浜】（単位：t） | <
      鋼材                | 10
      【神戸】（kg）      | <
      銅線                | 20
      【門司】            | <
      石炭                | 8
      【博多】 単位：kg
      亜鉛                | 500
      """,
  ])
  expect result.exit_code == 0
  expect result.stdout.lines() == [
    "sheet,table,title,shipment,row_headings,doubt,品名,重量,重量 unit",
    "S,A1:B9,,A3:B3,【横浜】(単位:t),,鋼材,10,t",
    "S,A1:B9,,A5:B5,【神戸】(kg),,銅線,20,kg",
    "S,A1:B9,,A7:B7,【門司】,,石炭,8,",
    "S,A1:B9,,A9:B9,【博多】 単位:kg,,亜鉛,500,kg",
  ]
}

test "a section is read the same whether its unit is beside its name or under it" {
  name = each("【X】 |", "■X |", "X | <")
  (first, second) = (each("", "単位:t"), each("", "単位:t", "(単位:kg)"))
  gap = each("", "\n")
  readings = [" | ", "\n | | "].map(between => values_in(report_of("""
    品名 | 仕向地 | 重量
    {name.replace("X", "横浜")}{if first == "" { "" } else { between }}{first}
    鋼材 | 釜山 | 10{gap}
    {name.replace("X", "神戸")}{if second == "" { "" } else { between }}{second}
    銅線 | 上海 | 500
    """)))
  expect readings[0] == readings[1] and readings[0].size == 6
}

test "a section and its units are read the same, however they're written" {
  name = each("【X】 |", "X | <", "X |")
  note = each("単位:Y | 単位:円", "(Y) | (円)", "[Y] | [円]", "単位 | Y", "(単位 Y) |", "(Y) | <")
  (between, gap) = (each(" | ", "\n | | "), each("", "\n"))
  sections = [("横浜", "t"), ("神戸", "kg")].map(words => filled_in("{name}{between}{note}", words))
  report = report_of("""
    日付 | 品名 | 重量 | 金額
    {sections[0]}
    4/1 | 鋼材 | 10 | 800{gap}
    {sections[1]}
    4/2 | 銅線 | 500 | 60
    """)
  names = ["横浜", "神戸"].map(port => Text(name.replace("X", port).cut(' ').0))
  expect values_in(report).filter(value => value.contains(" 重量="))
    == [" [{names[0]} / 4/1 / 鋼材] 重量=10t", " [{names[1]} / 4/2 / 銅線] 重量=500kg"]
  expect report.rows.size == 8 and report.messages() == []
}

test "tables side by side may each start a section with its own unit" {
  (between, gap) = (each(true, false), each("", "\n"))
  sections = if between {
    "【A】 | 単位:t | | 【B】 | 単位:kg"
  } else {
    "【A】 | | | 【B】\n | (t) | | | (kg)"
  }

  report =
    report_of("品名 | 重量 | | 品名 | 重量\n鉛 | 1 | | 錫 | 5{gap}\n{sections}\n鉛 | 9 | | 錫 | 4")
  expect values_in(report).filter(value => value.contains(" 重量="))
    == [" [鉛] 重量=1", " [【A】 / 鉛] 重量=9t", " [錫] 重量=5", " [【B】 / 錫] 重量=4kg"]
}

test "headings and names aren't lost for looking like a section with its unit" {
  (top, expected): (Str, Str) = each(
    ("品名 | 重量 | 金額\n | [kg] | [円]", "金額 / [円]"),
    ("品名 | 重量 | 金額\n | 【正味】 | (円)", "金額 / (円)"),
    ("区分 | 重量 | 金額\n(連番) | (kg) | (円)", "金額 / (円)"),
    ("品名 | 数量 | 単価\n鉛 | 1 | 9\n\n | [kg] | [円]", "[円]"),
  )
  expect report_of("{top}\n4/1 | 10 | 5").rows.last()?.heading == expected

  merged = report_of("品名 | < | 数量 | 備考\n鋼材 | < | 10\n銅線 | < | | (箱)\n鉄板 | < | 5")
  expect merged.rows.map(row => "{row.text}{row.unit else ""}")
    == ["鋼材", "10", "銅線", "(箱)", "鉄板", "5"]
  expect values_in(report_of("品名 | 数量\n■輸出\n【箱】\n鋼材 | 10"))[1]
    == " [■輸出 / 【箱】 / 鋼材] 数量=10"
}

test "a section with a unit beside its name is a section, and doesn't take the unit above" {
  report = report_of("品名 | 重量\n【横浜】 | 単位:t\n鋼材 | 10\n【神戸】 | 単位:kg\n銅線 | 500")
  expect shipments(report) == ["品名=鋼材, 重量=10", "品名=銅線, 重量=500"]
  expect report.rows[3].row_headings == "【神戸】 / 銅線" and report.rows[3].unit == "kg"
}

test "a section's unit may be in brackets, and its name may be plain" {
  top = "日付 | 重量\n【横浜】 | 単位:t\n4/1 | 10"
  report =
    report_of("{top}\n{each("【神戸】 | (kg)", "【神戸】\n | (kg)", "神戸 | 単位:kg")}\n4/2 | 500")
  expect shipments(report) == ["日付=4/1, 重量=10", "日付=4/2, 重量=500"]
  expect report.rows[3].unit == "kg"
}
