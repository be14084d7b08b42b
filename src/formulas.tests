// Columns of totals whose headings have a formula, among columns that it doesn't name.
import random
import server/scenarios
import ./command { run }
import ./summary { report_of, totals }

// How a heading H has its mark or formula M.
table Style    | upper: Str   | lower: Str {
  below        | "H"          | "(M)"
  bare_below   | "H"          | "M"
  full_width   | "H"          | "（ M ）"
  after        | "H(M)"       | "^"
  spaced_after | "H [M]"      | "^"
  before_note  | "H(M)(税抜)" | "^"
  after_kind   | "H"          | "実績(M)"
}

// A column that the formula doesn't name. N stands for a figure.
table Other | heading: Str | text: Str {
  budget    | "予算"       | "N"
  money     | "金額"       | "N"
  quantity  | "数量"       | "N"
  price     | "単価"       | "N"
  rate      | "達成率"     | "90%"
  remark    | "備考"       | "至急"
  code      | "品番"       | "N"
  average   | "平均"       | "N"
}

// G, L and M are units too.
const alphabets: [Str] = [
  "ABCDEFGHIJKLM", "abcdefghijklm", "ＡＢＣＤＥＦＧＨＩＪＫＬＭ", "①②③④⑤⑥⑦⑧⑨⑩⑪⑫⑬",
]

data Drawn { picture: Text, named: List<Int>, total: Int, sums: List<Int> }

// Each of the `others` comes before one of the columns that the formula names, or the last before
// the total. `last_sign` comes before the formula's last mark.
fn draw_table(
  others: [List<Other>; 4],
  style: Style,
  seed: u64,
  last_sign: Str,
  error: Int,
) -> Drawn {
  var rng = random.new(seed)
  marks = alphabets[rng.below(alphabets.size)].char_list()
  var columns = List<Other?>()
  for at, before in others {
    columns.extend(before.first_items(2).map(other => some(other)))
    if at < 3 { columns.push(none) }
  }

  named = List.filled_by(columns.size, at => at).filter(at => columns[at] is none)
  terms = named.map(at => "{marks[at]}")
  headed = List.filled_by(columns.size, at => (columns[at]?.heading else "港{at}", "{marks[at]}"))
    + [(["合計", "計", "総計"][rng.below(3)], "{terms[1]}+{terms[0]}{last_sign}{terms[2]}")]
  var rows = [("品名", style.upper), ("^", style.lower)].map(((first, form)) => {
    cells = headed.map(((heading, mark)) => form.replace("H", heading).replace("M", mark))
    "{first} | {cells.join(" | ")}"
  })

  var sums = List<Int>()
  for _ in 0..2 {
    figures = List.filled_by(columns.size, _ => 1000 + 7 * rng.below(900))
    cells =
      List.filled_by(columns.size, at => (columns[at]?.text else "N").replace("N", "{figures[at]}"))
    sums.push(named.sum(at => figures[at]))
    rows.push("鋼材 | {cells.join(" | ")} | {sums[sums.size - 1] + error}")
  }

  note = ["", "単位:トン"][rng.below(2)]
  Drawn { picture: "{note}\n{rows.join("\n")}", named, total: columns.size + 2, sums }
}

test "a 合計 is compared with just the columns that its formula adds, whatever is among them" (
  others: [List<Other>; 4],
  style: Style,
  seed: u64,
  error: i8,
) {
  drawn = draw_table(others, style, seed, each("+", " ＋ "), error)
  report = report_of(drawn.picture)
  expect report.totals.map(total => (total.sum, total.difference))
    == drawn.sums.map(sum => (some("{sum}"), some("{error}")))
  expect report.rows.all(row => row.cell.left != drawn.total)
  expect report.is_in_order() == (error == 0)
}

test "a 合計 whose formula has a minus is data, whatever its figures are" (
  others: [List<Other>; 4],
  style: Style,
  seed: u64,
  error: i8,
) {
  drawn = draw_table(others, style, seed, each("-", " － ", "\u{2212}", "ー"), error)
  report = report_of(drawn.picture)
  expect report.totals == [] and report.is_in_order()
  expect report.rows.filter(row => row.cell.left == drawn.total).map(row => row.number)
    == drawn.sums.map(sum => some("{sum + error}"))
}

fn totals_over(formula: Str) -> List<Text> {
  totals(
    report_of(
      "品名 | 予算 | 国内 | 輸出 | 合計\n^ | (A) | (B) | (C) | {formula}\n鋼材 | 9 | 1 | 5 | 6"
    )
  )
}

test "a formula may bracket each mark, name its result, or be in the other case" {
  expect totals_over(each("(B)+(C)", "(D=B+C)", "(D)=(B)+(C)", "B+C=D", "(b+c)"))
    == ["E3 agrees C3:D3"]
  expect totals_over(each("(A-B)", "A-(B+C)", "(A×B-C)", "(予算+国内-輸出)", "(D=A-B)")) == []
}

test "any other formula leaves the total to its headings" {
  formula = each("(B+X)", "(B+B)", "(B)", "(2+3)", "(国内+輸出)", "(B+C)/2", "2×(B+C)", "(4-6月)")
  expect totals_over(formula) == ["E3 mismatch B3:D3"]

  twice = "品名 | 東京(A) | 大阪(A) | 輸出(B) | 合計(A+B)\n鋼材 | 9 | 1 | 5 | 15"
  expect totals(report_of(twice)) == ["E2 agrees B2:D2"]

  nested = "品名 | 東京(A) | 大阪(B) | 小計(C) | 輸出(D) | 合計(C+D)\n鋼材 | 9 | 1 | 10 | 5 | 15"
  expect totals(report_of(nested)) == ["D2 agrees B2:C2", "F2 agrees B2:C2 E2"]
}

test "a hyphen between the columns' own headings is a minus, unless they add up as a range would" {
  expect totals_over(each("(予算-国内)", "(予算-国内-輸出)")) == []
  expect totals_over(each("(ex-works)", "(東京-大阪)")) == ["E3 mismatch B3:D3"]
  expect totals(report_of("品名 | 月 | 火 | 水 | 計(月-水)\n鋼材 | 9 | 1 | 5 | 15"))
    == ["E2 agrees B2:D2"]
  expect totals(report_of("品名 | 4月 | 5月 | 計(4月-5月)\n鋼材 | 9 | 1 | 8"))
    == ["D2 mismatch B2:C2"]
}

test "marks may come again under each month, or be over several measures" {
  expect totals(report_of("""
    品名 | 4月     | <       | <       | <       | 5月     | <       | <       | <
    ^    | 予算(A) | 国内(B) | 輸出(C) | 計(B+C) | 予算(A) | 国内(B) | 輸出(C) | 計(B+C)
    鋼材 | 9       | 1       | 5       | 6       | 70      | 20      | 40      | 60
    """))
    == ["E3 agrees C3:D3", "I3 agrees G3:H3"]
  expect totals(report_of("""
    品名 | 予算(A) | <    | 国内(B) | <    | 輸出(C) | <    | 合計(B+C) | <
    ^    | 数量    | 金額 | 数量    | 金額 | 数量    | 金額 | 数量      | 金額
    鋼材 | 9       | 900  | 1       | 100  | 5       | 500  | 6         | 600
    """))
    == ["H3 agrees D3 F3", "I3 agrees E3 G3"]
}

test "a marked column may be blank, have its number unbracketed, or be headed as a code's is" {
  (second, figure) = each(("輸出(③)", ""), ("輸出③", "5"), ("Mサイズ(③)", "5"))
  sum = if figure == "" { 1 } else { 6 }
  picture =
    "品名 | 予算① | 国内② | 備考 | {second} | 合計(②+③)\n鋼材 | 9 | 1 | 至急 | {figure} | {sum}"
  expect report_of(picture).totals.map(total => total.status) == [:agrees]
}

test "a row of marks with a formula is headings, though 品名 isn't merged down" {
  picture = "品名 | 予算 | 国内 | 輸出 | 合計\n | (A) | (B) | (C) | (B+C)\n鋼材 | 9 | 1 | 5 | 6"
  expect totals(report_of(picture)) == ["E3 agrees C3:D3"]
}

test "a formula that names a 小計 leaves the 合計 to add the amounts themselves" with scenarios {
  result = run("--csv totals", [
    """
      品名 | 国内 | 輸出 | 小計    | 運賃 | 合計
      ^    | (A)  | (B)  | (C=A+B) | (D)  | (C+D)
      鋼材 | 10   | 20   | 30      | 5    | 35
      銅線 | 5    | 7    | 12      | 1    | 13
      """,
  ])
  expect result.stdout.lines()[1..] == [
    "S,A1:F4,小計,label,小計 / (C=A+B),D3,30,30,,agrees,30,0,B3:C3,",
    "S,A1:F4,合計,label,合計 / (C+D),F3,35,35,,agrees,35,0,B3:C3 E3,",
    "S,A1:F4,小計,label,小計 / (C=A+B),D4,12,12,,agrees,12,0,B4:C4,",
    "S,A1:F4,合計,label,合計 / (C+D),F4,13,13,,agrees,13,0,B4:C4 E4,",
  ]
  expect (result.exit_code, result.stderr) == (0, "")
}

test "a 合計 adds just the columns that its formula names" with scenarios {
  result = run("--csv totals", [
    """
      品名 | 予算 | 国内 | 輸出 | 合計
      ^    | (A)  | (B)  | (C)  | (B+C)
      鋼材 | 100  | 20   | 70   | 90
      銅線 | 50   | 15   | 30   | 46
      """,
    """
      品名 | 国内(A) | 予算(B) | 輸出(C) | 合計(A+C)
      鋼材 | 20      | 100     | 70      | 90
      銅線 | 15      | 50      | 30      | 45
      """,
    """
      品名 | 予算 | 国内 | 輸出 | 合計
      ^    | ①    | ②    | ③    | ②+③
      鋼材 | 100  | 20   | 70   | 90
      銅線 | 50   | 15   | 30   | 45
      """,
  ])
  expect result.exit_code == 1
  expect result.stdout.lines() == [
    "sheet,table,label,recognized_by,heading,cell,text,number,unit,status,sum,difference,added,left_out",
    "S,A1:E4,合計,label,合計 / (B+C),E3,90,90,,agrees,90,0,C3:D3,",
    "S,A1:E4,合計,label,合計 / (B+C),E4,46,46,,mismatch,45,1,C4:D4,",
    "T,A1:E3,合計(A+C),label,合計(A+C),E2,90,90,,agrees,90,0,B2 D2,",
    "T,A1:E3,合計(A+C),label,合計(A+C),E3,45,45,,agrees,45,0,B3 D3,",
    "U,A1:E4,合計,label,合計 / ②+③,E3,90,90,,agrees,90,0,C3:D3,",
    "U,A1:E4,合計,label,合計 / ②+③,E4,45,45,,agrees,45,0,C4:D4,",
  ]
  expect result.stderr.contains(
    "S!E4: the total is 46, but the sum of C4:D4 is 45, a difference of 1"
  )
}

test "a 合計 whose formula has a minus is data" with scenarios {
  result = run("--csv shipments", [
    """
      品名 | 前月 | 入庫 | 出庫 | 合計
      ^    | (A)  | (B)  | (C)  | (A+B-C)
      鋼材 | 10   | 20   | 5    | 25
      銅線 | 5    | 15   | 3    | 17
      合計 | 15   | 35   | 8    | 42
      """,
    """
      品名 | 前月(A) | 入庫(B) | 出庫(C) | 合計(A+B-C)
      鋼材 | 10      | 20      | 5       | 25
      銅線 | 5       | 15      | 3       | 17
      """,
  ])
  expect result.exit_code == 0
  expect result.stdout.lines() == [
    "sheet,table,title,shipment,row_headings,doubt,品名,前月 / (A),入庫 / (B),出庫 / (C),合計 / (A+B-C),前月(A),入庫(B),出庫(C),合計(A+B-C)",
    "S,A1:E5,,A3:E3,,,鋼材,10,20,5,25,,,,",
    "S,A1:E5,,A4:E4,,,銅線,5,15,3,17,,,,",
    "T,A1:E3,,A2:E2,,,鋼材,,,,,10,20,5,25",
    "T,A1:E3,,A3:E3,,,銅線,,,,,5,15,3,17",
  ]
}
