// Amounts under headings that end as those of codes or names do.
import random
import server/scenarios
import ./command { run }
import ./summary { figures_in, report_of, totals }

const misleading: [Str] = [
  "Mサイズ", "商品", "新商品", "Milano", "MILANO", "月", "日", "電源コード", "大ロット", "東京",
]

type Totals = foot | across | both

test "a table with totals reads the same under any headings as under 東京" (
  seed: u64,
  shape: Totals,
  error: i8,
  has_dates: Bool,
) {
  var rng = random.new(seed)
  width = 2 + rng.below(3)
  headings = List.filled_by(width, _ => misleading[rng.below(misleading.size)])
  figures = List.filled_by(3, _ => List.filled_by(width, _ => 1000 + 7 * rng.below(100)))

  var body = ""
  for at, line in figures {
    across = if shape == :foot { "" } else { " | {line.sum() + if at == 0 { error } else { 0 }}" }
    date = if has_dates { "4 | {at + 7} | " } else { "" }
    body.add("\n{date}鋼材 | {line.map(figure => figure.with_commas()).join(" | ")}{across}")
  }

  if shape != :across {
    sums = List.filled_by(width, at => "{figures.sum(line => line[at]) + error}")
    body.add("\n合計 | {if has_dates { "| | " } else { "" }}{sums.join(" | ")}")
  }

  note = each("", "単位:箱\n", "単位:千円\n")
  top = "{note}{if has_dates { "年 | 月 | " } else { "" }}品名 | X{if shape == :foot { "" } else { " | 合計" }}"
  plain = List.filled(width, "東京")
  expect figures_in(report_of(top.replace("X", headings.join(" | ")) + body))
    == figures_in(report_of(top.replace("X", plain.join(" | ")) + body))
}

fn numbers_under(heading: Str, last: Str) -> List<Text?> {
  report_of("品名 | {heading} | 数量\n鋼材 | 20 | 1\n銅線 | 35 | 5\n{last}").rows
    .filter(row => row.cell.left == 2)
    .map(row => row.number)
}

test "a heading that ends in 番号 or the word No holds codes, whatever is on a total's line" {
  heading =
    each("伝票番号", "伝票No", "No.", "Invoice No", "InvoiceNo", "ＬＯＴ ＮＯ．", "№", "No(社内)")
  expect numbers_under(heading, "合計 | {each("55", "2")} | 6") == [none, none]
}

test "a total's line doesn't show amounts by repeating a code, counting lines or giving a date" {
  last = each("合計 | | 6", "小計 | 35 | 6", "合計 | 2件 | 6", "次月繰越 | 30 | 6", " | 99 | 合計")
  expect numbers_under(each("サイズ", "日"), last) == [none, none]
}

test "figures under Mサイズ, 商品 and Milano are checked" with scenarios {
  result = run("--csv totals", [
    """
      品名   | Sサイズ | Mサイズ | Lサイズ | 合計
      みかん | 1,200   | 70      | 40      | 9,999
      りんご | 10      | 25      | 40      | 75
      合計   | 5       | 95      | 80      | 10,074
      """,
    """
      得意先   | 製品 | 商品 | 合計
      山田商事 | 800  | 70   | 870
      鈴木商会 | 10   | 25   | 35
      合計     | 810  | 999  | 905
      """,
    """
      品名 | Roma | Milano
      鋼材 | 20   | 1,200
      銅線 | 15   | 5
      合計 | 35   | 9,999
      """,
  ])
  expect result.exit_code == 1
  expect result.stdout.lines()[1..] == [
    `S,A1:E4,合計,label,合計,E2,"9,999",9999,,mismatch,1310,8689,B2:D2,`,
    "S,A1:E4,合計,label,合計,E3,75,75,,agrees,75,0,B3:D3,",
    "S,A1:E4,合計,label,Sサイズ,B4,5,5,,mismatch,1210,-1205,B2:B3,",
    "S,A1:E4,合計,label,Mサイズ,C4,95,95,,agrees,95,0,C2:C3,",
    "S,A1:E4,合計,label,Lサイズ,D4,80,80,,agrees,80,0,D2:D3,",
    `S,A1:E4,合計,label,合計,E4,"10,074",10074,,agrees,10074,0,E2:E3,`,
    "T,A1:D4,合計,label,合計,D2,870,870,,agrees,870,0,B2:C2,",
    "T,A1:D4,合計,label,合計,D3,35,35,,agrees,35,0,B3:C3,",
    "T,A1:D4,合計,label,製品,B4,810,810,,agrees,810,0,B2:B3,",
    "T,A1:D4,合計,label,商品,C4,999,999,,mismatch,95,904,C2:C3,",
    "T,A1:D4,合計,label,合計,D4,905,905,,agrees,905,0,D2:D3,",
    "U,A1:C4,合計,label,Roma,B4,35,35,,agrees,35,0,B2:B3,",
    `U,A1:C4,合計,label,Milano,C4,"9,999",9999,,mismatch,1205,8794,C2:C3,`,
  ]
  expect result.stderr.contains(
    "S!B4: the total is 5, but the sum of B2:B3 is 1210, a difference of -1205"
  )
}

test "figures under the weekdays 月 and 日 have numbers, but a date or a code has none"
    with scenarios {
  result = run("--csv shipments", [
    """
      品名 | 日 | 月    | 火 | 水 | 合計
      鋼材 | 3  | 1,200 | 20 | 5  | 1,228
      銅線 | 4  | 8     | 15 | 1  | 28
      """,
    """
      月   | 日 | 品名 | 伝票No | サイズ | 数量
      4    | 1  | 鋼材 | 1001   | 1,000  | 4
      4    | 2  | 銅線 | 1002   | 2,000  | 7
      合計 |    |      | 2      |        | 11
      """,
  ])
  expect result.exit_code == 0
  expect result.stdout.lines() == [
    "sheet,table,title,shipment,row_headings,doubt,品名,日,月,火,水,伝票No,サイズ,数量",
    "S,A1:F3,,A2:F2,,,鋼材,3,1200,20,5,,,",
    "S,A1:F3,,A3:F3,,,銅線,4,8,15,1,,,",
    `T,A1:F4,,A2:F2,,,鋼材,1,4,,,1001,"1,000",4`,
    `T,A1:F4,,A3:F3,,,銅線,2,4,,,1002,"2,000",7`,
  ]
}
