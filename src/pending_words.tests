// 未着 and 未定 as headings, compared with a word that never stands for a figure.
import random
import server/scenarios
import ./command { run }
import ./report { Report }
import ./summary { report_of, shipments }

const usual = "入荷済"

fn reading_of(report: Report) -> List<Text> {
  report.rows.map(row => {
    "{row.table} {row.title else ""} {row.row_headings} {row.heading}={row.text} {row.unit else ""}"
  })
    + report.totals.map(total => "{total.cell} {total.status} {total.added}")
    + report.cells.map(cell => "{cell.cell} {cell.class}")
}

// The picture has X where the word is a heading.
fn expect_reads_as_usual(picture: Str, word: Str, ruled: [Str] = []) {
  expect reading_of(report_of(picture.replace("X", word), ruled))
    == reading_of(report_of(picture.replace("X", usual), ruled))
      .map(line => line.replace(usual, word))
}

table Top    | picture: Str {
  with_total | "品名 | 倉庫 | X | 合計"
  customers  | "得意先 | 確定 | X | 取消"
  only_those | "品名 | X | X | X"
  codes      | "品番 | X | 東京 | 大阪"
  with_units | "品名 | 倉庫 | X | 合計\n | (t) | (t) | (t)"
  two_levels | "品名 | X | < | 合計\n^ | 数量 | 重量 | ^"
}

// What may come under a table's first line. H stands for its headings.
table Part     | picture: Str {
  goods        | "銅線 | 40 | 6 | 46"
  late         | "電源コード | 未着 | 未着 | 未着"
  spaced_late  | "\n鉄板 | 不明 | 不明 | 不明"
  spaced_count | "\n亜鉛 | 1 | 2 | 3"
  subtotal     | "小計 | 50 | 8 | 58"
  section      | "X | < | < | <\n綿布 | 7 | 9 | 16"
  noted        | "\nX(単位:kg) | < | < | <\n綿布 | 7 | 9 | 16"
  note_beside  | "X | < | < | 単位:kg\n綿布 | 7 | 9 | 16"
  page         | "H\n錫 | 30 | 1 | 31"
  spaced_page  | "\nH\n錫 | 30 | 1 | 31"
  next_month   | "5月在庫表\nH\n錫 | 30 | 1 | 31"
  after_total  | "合計 | 50 | 8 | 58\nH\n錫 | 30 | 1 | 31"
}

const captions: [Str] = ["", "4月在庫表\n", "4月在庫表 | | | (トン)\n", "在庫表 | | | 4月1日\n"]

test "a table reads the same with 未着 or 未定 for a heading as with any other word" (
  top: Top,
  parts: List<Part>,
  seed: u64,
  is_ruled: Bool,
) {
  var rng = random.new(seed)
  caption = captions[rng.below(captions.size)]
  body = parts.first_items(4).map(part => "\n{part.picture}").join("")
  picture = "{caption}H\n鋼材 | 10 | 2 | 12{body}".replace("H", top.picture)
  ruled: List<Str> = if is_ruled {
    [if caption == "" { "A1:D30" } else { "A2:D30" }]
  } else {
    []
  }

  expect_reads_as_usual(picture, each("未着", "未定"), ruled)
}

test "so do tables that are side by side, or touch another" {
  picture = each(
    "品名 | X | | 品名 | X\n鋼材 | 1 | | 銅線 | 5",
    "品名 | X | 品名 | X\n鋼材 | 1 | 銅線 | 5\n品名 | X | 錫 | 20\n鉛 | 9 | 綿布 | 7",
    "品名 | 数量 | | 品名 | 数量\nX | < | < | < | <\n | | | | 単位:kg\n鋼材 | 1 | | 銅線 | 5",
    "品名 | 数量 | | 品名 | 数量\n鋼材 | 1 | | 銅線 | 5\nX | < | | 錫 | 20\n鉛 | 9 | | 綿布 | 7",
    "品名 | 数量\n鋼材 | 1\n品名 | 倉庫 | X\n銅線 | 5 | 20",
    "品名 | 数量\n鋼材 | 1\n\n品名 | X\n銅線 | 5",
  )
  expect_reads_as_usual(picture, each("未着", "未定", "未 着", "(未定)"))
}

test "under headings, a line with 未着 is a shipment whatever its name ends in" {
  name = each("電源コード", "商品", "その他得意先", "Milano", "工事費")
  (first, second) = ("{name} | 未着", "鋼材 | 10")
  body = each("{first}\n{second}", "{second}\n{first}\n銅線 | 5", "{second}\n\n{first}\n銅線 | 5")
  heading = each("数量", "未着")
  expect shipments(report_of("品名 | {heading}\n{body}")).has("品名={name}, {heading}=未着")
}

test "a table whose only line is like headings with 未着 doesn't take in the next one" {
  expect shipments(report_of("品名 | 数量\n商品 | 未着\n品名 | 重量\n銅線 | 5"))
    == ["品名=商品, 数量=未着", "品名=銅線, 重量=5"]
}

test "a row with 未着 heads nothing if it begins with goods, has a dash, or is over no figures" {
  picture = each(
    "電源コード | 未着\n鋼材 | 10",
    "工事費 | 未定\n鋼材 | 10",
    "Milano | 未着\n上海 | 10",
    "品名 | - | 未着\n鋼材 | 10 | 5",
    "納期 | 未定\n担当 | 山田",
  )
  expect report_of(picture).rows == []
}

test "a 合計 covers an earlier part of a table that's headed 未着" with scenarios {
  result = run("--csv totals", [
    """
      品名 | 倉庫 | 未着
      鋼材 | 10   | 2
      銅線 | 5    | 1

      品名 | 倉庫 | 未着
      鉄板 | 7    | 4
      合計 | 22   | 7
      """,
  ])
  expect result.stdout.lines()[1..] == [
    "S,A5:C7,合計,label,倉庫,B7,22,22,,agrees,22,0,B2:B3 B6,",
    "S,A5:C7,合計,label,未着,C7,7,7,,agrees,7,0,C2:C3 C6,",
  ]
  expect (result.exit_code, result.stderr) == (0, "")
}

test "未着 and 未定 may head a column or a section" with scenarios {
  result = run("--csv shipments", [
    """
      4月在庫表
      品名 | 倉庫 | 未着 | 合計
      鋼材 | 10   | 2    | 12
      銅線 | 5    | 1    | 6
      """,
    """
      得意先   | 確定 | 未定
      山田商事 | 10   | 2
      鈴木商会 | 5    | 1
      """,
    """
      品名   | 数量
      未着   | <
      鋼材   | 10
      入荷済 | <
      銅線   | 5
      """,
    """
      品名       | 数量
      鋼材       | 10
      電源コード | 未着
      鉄板       | 5
      """,
  ])
  expect result.exit_code == 0
  expect result.stdout.lines() == [
    "sheet,table,title,shipment,row_headings,doubt,品名,倉庫,未着,得意先,確定,未定,数量",
    "S,A2:D4,4月在庫表,A3:D3,,,鋼材,10,2,,,,",
    "S,A2:D4,4月在庫表,A4:D4,,,銅線,5,1,,,,",
    "T,A1:C3,,A2:C2,,,,,,山田商事,10,2,",
    "T,A1:C3,,A3:C3,,,,,,鈴木商会,5,1,",
    "U,A1:B5,,A3:B3,未着,,鋼材,,,,,,10",
    "U,A1:B5,,A5:B5,入荷済,,銅線,,,,,,5",
    "V,A1:B4,,A2:B2,,,鋼材,,,,,,10",
    "V,A1:B4,,A3:B3,,,電源コード,,,,,,未着",
    "V,A1:B4,,A4:B4,,,鉄板,,,,,,5",
  ]
}
