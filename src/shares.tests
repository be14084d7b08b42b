import server/scenarios
import ./command { run }
import ./summary { report_of }

// Gives what was checked for each total under 運賃.
fn freight_in(picture: Str) -> List<Text> {
  report_of(picture).totals.filter(total => total.heading.starts_with("運賃")).map(total => {
    aside = if total.left_out.is_empty() { "" } else { ", not {total.left_out}" }
    "{total.status} {total.added}{aside}"
  })
}

test "a shipment goes by its own unit, or its 単位 cell's, and with neither is on every line" {
  expect freight_in("""
    品名 | 単位 | 数量 | 運賃
    鋼材 | トン | 10   | 1
    銅線 | "    | 50kg | 2
    亜鉛 | kg   | 未定 | 4
    梱包 |      |      | 8
    綿布 | 箱   | 3    | 16
    合計 | t    | 10   | 9
    合計 | kg   | 50   | 14
    """)
    == ["agrees D2 D5", "agrees D3:D5"]
}

test "a line's share leaves out another currency, and a column in two currencies isn't shared" {
  top = "品名 | 数量 | 運賃\n鋼材 | 10t | 800円\n鉄板 | 4t | $7\n銅線 | 500kg | 60円"
  expect freight_in("{top}\n合計 | 14t | 800円\n合計 | 500kg | ¥60")
    == ["agrees C2, not C3", "agrees C4"]
  expect freight_in("{top}\n合計 | 14t | 860円\n合計 | 500kg | $7")
    == ["agrees C2 C4, not C3", "agrees C3, not C2 C4"]
}

test "a dash isn't a second figure" {
  expect freight_in("""
    品名 | 数量  | 運賃
    鋼材 | 10t   | 800
    銅線 | 500kg | 60
    合計 | 10t   | 860
    合計 | 500kg | -
    """)
    == ["agrees C2:C3", "unreadable C2:C3"]
}

test "the first column that tells all the lines apart decides, or else they all do" {
  top = "品名 | 数量 | 金額 | 運賃\n鋼材 | 1t | 8円 | 1\n鉄板 | 4t | $7 | 2\n銅線 | 50kg | $6 | 4"
  expect freight_in("{top}\n合計 | 5t | 8円 | 3\n合計 | 50kg | $13 | 4")
    == ["agrees D2:D3", "agrees D4"]
  expect freight_in("{top}\n合計 | 1t | 8円 | 1\n合計 | 4t | $7 | 2\n合計 | 50kg | $6 | 4")
    == ["agrees D2", "agrees D3", "agrees D4"]
}

test "each unit may have a column of its own" {
  expect freight_in("""
    品名 | 重量(t) | 重量(kg) | 運賃(円)
    鋼材 | 10      |          | 800
    銅線 |         | 500      | 60
    合計 | 10      |          | 800
    合計 |         | 500      | 60
    """)
    == ["agrees D2", "agrees D3"]
}

test "totals of different groups each have all of their group's money" {
  expect freight_in("""
    港   | 品名 | 数量  | 運賃
    横浜 | 鋼材 | 10t   | 1
    横浜 | 銅線 | 500kg | 2
    神戸 | 鋼材 | 3t    | 4
    神戸 | 綿布 | 8箱   | 8
    横浜 | 合計 | 10t   | 3
    神戸 | 合計 | 8箱   | 12
    """)
    == ["agrees D2:D3", "agrees D4:D5"]
}

test "a line's share goes on into the earlier parts of its table" {
  expect freight_in("""
    品名 | 数量(kg) | 運賃 | | 品名 | 数量(t) | 運賃
    鋼材 | 10t      | 1    | | 鉄板 | 7       | 4
    銅線 | 500      | 2    | | 銅管 | 60kg    | 8
         |          |      | | 合計 | 17      | 5
         |          |      | | 合計 | 560kg   | 10
    """)
    == ["agrees C2 G2", "agrees C3 G3"]
}

test "a group's lines are one total, whichever units the group before it has" {
  label = each("小計", "合計", "計")
  before = each("t", "kg", "箱")
  (first, second) = each(("t", "kg"), ("kg", "t"))
  expect freight_in("""
    港   | 品名    | 数量      | 運賃
    横浜 | 鋼材    | 1{before} | 1
    神戸 | 銅線    | 5{first}  | 2
    神戸 | 綿布    | 8{second} | 4
    横浜 | {label} | 1{before} | 1
    神戸 | {label} | 5{first}  | 2
    神戸 | {label} | 8{second} | 4
    """)
    == ["agrees D2", "agrees D3", "agrees D4"]
}

test "a 単位 column doesn't narrow the total of the money beside it" with scenarios {
  result = run("--csv totals", [
    """
      品名 | 数量 | 単位 | 金額
      鋼材 | 10   | トン | 800
      銅線 | 500  | kg   | 60
      鉄板 | 4    | トン | 300
      合計 | 14   | トン | 1160
      """,
  ])
  expect result.stdout.lines()[1..] == [
    "S,A1:D5,合計,label,数量,B5,14,14,トン,agrees,14,0,B2 B4,B3",
    "S,A1:D5,合計,label,金額,D5,1160,1160,,agrees,1160,0,D2:D4,",
  ]
  expect (result.exit_code, result.stderr) == (0, "")
}

test "each unit's line of a total has the money of its own shipments" with scenarios {
  result = run("--csv totals", [
    """
      品名 | 数量 | 単位 | 金額 | 運賃
      鋼材 | 10   | トン | 800  | 30
      銅線 | 500  | kg   | 60   | 5
      亜鉛 | 70   | kg   | 65   | 7
      鉄板 | 4    | トン | 300  | 20
      合計 | 14   | トン | 1100 | 62
      合計 | 570  | kg   | 125  |
      """,
  ])
  expect result.stdout.lines()[1..] == [
    "S,A1:E7,合計,label,数量,B6,14,14,トン,agrees,14,0,B2 B5,B3:B4",
    "S,A1:E7,合計,label,金額,D6,1100,1100,,agrees,1100,0,D2 D5,",
    "S,A1:E7,合計,label,運賃,E6,62,62,,agrees,62,0,E2:E5,",
    "S,A1:E7,合計,label,数量,B7,570,570,kg,agrees,570,0,B3:B4,B2 B5",
    "S,A1:E7,合計,label,金額,D7,125,125,,agrees,125,0,D3:D4,",
  ]
  expect (result.exit_code, result.stderr) == (0, "")
}

test "a 単位 column that's next to no quantity still tells a total's lines apart" with scenarios {
  result = run("--csv totals", [
    """
      品名 | 数量 | 金額 | 単位
      鋼材 | 10   | 800  | トン
      銅線 | 500  | 60   | kg
      鉄板 | 4    | 300  | トン
      合計 | 14   | 1100 | トン
      合計 | 500  | 60   | kg
      """,
  ])
  expect result.stdout.lines()[1..] == [
    "S,A1:D6,合計,label,数量,B5,14,14,,agrees,14,0,B2 B4,",
    "S,A1:D6,合計,label,金額,C5,1100,1100,,agrees,1100,0,C2 C4,",
    "S,A1:D6,合計,label,数量,B6,500,500,,agrees,500,0,B3,",
    "S,A1:D6,合計,label,金額,C6,60,60,,agrees,60,0,C3,",
  ]
  expect (result.exit_code, result.stderr) == (0, "")
}

test "a total's further line has its own share of the money" with scenarios {
  result = run("--csv totals", [
    """
      品名 | 数量   | 金額
      鋼材 | 10t    | 800
      銅線 | 500kg  | 60
      鉄板 | 4トン  | 300
      合計 | 14トン | 1100
           | 500kg  | 65
      """,
  ])
  expect result.stdout.lines()[1..] == [
    "S,A1:C6,合計,label,数量,B5,14トン,14,トン,agrees,14,0,B2 B4,B3",
    "S,A1:C6,合計,label,金額,C5,1100,1100,,agrees,1100,0,C2 C4,",
    "S,A1:C6,,label,数量,B6,500kg,500,kg,agrees,500,0,B3,B2 B4",
    "S,A1:C6,,label,金額,C6,65,65,,mismatch,60,5,C3,",
  ]
  expect result.exit_code == 1
  expect result.stderr.lines()
    == ["plainrows: S!C6: the total is 65, but the sum of C3 is 60, a difference of 5"]
}
