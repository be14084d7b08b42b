import server/scenarios
import ./command { export_of, run, run_with_input }
import ./drawing { draw }
import ./export { Sheet }
import ./summary { report_of }

const picture = """
  横浜     |      |      | 単位:kg
  品名     | <    | 数量 | 備考
  金属     | 鋼材 | 1,200
           | 銅線 | 未定 | 至急,空輸
  合計     |      | 1,300
  """

fn csv_of(part: Part) -> List<Text> {
  to_csv(report_of(picture), part).lines().map(line => Text(line))
}

test "a shipment is one line, with its blanks left empty and repeated headings numbered" {
  expect csv_of(:shipments) == [
    "sheet,table,title,shipment,row_headings,doubt,品名,品名 (2),数量,数量 unit,備考",
    "S,A2:D5,横浜,A3:D3,,,金属,鋼材,1200,kg,",
    "S,A2:D5,横浜,A4:D4,,,,銅線,未定,,\"至急,空輸\"",
  ]
}

test "each list has a header and its records" {
  expect csv_of(:rows)[0]
    == "sheet,table,title,shipment,row_headings,heading,heading_cells,cell,source,text,number,unit,unit_cell,doubt"
  expect csv_of(:rows)[3] == "S,A2:D5,横浜,A3:D3,金属 / 鋼材,数量,C2,C3,C3,\"1,200\",1200,kg,D1,"
  expect csv_of(:totals) == [
    "sheet,table,label,recognized_by,heading,cell,text,number,unit,status,sum,difference,added,left_out",
    "S,A2:D5,合計,label,数量,C5,\"1,300\",1300,kg,mismatch,1200,100,C3,C4",
  ]
  expect csv_of(:notes) == ["sheet,tables,cell,text", "S,A2:D5,A1,横浜", "S,A2:D5,D1,単位:kg"]
  expect csv_of(:unplaced) == ["sheet,table,cell,text,reason"]
  expect csv_of(:cells).first_items(2) == ["sheet,cell,class,text", "S,A1,note,横浜"]
}

test "a heading that's named like one of the fixed columns doesn't share its name" {
  expect to_csv(report_of("品名 | title | 数量\n本 | 鉄の話 | 5"), :shipments).lines()[0]
    == "sheet,table,title,shipment,row_headings,doubt,品名,title (2),数量"
}

// A database ignores the case of a column's name.
test "every column of shipments has a name of its own, and its own values" {
  headings: [Str] = ["sheet", "Shipment", "doubt", "Qty", "QTY", "Qty unit", "Qty (2)"]
  report = report_of("品名 | {each(headings)} | {each(headings)} | Qty\n鋼材 | 1kg | 5kg | 9kg")
  [names, values] = csv.rows(to_csv(report, :shipments), ',') else panic("there's one shipment")
  expect Set.of(names.map(name => name.lower_ascii())).size == names.size
  expect values[6..] == ["鋼材", "1", "kg", "5", "kg", "9", "kg"]
}

test "the list of rows has each value's headings, source and unit" with scenarios {
  result = run(each("--csv rows", "april.json --csv rows"), [
    """
      横浜港 |      |            | （単位：トン）
      仕向地 | 品名 | 出荷量     | <
      ^      | ^    | 上旬       | 下旬
      釜山   | 鋼材 | １，２００ | △３０
      "      | 銅線 |            | "
      """,
  ])
  expect result.stdout.lines() == [
    "sheet,table,title,shipment,row_headings,heading,heading_cells,cell,source,text,number,unit,unit_cell,doubt",
    "S,A2:D5,横浜港,A4:D4,,仕向地,A2:A3,A4,A4,釜山,,,,",
    "S,A2:D5,横浜港,A4:D4,釜山,品名,B2:B3,B4,B4,鋼材,,,,",
    `S,A2:D5,横浜港,A4:D4,釜山 / 鋼材,出荷量 / 上旬,C2:D2 C3,C4,C4,"1,200",1200,トン,D1,`,
    "S,A2:D5,横浜港,A4:D4,釜山 / 鋼材,出荷量 / 下旬,C2:D2 D3,D4,D4,△30,-30,トン,D1,",
    "S,A2:D5,横浜港,A5:D5,,仕向地,A2:A3,A5,A4,釜山,,,,",
    "S,A2:D5,横浜港,A5:D5,釜山,品名,B2:B3,B5,B5,銅線,,,,",
    "S,A2:D5,横浜港,A5:D5,釜山 / 銅線,出荷量 / 下旬,C2:D2 D3,D5,D4,△30,-30,トン,D1,",
  ]
  expect (result.exit_code, result.stderr) == (0, "")
}

test "the list of cells has each one's class, and its text as it was written" with scenarios {
  result = run("--csv cells", [
    """
      出荷表
      品名     | 数量 | | | ７
      【東京】
      鋼材     | １０
      銅線     | 5
      合　計   | 15
      ※速報値
      """,
  ])
  expect result.stdout.lines() == [
    "sheet,cell,class,text",
    "S,A1,note,出荷表",
    "S,A2,heading,品名",
    "S,B2,heading,数量",
    "S,E2,unplaced,７",
    "S,A3,heading,【東京】",
    "S,A4,data,鋼材",
    "S,B4,data,１０",
    "S,A5,data,銅線",
    "S,B5,data,5",
    "S,A6,total,合　計",
    "S,B6,total,15",
    "S,A7,note,※速報値",
  ]
  expect result.exit_code == 1
  expect result.stderr.lines() == ["plainrows: S!E2: couldn't place 7: it isn't in any table"]
}

test "the list of notes has the tables that each stands by" with scenarios {
  result = run("--csv notes", [
    """
      4月出荷表 | <    | < | <      | <
      横浜港    |      |   | 神戸港
      品名      | 数量 |   | 品名   | 数量
      鋼材      | 10   |   | 綿布   | 3
      銅線      | 25   |   | 石炭   | 4
      ※速報値
      """,
  ])
  expect result.stdout.lines() == [
    "sheet,tables,cell,text",
    "S,A3:B5 D3:E5,A1:E1,4月出荷表",
    "S,A3:B5,A2,横浜港",
    "S,D3:E5,D2,神戸港",
    "S,A3:B5,A6,※速報値",
  ]
  expect (result.exit_code, result.stderr) == (0, "")
}

test "the list of unplaced cells has the reason for each" with scenarios {
  result = run("--csv unplaced", [
    """
      品名 | 国内 | 輸出
      鋼材 | 10
      銅線 | 5    | "
      鉄板 | 40   | <
      亜鉛 | 7    | 3    | 99
      """,
    """
      鋼材 | 10
      銅線 | 35
      """,
  ])
  expect result.stdout.lines() == [
    "sheet,table,cell,text,reason",
    "S,A1:D5,C3,\u{3003},it's a ditto mark with no value above it",
    "S,A1:D5,B4:C4,40,it's merged across columns that have different headings",
    "S,A1:D5,D5,99,its column has no heading",
    `T,,A1,鋼材,"it's in a block that has no headings, or nothing under them"`,
    `T,,B1,10,"it's in a block that has no headings, or nothing under them"`,
    `T,,A2,銅線,"it's in a block that has no headings, or nothing under them"`,
    `T,,B2,35,"it's in a block that has no headings, or nothing under them"`,
  ]
  expect result.exit_code == 1
  expect result.stderr.contains("S!C3: couldn't place")
}

test "the JSON has every list, with null for what's missing and numbers as strings" with scenarios {
  result = run("", ["品名 | 数量\n鋼材 | １０．５０\n合計 | 10.5"])
  expect (result.exit_code, result.stderr) == (0, "")
  expect result.stdout == """
    \{
      "rows": [
        \{
          "sheet": "S",
          "table": "A1:B3",
          "title": null,
          "shipment": "A2:B2",
          "row_headings": "",
          "heading": "品名",
          "heading_cells": "A1",
          "cell": "A2",
          "source": "A2",
          "text": "鋼材",
          "number": null,
          "unit": null,
          "unit_cell": null,
          "doubt": null
        },
        \{
          "sheet": "S",
          "table": "A1:B3",
          "title": null,
          "shipment": "A2:B2",
          "row_headings": "鋼材",
          "heading": "数量",
          "heading_cells": "B1",
          "cell": "B2",
          "source": "B2",
          "text": "10.50",
          "number": "10.5",
          "unit": null,
          "unit_cell": null,
          "doubt": null
        }
      ],
      "adjustments": [],
      "totals": [
        \{
          "sheet": "S",
          "table": "A1:B3",
          "label": "合計",
          "recognized_by": "label",
          "heading": "数量",
          "cell": "B3",
          "text": "10.5",
          "number": "10.5",
          "unit": null,
          "status": "agrees",
          "sum": "10.5",
          "difference": "0",
          "added": "B2",
          "left_out": ""
        }
      ],
      "notes": [],
      "unplaced": [],
      "cells": [
        \{
          "sheet": "S",
          "cell": "A1",
          "class": "heading",
          "text": "品名"
        },
        \{
          "sheet": "S",
          "cell": "B1",
          "class": "heading",
          "text": "数量"
        },
        \{
          "sheet": "S",
          "cell": "A2",
          "class": "data",
          "text": "鋼材"
        },
        \{
          "sheet": "S",
          "cell": "B2",
          "class": "data",
          "text": "１０．５０"
        },
        \{
          "sheet": "S",
          "cell": "A3",
          "class": "total",
          "text": "合計"
        },
        \{
          "sheet": "S",
          "cell": "B3",
          "class": "total",
          "text": "10.5"
        }
      ]
    }

    """
}

test "the list of totals says how each was recognized, and what it covers" with scenarios {
  var ruled = draw("品名 | 数量\n鋼材 | 10\n銅線 | 25\n | 36")
  ruled.cells[ruled.cells.size - 1].borders.top = :double
  ledger = """
    品名     | 数量
    前月繰越 | 100
    鋼材     | 10
    銅線     | 25
    小計     | 35
    鉄板     | 7
    亜鉛     | 6
    小計     | 13
    累計     | 48
    平均     | 12
    """
  two_parts = """
    品名 | 数量 | | 品名 | 数量
    鋼材 | 10   | | 鉄板 | 7
    銅線 | 25   | | 亜鉛 | 6
         |      | | 合計 | 48
    """
  result = run_with_input("--csv totals", export_of([
    draw("品名 | 数量\n鋼材 | 10\n銅線 | 25\n | 35"),
    Sheet { ..ruled, name: "T" },
    Sheet { ..draw(ledger), name: "U" },
    Sheet { ..draw("品名 | 数量\n合計 | 42\n鋼材 | 10\n銅線 | 25\n鉄板 | 7"), name: "V" },
    Sheet { ..draw(two_parts), name: "W" },
  ]))
  expect result.stdout.lines() == [
    "sheet,table,label,recognized_by,heading,cell,text,number,unit,status,sum,difference,added,left_out",
    "S,A1:B4,,arithmetic,数量,B4,35,35,,agrees,35,0,B2:B3,",
    "T,A1:B4,,layout,数量,B4,36,36,,mismatch,35,1,B2:B3,",
    "U,A1:B10,前月繰越,label,数量,B2,100,100,,not_a_sum,,,,",
    "U,A1:B10,小計,label,数量,B5,35,35,,agrees,35,0,B3:B4,",
    "U,A1:B10,小計,label,数量,B8,13,13,,agrees,13,0,B6:B7,",
    "U,A1:B10,累計,label,数量,B9,48,48,,agrees,48,0,B3:B4 B6:B7,",
    "U,A1:B10,平均,label,数量,B10,12,12,,not_a_sum,,,,",
    "V,A1:B5,合計,label,数量,B2,42,42,,agrees,42,0,B3:B5,",
    "W,D1:E4,合計,label,数量,E4,48,48,,agrees,48,0,B2:B3 E2:E3,",
  ]
  expect (result.exit_code, result.stderr)
    == (1, "plainrows: T!B4: the total is 36, but the sum of B2:B3 is 35, a difference of 1\n")
}
