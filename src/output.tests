import ./summary { report_of }

const picture = """
  横浜     |      |      | 単位:kg
  品名     | <    | 数量 | 備考
  金属     | 鋼材 | 1,200
           | 銅線 | 未定 | 至急,空輸
  合計     |      | 1,300
  """

fn csv_of(part: Part) -> List<Text> {
  to_csv(report_of(picture), part).lines().map(line => Text(line))
}

test "a shipment is one line, with its blanks left empty and repeated headings numbered" {
  expect csv_of(:shipments) == [
    "sheet,table,title,shipment,row_headings,doubt,品名,品名 (2),数量,数量 unit,備考",
    "S,A2:D5,横浜,A3:D3,,,金属,鋼材,1200,kg,",
    "S,A2:D5,横浜,A4:D4,,,,銅線,未定,,\"至急,空輸\"",
  ]
}

test "each list has a header and its records" {
  expect csv_of(:rows)[0]
    == "sheet,table,title,shipment,row_headings,heading,heading_cells,cell,source,text,number,unit,unit_cell,doubt"
  expect csv_of(:rows)[3] == "S,A2:D5,横浜,A3:D3,金属 / 鋼材,数量,C2,C3,C3,\"1,200\",1200,kg,D1,"
  expect csv_of(:totals) == [
    "sheet,table,label,recognized_by,heading,cell,text,number,unit,status,sum,difference,added,left_out",
    "S,A2:D5,合計,label,数量,C5,\"1,300\",1300,kg,mismatch,1200,100,C3,C4",
  ]
  expect csv_of(:notes) == ["sheet,tables,cell,text", "S,A2:D5,A1,横浜", "S,A2:D5,D1,単位:kg"]
  expect csv_of(:unplaced) == ["sheet,table,cell,text,reason"]
  expect csv_of(:cells).first_items(2) == ["sheet,cell,class,text", "S,A1,note,横浜"]
}

test "a heading that's named like one of the fixed columns doesn't share its name" {
  expect to_csv(report_of("品名 | title | 数量\n本 | 鉄の話 | 5"), :shipments).lines()[0]
    == "sheet,table,title,shipment,row_headings,doubt,品名,title (2),数量"
}

// A database ignores the case of a column's name.
test "every column of shipments has a name of its own, and its own values" {
  headings: [Str] = ["sheet", "Shipment", "doubt", "Qty", "QTY", "Qty unit", "Qty (2)"]
  report = report_of("品名 | {each(headings)} | {each(headings)} | Qty\n鋼材 | 1kg | 5kg | 9kg")
  [names, values] = csv.rows(to_csv(report, :shipments), ',') else panic("there's one shipment")
  expect Set.of(names.map(name => name.lower_ascii())).size == names.size
  expect values[6..] == ["鋼材", "1", "kg", "5", "kg", "9", "kg"]
}
