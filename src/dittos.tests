import server/scenarios
import ./command { run }

test "three more marks that look like a ditto mark are read as one" with scenarios {
  result = run("--csv totals", [
    """
      品名 | 数量
      鋼材 | 10
      銅線 | \u{301e}
      鉄板 | \u{309b}
      綿布 | \u{201c}
      合計 | 40
      """,
  ])
  expect result.exit_code == 0
  expect result.stdout.lines()[1..] == ["S,A1:B6,合計,label,数量,B6,40,40,,agrees,40,0,B2:B5,"]
}
