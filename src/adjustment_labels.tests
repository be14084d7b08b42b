import server/scenarios
import ./command { run }
import ./drawing { cells_of, draw }

fn cell_with(text: Str) -> Cell { cells_of(draw(text))[0] }

const words: [(Str, AdjustmentKind)] = [
  ("うち輸出", :included),
  ("内消費税", :included),
  ("消費税", :tax),
  ("地方消費税", :tax),
  ("Sales Tax", :tax),
  ("ｖａｔ", :tax),
  ("出精値引", :discount),
  ("割 引", :discount),
  ("DISCOUNT", :discount),
  ("海上運賃", :charge),
  ("送料", :charge),
  ("保険料", :charge),
  ("振込手数料", :charge),
  ("梱包費", :charge),
  ("Ocean Freight", :charge),
  ("Insurance", :charge),
]

const dressings: [Str] = [
  "X", "（X）", "【 X 】", "《X》", "X（横浜）", "X(横浜(本牧))[4月]", "(X(10%))", "(X)(税込)",
  "X10%", "X ７．５ ％", "10%X", "X @ 5%", "X △5%", "Xき", "X等", "X額", "X額等（8%）", "X(4月)等",
]

test "a label has its kind, however it's dressed" {
  (word, kind) = each(words)
  expect kind_of(cell_with(each(dressings).replace("X", word))) == kind
}

test "the first kind that fits wins" {
  expect kind_of(cell_with(each("うち消費税", "うち運賃", "うち値引"))) == :included
  expect kind_of(cell_with("うちわ運賃")) == :charge
  expect kind_of(cell_with("運賃値引")) == :discount
}

test "other labels have no kind" {
  text =
    each("うちわ", "（うちわ）", "鋼材（運賃込）", "鋼材(運賃)", "運賃表", "内訳", "Taxi", "運賃%")
  expect kind_of(cell_with(text)) is none
}

test "every percentage in a text is a rate" {
  (text, rates) = each(
    ("消費税(軽減8%)", "8"),
    ("VAT 7.5 %", "7.5"),
    ("消費税(8%,10%)", "8 10"),
    ("No.1 10%", "10"),
    ("VAT 7,5%", ""),
    ("消費税 %", ""),
  )
  expect split_rates(text).rates.map(rate => "{rate}").join(" ") == rates
}

test "a label may have any text before its ending" (before: Text) {
  expect kind_of(cell_with("運賃").with_text("{before}品運賃")) is some(:charge | :included)
}

test "Tax or VAT only counts where it doesn't end a longer word" {
  letter = each(0..26)
  name = "{Char(u8(each(0x41, 0x61) + letter))}"
  wide = "{Char.of(u32(0xff21 + letter)) else panic("it's a letter")}"
  for ending in ["TAX", "vat", "Ｔａｘ", "T A X"] {
    for dressing in dressings {
      for word in ["{name}{ending}", "Tax {name}{ending}", "カメラ{wide}{ending}"] {
        expect kind_of(cell_with(dressing.replace("X", word))) is none
      }

      for between in [" ", "-", "品", "10%", "TAX "] {
        expect kind_of(cell_with(dressing.replace("X", "{name}{between}{ending}"))) == :tax
      }
    }
  }
}

test "うち only counts where it doesn't begin a longer word in hiragana" {
  kana = "{Char.of(u32(each(0x3041..0x3097))) else panic("it's a hiragana")}"
  for dressing in dressings {
    for word in ["うち{kana}", "うち{kana}商店", "う ち {kana} 商 店"] {
      expect kind_of(cell_with(dressing.replace("X", word))) is none
    }

    for after in [
      "その他",
      "ネジ",
      "A{kana}",
      "輸出{kana}",
      "({kana})",
      "8%の{kana}",
      " ね{kana}",
    ] {
      expect kind_of(cell_with(dressing.replace("X", "うち{after}"))) == :included
    }
  }
}

test "only a word for a total, one of six words, and Tax or VAT make an English total" {
  dressed = each(dressings).replace("X", "{each("Total", "Grand Total", "Net amount")} excl. VAT")
  expect japanese_total(cell_with(dressed)) == "税抜合計" and kind_of(cell_with(dressed)) is none
  for text in [
    "Total Tax", "Total sales tax", "Price before tax", "Amount of VAT", "Grand Total VAT",
    "Net amount of tax", "Net before tax",
  ] {
    expect japanese_total(cell_with(text)) is none and kind_of(cell_with(text)) == :tax
  }
}

test "PENTAX and うちだ商店 are shipments" with scenarios {
  cameras = """
    品名          | 数量 | 金額
    カメラ PENTAX | 10   | 800,000
    銅線          | 5    | 6,000
    Sales Tax 10% |      | 80,600
    合計          | 15   | 886,600
    """
  customers = """
    得意先     | 金額
    うちだ商店 | 800,000
    うち輸出   | 320,000
    うちその他 | 480,000
    山田商事   | 6,000
    合計       | 806,000
    """
  result = run("--csv adjustments", [cameras, customers])
  expect (result.exit_code, result.stderr) == (0, "")
  expect result.stdout.lines()[1..] == [
    `S,A1:C5,A4:C4,,tax,Sales Tax 10%,金額,C4,C4,"80,600",80600,,10,806000,C2:C3,agrees`,
    `T,A1:B6,A3:B3,,included,うち輸出,金額,B3,B3,"320,000",320000,,,,,`,
    `T,A1:B6,A4:B4,,included,うちその他,金額,B4,B4,"480,000",480000,,,,,`,
  ]
}

test "Total before tax and Total incl. VAT are totals" with scenarios {
  invoice = """
    Description      | Qty | Amount
    Steel            | 10  | 8,000.00
    Copper           | 5   | 60.00
    Subtotal         |     | 8,060.00
    Freight          |     | 100.00
    Total before tax |     | 8,160.00
    VAT 10%          |     | 816.00
    Total incl. VAT  |     | 8,976.00
    """
  result = run("--csv totals", [invoice])
  expect (result.exit_code, result.stderr) == (0, "")
  expect result.stdout.lines()[1..] == [
    `S,A1:C8,Subtotal,label,Amount,C4,"8,060.00",8060,,agrees,8060,0,C2:C3,`,
    `S,A1:C8,Total before tax,label,Amount,C6,"8,160.00",8160,,agrees,8160,0,C2:C3 C5,`,
    `S,A1:C8,Total incl. VAT,label,Amount,C8,"8,976.00",8976,,agrees,8976,0,C2:C3 C5 C7,`,
  ]
}

test "Net amount before tax and Grand Total incl. VAT are totals" with scenarios {
  invoice = """
    Description           | Qty | Amount
    Steel                 | 10  | 8,000
    Copper                | 5   | 160
    Net amount before tax |     | 8,160
    VAT 10%               |     | 816
    Grand Total incl. VAT |     | 8,976
    """
  result = run("--csv totals", [invoice])
  expect (result.exit_code, result.stderr) == (0, "")
  expect result.stdout.lines()[1..] == [
    `S,A1:C6,Net amount before tax,label,Amount,C4,"8,160",8160,,agrees,8160,0,C2:C3,`,
    `S,A1:C6,Grand Total incl. VAT,label,Amount,C6,"8,976",8976,,agrees,8976,0,C2:C3 C5,`,
  ]
}
