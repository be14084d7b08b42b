# Reviews

## 2027-01-09, at 3894020

I ran about 130 sheets written by hand: the allowance at its edges, down and across, with sections,
taxes and tables side by side; ways to write a unit; and goods and places that resemble headings or
labels. I also tried input that's empty, cut short or the program's own output, and a full disk.
The owner's 56 cases pass. So do 3,000 drawn summaries in 千円 that are right in yen, with 小計, 計 or
a customer's 計, and a 合計 both ways. 60,000 arbitrary sheets gave no panic. I didn't run a million
lines.

Below, the first line of a sheet is row 1, and `|` parts its cells.

### Bugs, worst first

**1. Under a heading such as Mサイズ or 商品, wrong totals pass unseen, and right ones are shipped.**

    品名   | Sサイズ | Mサイズ | Lサイズ | 合計
    みかん | 1,200   | 70      | 40      | 9,999
    りんご | 10      | 25      | 40      | 75
    合計   | 5       | 95      | 80      | 10,074

E2 should be a mismatch with 1310, and B4 with 1210, as they are under 小玉 | 中玉 | 大玉. SPEC.md says
that any mismatch is reported. The program exits with 0 and says nothing. B4:D4 have no record in
`totals`, E2 and E3 come out as shipments' values, and the six quantities have no `number`. A merged
数量(箱) over the sizes doesn't help.

Under `得意先 | 製品 | 商品 | 合計`, the figures keep their numbers, but a wrong total of 商品 passes in
the same way, and the 合計 column is exported. Wrong totals also pass under 新商品, 電源コード and Milano.
Under Concentrate and 受注残 they pass as `not_a_sum`, though neither is a price or an average.

**2. A line in the middle of a table is taken for headings, and is lost.**

    品名 | 数量 | 金額 | 備考
    鋼材 | 10   | 800  |
    運賃 | 一式 | 実費 | 着払運賃
    鉄板 | 5    | 60   |

Row 3 should be a charge, and 鉄板 should have 数量 5 and 金額 60. NOTES.md says that a line whose
amounts are words such as 一式 and 実費 isn't headings, and there's no empty row here. The program exits
with 0, has no record of the charge, and exports row 4 as 運賃 = 鉄板, 一式 = 5 and 実費 = 60, against
rule 5. The shipment `電源コード | 欠品 | 次回ロット` is lost in the same way under `品名 | 数量 | 備考`.

So is a shipment whose figures happen to count up, under days of the month:

    品名 | 1 | 2 | 3 | 4
    鋼材 | 5 | 7 | 4 | 1
    銅線 | 1 | 2 | 3 |
    鉄板 | 5 | 6 | 8 |

There should be three shipments. There are two, with 鉄板 under the heading 銅線, and exit code 0.
Borders on every cell change neither result.

**3. A column whose heading says 円 is exported as 千円, and its wrong total passes.**

    単位:千円
    品名 | 金額 | 運賃(円、税抜)
    鋼材 | 800  | 5000
    銅線 | 61   | 3000
    合計 | 861  | 8001

The freight is in 円, since a heading outranks a note, and the ticket gives 円 no allowance. So C5 should
be a mismatch, with exit code 1. The program exports 5000 and 3000 with the unit 千円, which is a
thousand times too much, calls C5 `rounded`, and exits with 0. It does the same under 金額(円)(税込)
and 金額(円/税込).

**4. A note of units that's spaced out gives the wrong unit, or none.**

    単位:百 万 円
    品名 | 金額
    鋼材 | 800
    銅線 | 61

The unit should be 百万円, as spaces are ignored in 合 計 and in 単位:千 円. The program exports 800 and 61
as 円, with exit code 0. So it does under `単位:百万 円`.

Under `単　位：千円` or `(単 位:千 円)` the figures get no unit. A 合計 of 862 should then be `rounded`,
"wherever the sheet states" the unit, but it's a mismatch, with exit code 1.

### For the owner to decide

These follow NOTES.md or the ticket, but could hurt. Each gave exit code 0.

- **In 千円, a right total may be exported as a shipment with no warning.** Only exact sums find a
  total whose label is uncertain. Under `品名 | 東京 | 大阪 | 国内計`, with 800, 61, 862 and 10, 20, 31, the
  国内計 column comes out in `rows`, so the money is counted twice. So does a last line `総額 | 862` under
  800 and 61, with no `doubt`. README.md's limit mentions only lines in doubt and mismatches. Should
  being within rounding at least put such a line or column in doubt?
- **単位:千円 goes to figures that aren't money, and now the allowance goes with it.** Under コンテナ or
  人員, 3 and 4 are exported as 千円, and a 合計 of 8 is `rounded`. So is the 合計 of 14 on the line
  `数量(t) | 5 | 4 | 3`, under months.
- **元, € and 百万ドル aren't known in a heading, so the note's unit takes their place.** Under 単位:円,
  輸出(元) is exported as 円, and a 合計 that adds it to 国内 agrees. Nor is a 通貨 column read, so JPY 800
  and USD 5 agree with a 合計 of 805.
- **A 単位 column only reaches the first month.** Under `品名 | 単位 | 4月 | 5月`, 20 t and 300 kg in 5月
  have no unit, and agree with a 合計 of 320 t. With a note 単位:千円, tons in 5月 are exported as 千円.
- **The allowance can hide a whole shipment.** A 合計 of 51 lines in 千円 that misses a line of 41 is
  `rounded`.

I also tried these of README.md's limits. Each does as it says, with exit code 0, and is only listed
because it's silent: `銅線 | 応相談 | 応相談` after an empty row becomes headings; 10 t and 500 kg agree
with a 合計 of 510; a wrong 合計 under 東京 passes if its column has only 20※ and 35※; the foot of
国内(円) | 輸出(ドル) | 合計 adds both; any tax on 200※ passes; 関税 is a shipment and うち山商店 isn't; and
a shipment of two lines is read as two.

## 2027-01-09, at 33816e5

The code is the same as in the review above, so I looked elsewhere. I ran about 120 sheets written by
hand: columns of totals under several levels of headings, nested sections, ditto marks, calendars,
ways to label a total, and notes in English. 40,000 sheets with merged cells, borders and several
units, each changed at random, gave no panic and no repeated key in `rows`. Seventeen layouts of
100,000 rows or cells, such as slips, pages and wide tables, took under 2 s each. A full sheet of
1,048,576 rows took 16 s and 4.5 GB, and all of its totals agreed.

Below, `<` is a cell that's merged with the one on its left, and `^` with the one above.

### Bugs, worst first

**5. The grand total's column is exported as shipments' values, and isn't checked across.**

    品名 | 4月  | <    | <  | 5月  | <    | <  | 合計 | <    | <
    ^    | 国内 | 輸出 | 計 | 国内 | 輸出 | 計 | 国内 | 輸出 | 計
    鋼材 | 10   | 20   | 30 | 5    | 7    | 12 | 15   | 27   | 999
    銅線 | 1    | 4    | 5  | 2    | 6    | 8  | 3    | 10   | 13

J3 should be a mismatch with 42, and column J shouldn't be in `rows`. NOTES.md says that a column
headed as a total is checked across, and SPEC.md that any mismatch is reported. The program checks
D, G, H and I, but exports 999 and 13 under `合計 / 計`, says nothing, and exits with 0. It does so with
a right 42 too, so the rows add up to twice what was shipped. Borders or a 合計 line don't help.

The same happens to the 999, and to a right total on the next line, in each of these:

    品名 | 4月 | 5月 | 合計 | <            品名 | 国内 | 輸出 | 合計
    ^    | ^   | ^   | 金額 | 前年比       ^    | (A)  | (B)  | (A+B)
    鋼材 | 10  | 20  | 999  | 60%          鋼材 | 10   | 20   | 999
    銅線 | 5   | 15  | 20   | 40%          銅線 | 5    | 15   | 20

    品名 | 出荷集計 | <    | <             品名 | 4月 | 達成率 | 5月 | 達成率 | 合計
    ^    | 東京     | 大阪 | 合計          鋼材 | 10  | 90%    | 20  | 95%    | 999
    鋼材 | 10       | 20   | 999           銅線 | 5   | 80%    | 7   | 85%    | 12
    銅線 | 1        | 4    | 5

With 出荷実績 in place of 出荷集計, the 999 is a mismatch, as it should be.

**6. If only some sections have inner ones, lines get another section's name and unit.**

    単位:トン
    品名 | 数量
    【国内】(単位:kg)
    ■東京
    鋼材 | 800
    【輸出】
    銅線 | 60

銅線 should be 60 トン under 【輸出】. Rule 11 says that a figure never takes its unit from the note of a
section that it isn't in. The program exports 60 kg under `【国内】(単位:kg) / 【輸出】`, with exit code 0.

    単位:円
    品名 | 金額
    【国内】
    鋼材 | 800
    【輸出】(単位:千ドル)
    ■米国
    銅線 | 60
    合計 | 860

銅線 should be 60 千ドル under 【輸出】 and ■米国, and the 合計 a mismatch, as it is without the line ■米国.
The program exports 60 円 under just ■米国, the 合計 agrees, and the exit code is 0. No row has 【輸出】,
against rule 5.

**7. Under days of the week, Monday's and Sunday's figures lose their numbers and aren't checked.**

    品名 | 4/5   | 4/6 | 4/7
         | 月    | 火  | 水
    鋼材 | 1,200 | 20  | 5
    銅線 | 5     | 15  | 1
    合計 | 9,999 | 35  | 6

B5 should be a mismatch with 1205, as it is under (月) | (火) | (水) with 品名 merged down. The program
exits with 0. B5 has no record, and B3 and B4 have no `number`, so the CSV of shipments has `1,200`.
The same goes for 日, and for `品名 | 月 | 火 | 水` with no dates. A right 合計 column on their right is a
mismatch, since it leaves those days out. This is like bug 1, but here the word is a day.

**8. A note's unit loses its multiplier, and a note on prices is taken for one of units.**

    (Unit: JPY million)
    Item  | Amount
    Steel | 800
    Wire  | 60

The unit should say million, or at worst be missing. The program exports 800 and 60 as JPY, with exit
code 0. Likewise `Unit: thousand USD` and `単位:千 USD` give USD, and `単位:1,000 kg` gives a 重量 in kg.
`単位:1,000トン` gives a 数量 the unit `1`, as `単位:1,000円` does the figures under 4月.

    Item  | Qty | Price | Amount
    Steel | 10  | 80    | 800
    Note: Unit price in USD per kg

The program gives the price the unit `in`, with exit code 0.

**9. A shipment is lost if a remark before its figures has 繰越 or ends in 平均.**

    品名 | 摘要      | 数量 | 金額
    鋼材 | 至急      | 10   | 800
    銅線 | 3月繰越分 | 5    | 60

銅線 names its goods and should be a shipment, as it is with 摘要 in the last column. The program has no
row for it, lists 5 and 60 in `totals` as `not_a_sum`, and exits with 0. With a right 合計 below, it
calls that a mismatch. `銅線 | LME 4月平均 | 5 | 60` is lost in the same way under 品名 | 建値 | 数量 | 金額.

**10. A wrong total labeled `計 2件` or `計 東京` is exported as a shipment, with no warning.**

    品名   | 数量 | 金額
    鋼材   | 10   | 800
    銅線   | 5    | 60
    計 2件 | 15   | 870

C4 should be a mismatch with 860, as it is beside `合計 2件` or `計(2件)`. NOTES.md says that 計 marks a
total whatever its figures are, and that a label may be followed by a name that's set apart. The
program exports three shipments and exits with 0. So it does with `Totals`. With a right 860,
`計 2件` is a shipment in doubt, so the wrong sheet passes and the right one doesn't.

**11. A lower row of headings is exported as a shipment.**

    品名 | 4月  | 5月
         | 実績 | 見込
    鋼材 | 10   | 20
    銅線 | 5    | 15

There should be two shipments, under `4月 / 実績` and `5月 / 見込`, by rule 5. The program exports a third,
with 4月 = 実績 and 5月 = 見込, and nothing shows that 20 and 15 are forecasts. The exit code is 0, with
borders or without. A row `(A) | (B) | (A+B)` is read in the same way if 品名 isn't merged down.

**12. A 合計 column adds the year or the serial number.**

    年度 | 品名 | 国内 | 輸出 | 合計
    2024 | 鋼材 | 10   | 20   | 30
    2025 | 銅線 | 5    | 7    | 12

Both totals are right. The program calls both mismatches, such as "the sum of A2 C2:D2 is 2054", and
exits with 1. It does the same with 1 and 2 under 項番.

### For the owner to decide

NOTES.md allows these or doesn't speak of them, but they could hurt. Each gave exit code 0.

- **Some sums come out in `rows` with no doubt, so the money is counted twice.** These are a customer's
  小計 that's in a column and merged down beside the 金額 that it adds, even if it's wrong; a section's
  name with its sums beside it, as in `【東京】 | 15 | 860`; and 第1四半期 or 年間 beside their months.
- **A slip's 合計 column isn't checked under `数量 | 単価 | 小計 | 消費税 | 合計`.** 1000, 100 and 9999 pass.
- **A total that shares a cell with its label isn't checked.** `合計 999円` under 800 and 60 has no
  record in `totals`, and `合計金額:¥999` is a note.
- **Goods that end in 計 are lost if they add up by chance.** With just a 数量, `風速計 | 30` after 10 and
  20 is a total that agrees.
- **An upper heading's unit goes to every column under it.** Under 4月(千円) over 数量 | 金額, the
  quantities are exported as 千円, and a 合計 of 16 for 10 and 5 is `rounded`.
- **A ditto mark repeats an adjustment.** Under `うち輸出 | 4 | 300`, `銅線 | 〃 | 60` has 数量 4, and not
  that of the shipment above. Under 運賃's 式 in a 単位 column, 5 of 鉄板 are 5 式.
