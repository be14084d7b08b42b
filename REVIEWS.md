# Reviews

## 2027-01-09, at 3894020

I ran about 130 sheets written by hand: the allowance at its edges, down and across, with sections,
taxes and tables side by side; ways to write a unit; and goods and places that resemble headings or
labels. I also tried input that's empty, cut short or the program's own output, and a full disk.
The owner's 56 cases pass. So do 3,000 drawn summaries in 千円 that are right in yen, with 小計, 計 or
a customer's 計, and a 合計 both ways. 60,000 arbitrary sheets gave no panic. I didn't run a million
lines.

Below, the first line of a sheet is row 1, and `|` parts its cells.

### Bugs, worst first

**1. Under a heading such as Mサイズ or 商品, wrong totals pass unseen, and right ones are shipped.**

    品名   | Sサイズ | Mサイズ | Lサイズ | 合計
    みかん | 1,200   | 70      | 40      | 9,999
    りんご | 10      | 25      | 40      | 75
    合計   | 5       | 95      | 80      | 10,074

E2 should be a mismatch with 1310, and B4 with 1210, as they are under 小玉 | 中玉 | 大玉. SPEC.md says
that any mismatch is reported. The program exits with 0 and says nothing. B4:D4 have no record in
`totals`, E2 and E3 come out as shipments' values, and the six quantities have no `number`. A merged
数量(箱) over the sizes doesn't help.

Under `得意先 | 製品 | 商品 | 合計`, the figures keep their numbers, but a wrong total of 商品 passes in
the same way, and the 合計 column is exported. Wrong totals also pass under 新商品, 電源コード and Milano.
Under Concentrate and 受注残 they pass as `not_a_sum`, though neither is a price or an average.

**2. A line in the middle of a table is taken for headings, and is lost.**

    品名 | 数量 | 金額 | 備考
    鋼材 | 10   | 800  |
    運賃 | 一式 | 実費 | 着払運賃
    鉄板 | 5    | 60   |

Row 3 should be a charge, and 鉄板 should have 数量 5 and 金額 60. NOTES.md says that a line whose
amounts are words such as 一式 and 実費 isn't headings, and there's no empty row here. The program exits
with 0, has no record of the charge, and exports row 4 as 運賃 = 鉄板, 一式 = 5 and 実費 = 60, against
rule 5. The shipment `電源コード | 欠品 | 次回ロット` is lost in the same way under `品名 | 数量 | 備考`.

So is a shipment whose figures happen to count up, under days of the month:

    品名 | 1 | 2 | 3 | 4
    鋼材 | 5 | 7 | 4 | 1
    銅線 | 1 | 2 | 3 |
    鉄板 | 5 | 6 | 8 |

There should be three shipments. There are two, with 鉄板 under the heading 銅線, and exit code 0.
Borders on every cell change neither result.

**3. A column whose heading says 円 is exported as 千円, and its wrong total passes.**

    単位:千円
    品名 | 金額 | 運賃(円、税抜)
    鋼材 | 800  | 5000
    銅線 | 61   | 3000
    合計 | 861  | 8001

The freight is in 円, since a heading outranks a note, and the ticket gives 円 no allowance. So C5 should
be a mismatch, with exit code 1. The program exports 5000 and 3000 with the unit 千円, which is a
thousand times too much, calls C5 `rounded`, and exits with 0. It does the same under 金額(円)(税込)
and 金額(円/税込).

**4. A note of units that's spaced out gives the wrong unit, or none.**

    単位:百 万 円
    品名 | 金額
    鋼材 | 800
    銅線 | 61

The unit should be 百万円, as spaces are ignored in 合 計 and in 単位:千 円. The program exports 800 and 61
as 円, with exit code 0. So it does under `単位:百万 円`.

Under `単　位：千円` or `(単 位:千 円)` the figures get no unit. A 合計 of 862 should then be `rounded`,
"wherever the sheet states" the unit, but it's a mismatch, with exit code 1.

### For the owner to decide

These follow NOTES.md or the ticket, but could hurt. Each gave exit code 0.

- **In 千円, a right total may be exported as a shipment with no warning.** Only exact sums find a
  total whose label is uncertain. Under `品名 | 東京 | 大阪 | 国内計`, with 800, 61, 862 and 10, 20, 31, the
  国内計 column comes out in `rows`, so the money is counted twice. So does a last line `総額 | 862` under
  800 and 61, with no `doubt`. README.md's limit mentions only lines in doubt and mismatches. Should
  being within rounding at least put such a line or column in doubt?
- **単位:千円 goes to figures that aren't money, and now the allowance goes with it.** Under コンテナ or
  人員, 3 and 4 are exported as 千円, and a 合計 of 8 is `rounded`. So is the 合計 of 14 on the line
  `数量(t) | 5 | 4 | 3`, under months.
- **元, € and 百万ドル aren't known in a heading, so the note's unit takes their place.** Under 単位:円,
  輸出(元) is exported as 円, and a 合計 that adds it to 国内 agrees. Nor is a 通貨 column read, so JPY 800
  and USD 5 agree with a 合計 of 805.
- **A 単位 column only reaches the first month.** Under `品名 | 単位 | 4月 | 5月`, 20 t and 300 kg in 5月
  have no unit, and agree with a 合計 of 320 t. With a note 単位:千円, tons in 5月 are exported as 千円.
- **The allowance can hide a whole shipment.** A 合計 of 51 lines in 千円 that misses a line of 41 is
  `rounded`.

I also tried these of README.md's limits. Each does as it says, with exit code 0, and is only listed
because it's silent: `銅線 | 応相談 | 応相談` after an empty row becomes headings; 10 t and 500 kg agree
with a 合計 of 510; a wrong 合計 under 東京 passes if its column has only 20※ and 35※; the foot of
国内(円) | 輸出(ドル) | 合計 adds both; any tax on 200※ passes; 関税 is a shipment and うち山商店 isn't; and
a shipment of two lines is read as two.
