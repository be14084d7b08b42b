# plainrows

plainrows is a command that turns spreadsheets that are laid out for printing into rows for a
database. It's made for the shipment tables of a Japanese trading house, which have merged headings,
ditto marks, tables side by side, and subtotals among the data.

It reads a JSON export of the cells, finds each table, and prints every value with its headings, its
unit and the address of its cell. It keeps totals and taxes out of the shipments, checks their
arithmetic, and tells you what doesn't add up.

The arithmetic is proved, but the way that a sheet's layout is read is only tested, and some layouts
are misread with no warning. See [Limits](#limits) and
[What's proved and what's tested](#whats-proved-and-whats-tested) before you rely on it.

## Running it

The file examples/april.json holds this sheet. It has two tables side by side, and its 上海計 of 790 is
wrong.

    横浜港                  （単位：トン）    神戸港
    仕向地  品名      出荷量                  品名    数量（箱）
                      上旬      下旬
    釜山    鋼材      １，２００  ３００      置時計  １０
    〃      銅線      ４５．５                温度計  ２５
    小　計          １，２４５．５ ３００             ３５
    上海    鋼材      ８００      １００
            鉄板      △２０       〃
    上海計            ７９０      ２００
    合計            ２，０２５．５ ５００

In this folder, build the program with Stet, and ask it for the shipments:

    stet build -o plainrows
    ./plainrows examples/april.json --csv shipments

It prints the six shipments, and none of the totals:

    sheet,table,title,shipment,row_headings,doubt,仕向地,品名,出荷量 / 上旬,出荷量 / 上旬 unit,出荷量 / 下旬,出荷量 / 下旬 unit,数量(箱),数量(箱) unit
    4月,A2:D10,横浜港,A4:D4,,,釜山,鋼材,1200,トン,300,トン,,
    4月,A2:D10,横浜港,A5:D5,,,釜山,銅線,45.5,トン,,,,
    4月,A2:D10,横浜港,A7:D7,,,上海,鋼材,800,トン,100,トン,,
    4月,A2:D10,横浜港,A8:D8,,,上海,鉄板,-20,トン,100,トン,,
    4月,F2:G6,神戸港,F4:G4,,,,置時計,,,,,10,箱
    4月,F2:G6,神戸港,F5:G5,,,,温度計,,,,,25,箱

It also reports the wrong total on standard error, and exits with 1:

    plainrows: 4月!C9: the total is 790, but the sum of C7:C8 is 780, a difference of 10

Without `--csv`, it prints all of its lists as JSON. Without a file, it reads standard input.

| Exit code | What it means |
|-|-|
| 0 | The program found nothing to look at. |
| 1 | The output is complete, but there's something to look at. |
| 2 | The input can't be used, and nothing was printed. |
| 3 | Some of the output was lost. |

Each thing to look at has a line on standard error. It's one of these:

- A total doesn't match its rows, or a tax doesn't match its rate.
- A total or a tax only agrees by leaving out text that has a digit, such as `20※`, or by adding money in
  different units.
- A shipment is in doubt, because it may be a total or is below the final one.
- A cell couldn't be placed.

## Input

The program doesn't open a spreadsheet itself. You export its cells in this form:

```json
{"sheets": [{"name": "4月", "cells": [
  {"at": "A1:B1", "text": "品名", "borders": {"top": "thin", "bottom": "double"}},
  {"at": "C1", "text": "数量"},
  {"at": "A2:B2", "text": "鋼材"},
  {"at": "C2", "text": "１，２００"}
]}]}
```

`at` is a cell, or the whole range of a merged one, up to XFD1048576. `text` is what the cell
displays. `borders` may have `top`, `bottom`, `left` and `right`, each `thin`, `thick` or `double`.
List a blank cell only if it has borders. Overlapping cells and unknown fields are refused.

## Output

`--csv` takes the name of one of these lists.

| List | What it has |
|-|-|
| `shipments` | Each line of goods is one record, with a column for each heading. This list has the same values as `rows`, and isn't in the JSON. |
| `rows` | Each value of a shipment is one record, with its `heading`, `row_headings`, `cell`, `text`, `number` and `unit`. `source` is the cell that a ditto mark stands for. A blank has no record. |
| `adjustments` | Each value of a `tax`, `discount`, `charge` or `included` line, other than its `label`, is one record. A tax that was checked has its `rate`, `base`, `base_cells` and `status`. |
| `totals` | Each figure of a total is one record, with its `status`, the `sum` of the cells that were `added`, the `difference`, and the cells `left_out`. |
| `notes` | Each title, footnote or remark is listed with the `tables` that it stands by. |
| `unplaced` | Each cell that couldn't be placed is listed with the `reason`. |
| `cells` | Each nonempty cell is listed with its `class` and its original text. |

`sheet`, `shipment` and `heading` together identify a row. Numbers are exact decimals, and are
strings in JSON. Dates, labels and units keep the sheet's own spelling. The CSV is UTF-8 and is meant
for a database, so text that begins with `=` isn't escaped.

## How the figures are checked

This is the outline, and [NOTES.md](NOTES.md) has the rules in full.

**Totals.** A total may be a line, such as 小計 or 合計, or a column. It's compared with the shipments
that it covers, and not with other subtotals. Text is left out of the sum.

**Units.** A figure's unit comes from its own cell, or else a 単位 or 通貨 column, or else its heading, or
else a note such as 単位:トン. Units are never converted, and numbers are never scaled. A figure is left
out of a sum if it and the total have different units.

**Rounding.** A total may agree within rounding if every figure that it adds is in 千円, 万円, 百万円 or
億円. It has to be off by less than the number of those figures, counted in its last printed place. This
is its allowance, so 895 over three figures may be 2 off, and 17.7 may be 0.2 off. Its `status` is then
`rounded`. It has a line on standard error, but doesn't make the exit code 1:

    plainrows: S!C6: the total is 895, but the sum of C3:C5 is 894, a difference of 1, within rounding

**Adjustments.** Lines such as 消費税, 値引, 運賃 and うち輸出 are adjustments, and not shipments. Totals
add them with their printed signs, but never add an `included` line such as うち輸出, which repeats part
of another. A total with 税抜 in its label adds no tax.

    品名            金額
    鋼材           6,000
    うち輸出       2,000
    運賃               5
    合計（税抜）   6,005
    消費税（10%）    602
    合計（税込）   6,607

**Taxes.** A tax that prints one rate is checked against the lines above it, which are its base. It
agrees if it's less than 1 in its last printed place from the rate times that base. So in the slip
above, 600 and 601 would both agree, but 602 is reported:

    plainrows: S!B6: the tax is 602, but 10% of 6005, the sum of B2 B4, is 600.5, a difference of 1.5

## Limits

Exit code 0 doesn't show that a sheet was understood. Under each subject, the first list has what can
give a **wrong answer with exit code 0**, so check those by eye. The second has what the program gets
wrong but reports, with exit code 1. In the examples, `|` parts the cells of a row.

### Tables and headings

Wrong with exit code 0:

- After an unruled empty row, years or unknown words are taken for headings, as in `銅線 | 2000 | 2001`
  or `銅線 | 応相談 | 応相談`. With no empty row, they are if two words are like headings, as in
  `電源コード | 応相談 | 次回ロット`, or a year is one of the headings above.
- A real shipment of `銅線 | 1 | 2 | 3 | 4 | 5` is taken for headings, even with blanks between its figures.
  It stays a shipment on a table's first line under words, or beside a label that's merged down from
  another line.
- With three or four such figures, a table that's headed `船名 | 1 | 2 | 3` is read as more lines of the one
  that it touches, since 船名 isn't a known heading. Below the final total, `銅線 | 1 | 2 | 3` is taken for
  headings if it follows an empty row, or the table is headed 1 | 2 | 3 too.
- Days that go past a month's end, as 30 | 31 | 1 do, aren't headings. They're a line of the table above,
  or unplaced if there's none. Days under `神戸 | 5月`, with 神戸 merged down, don't start a new table if
  they touch one that shares neither word.
- After two empty rows, or one below the final total, a line whose only amounts are like 欠品, 無償 or
  非課税 is taken for headings.
- A lower row of headings such as `実績 | 見込` under `4月 | 5月`, or one with 未着, is exported as a shipment
  unless a heading is merged down beside it.
- After one empty row, `得意先 | 未定` is a line of the table above, unless that begins with 得意先 too.
- With no rules, two plain words over the headings are upper headings, even `出荷表 | | 山田商事`.
- Columns of only figures, one empty column away, belong to the table on their left.
- Tables that touch side by side are read as one, unless the first heading comes again.
- Each line is one shipment. A form that gives each shipment two lines, under two lines of headings, is
  read as two shipments, each under both headings.

Reported:

- A first row with 未着 or 未定 has to begin with a known heading of names or codes. So a table under
  `倉庫 | 入荷済 | 未着` is unplaced, as is one with 不明 or a dash for a heading.

### Sections and values

Wrong with exit code 0:

- Sections nest by their marks only if an outer name is straight above an inner one somewhere in the
  table. If an empty ■ section above a 【 is the only such pair, ■ is taken for the outer mark.
- A ditto mark under an adjustment repeats that, and not the shipment above it. So under
  `うち輸出 | 4 | 300`, the line `銅線 | 〃 | 60` has the quantity 4.
- A ditto mark with other text, as in `〃 B`, is only text.
- A date such as 4.10 under an unknown heading has the number 4.1.

Reported:

- A section's name with an empty row on both sides ends its table, and the lines below are unplaced.

### Which lines are totals

Wrong with exit code 0:

- A shipment is taken for a total, and is lost, if a remark left of its figures has a total's label.
  That happens with 3月繰越分 and LME 4月平均, which aren't checked, and with 4月分合計, which may be a
  mismatch.
- Goods that end in 計 are lost if they add up by chance, as `風速計 | 30` does after 10 and 20.
- A wrong total that's labeled `計 2件`, `計 東京` or `Totals` is exported as a shipment. A right one is too,
  but is put in doubt.
- Only exact sums find a total whose label is uncertain. So in 千円, a right 総額 line that's 1 off is
  exported as a shipment, and its money is counted twice.
- A section's name with its sums beside it, as in `【東京】 | 15 | 860`, is a shipment.
- 前頁より and 次頁へ are shipments. Such a line is only put in doubt if it's the sum of those above.
- A total that shares a cell with its label, as in `合計 999円`, isn't checked. `合計金額:¥999` is a note.

Reported:

- A total's unlabeled line with a dash or a remark is a shipment in doubt, as `570 | kg | -` is. In 千円, a
  total with no label that's 1 off may be one too.
- A ditto mark under a total's label, with a new unit, repeats that label. So a shipment that's written
  that way is checked as a total.
- 山田商事計 isn't a total if it stands above its group, or two empty rows below it. It's a shipment in
  doubt, or unplaced. But 朝日計, which ends as a period does, and 田中計 under (株)田中 still are totals.

### Checking a total down a column

Wrong with exit code 0:

- A real mistake that's within the allowance for rounding passes, and that grows with each figure. A
  合計 of 51 lines in 千円 may miss a whole shipment of 41.
- A total with no unit adds quantities in any units, such as tons and kilograms.
- A figure such as 500€ stays text, so a total of such figures isn't checked if it's written that way too.
- Under a heading such as 東京, which doesn't say what it holds, a column of nothing but 20※ and 35※
  is taken for labels. Its 合計 has no record and isn't checked.
- Under Mサイズ, 商品 or 月, figures aren't checked, and may have no `number`, if their table has no total,
  or each total only repeats one of them. That holds for an earlier part of a table whose total is in a
  later one. A 合計 column that adds up on most lines without them leaves them out.
- Under a heading that ends as a price or a balance does, such as Concentrate or 受注残, a total is
  `not_a_sum`.

Reported as a mismatch, though the total is right:

- A 合計 doesn't add a 繰越, so one that includes it doesn't agree.
- Only exact sums decide what a total covers. So in 千円, a plain 計 of several groups, or a 合計 of a
  table in several parts, may be compared with just the last of them.
- A count of lines under 品番 or ID, as a bare 2 on a total's line, makes that a column of amounts.
- A 月計 line's closing date under 日, right of the label, is checked as a sum of the days.

### Columns of totals

Wrong with exit code 0:

- Some columns of sums are exported as values, so their money is counted twice. These are 第1四半期 or
  年間 beside their months, a customer's 小計 that's merged down beside the 金額 that it adds, and in 千円, a
  国内計 that's only right within rounding.
- A 合計 column that could be a product, as under 単価 | 4月 | 5月 | 合計 over 金額, is data unless at least
  half of its figures add up. So is one beside other amounts under the same label, or over a word such
  as 予算. One that only leaves out the columns before a percentage may agree.
- A slip's 合計 isn't checked under `数量 | 単価 | 小計 | 消費税 | 合計`.
- A 合計 with a minus isn't checked across, even if it means a range, as (A-C) may. Nor is one
  over (月-金) if most of its figures are wrong.
- Under 国内(円) | 輸出(ドル) | 合計, if no line has both, each line's 合計 has no unit, and the figure at
  their foot adds them and agrees.

Reported as a mismatch, though the total is right:

- A 合計 with no formula adds a 前年 or 予算 on its left. It also adds a year under 年度, and a serial number
  under 項番.
- A formula is ignored unless it has a minus or only adds marks, and its 合計 then goes by its headings.
  So it's ignored if it has (1), (ア) or words for marks, or names a total, a price or a balance such as
  前月残, or two columns that no other heading tells apart.

### Units and currencies

Wrong with exit code 0:

- A note's unit takes the place of one that isn't known in a heading. That happens with 元, €, 百万ドル and
  1,000トン, and with 円 that's followed by more, as in 運賃(円、税抜) or 金額(円)(税込). Under 単位:千円, such
  a 運賃 is exported as 千円, and its total has the allowance for rounding.
- 単位:千円 also goes to figures that aren't money, as under 人員 or コンテナ, or on a line such as 数量(t)
  under months. An upper heading such as 4月(千円) goes to a 数量 below it. The allowance goes with it.
- A 単位 column only reaches the first month. Under `品名 | 単位 | 4月 | 5月`, the figures of 5月 have no
  unit, or a note's.
- A unit that isn't known is of no kind, even with a multiplier. So `million yen` goes to a 数量, as
  `yen` does, and not to a 金額. `Unit: USD M` gives no unit.
- A 通貨 column gives nothing to a 単価 or to months, and only gives the currencies that a 単位 column
  would. So a 合計 that adds CHF to JPY passes. It doesn't pass over 金額(元) or 金額(€).
- Under 単位:千円 or 単位:千, a line with USD is in plain USD. One with JPY is in plain JPY under 単位:千, or
  under `Unit: million yen`.
- 円貨額 has no unit unless something else gives it one, and it takes a note's even if that's 千ドル.
- A mark such as (G) or (L) is read as a unit unless a formula adds it.

Reported:

- A 単位 with 1,000トン in the next cell is unplaced.
- JPY million has no allowance for rounding, so a right total in that may be a mismatch.

### Adjustments and taxes

Wrong with exit code 0:

- Only the labels in NOTES.md make an adjustment. Others, such as 諸掛, 関税 and Shipping, stay shipments.
- With no 品名, a name such as うち山商店 is taken for an `included` line.
- A 値引 with no minus sign is added. So a total that adds it too agrees, and one that takes it off is a
  mismatch.
- A line that's a total by its figures or its layout stays one, even if it has an adjustment's label.
  So does a merged 運賃 that happens to be the sum of the lines above, and a 消費税 in the 単価 column
  that's under a double rule or follows a total with no label.
- An adjustment's label that's alone and merged across columns heads a section, if lines follow it.
- A tax whose base has nothing but text such as 200※ isn't checked.
- A tax whose base has no figures isn't tried on the wider one, so a tax on all the groups isn't
  checked if the last of them is empty.

Reported as a mismatch, though the slip is right:

- A tax's base includes tax-free lines.
- A base only goes back to an earlier part of its table through a total that covers that part.
- A charge that comes after a group's tax goes with the next group. In 小計, 消費税, 運賃, 銅線, 小計,
  the second 小計 is taken to cover the 運賃.

### Time and memory

These were measured on a machine with four cores, on sheets that have four cells to a line.

| Sheet | Output | Time | Memory |
|-|-|-|-|
| 100,000 lines | CSV or JSON | 1 s | 0.5 to 0.6 GB |
| A million lines, with subtotals and ditto marks | CSV | 9 s | 4.4 GB |
| The same | JSON | 14 s | 6.0 GB |
| A million lines, with a 合計 column | CSV | 12 s | 4.6 GB |
| A million lines, with a 通貨 column | CSV | 14 s | 4.2 GB |
| A million lines, in two tables that share their sections | CSV | 21 s | 3.9 GB |

Times vary from run to run, and one table of a million lines has taken up to 19 s. Thousands of 累計
lines, or of tables with wrong totals, are slow. So are dozens of 週計 columns that are wrong on every
line.

## What's proved and what's tested

What's proved holds for every input, and the compiler checks that. What's tested has only been tried
on examples and on generated sheets.

The proofs start from how a sheet was read, and that reading is only tested. It decides:

- which cells are tables, and which are their headings;
- which texts are figures, and which columns hold amounts, prices, codes or labels;
- each figure's unit, which spellings are one unit, and which units are money;
- which totals across a line add only 千円 or the like;
- which lines and columns are totals, and what each covers, even in earlier parts of its table;
- which lines are adjustments and of what kind, and which of their cells are labels and rates;
- which taxes are checked, at what rate and over which lines.

So a sheet that's misread can still give a wrong answer with exit code 0, as the limits above
show. Given the reading, this is proved for every input on which the program finishes:

- The report has one row for each value of each shipment, and none from a line or a column of
  totals. A value is any cell under a heading, except one that's merged across different headings,
  or a ditto mark with nothing to repeat.
- Each value of an adjustment, other than its label, has one record in `adjustments`, and no row. It
  has the address, text, number and heading that a row would. Its `row_headings` are only tested.
- A row has its cell's address, and just those of its table's column headings that reach over the
  whole cell. A heading reaches past its own cell only over blanks that are ruled above and below.
  The order of the headings, sections and `row_headings` are only tested.
- A row has a number just when its source is a figure and its column doesn't hold codes. That's
  exactly the first number in its text, with its sign, and it's printed without rounding.
- A cell's text keeps each of its digits, in order. A full-width digit becomes the same digit, and no
  other character becomes a digit. That other characters are kept in their ordinary form, such as a
  full-width minus sign or point, is only tested.
- Empty text is read as blank, and never as a number or a ditto mark. Only a ditto mark takes its
  value from another line, and it takes the one in its own column. Choosing the line is only
  tested.
- Each figure of a total in a column of amounts is listed and checked, unless it's an average, is
  carried over, is merged across different headings, or is in 件 in a column that's mostly words.
  A total in a column that's taken for prices, codes or labels may go unchecked.
- Each cell that a total covers is either added or listed as left out, once. It never adds a line
  of totals, and across a line, it never adds a column of totals. Down a column of totals, it adds
  each line's own.
- No total down a column adds an `included` line, and no base does. A total that was read as 税抜
  adds no tax, nor does a base, and one that was read as 消費税計 adds only taxes.
- A checked tax's `base` is the exact sum that a total of those cells would have. The tax agrees just
  when it's less than 1 in its last printed place from the rate times that, and otherwise it's
  reported, so the exit code isn't 0.
- A total agrees just when it equals the exact sum of what it added, and otherwise the difference
  that's printed is exact. With no numbers there's no sum, not even zero. Joining the cells into
  ranges neither adds one nor drops one.
- A total that differs from its sum is `rounded` just when every figure that it adds was read as 千円,
  万円, 百万円 or 億円, or as a total of those with no unit, and it's off by less than the allowance.
  Otherwise it's a mismatch, and the exit code isn't 0.
- A total that's the right sum in yen of the figures that it adds is never a mismatch once they're
  all rounded, or all cut off, to whole 千円 and read as that. This is for halves rounded away from
  zero, and cutting toward zero. Rounding to even and cutting downward are only tested. Rounding may
  still keep a total from being found, or change what it's taken to cover.
- A total or a tax that agrees, or a total that's `rounded`, is something to look at just when it
  covers text that has a digit, or adds money that was read in different units. If it's `rounded`,
  that includes the units that gave it the allowance. For a checked total of 0 with nothing to add,
  only such text counts.
- A total never adds a figure that was read in another unit or currency than its own, and a figure
  is left out for no other reason. One that's merged across different headings counts as text.
- When a total's money is divided among its lines by the units in one column, a line only covers
  the shipments that are picked for it. One whose figure there has a unit is picked just when that's
  the line's. Deciding that the money is divided, finding the column, and picking any other
  shipment are only tested.
- Once the report is printed, each total that's a mismatch is sent to standard error with the cells
  that were added and the difference. So is each `rounded` total, with `, within rounding` after
  that. What any other message says is only tested, even the numbers for a wrong tax.
- The exit code is then 0 just when the report has nothing to look at, and otherwise 1. It's 3 just
  when printing failed. Apart from `--help`, it's never 0 or 1 without a report. That every unplaced
  cell and every doubt gets into the report is only tested.

These rules are checked on every run, and the program would stop rather than break one:

- Each nonempty cell has exactly one class.
- A line's cells are in order, and a total doesn't cover the same line or column twice. The proofs
  about totals rely on this.
- A value's source is its own cell, unless that's a ditto mark.

These are also only tested:

- Notes and titles are found, the right shipments are put in doubt, and the lists `notes` and `cells`
  are right.
- A total is checked the same way wherever the sheet states the units.
- A line such as 運賃 | 一式 never changes the headings, and sections nest by their marks.
- A note's unit keeps its multiplier. A 通貨 column keeps that too, and leaves yen in yen.
- A formula picks its total's columns.
- Addresses, the JSON and the CSV are written correctly.

The tests include generated ledgers whose meaning is known, with empty rows, columns of totals,
mixed units, and sections that have their own units or are shared by tables side by side. They check
that a table reads the same with rules or without, whether or not it touches the one above, and
however a customer's name ends, a 合計 is headed, or its amounts' headings end. So does one under days,
whatever is above it, and one with 未着 for a heading.

On arbitrary sheets, they check each row's headings, work each total
out again from the printed numbers, and read the JSON and the CSV of rows, totals and shipments
back. On generated slips, they find each tax's base again and work the tax out. They check that
right subtotals and taxes agree however the groups are taxed, that a wrong 税込合計 is said to be just
as far off as it is, and that a slip in 千円 has the same totals, covers and taxes as in 円.

## Finding your way in the code

`stet test` runs the tests, and `stet prove` proves the claims. A change has to pass `.ci/run`.

Start at src/readings.stet, which has the steps by which a sheet is read. Each file of code begins by
saying what it's for. A subject's tests are in its `.tests` files, whether they call a function or run
the whole command.

| Subject | Code in src/ | Tests in src/ |
|-|-|-|
| Command line and input | main, export | main, export |
| Output | report, report_rules, output | report, output |
| Numbers and text | amount, content, text, cell | amount, content |
| Finding tables | blocks, seams, bridges | blocks, layouts, side_by_side |
| Headings, and lines that look like them | headings, line_or_headings, pending_words | headings, line_or_headings, pending_words |
| Columns, lines and cells' classes | tables, grid, hidden_amounts, lines, classes | grid, hidden_amounts, lines, readings |
| Sections and ditto marks | sections, dittos | sections, dittos |
| Which lines are totals | subtotals, total_labels, group_totals, total_lines, late_lines | subtotals, total_labels, group_totals, total_lines, late_lines |
| What a total covers | covers, scopes, fits, shares, tax_tails | covers, scopes, shares |
| Columns of totals | total_columns, formula_columns, formulas | total_columns, formulas |
| Checking a total | totals, checks, rounding | totals, checks, rounding, mixed_units |
| Units | units, value_units, unit_notes, section_notes, total_units | value_units, unit_notes, section_notes |
| Currencies | currencies, value_units | currencies, currency_columns |
| Adjustments and taxes | adjustments, adjustment_labels, taxes, tax_checks | adjustments, adjustment_labels, taxes, tax_checks, slips, grouped_slips |

Three files have the tests' helpers: drawing.tests draws a sheet from text, summary.tests shortens a
report, and command.tests runs the command. The scripts in test/ run the built program on the example
above, and on long sheets.
