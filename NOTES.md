# Notes

## Rules that always hold

Cells and values:

1. Every cell with something in it is accounted for exactly once: as data, a heading, a total, a
   note or unplaced.
2. Every value comes out under the headings that are printed over it, with the address of its cell.
   A shipment or charge with amounts such as 一式 never changes the headings below it.
3. A blank never turns into a zero, or into the value above it.
4. A number is never changed: full-width digits are read as the same digits, and nothing is rounded.
5. A subtotal that was recognized never comes out as a shipment. Nor does any line of it, whether
   its label is repeated or left blank.
6. Whether a group's subtotal is recognized doesn't depend on how the customer's name ends, apart
   from the limit that README.md gives.
7. Every value of an adjustment comes out once, in `adjustments`, and never as a shipment.

Totals and taxes:

8. When a total doesn't match its rows, the user is told which cells were added and the exact
   difference. If it's further off than the allowance for rounding, it's a mismatch, with exit code 1.
9. Every nonempty cell that a total covers is either added or listed as left out.
10. A total that has a unit or a currency never adds a figure that has another.
11. No total down a column adds an `included` line, and no tax's base does. A column of totals is
    still checked across one, since that counts nothing twice.
12. With exit code 0, no total or tax agrees, even within rounding, by leaving out text that has a
    digit, or by adding money in different units.
13. With exit code 0, every checked tax differs from its rate times its exact base by less than 1 in
    its last printed place.
14. Right subtotals and taxes agree, whether each 小計 has its own tax or one tax covers them all.
15. A right 合計 whose formula adds marked columns of amounts agrees, whatever other columns stand
    among them.
16. If a total is the right sum in yen of the figures that it adds, rounding them all, or cutting
    them all off, to whole 千円 never makes it a mismatch.

Units:

17. A total is checked the same way wherever the sheet states the units, even if it has a line for
    each.
18. A figure never takes its unit from the note of a section that it isn't in, and a total is in the
    sections of the shipments that it covers. When marks tell the levels apart, a figure's sections
    and unit don't depend on whether another section has inner ones.
19. A figure never takes a note's unit without its multiplier, and a 通貨 column never takes away the
    multiplier that a note gives to that same currency.
20. A figure whose heading says that it's in yen never takes another currency from a 通貨 column.

## How a sheet is read

README.md has the outline and the limits, which aren't repeated here.

Tables and headings:

- A cell with only spaces is blank. Exported text is on one line, with full-width ASCII made narrow.
- Tables are divided by empty rows or columns, or where headings start again. One empty row or
  column inside a table is only spacing, and the same headings again are only a new page, unless
  they differ at any level, have a title or a note of units over them, or follow the final total.
- Beside an empty corner, a row of different words in just the headings' columns is new headings.
- Tables side by side aren't divided through a heading, unless it starts at a table's left edge.
  Then it's their title.
- A section's heading governs each table that it's merged across, touching or not, and so do its
  notes of units, unless a table has its own on the next line. A remark that's merged across them is
  a note of each. Neither widens a table's address, nor does a shorter table end at the empty rows
  next to one. Across an empty column, it's two tables if each side has names and figures.
- Headings are words, dates, or a series such as years. Figures with none above them are unplaced.
- Inside a table, or after one empty row, a series of three or four figures is a shipment's if it isn't
  years, is beside a name that isn't a heading, and fits under the headings of a table that hasn't had
  its final total. 運賃 and 電源コード are such names, but 商品コード isn't. After an empty row it's new
  headings if its line has borders and the empty row has none at its sides, even with an unruled title
  between them. A line that begins with a total's label is never taken for headings there.
- A series of five or more is new headings beside any name but a total's label, with or without an empty
  row above. A table's first line only is if its headings are such a series too. The figures are counted
  from the nearest name, and 1, 2, 3, 1, 1 doesn't count. With no lines under it, such a row is unplaced.
- A line with no figures is a shipment, and not headings, if most of its amounts are dashes or words
  such as 未定, 未着, 少量 or 実費, or one is 一式 or like 約10, unless it repeats the first heading. It
  also is if its amounts are blank and the next line has figures, or after an empty row, if it has a
  ditto mark. After two empty rows, or one below the final total, a line with such words stays in its
  table if it would otherwise head lines of figures.
- A row with 未着 or 未定 is headings if it's the first of a table that has figures, and begins with the
  heading of names or codes, such as 品名, 得意先 or 品番. So is the same row further down, or one where
  touching tables are cut. Alone on a line and merged across columns, either word is read as any other.
- A heading governs the columns that it's merged or boxed over. A blank beside it isn't enough.
- Columns with the same headings are numbered, as in `品名 (2)`. In the CSV of shipments, so is any
  column whose name is taken in either case, as `Title` is.
- Labels under an empty corner are headings. Labels under a heading are data, and are also the
  `row_headings` of the values on their right.
- Words alone on a line head a section if they're merged across columns, are marked as with 【 or ■,
  or stand in a first column that has no other names. Otherwise they're a shipment with blanks.
- Where a section's name stands straight above one with a different mark, those marks are the outer and
  inner levels throughout the table, and an outer section ends the inner one above it. Having no mark
  counts as a mark. If two marks stand both ways round, the one that comes first is the outer.
- Among names with one mark, the first run of them sets how deep they nest, and a shorter run replaces
  the inner ones. A mark that's never next to another is read as that of the innermost section above.
- A note of units that's after a section's name in its cell, on the right of it, or alone on the next
  line, governs just the lines that the section does. If the section has no shipments, it governs
  nothing. Straight under the headings, (kg) beside a plain word is a lower heading if no other
  section is plain.
- A line is a section just when it would be without the note in its cell, but an amount's name such
  as 重量(kg) is still a lower heading in its own column. `row_headings` has the whole text, and a
  subtotal may leave the note out. Below the last shipment, 金額(単位:円) and 上記の単位:kg are the
  table's notes, as is any unmarked name with a note if the table has no other section.
- A line with only its serial number is a note, and so is a box with no figures, such as for stamps.
- A note belongs to the nearest table within three rows. The lowest plain one above is the title.
  Unless it's a footnote, other notes don't count as rows between it and a table below.

Values:

- A merged label or unit price is repeated on each of its lines. A merged amount is only on the
  first, so that it's counted once. A value that's merged across different headings, at any level,
  is unplaced.
- A ditto mark repeats the shipment or adjustment above, looking past totals and notes. Under a
  blank, it's unplaced. It may be spaced out or in brackets, as may 未定. 〞, ゛ and “ are ditto marks
  too, when they're alone in a cell.
- △ and ▲ are minus signs. These stay text, with no number: a dash, 未定, (100), 1万2千, 007, anything
  in a column of codes such as 伝票No, and a number with over 15 digits on either side of its point.
- ¥, $, US$, USD, JPY, EUR and € may stand before a number, in any case or width, with or without a
  space, and with a minus sign on either side. ¥ is then printed as 円. An amount with any other
  currency before it, such as `GBP 70`, stays text.
- A note's unit only goes to amounts that it suits, and not at all if two would. Of the notes that suit a
  column, an inner section's outranks an outer one's, and that the table's, even if it has two units and
  so gives none.
- A total takes the noted unit that all of its shipments share, or else the table's. One with a 通貨 goes
  by its shipments in that currency.
- The label of a total or an adjustment isn't a unit, even in a 単位 column.
- A note of units has 単位 before them, in its cell or on its row, or is just a unit in brackets. A
  word in it that isn't a known unit is only taken for one if it comes straight after 単位: or a
  heading's name, is one character, or is in katakana. So 税込 isn't one.
- A note's unit is kept whole, as printed, with its multiplier before or after it: 十, 百, 千, 万, 億, 兆,
  thousand, million, billion, trillion, mil, mln, mn, bn or a number. Spaces between kanji are dropped.
  It's another unit of the same kind, so JPY million is money, but isn't JPY or 百万円.
- A number after a unit is only a multiplier if it's 100, 1,000 and so on. In ドル(1ドル=150円) and
  箱(20kg), what's in brackets is no unit. With no 単位, (1,000円) is a note of units, but (300円) isn't.
- If a multiplier in a note is part of no unit, as in `Unit: USD (figures in thousands)`, or may be
  one, as in `USD M`, the note only gives the units that have their own. `Unit price in USD per kg`
  gives none, but `Unit price: USD` does. 単 位 may be spaced out.
- A 単位 column is for the quantity next to it, on its left or else its right. If it's for none, as
  the first isn't in 金額 | 単位 | 数量 | 単位, a currency in it goes to the 金額 next to it, in the same
  order. No other unit goes to a 金額, which on such a line has the unit of its heading or a note.
- In a note of units or a 単位 column, a currency is any unit of money, such as ¥, €, 元, ポンド, GBP or
  百万ドル. None of those six is known in a heading, or after a number.
- If a 単位 column is next to neither a quantity nor a 金額, a currency in it goes to the nearest 金額 on
  its left, or else its right, that has no 単位 column of its own. If several such columns have
  currencies, they choose from left to right, and each gets a different 金額.
- A 通貨 or Currency column is a 単位 column for just the nearest 金額 that has none yet, the left one on
  a tie. A currency in that 金額's own 単位 column comes first.
- It passes over a 金額 whose headings give it a unit of money, or have 円貨, 邦貨 or 円換算 in them. So it
  does where a heading names yen and no other currency, as 円建金額, 金額(¥) and 金額(円、税抜) do. That 金額
  has the unit that it would have with no 通貨 column, which may be none.
- If the note that would govern a 金額 gives the line's 通貨 with a multiplier, the figure takes the note's
  unit, even out of several, as in 単位:千円、千ドル. Any spelling of the currency counts, and here 元 is CNY
  and ポンド is GBP. Any other 通貨 outranks a note, as does 千円 there, or a currency in a 単位 column.

Totals:

- 小計, 中計, 合計, 総計, 計 and their variants mark a total whatever its figures are. So does a group's
  name or a period followed by 計, and any name with 計 set apart by a space, unless the word is
  spaced out, as in `時 計`. Another word that ends in 計 has to add up.
- A word that ends as goods such as 時計, 設計 and 会計 do is no label, unless what's before its 計 is a
  name elsewhere on the sheet, even in a longer one such as (株)大林建設. One that ends as a label
  does, such as 田中計, is that label unless it's a group's whole name and 計. Each is then read as
  山田商事計 is. 温度計, 時計 and 小計 by themselves never are.
- A label may be followed by what it measures, as in 4月合計額 or 前月繰越高, or by a name that's set
  apart, as in 小計 東京, 小計:東京 or 小計A.
- A label in brackets after a name, as in 佐藤物産(計) or 金額(合計), is read as if a space set it apart,
  on a line or over a column.
- On a line that has another label, a total's label after the amounts is only a remark, even if
  they're blank.
- A line with no label, or with one that's merged across columns, is a total if at least half of its
  figures are sums of the lines above. One with no label also is if it's under a double rule, or if
  an earlier total in its table had no label.
- A line that only may be a total is exported with its `doubt`, since round figures often add up by
  chance. That includes one with no label but a unit, a dash or a 備考, and one that's blank under
  the label of a total such as 合計 | 鋼材 and names another group.
- A shipment below a 合計 or 総計 of its table has the doubt `it's below the final total`, unless it has
  another, or a line of totals covers it. That may be in a later part of the table, but 平均 and 繰越
  don't count. Nor is 東京合計 or 4月合計 a final total.
- A total covers the shipments since the last total of its rank or higher, or those of the group that
  it names. A plain 計 covers whichever level adds up. 累計 starts at the top of the table.
- Totals on consecutive lines, with the same label and a different unit on each, cover the same
  shipments. A unit that comes again starts another total. A later line of a 小計 that has a dash or
  words in place of its figures covers nothing.
- The label may be left blank after the first of those lines. A line under a labeled total is a further
  line of it if it has only figures and units, and its unit is new, whether or not it adds up. It has
  no `label`, and its `recognized_by` is the first line's. A row of spacing may come between, but a
  note may not. Cells that are merged down from above don't count, and a unit needn't have a figure.
- A line with a new unit may also repeat the label by a ditto mark, along with the total's other words.
- If another column has figures on two or more of a total's lines, in no more than one unit, each
  covers only the shipments that aren't in another unit than its line. The rest aren't `left_out`, and
  a shipment with no unit counts on every line. A column with just one figure covers them all.
- A line's unit is then the one in the first column that tells all the lines apart, or in that
  column's 単位 cell if it has no figure. If no one column does, as with 重量(t) beside 重量(kg), it goes
  by all those in which the lines differ.
- Consecutive totals that name different groups, such as 合計 | 鋼材 and 合計 | 銅線, each cover their own
  group. Each group may have a line for each unit.
- The unit in a total's 単位 cell doesn't name a group, so a total of one line has all of the money.
  A label such as トン計 does: it covers the shipments that have that unit in the 単位 column.
- When arithmetic decides whether a column is a total, it leaves out a figure whose own cell spells its
  unit differently from the total's cell. No other unit counts in recognizing a total by its figures.
- A level of total that comes before the first shipment covers the lines below it, unless it's a
  group's total that's 0 or blank there, and has a figure after the last shipment.
- A final total also covers earlier tables with the same headings, apart from their units, if that
  makes it agree. If it has a line for each unit, they all do, if more of them then agree.
- 平均, 繰越 and the unit prices on a total's line are totals that aren't checked, as `not_a_sum`.
- A column headed as a total is checked across, if it has columns of its own kind to add. A 合計 that's
  a quantity times a price is data, but 平均, 累計 and 前年比 aren't prices. 重量(t) and 重量(kg) are
  of one kind, unless the total has a column for each.
- Of several labels over a column, the lowest that has columns to add decides. So 合計 under 出荷集計
  adds the columns beside it, as does 計 under 合計 unless those are totals.
- A 合計 whose formula only adds marks adds just those columns, if each mark heads one column of amounts
  on its left, and none is a total. One whose formula has a minus is data. Between words, a hyphen is a
  minus beside another operator, as in (前月+入庫-出庫). It also is between columns' own headings, as in
  (入庫-出庫), unless at least half of the figures are sums. Between periods, as in 4-6月, it never is.
- Marks are letters or ①, ② and so on. A mark or a formula is a lower heading, or is in brackets after a
  heading, though ① needs none. (B)+(C) and (D=B+C) are (B+C). A letter that a formula adds is no unit,
  even G, and a row of marks with a formula is headings, even if 品名 isn't merged down.
- Of several columns with one mark, a 合計 takes the one with its own lower heading, such as 金額, or under
  its own upper heading, such as 4月.
- A 合計 over 計, an amount's name such as 金額, or any other formula, adds the amounts on its left,
  apart from percentages and other totals. A rate under that 合計, such as 前年比, is `not_a_sum`.
- A 合計 goes past a column of percentages, which has figures in % or a heading with 率 or (%), unless
  more of its lines add up if it stops there.
- In either case, at least half of its figures, apart from zeros, have to add up if the headings leave
  a doubt: if it may be money that's worked out from a quantity, has other amounts under its label,
  is over another word such as 予算, or comes before its columns. With one column to add, all have to.
- For the allowance, a 0 is a figure, and so is a ditto mark for one. The total needn't have a unit
  itself. 消費税合計 has the allowance, as does a tax's line in a column of totals.
- Down a column of totals, a figure with no unit counts as 千円 or the like if that's all that it adds on
  its line, or with nothing to add, all that its columns' headings state. It gains no `unit`. A `rounded`
  total is reported for mixing money if those units differ.
- A cell that's merged across different headings is left out of the total under each of them. One
  that's merged over several lines is only counted with the first.
- Each of these is one unit, whatever its case or width: t, トン, MT and M/T; kg and キロ; 円, ¥ and JPY;
  $, ドル, 米ドル, USD and US$; ユーロ, EUR and €; L and リットル; m3 and CBM; ケース and C/S. Other
  spellings are different units, so 千円 isn't 円.
- For rule 12, text with a digit is such as 20※, (5) or a date, and not a figure in another unit. Money is
  a known currency, or another common one such as 元, ウォン or GBP, with or without 千 or 百万 before it. 円
  and 千円 are different units, and a figure with no unit doesn't count. The report names those cells or
  units, and the `status` is still `agrees` or `rounded`.
- A message lists the cells that were left out last, even after `, within rounding`.
- A total with no figures to add is reported unless it isn't a number, or is 0. A 0 is still
  reported, with those cells, if it left out text with a digit in it.
- A column under a period, such as 4月 or 上旬, holds amounts whatever is in it, unless it's the
  table's first. So does one with only blanks, dashes or words such as 欠航, if it follows amounts
  of its kind, as 大阪 follows 東京, or 消費税 follows 金額.
- Any other column whose heading doesn't say what it holds, such as 東京, has labels if it's mostly
  words. No total across a line covers it. A total's figure below it is still checked if it's right
  of the label and has figures to add, unless it only repeats one of them, as a group's name would.
- A column of figures whose heading is like a code's or a name's, such as Mサイズ, 商品, Milano or 月,
  holds amounts if a total's line has a figure in it, right of the label, that doesn't just repeat one of
  them. A 繰越 doesn't count, nor does a figure in 件 that's the number of lines.
- It also does if a column of totals adds up on most lines only when such columns are added, from the
  nearest outward. Lines whose total is 0 don't count. But a heading that ends in 番号 or the word No
  always holds codes.
- If a column's shipments are mostly words, whatever its heading, a total's figure in 件 there isn't
  checked and has no record, unless the column has figures in 件 or is headed 件数.

Adjustments:

- A line's label is its cell under 品名, 品目, 商品名 or Description. If that's blank or missing, it's
  any cell left of the line's last figure, or else its only cell. It may be merged or dittoed. Case,
  spaces, brackets around it, anything bracketed after it, a rate, and a final き, 等 or 額 are ignored.
- A line that would be a shipment is an adjustment of the first kind that its label fits. Of several
  cells that fit that kind, the last is the label.
  - `included` begins with うち or 内消費税, but not うちわ. Nor does うち count straight before other
    hiragana, except in うちその他. So `うち ねじ` fits, but not うちだ商店, even if it's spaced out.
  - `tax` ends in 消費税, Tax or VAT. The last two don't count straight after a letter from A to Z, so
    `Sales Tax` fits, but not PENTAX.
  - `discount` ends in 値引, 割引 or Discount.
  - `charge` ends in 運賃, 送料, 保険料, 手数料, 梱包費, Freight or Insurance.
- With nothing but its label, it's a note. A ditto mark under that label still repeats it.
- An adjustment is never in doubt. Its label is data wherever it stands. Its other cells are classed
  as a shipment's are, so one in a column of totals is checked across, and not as a tax.
- No total covers an adjustment's label or rate. A cell with other digits too, as 80(10%) has, is covered.
- Total, Grand Total, Subtotal, Amount or Net amount, then before, excl or excluding, then Tax or VAT,
  is read as 税抜合計. With after, incl or including, it's 税込合計. A full stop after that word is
  ignored, as is all that's ignored in an adjustment's label. Over a column, it's only a heading.
- 消費税計 or 消費税合計 covers only taxes, at whichever level adds up. Another total may cover the lines
  since it, or go back past it.
- With no taxes to cover, it's a tax itself. It has none if there are shipments since the last tax,
  and that tax either has the same label, or is above a 合計 that has further lines below it.
- Any other total that would cover only adjustments also covers what the nearest such total
  above them does, unless all of its money agrees without. If it has no money, its other amounts
  decide. A plain 計, such as 税込合計, then counts as that total's level.
- If a plain 計, such as 税込合計 or 消費税合計, is straight below an adjustment and all of its money
  agrees at no level, it covers the level that leaves the smallest difference in its last amount of
  money, or on a tie the one with fewer lines. A level with no figures to add comes last. With no
  金額, its money is its figures under headings such as 4月, unless their unit is of something else.
- A tax that follows a total, with no shipment between them, belongs to that total's group, as do the
  adjustments between them. A later total that covers shipments, but none of that group's, doesn't
  cover them. Nor does a 小計 of only adjustments, or of 0, if its money only agrees without them.
- A tax that follows several totals belongs to all of their groups. If a group has no shipments, any
  total that goes back past it covers its tax. 平均, 繰越, a total of taxes and a total that stands
  above its lines have no such group.
- Straight below an adjustment, a label that ends in 請求額 or 請求金額 is a 合計.
- Empty rows and notes don't keep one line from being straight below another. 平均 and 繰越 are never
  the total above an adjustment.
- A tax's one rate may be in its label or other cells, even twice. A percentage under a heading such as
  構成比 or 前年比 isn't a rate.
- Each of a tax's amounts is checked, apart from quantities and unit prices. Under a heading such as 4月,
  that's a figure on the right of the label, unless it has a known unit that isn't money.
- The `base` is the sum of the shipments, charges and discounts above it, back to the last total or
  tax. If those include no shipment, it also has the ones that that total covers, on all of its
  lines and in earlier parts of the table. It's added up as a total in the tax's unit would be.
- An amount that doesn't agree with that base is tried on all the shipments, charges and discounts
  back to the last tax, 合計 or 総計, or the top of its table. Those are its base if they include each
  figure of the other, and leave a smaller difference. A 税抜合計 is a plain 計, and doesn't stop them.
- A tax with no figures in its base, or straight above or below another tax, isn't checked.
