// Arranges a table's body into lines and columns. These needn't be the sheet's own rows and
// columns, since a form may merge several of those for every cell.
import ./adjustment_labels { AdjustmentKind }
import ./area { Area, RowNumber }
import ./cell { Cell, rows_of }
import ./checks { Term }
import ./content { Content }
import ./headings { Heading }
import ./shares { Share }
import ./total_labels { Level }
import ./units { Unit, dimension_in_note, read_unit }
import ./vocabulary { Meaning, meaning_of, names_currencies, unit_in_heading, without_unit }

// A column with no heading holds row headings if it's on the left, and is `unheaded` anywhere else.
pub type Role = row_heading | unheaded | code | label | amount | rate

// `headings` go from the top down.
pub data Column {
  left: Int,
  headings: List<Cell> = [],
  role: Role = :label,
  total: ColumnTotal? = none,
  units: ColumnUnits = ColumnUnits {},
  // Whether a total's figure in 件 here only says how many shipments there are.
  has_tallies: Bool = false,
}

// Where a column's figures get their units. `per_line` is the index of a 単位 column that gives
// this one a unit on each line. A column of money takes only a currency from there, or else from
// its `currency_column`.
pub data ColumnUnits {
  is_unit_column: Bool = false,
  is_money: Bool = false,
  per_line: Int? = none,
  currency_column: Int? = none,
  in_heading: Unit? = none,
  // The units that suit the column in each section's notes, by the address of its name. A section
  // with none isn't here.
  by_section: Map<Area, List<Unit>> = Map(),
  in_table_note: List<Unit> = [],
}

// `covers` has the indexes of the columns that it adds up. It's one of the `choices`, which have
// the likeliest first.
pub data ColumnTotal {
  label: Cell,
  evidence: Evidence,
  choices: List<ColumnSet> = [],
  covers: ColumnSet = [],
}

// A cell's place in a line. It's in just one column unless it straddles different headings, and
// then `column` is the first. `source` holds the value, and is the cell itself unless that's a
// ditto mark. A figure's `unit` may come from a note, so it's only filled in once the whole sheet
// has been read. A total across a line that has none, and adds only 千円 or the like, has that as
// its `added_unit`.
pub data Entry {
  cell: Cell,
  source: Cell,
  column: Size,
  last_column: Size,
  unit: Unit? = none,
  added_unit: Unit? = none,
} where column <= last_column and (cell.content is :ditto or source.at == cell.at)

// A line's entries are looked up by a binary search, which would miss one that was out of order.
pub type Entries = List<Entry>
  where every i in 1..it.size {
    it[i - 1].column < it[i].column and it[i - 1].last_column <= it[i].column
  }

// The indexes of some columns, in order and each once.
pub type ColumnSet = List<Int> where every i in 1..it.size { it[i - 1] < it[i] }

// The lines from `start` up to `end`, by their indexes.
pub data Run { start: Size, end: Size } where start <= end

// A line that was in two runs would be added twice.
pub type Runs = List<Run> where every i in 1..it.size { it[i - 1].end <= it[i].start }

// What showed a line to be a total. A line's `layout` is its rules, or its likeness to other
// totals.
pub type Evidence = label | arithmetic | layout

// Why a line that's kept as a shipment may really be a total, or some other summary.
pub table Doubt     | message: Str {
  adds_up           | "its figures are the sum of the rows above"
  ends_like_total   | "its label ends in 計"
  unlabeled         | "it has figures and no label"
  under_total       | "it's under a total, and has no label in that total's column"
  below_final_total | "it's below the final total"
}

// Which of the shipments, taxes, discounts and charges in its runs a total covers.
pub type Selection = everything | no_tax | only_tax

// A total is the sum of the selected lines in the runs that it `covers`. `name` is the group that
// its label names, if there is one.
pub data Total {
  label: Cell?,
  name: Text?,
  level: Level,
  evidence: Evidence,
  selection: Selection,
  // Whether it's only known to be a total as a further line of the one above, in another unit.
  is_further_line: Bool = false,
  // Whether the line just above, apart from notes, is an adjustment.
  is_under_adjustment: Bool = false,
  covers: Runs = [],
  // Few lines have one, and a pointer keeps all the others small.
  share: Frozen<Share>? = none,
  // The columns in which it also covers the tables that are earlier parts of its own.
  continued_columns: List<Int> = [],
}

// A line that isn't goods. `column` is that of the entry that has its `label`.
pub data Adjustment {
  kind: AdjustmentKind,
  label: Cell,
  column: Size,
  // The columns in which it has a rate that isn't a plain figure, such as 税率10%.
  worded_rates: List<Size> = [],
}

// A section that `starts_run` isn't nested in the section lines just above it.
pub type LineKind =
  | shipment
  | adjustment(Adjustment)
  | total(Total)
  | section(name: Cell, starts_run: Bool)
  | note

// The entries go from left to right, and include cells that are merged down from a line above.
// `sections` are the headings inside the table that govern the line.
pub data Line {
  row: RowNumber,
  entries: Entries,
  kind: LineKind = :shipment,
  sections: List<Cell> = [],
  doubt: Doubt? = none,
  // Whether it's only a note because it has nothing but an adjustment's label.
  is_bare_label: Bool = false,
}

pub data Grid { columns: List<Column>, lines: List<Line> }

// The lowest heading that means something decides. But the columns under 仕向地 or 日付 are each
// one place or one day, and don't hold names or dates. Nor does a column that's found to hold
// amounts.
pub fn Column.meaning(self) -> Meaning? {
  if @holds_currencies() { return :unit_name }
  for depth, heading in reverse @headings {
    meaning = meaning_of(heading.key) else continue
    if meaning is :name | :code and @role == :amount { continue }
    if depth == @headings.size - 1 or meaning is not :name | :code | :unit_name { return meaning }
  }

  none
}

// A 通貨 column is a 単位 column that's only for money.
pub fn Column.holds_currencies(self) -> Bool {
  @headings.last() is some(lowest) and names_currencies(lowest.key)
}

// Says what the column measures, however its unit is stated.
pub fn Column.keys_without_units(self, depth: Size = 0) -> List<Text> {
  @headings[depth..].map(cell => Text(without_unit(cell.key))).filter(key => not key.is_empty())
}

// The lowest heading that states a unit decides. A letter such as G is no unit if it's one of the
// `marks` that a formula adds.
pub fn Column.unit_in_headings(self, marks: Set<Text> = Set()) -> Unit? {
  @headings
    .filter_map(cell => read_unit(try unit_in_heading(cell.text), cell.at))
    .last_where(unit => not marks.has(unit.text))
}

pub fn Column.holds_labels(self) -> Bool { @role is :row_heading | :code | :label }

pub fn Column.may_hold_amounts(self) -> Bool {
  @role == :amount or (@role == :label and @meaning() is none)
}

// Takes one of a total's entries.
pub fn Column.is_tally(self, entry: Entry) -> Bool { @has_tallies and entry.has_tally_unit() }

pub fn headed_columns(columns: [Column]) -> List<Int> {
  List
    .filled_by(columns.size, index => index)
    .filter(index => not columns[index].headings.is_empty())
}

pub fn Line.total(self) -> read Total? {
  if @kind is :total(total) { total } else { none }
}

pub fn Line.adjustment(self) -> read Adjustment? {
  if @kind is :adjustment(adjustment) { adjustment } else { none }
}

pub fn Line.has_values(self) -> Bool { @kind is :shipment | :adjustment(_) }

pub fn Line.is_tax(self) -> Bool { @adjustment()?.kind == :tax }

// Whether a total above or below it may cover it.
pub fn Line.is_addable(self, selection: Selection = :everything) -> Bool {
  @has_values() and @adjustment()?.kind != :included and match selection {
    :everything => true
    :no_tax => not @is_tax()
    :only_tax => @is_tax()
  }
}

// Whether an entry only says what kind of adjustment its line is, or at what rate.
pub fn Line.is_label_or_rate(self, entry: Entry) -> Bool {
  @kind is :adjustment(adjustment)
    and (entry.column == adjustment.column
      or entry.is_percentage()
      or adjustment.worded_rates.has(entry.column))
}

pub fn Line.section_name(self) -> Cell? {
  if @kind is :section(name, _) { name } else { none }
}

// Returns none if a total's figure in this column is for all the shipments that the line covers.
pub fn Line.share_in(self, column: Int) -> read Share? {
  share = try @total()?.share
  if share.divided_columns.has(column) { share } else { none }
}

// allow(slow-guard): the runs were each just worked out
pub fn Line.set_covers(edit self, take runs: List<Run>) {
  if edit @kind is :total(total) { total.covers = runs }
}

pub fn Line.entry_in(self, column: Int) -> read Entry? {
  entry = try @entries.get(@entries.partition_point(each => each.column < column))
  if entry.column == column { entry } else { none }
}

pub fn Line.has_nonzero_figure(self) -> Bool {
  @entries.any(entry => entry.source.figure() is some(figure) and figure.amount.units != 0)
}

pub fn Entry.straddles(self) -> Bool { @last_column > @column }

pub fn Entry.is_percentage(self) -> Bool {
  @source.figure() is some(figure) and (figure.unit == "%" or @unit?.key == "%")
}

// Whether it has no unit that's known to be of something else.
pub fn Entry.may_be_in_money(self) -> Bool {
  dimension_in_note(@unit?.key else "") is none | some(:money)
}

// 件 counts orders or lines, so on a total's line it may be a tally and not a sum.
pub fn Entry.has_tally_unit(self) -> Bool { @unit?.key == "件" }

// Returns the entries that have any part in the columns from `first` to `last`.
fn Line.entries_in(self, first: Int, last: Int) -> [Entry] {
  claim result == @entries.filter(entry => first <= entry.last_column and entry.column <= last)

  prove every j in 0..@entries.size {
    every i in 0..j {
      @entries[i].column < @entries[j].column and @entries[i].last_column <= @entries[j].column
    }
  }

  start = @entries.partition_point(entry => entry.last_column < first)
  end = start + @entries[start..].partition_point(entry => entry.column <= last)
  proof filter_is_slice(
    @entries,
    start,
    end,
    entry => first <= entry.last_column and entry.column <= last,
  )
  @entries[start..end]
}

proof fn filter_is_slice(entries: [Entry], start: Int, end: Int, keep: fn(Entry) -> Bool) {
  require 0 <= start <= end <= entries.size
  require every i in 0..entries.size { keep(entries[i]) == (start <= i < end) }
  claim entries.filter(keep) == entries[start..end]

  filter_none(entries[..start], keep)
  filter_all(entries[start..end], keep)
}

// A cell that's merged over several lines is only counted on the first.
fn Line.counts(self, entry: Entry) -> Bool {
  entry.cell.at.top == @row and not @is_label_or_rate(entry)
}

// A figure that's merged across columns can't be added to any one of them.
pub fn Entry.term(self) -> Term {
  claim result.at == @cell.at
  claim result.content == if @column == @last_column { @source.content } else { Content.words }

  Term {
    at: @cell.at,
    content: if @straddles() { :words } else { @source.content },
    unit: @unit?.key,
    spelling: @unit?.text,
    added_unit: @added_unit,
    has_digit: @source.text.bytes.any(byte => byte.is_digit()),
  }
}

// The cells that begin on a line and have any part in these columns, each once. An adjustment's
// label and rate aren't among them.
pub spec fn Line.cells_in(self, columns: [Int]) -> [Entry] {
  @entries.filter(entry => @has_cell_in(entry, columns))
}

spec fn Line.has_cell_in(self, entry: Entry, columns: [Int]) -> Bool {
  entry.cell.at.top == @row
    and not @is_label_or_rate(entry)
    and columns.any(column => entry.column <= column <= entry.last_column)
}

pub fn Line.terms_in(self, columns: ColumnSet) -> List<Term> {
  claim result == @cells_in(columns).map(entry => entry.term())

  if columns.is_empty() { return [] }
  (first, last) = (columns[0], columns[columns.size - 1])
  prove every column in columns { first <= column <= last }
  proof filter_twice(
    @entries,
    entry => first <= entry.last_column and entry.column <= last,
    entry => @has_cell_in(entry, columns),
    entry => @has_cell_in(entry, columns),
  )

  @entries_in(first, last)
    .filter(entry => @counts(entry) and entry.is_in_any(columns))
    .map(entry => entry.term())
}

// Does the same for one column, without making a list for each line of a long table.
pub fn Line.add_terms_in(self, column: Int, edit terms: List<Term>) {
  claim terms == old terms + @cells_in([column]).map(entry => entry.term())

  entries = @entries_in(column, column)
  for at, entry in entries {
    invariant terms
      == old terms + entries[..at].filter(each => @counts(each)).map(each => each.term())

    if @counts(entry) { terms.push(entry.term()) }
  }

  proof filter_twice(
    @entries,
    entry => column <= entry.last_column and entry.column <= column,
    entry => @counts(entry),
    entry => @has_cell_in(entry, [column]),
  )
}

proof fn filter_twice(
  entries: [Entry],
  first: fn(Entry) -> Bool,
  second: fn(Entry) -> Bool,
  both: fn(Entry) -> Bool,
) {
  require every entry in entries { both(entry) == (first(entry) and second(entry)) }
  claim entries.filter(first).filter(second) == entries.filter(both)
}

fn Entry.is_in_any(self, columns: ColumnSet) -> Bool {
  claim result == columns.any(column => @column <= column <= @last_column)

  columns.get(columns.partition_point(column => column < @column)) is some(next)
    and next <= @last_column
}

// The headings that are printed over one of the sheet's columns.
pub spec fn headings_over(headings: [Heading], sheet_column: Int) -> [Cell] {
  headings
    .filter(heading => heading.reach.left <= sheet_column <= heading.reach.right)
    .map(heading => heading.cell)
}

// An entry's column has just the headings that are over its cell. It straddles just when those
// aren't the same all across the cell.
pub spec fn is_placed(entry: Entry, columns: [Column], headings: [Heading]) -> Bool {
  column = columns.get(entry.column) else return false
  at = entry.cell.at
  column.headings == headings_over(headings, at.left)
    and (entry.column == entry.last_column)
      == every x in at.left..=at.right { headings_over(headings, x) == column.headings }
}

pub spec fn are_placed(lines: [Line], columns: [Column], headings: [Heading]) -> Bool {
  every line in lines {
    every entry in line.entries { is_placed(entry, columns, headings) }
  }
}

// Once a table is arranged, reading its lines doesn't move a cell or change a column's headings.
pub spec fn same_places(line: Line, before: Line) -> Bool {
  line.entries.size == before.entries.size and every i, entry in line.entries {
    was = before.entries[i]
    (entry.cell.at, entry.column, entry.last_column) == (was.cell.at, was.column, was.last_column)
  }
}

pub spec fn all_same_places(lines: [Line], before: [Line]) -> Bool {
  lines.size == before.size and every i in 0..lines.size { same_places(lines[i], before[i]) }
}

pub spec fn same_headings(columns: [Column], before: [Column]) -> Bool {
  columns.size == before.size
    and every i in 0..columns.size { columns[i].headings == before[i].headings }
}

// `amounts` has the indexes of columns that hold amounts, whatever their headings say.
// allow(slow-guard): it goes through each line anyway
pub fn arrange(headings: [Heading], body: [Cell], amounts: Set<Int> = Set()) -> Grid {
  claim are_placed(result.lines, result.columns, headings)

  rows = with_merged_cells(rows_of(body))
  var columns = columns_under(headings, column_edges(headings, rows))
  printed: ProofOnly<List<Heading>> = proof_only(headings)
  var lines = rows.map(((row, cells)) => Line {
    row,
    entries: cells.map(cell => place(cell, columns, printed)),
  })

  assign_roles(edit columns, lines, amounts)

  // An amount that's merged over several lines belongs to the first, or it would be counted again.
  for edit line in lines {
    row = line.row
    line.entries.retain(entry => entry.cell.at.top == row or columns[entry.column].role != :amount)
  }

  Grid { columns, lines }
}

fn with_merged_cells(rows: [[Cell]]) -> List<(RowNumber, List<Cell>)> {
  var result = List<(RowNumber, List<Cell>)>(), current = List<Cell>()
  for cells in rows {
    row = cells[0].at.top
    current.retain(cell => cell.at.bottom >= row)
    current.extend(cells)
    current.sort_by(cell => cell.at.left)
    result.push((row, current))
  }

  result
}

// A column starts at each edge of a heading, and wherever a line has a second cell under one.
fn column_edges(headings: [Heading], rows: [(RowNumber, List<Cell>)]) -> List<Int> {
  claim are_edges_for(result, headings)

  var edges = Set<Int>.of([1])
  for at, heading in headings {
    invariant edges.has(1)
    invariant every each in headings[..at] {
      edges.has(each.reach.left) and edges.has(each.reach.right + 1)
    }

    edges.add(heading.reach.left)
    edges.add(heading.reach.right + 1)
  }

  heading_edges = edges.keys().sorted()
  prove are_edges_for(heading_edges, headings)
  for (_, cells) in rows {
    invariant every edge in heading_edges { edges.has(edge) }

    for index in 1..cells.size {
      invariant every edge in heading_edges { edges.has(edge) }

      left = cells[index].at.left
      nearest = heading_edges[heading_edges.partition_point(edge => edge <= left) - 1]
      if nearest <= cells[index - 1].at.left { edges.add(left) }
    }
  }

  all_edges = edges.keys().sorted()
  prove every edge in heading_edges { all_edges.has(edge) }
  all_edges
}

spec fn are_edges_for(edges: [Int], headings: [Heading]) -> Bool {
  edges.has(1)
    and (every j in 0..edges.size {
      every i in 0..j { edges[i] < edges[j] }
    })
    and every heading in headings {
      edges.has(heading.reach.left) and edges.has(heading.reach.right + 1)
    }
}

spec fn are_columns_for(columns: [Column], headings: [Heading]) -> Bool {
  are_edges_for(columns.map(column => column.left), headings)
    and every column in columns { column.headings == headings_over(headings, column.left) }
}

fn columns_under(headings: [Heading], edges: [Int]) -> List<Column> {
  proved require are_edges_for(edges, headings)
  claim are_columns_for(result, headings)

  var columns = edges.map(left => Column { left })
  for at, heading in headings {
    invariant every column in columns {
      column.headings == headings_over(headings[..at], column.left)
    }

    (first, last) =
      (column_at(columns, heading.reach.left), column_at(columns, heading.reach.right))

    for index in first..last + 1 { columns[index].headings.push(heading.cell) }
  }

  columns
}

// No heading starts or ends inside a column.
proof fn same_headings_across(columns: [Column], headings: [Heading], index: Int, x: Int) {
  require are_columns_for(columns, headings), 0 <= index < columns.size
  require columns[index].left <= x, index + 1 == columns.size or x < columns[index + 1].left
  claim headings_over(headings, x) == columns[index].headings

  left = columns[index].left
  filter_same(
    headings,
    heading => heading.reach.left <= x <= heading.reach.right,
    heading => heading.reach.left <= left <= heading.reach.right,
  )
}

fn column_at(columns: [Column], sheet_column: Int) -> Size {
  claim result < columns.size and columns[result].left <= sheet_column
  claim result + 1 == columns.size or sheet_column < columns[result + 1].left

  columns.partition_point(column => column.left <= sheet_column) - 1
}

fn place(cell: Cell, columns: [Column], headings: ProofOnly<List<Heading>>) -> Entry {
  proved require are_columns_for(columns, headings)
  claim result.cell == cell and is_placed(result, columns, headings)

  first = column_at(columns, cell.at.left)
  last = column_at(columns, cell.at.right)
  proof same_headings_across(columns, headings, first, cell.at.left)
  prove every x in cell.at.left..=cell.at.right {
    columns[first..last + 1].any(column => column.headings == headings_over(headings, x))
  } by {
    same_headings_across(columns, headings, column_at(columns, x), x)
  }

  straddles = columns[first + 1..last + 1].any(column => column.headings != columns[first].headings)
  Entry { cell, source: cell, column: first, last_column: if straddles { last } else { first } }
}

data Census { figures: Int = 0, percentages: Int = 0, others: Int = 0 }

fn assign_roles(edit columns: List<Column>, lines: [Line], amounts: Set<Int>) {
  claim same_headings(columns, old columns)

  var counts = List.filled(columns.size, Census {})
  for line in lines {
    for entry in line.entries {
      edit count = counts[entry.column]
      if entry.cell.figure() is some(figure) {
        count.figures += 1
        if figure.unit == "%" { count.percentages += 1 }
      } else if entry.cell.content is :words | :date
          and line.entries.size > 1
          and not entry.cell.stands_for_figure() {
        count.others += 1
      }
    }
  }

  var is_left_of_headings = true, is_past_labels = false
  for index in 0..columns.size {
    count = counts[index]
    columns[index].role = if columns[index].headings.last() is some(lowest) {
      is_left_of_headings = false

      // A month in the table's corner is only its caption.
      is_for_figures = (is_past_labels and lowest.is_period())
        or (count.others == 0 and columns.get(index - 1)?.leads_on_to(columns[index]) == true)
      if amounts.has(index) {
        :amount
      } else {
        role_of(columns[index].meaning(), count, is_for_figures)
      }
    } else if is_left_of_headings {
      :row_heading
    } else {
      :unheaded
    }

    is_past_labels = is_past_labels or count.figures + count.others > 0
  }
}

// Whether the next column may have more amounts, as 大阪 may after 東京, but not 確認 after 数量.
fn Column.leads_on_to(self, next: Column) -> Bool {
  @role == :amount and (@meaning() is none or next.meaning() is not none)
}

// A column that `is_for_figures` holds amounts even if it has few figures or none.
fn role_of(meaning: Meaning?, count: Census, is_for_figures: Bool) -> Role {
  if meaning == :code { return :code }
  if meaning == :name { return :label }
  if count.figures == 0 {
    return if is_for_figures and meaning is not some(:rate | :unit_name) { :amount } else { :label }
  }

  if meaning is none and count.figures < count.others and not is_for_figures { return :label }
  if meaning == :rate or count.percentages == count.figures { :rate } else { :amount }
}
