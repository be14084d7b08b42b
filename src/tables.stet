// Reads one block as a table.
import ./amount { Amount }
import ./area { Area, RowNumber }
import ./blocks { Block }
import ./bridges { Bridge }
import ./cell { Cell, bounds_of }
import ./grid { Column, Grid, Line, LineKind, Runs }
import ./headings { Heading, Parts }
import ./hidden_amounts
import ./lines
import ./noted_names { name_in }
import ./section_notes { SectionNotes }
import ./subtotals
import ./total_columns
import ./total_labels { Level }

pub data Table {
  at: Area,
  columns: List<Column>,
  lines: List<Line>,
  headings: List<Cell>,
  notes: List<Cell>,
  // The columns' headings with how far each reaches, which only proofs need.
  printed: ProofOnly<List<Heading>>,
  // The notes that are about the whole table, inside it or beside it.
  captions: List<Cell> = [],
  section_notes: SectionNotes = Map(),
  levies: Levies = Map(),
}

// What each tax that's checked is levied on, by its row. The rate is a percentage. An amount that
// doesn't agree with the `base` is also tried on the `wide` one, which goes back past subtotals.
pub type Levies = Map<RowNumber, Levy>
pub data Levy { rate: Amount, base: Base, wide: Base }

// The shipments, charges and discounts in the runs that it `covers`. In the `continued_columns`, it
// also has those of the table's earlier parts, as a total of that `level` does.
pub data Base { covers: Runs, level: Level = :plain, continued_columns: List<Int> = [] }

pub fn Table.unit_columns(self) -> List<Int> {
  List
    .filled_by(@columns.size, index => index)
    .filter(index => @columns[index].meaning() == :unit_name)
}

pub spec fn Table.is_under_headings(self) -> Bool { grid.are_placed(@lines, @columns, @printed) }

pub spec fn Table.covers_no_total_column(self) -> Bool {
  every column in @columns {
    every index in column.total?.covers else [] { @columns.get(index)?.total is none }
  }
}

pub fn read_table(block: Block) -> Table? {
  claim if result is some(table) {
    table.is_under_headings() and table.printed == parts_of(block)?.headings
  }

  parts = try parts_of(block)
  spec printed = parts.headings
  var arranged = grid.arrange(parts.headings, parts.body)
  if not is_table(arranged) { return none }
  add_bridges(edit arranged.lines, block.bridges)

  // Which columns hold amounts affects how the lines are read, so finding more starts it again.
  var body = lines.read_lines(arranged)
  amounts = hidden_amounts.find(arranged.columns, body)
  if not amounts.is_empty() {
    arranged = grid.arrange(parts.headings, parts.body, amounts)
    add_bridges(edit arranged.lines, block.bridges)
    body = lines.read_lines(arranged)
  }

  var columns = copy arranged.columns
  total_columns.find_total_columns(edit columns, body)

  heading_cells = parts.headings.map(heading => heading.cell) + parts.repeated_headings
  Table {
    at: bounds_of(heading_cells).joined(bounds_of(parts.body)),
    columns,
    lines: body,
    headings: heading_cells,
    notes: parts.notes,
    printed: proof_only(printed),
  }
}

fn parts_of(block: Block) -> Parts? {
  headings.split_headings(block.cells, block.bridges.first()?.cell.at.top else Int.max_value())
}

// A bridge is in none of the table's columns, so its line has no entries.
fn add_bridges(edit lines: List<Line>, bridges: [Bridge]) {
  claim every line in lines { line.entries.is_empty() or (old lines).has(line) }

  if bridges.is_empty() { return }
  for Bridge { cell, follows_figures, .. } in bridges {
    is_note =
      name_in(cell).is_remark() or (cell.is_bracketed_unit() and not cell.has_section_mark())
    kind: LineKind = if is_note { :note } else { :section(cell, follows_figures) }
    lines.push(Line { row: cell.at.top, entries: [], kind })
  }

  lines.sort_by(line => line.row)
}

// A further line of a total is known by its unit, which a note may state. So a table that may have
// one is read again once its columns have their units. Returns whether it was.
pub fn Table.find_further_lines(edit self) -> Bool {
  claim if (old self).is_under_headings() { @is_under_headings() }

  if not subtotals.may_have_further_lines(@lines, @columns) { return false }
  subtotals.find_totals(edit @lines, @columns, knows_units: true)
  for edit column in @columns { column.total = none }
  total_columns.find_total_columns(edit @columns, @lines)
  true
}

// A total's 4件 isn't a sum in a column that's mostly words, unless that has figures in 件.
pub fn Table.find_tallies(edit self) {
  claim if (old self).is_under_headings() { @is_under_headings() }
  claim if (old self).covers_no_total_column() { @covers_no_total_column() }

  var counted = Set<Int>()
  for line in @lines {
    if line.kind is not :total(_) { continue }
    counted.extend(
      line.entries.filter(entry => entry.has_tally_unit()).map(entry => Int(entry.column))
    )
  }

  for index in counted {
    @columns[index].has_tallies = @is_wordy_without_tally_unit(index)
  }
}

// A column's role also goes by its heading and its totals, so the shipments are counted here.
fn Table.is_wordy_without_tally_unit(self, index: Int) -> Bool {
  column = @columns[index]
  var words = 0, figures = 0
  for line in @lines {
    entry = line.entry_in(index) else continue
    if not line.has_values() { continue }
    if entry.has_tally_unit() { return false }
    if entry.source.is_figure() { figures += 1 }
    if entry.source.content is :words | :date { words += 1 }
  }

  (column.role == :label or words > figures)
    and not column.headings.any(heading => heading.key.contains("件数"))
}

// A form has other boxes with words in them, such as the ones for approval stamps.
fn is_table(grid: Grid) -> Bool {
  grid.columns.any(column => column.role is :amount | :rate or column.meaning() is not none)
    or grid.lines.count(line => line.entries.size >= 3) >= 2
}
