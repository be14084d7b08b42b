// Finds the unit of each figure. The statement that's closest to the figure wins.
import ./currencies { says_in_yen }
import ./formulas { marks_added_in }
import ./grid { Column, ColumnUnits, Entry, Line }
import ./multipliers { has_multiplier }
import ./tables { Table }
import ./unit_notes { NotedUnit, units_in_notes }
import ./units {
  Dimension, LineUnits, Unit, currency_key, dimension_in_note, is_unit_of_money, read_unit,
}
import ./vocabulary { Meaning, split_brackets }

pub fn find_column_units(edit table: Table) {
  claim if (old table).is_under_headings() { table.is_under_headings() }

  for index, units in units_by_column(table) { table.columns[index].units = units }
}

// A total passes the unit that notes give to it in each column as `for_total`, since that comes
// from its shipments. Otherwise a line goes by the notes over itself.
pub fn assign_units(edit line: Line, columns: [Column], for_total: [Unit?]? = none) {
  claim grid.same_places(line, old line)

  for index in 0..line.entries.size {
    entry = line.entries[index]
    sources = columns[entry.column].units
    noted = if for_total is some(units) { units[entry.column] } else { noted_unit(line, sources) }
    unit = unit_of(entry, line, sources, noted)
    line.entries[index].unit = unit
  }
}

// The innermost of a line's sections whose note suits the column decides, or else the table's note.
pub fn noted_unit(line: Line, sources: ColumnUnits) -> Unit? {
  for section in reverse line.sections {
    if sources.by_section.get(section.at) is some(noted) { return unit_among(noted, line, sources) }
  }

  unit_among(sources.in_table_note, line, sources)
}

// Takes the noted units of a total's shipments, or of those in its currency if it states one.
pub fn noted_unit_of_total(noted: [Unit?], total: Line, sources: ColumnUnits) -> Unit? {
  if noted.last() is some(some(last)) and noted.all(unit => unit?.key == last.key) { return last }

  // Shipments in the bare currency share a unit too, whatever their notes give to other lines.
  if not noted.is_empty()
      and stated_currency(total, sources) is some(currency)
      and not noted.any(each => each is some(unit) and is_multiple_of(unit, currency)) {
    return none
  }

  unit_among(sources.in_table_note, total, sources)
}

// Of several units that suit a column, only a line's currency can pick one.
fn unit_among(noted: [Unit], line: Line, sources: ColumnUnits) -> Unit? {
  if noted.is_empty() { return none }
  if only_unit(noted) is some(unit) { return unit }
  currency = try currency_of(line, sources)
  only_unit(noted.filter(unit => currency_key(unit.key) == currency))
}

// Returns the key of the currency that a 通貨 column gives to a line.
pub fn currency_of(line: Line, sources: ColumnUnits) -> Text? {
  currency_key((try stated_currency(line, sources)).key)
}

// Takes a shipment and its noted unit, which stands in for a blank in the 通貨 column.
pub fn currency_of_shipment(line: Line, sources: ColumnUnits, noted: Unit?) -> Text? {
  if sources.currency_column is none { return none }
  currency_of(line, sources) else currency_key((try noted).key)
}

pub fn units_on(line: Line, columns: [Column]) -> LineUnits {
  List.filled_by(columns.size, index => unit_key_in(line, columns, index))
}

// A line may name a unit in the 単位 column and have no figure for it.
pub fn unit_key_in(line: Line, columns: [Column], index: Int) -> Text? {
  sources = columns[index].units
  if line.entry_in(index)?.unit is some(unit) { return unit.key }
  if sources.is_unit_column { return unit_in_line(line, index)?.key }
  unit_beside(line, sources, noted_unit(line, sources))?.key
}

fn units_by_column(table: Table) -> List<ColumnUnits> {
  columns = table.columns
  currency_columns = currency_columns_by_column(columns)
  unit_columns = unit_columns_by_column(table, currency_columns)
  marks = Set.of(table.headings.flat_map(heading => marks_added_in(heading)))
  for_table = units_in_notes(table.captions)
  for_sections =
    table.section_notes.map((section, its_notes) => (section, units_in_notes(its_notes)))
  List.filled_by(columns.size, index => {
    column = columns[index]
    var units = ColumnUnits {
      is_unit_column: column.meaning() == :unit_name,
      is_money: column.meaning() == :money,
      per_line: unit_columns[index],
      currency_column: currency_columns[index],
      in_heading: column.unit_in_headings(marks),
    }

    if units.per_line is none or units.is_money {
      units.in_table_note = suiting_units(column, for_table)
      for (section, noted) in for_sections {
        suiting = suiting_units(column, noted)
        if not suiting.is_empty() { units.by_section[section] = suiting }
      }
    }

    units
  })
}

// `noted` is the unit that notes give to the figure.
pub fn unit_of(entry: Entry, line: Line, sources: ColumnUnits, noted: Unit?) -> Unit? {
  figure = try entry.source.figure()
  if figure.unit is some(unit) { return read_unit(unit, entry.source.at) }
  unit_beside(line, sources, noted) else sources.in_heading else noted
}

// A 単位 column names the unit itself. A 通貨 column only names the currency, which the `noted`
// unit may be a multiple of.
fn unit_beside(line: Line, sources: ColumnUnits, noted: Unit?) -> Unit? {
  if sources.per_line is some(column)
      and unit_in_line(line, column) is some(unit)
      and (not sources.is_money or is_currency(unit)) {
    return unit
  }

  currency = try stated_currency(line, sources)
  if noted is some(unit) and is_multiple_of(unit, currency) { unit } else { currency }
}

fn stated_currency(line: Line, sources: ColumnUnits) -> Unit? {
  unit = try unit_in_line(line, try sources.currency_column)
  if is_currency(unit) { unit } else { none }
}

fn is_multiple_of(unit: Unit, currency: Unit) -> Bool {
  has_multiplier(unit.key)
    and not has_multiplier(currency.key)
    and currency_key(unit.key) == currency_key(currency.key)
}

fn is_currency(unit: Unit) -> Bool { is_unit_of_money(unit.key) }

// Takes the index of a 単位 column. A clerk may put the label of a total or an adjustment there, to
// be next to its figure.
fn unit_in_line(line: Line, column: Int) -> Unit? {
  cell = try line.entry_in(column)?.source
  if not cell.is_words()
      or cell.at == line.total()?.label?.at
      or column == line.adjustment()?.column {
    return none
  }

  read_unit(cell.text, cell.at)
}

// A 通貨 column is for the nearest column of money that has none yet, or the left one on a tie.
// It passes over one whose headings state its currency.
fn currency_columns_by_column(columns: [Column]) -> List<Int?> {
  var found: List<Int?> = List.filled(columns.size, none)
  headed = grid.headed_columns(columns)
  open = List
    .filled_by(headed.size, at => at)
    .filter(at => is_money(columns[headed[at]]) and not states_currency(columns[headed[at]]))
  for position, index in headed {
    if not columns[index].holds_currencies() { continue }
    nearest = open.filter(at => found[headed[at]] is none).min_by(at => ((at - position).abs(), at))
      else continue
    found[headed[nearest]] = index
  }

  found
}

fn states_currency(column: Column) -> Bool {
  (column.unit_in_headings() is some(unit) and is_currency(unit))
    or column.headings.any(heading => says_in_yen(heading.text))
}

// A 単位 column that's next to no amounts skips a 金額 that has a 通貨 column, and so may reach one
// that states its own currency. But that one has to read as it would with no 通貨 column in the
// table, so the 単位 columns are handed out a second time for it, as if there were none.
fn unit_columns_by_column(table: Table, currency_columns: [Int?]) -> List<Int?> {
  usual = hand_out_unit_columns(table, currency_columns)
  if currency_columns.all(column => column is none) { return usual }

  as_if_none = hand_out_unit_columns(table, List.filled(usual.size, none))
  List.filled_by(usual.size, index => {
    if states_currency(table.columns[index]) { as_if_none[index] } else { usual[index] }
  })
}

// The currencies in a 単位 column that's next to no amounts are for the nearest column of money on
// its left, or else its right, that has no 単位 or 通貨 column yet.
fn hand_out_unit_columns(table: Table, currency_columns: [Int?]) -> List<Int?> {
  columns = table.columns
  var found = List.filled_by(columns.size, index => unit_column_of(columns, index))
  for far in table.unit_columns().filter(index => is_unit_column(columns, index)) {
    if [far - 1, far + 1].any(next => columns.get(next)?.role == :amount) { continue }
    if not table.lines.any(line => unit_in_line(line, far) is some(unit) and is_currency(unit)) {
      continue
    }

    free = grid.headed_columns(columns).filter(
      index => is_money(columns[index]) and found[index] is none and currency_columns[index] is none
    )
    nearest = free.last_where(index => index < far) else free.first() else continue
    found[nearest] = far
  }

  found
}

// A 単位 column is for the quantity on its left, or if there's none, for the one on its right.
// One that no quantity takes is for a column of money, in the same order.
fn unit_column_of(columns: [Column], index: Int) -> Int? {
  if columns[index].role != :amount { return none }
  if is_quantity(columns[index]) { return unit_column_of_quantity(columns, index) }

  if is_unit_column(columns, index + 1)
      and unit_column_of_quantity(columns, index + 2) != index + 1 {
    return index + 1
  }

  is_taken = columns.get(index - 2)?.role == :amount
  if is_unit_column(columns, index - 1) and not is_taken { index - 1 } else { none }
}

fn unit_column_of_quantity(columns: [Column], index: Int) -> Int? {
  if not is_quantity(try columns.get(index)) { return none }
  if is_unit_column(columns, index + 1) { return index + 1 }
  is_taken = columns.get(index - 2) is some(other) and is_quantity(other)
  if is_unit_column(columns, index - 1) and not is_taken { index - 1 } else { none }
}

// A 通貨 column doesn't count here.
fn is_unit_column(columns: [Column], index: Int) -> Bool {
  columns.get(index) is some(column)
    and column.meaning() == :unit_name
    and not column.holds_currencies()
}

fn is_quantity(column: Column) -> Bool { column.role == :amount and column.meaning() != :money }

fn is_money(column: Column) -> Bool { column.role == :amount and column.meaning() == :money }

fn suiting_units(column: Column, noted: [NotedUnit]) -> List<Unit> {
  keys = column.headings.map(heading => Text(split_brackets(heading.key).0))
  named =
    noted.filter(each => each.subject is some(subject) and keys.any(key => key.ends_with(subject)))

  // A table in thousands of yen usually gives its unit prices in yen.
  suiting = if not named.is_empty() or column.role != :amount {
    named
  } else {
    noted.filter(
      each => each.subject is none and suits(column.meaning(), dimension_in_note(each.unit.key))
    )
  }

  suiting.map(each => each.unit)
}

// If more than one unit would suit a column, none is guessed.
fn only_unit(suiting: [Unit]) -> Unit? {
  first = try suiting.first()
  if suiting.all(each => each.text == first.text) { first } else { none }
}

table suits(meaning: Meaning?, dimension: Dimension?) -> Bool {
  _               | some(:ratio)         => false
  none            | _                    => true
  some(:money)    | some(:money)         => true
  some(:weight)   | some(:weight)        => true
  some(:count)    | some(:count) or none => true
  some(:quantity) | some(:weight) or some(:extent) or some(:count) or none => true
  _               | _                    => false
}
