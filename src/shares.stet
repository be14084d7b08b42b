// Where a total has a line for each unit, another column may have a figure on each of those lines,
// as the money for the tons and the money for the kilograms. Each has only its share of the
// shipments.
import ./grid { Column, Line }
import ./units { LineUnits, differ }
import ./value_units { unit_key_in, units_on }

// `units` are those of the total's line, in the `key_columns` that tell it from the other lines.
pub data Share { divided_columns: List<Int>, key_columns: List<Int>, units: LineUnits }
  where key_columns.size == units.size

// Takes a shipment's units in the key columns.
pub fn Share.has(self, shipment: LineUnits) -> Bool {
  // Going by one column, a shipment is passed over just when it has another unit there.
  claim if @units is [some(unit)] and shipment is [its] { result == (its is none or its == unit) }

  not differ(@units, shipment)
}

pub fn Share.has_line(self, shipment: Line, columns: [Column]) -> Bool {
  // It goes by the unit that the shipment's figure in that column is printed with.
  claim if @key_columns is [key]
      and @units is [some(unit)]
      and shipment.entry_in(key)?.unit is some(its) {
    result == (its.key == unit)
  }

  @has(@key_columns.map(index => unit_key_in(shipment, columns, index)))
}

// Takes the lines of one total that cover the same shipments.
pub fn assign_shares(edit lines: [Line], columns: [Column]) {
  claim grid.all_same_places(lines, old lines)

  if lines.size < 2 { return }
  headed = grid.headed_columns(columns)
  divided_columns =
    headed.filter(index => columns[index].role == :amount and is_divided(lines, index))
  if divided_columns.is_empty() { return }

  units = lines.map(line => units_on(line, columns))
  key_columns = key_columns_among(headed, units, columns)
  for index, edit line in lines {
    if edit line.kind is :total(total) {
      total.share = Frozen.of(Share {
        divided_columns,
        key_columns,
        units: key_columns.map(key => units[index][key]),
      })
    }
  }
}

// Figures in different units already leave out each other's shipments.
fn is_divided(lines: [Line], column: Int) -> Bool {
  terms = lines.flat_map(line => line.terms_in([column])).filter(term => term.content is :figure(_))
  terms.size >= 2 and Set.of(terms.filter_map(term => term.unit)).size <= 1
}

// One column usually has a different unit on every line. An amount comes before its 単位 column,
// since a unit in its own cell wins. Otherwise it takes several, as when each unit has its column.
fn key_columns_among(indexes: [Int], lines: [LineUnits], columns: [Column]) -> List<Int> {
  telling =
    indexes.filter(index => Set.of(lines.filter_map(units => units[index])).size == lines.size)
  key = telling.min_by(index => (columns[index].role != :amount, columns[index].role == :rate))
  if key is some(index) { return [index] }
  indexes.filter(index => lines.any(units => units[index] != lines[0][index]))
}
