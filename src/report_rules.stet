// What the report has to say of the tables that were found. Only claims use these.
part of report

// An entry, with all that it's a part of. `earlier` has the sheet's tables before its own.
spec data Place { sheet: Text, earlier: List<Table>, table: Table, line: Line, entry: Entry }

spec fn places_in_sheets(sheets: [Sheet]) -> [Place] {
  last = sheets.last() else return []
  places_in_sheets(sheets[..sheets.size - 1]) + places_in_tables(last.name, read_sheet(last).tables)
}

spec fn places_in_tables(sheet: Str, tables: [Table]) -> [Place] {
  last = tables.last() else return []
  earlier = tables[..tables.size - 1]
  places_in_tables(sheet, earlier) + places_in_lines(sheet, earlier, last, last.lines)
}

spec fn places_in_lines(sheet: Str, earlier: [Table], table: Table, lines: [Line]) -> [Place] {
  lines.flat_map(line => line.entries.map(entry => Place { sheet, earlier, table, line, entry }))
}

spec fn Place.is_value(self) -> Bool {
  @table.columns.get(@entry.column) is some(column) and is_value(@line.kind, column, @entry)
}

// The rows are for just those of the places that hold a shipment's value, one for each.
spec fn are_rows_for(rows: [Row], places: [Place]) -> Bool {
  values = places.filter(place => place.is_value())
  rows.size == values.size and every i in 0..rows.size { is_row_for(rows[i], values[i]) }
}

// The row has the entry's addresses and text, and its column's headings. Unless it's a code, it has
// its exact number, and the unit by which any total adds it or leaves it out.
spec fn is_row_for(row: Row, place: Place) -> Bool {
  opaque
  entry = place.entry
  column = place.table.columns.get(entry.column) else return false
  (row.sheet, row.table, row.shipment.top) == (place.sheet, place.table.at, place.line.row)
    and (row.cell, row.source, row.text) == (entry.cell.at, entry.source.at, entry.source.text)
    and row.heading_cells == addresses_of_cells(column.headings)
    and is_name_for(row.heading, column)
    and if column.role == :code {
      row.number is none and row.unit is none
    } else {
      is_number_of(row.number, entry.source) and is_unit_of(row.unit, entry)
    }
}

spec fn Place.is_adjustment_value(self) -> Bool {
  @table.columns.get(@entry.column) is some(column)
    and is_adjustment_value(@line.kind, column, @entry)
}

spec fn Place.checked_tax(self) -> TaxCheck? {
  if @earlier.size > Size.max_items() { return none }  // No real list is that long.
  taxes.check_entry(@table, @earlier, @line, @entry)
}

spec fn are_adjustments_for(rows: [AdjustmentRow], places: [Place]) -> Bool {
  values = places.filter(place => place.is_adjustment_value())
  rows.size == values.size and every i in 0..rows.size { is_adjustment_for(rows[i], values[i]) }
}

// An adjustment's value is never a shipment's too, though it's given in the same way. A tax that's
// checked has its rate and its exact base. It's in order just when it agrees, and its base neither
// covers text that has a digit nor adds money in different units.
spec fn is_adjustment_for(row: AdjustmentRow, place: Place) -> Bool {
  opaque
  entry = place.entry
  column = place.table.columns.get(entry.column) else return false
  :adjustment(adjustment) = place.line.kind else return false
  not place.is_value()
    and (row.sheet, row.table, row.line.top) == (place.sheet, place.table.at, place.line.row)
    and (row.kind, row.label) == (adjustment.kind, adjustment.label.text)
    and (row.cell, row.source, row.text) == (entry.cell.at, entry.source.at, entry.source.text)
    and is_name_for(row.heading, column)
    and (if column.role == :code {
      row.number is none and row.unit is none
    } else {
      is_number_of(row.number, entry.source) and is_unit_of(row.unit, entry)
    })
    and if place.checked_tax() is some(check) {
      covered = totals.base_cells(place.table, place.earlier, check.base, entry.column)
      is_tax_check_of(check, place.table, place.earlier, place.line, entry)
        and is_printed(row.rate, check.rate)
        and is_printed(row.base, check.sum)
        and row.base_cells == addresses_of(check.terms.added)
        and row.status == (if check.comparison.agrees { Status.agrees } else { Status.mismatch })
        and row.problems.is_empty()
          == (check.comparison.agrees
            and not covered.any(cell => is_text_with_digit(cell))
            and not has_different_money(check.terms.added))
    } else {
      row.rate is none
        and row.base is none
        and row.base_cells is none
        and row.status is none
        and row.problems.is_empty()
    }
}

spec fn are_names_for(names: [Text], columns: [Column]) -> Bool {
  names.size == columns.size and every i in 0..names.size { is_name_for(names[i], columns[i]) }
}

// A name is the text of the column's headings, which a number in brackets may follow.
spec fn is_name_for(name: Text, column: Column) -> Bool {
  path = path_of(column.headings)
  name == path or name.starts_with("{path} (")
}

spec fn Place.is_stated_sum(self) -> Bool { is_stated_sum(@table, @line, @entry) }

spec fn Place.checked(self) -> CheckedTotal? {
  if @earlier.size > Size.max_items() { return none }  // No real list is that long.
  totals.check_entry(@table, @earlier, @line, @entry)
}

// Every sum has a record. So may a total's other cells, such as its words and its unit prices.
spec fn are_totals_for(rows: [TotalRow], places: [Place]) -> Bool {
  figures = places.filter(place => place.is_stated_sum() or place.checked() is not none)
  rows.size == figures.size and every i in 0..rows.size { is_total_for(rows[i], figures[i]) }
}

// A total's figure is never a shipment's value too. It's checked in the unit that it's printed
// with. If it agrees, even within rounding, it needs a look just when it covers text that has a
// digit, or adds money in different units. Any other number does, unless it's a 0 with nothing to
// add and no such text.
spec fn is_total_for(row: TotalRow, place: Place) -> Bool {
  opaque
  entry = place.entry
  not place.is_value()
    and (row.sheet, row.cell, row.text) == (place.sheet, entry.cell.at, entry.source.text)
    and is_number_of(row.number, entry.source)
    and is_unit_of(row.unit, entry)
    and if place.checked()?.check is some(check) {
      covered = covered_cells(place.table, place.earlier, place.line, entry)
      is_check_of(check, entry.term(), terms_of(covered))
        and tells_of(row, check)
        and if row.status is :agrees | :rounded {
          row.needs_a_look()
            == (covered.any(cell => is_text_with_digit(cell))
              or mixes_money(check.added, row.status))
        } else if row.number is not none {
          row.needs_a_look()
            == (row.sum is not none
              or row.number != "0"
              or covered.any(cell => is_text_with_digit(cell)))
        }
    } else {
      row.status == :not_a_sum and not place.is_stated_sum()
    }
}

// A figure that's merged across different headings counts as text.
spec fn is_text_with_digit(entry: Entry) -> Bool {
  (entry.source.content is not :figure(_) or entry.column != entry.last_column)
    and entry.source.text.bytes.any(byte => '0' <= byte <= '9')
}

proof fn finds_text_with_digit(check: Check, stated: Term, covered: [Entry]) {
  require is_check_of(check, stated, terms_of(covered))
  claim hidden_figures_in(check.left_out).is_empty()
    == not covered.any(cell => is_text_with_digit(cell))

  prove check.left_out.any(term => term.may_hide_figure())
    == terms_of(covered).any(term => term.may_hide_figure())
}

spec fn tells_of(row: TotalRow, check: Check) -> Bool {
  row.added == addresses_of(check.added)
    and row.left_out == addresses_of(check.left_out)
    and row.hidden_figures == hidden_figures_in(check.left_out)
    and (row.different_money is not none) == mixes_money(check.added, row.status)
    and match check.outcome {
      :agrees(sum) => row.status == :agrees and is_printed(row.sum, sum) and row.difference == "0"
      :mismatch(sum, difference) => row.status == status_for(difference, row.text, check.added)
        and is_printed(row.sum, sum)
        and is_printed(row.difference, difference)
      :unreadable(sum) =>
        row.status == :unreadable and is_printed(row.sum, sum) and row.difference is none
      :nothing_to_add =>
        row.status == :nothing_to_add and row.sum is none and row.difference is none
    }
}

// A total that's rounded also mixes money if the totals that it adds are of different units.
spec fn mixes_money(added: [Term], status: Status) -> Bool {
  opaque
  has_different_money(added)
    or (status == :rounded and has_different_money(added.map(term => term.in_added_unit())))
}

// Takes the text of a total that isn't its sum.
spec fn status_for(difference: Amount, text: Text, added: [Term]) -> Status {
  if is_within_allowance(difference, printed_places(text), added) { :rounded } else { :mismatch }
}

spec fn is_printed(text: Text?, amount: Amount) -> Bool {
  text is some(printed) and prints(printed, amount.units)
}

spec fn tells_difference(message: Text, total: TotalRow) -> Bool {
  if total.sum is some(sum) and total.difference is some(difference) {
    ending = if total.status == :rounded { ", within rounding" } else { "" }
    message.starts_with(
      "{total.sheet}!{total.cell}: the total is {total.text}, but the sum of {total.added} is {sum}, a difference of {difference}{ending}"
    )
  }
}

pub spec fn Report.needs_a_look(self) -> Bool {
  @totals.any(total => total.needs_a_look())
    or @adjustments.any(row => not row.problems.is_empty())
    or by_shipment(@rows).any(rows => rows.first()?.doubt is not none)
    or not @unplaced.is_empty()
}

spec fn TotalRow.needs_a_look(self) -> Bool {
  @has_doubtful_sum() or (@status is :agrees | :rounded and @different_money is not none)
}

// A total with nothing to add is in order only if it isn't a number, or is 0 and hides no figure.
spec fn TotalRow.has_doubtful_sum(self) -> Bool {
  if @status is :agrees | :rounded { return not @hidden_figures.is_empty() }
  @status != :not_a_sum
    and (@sum is not none
      or (@number is some(number) and (number != "0" or not @hidden_figures.is_empty())))
}

spec fn is_unit_of(unit: Text?, entry: Entry) -> Bool {
  if unit is some(printed) {
    entry.term().unit == unit_key(printed)
  } else {
    entry.term().unit is none
  }
}

// A figure's number is printed, and has exactly the value that's in its text. Nothing else has one.
spec fn is_number_of(number: Text?, cell: Cell) -> Bool {
  :figure(figure) = cell.content else return number is none
  is_printed(number, figure.amount) and is_written(cell.text, figure.amount.units)
}

spec fn Source.place(self, line: Line, entry: Entry) -> Place {
  Place { sheet: @sheet, earlier: @earlier, table: @table, line, entry }
}
