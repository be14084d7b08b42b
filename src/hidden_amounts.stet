// Finds the columns of amounts whose headings end as those of codes or names do, as Mサイズ, 商品
// and the weekday 月 do. Only a table's totals show that they're amounts.
import ./amount { Amount }
import ./grid { Column, Entry, Line, Total }
import ./total_columns
import ./vocabulary { names_serial_number }

// Takes a table as it was read by its headings alone, and returns the columns' indexes.
pub fn find(columns: [Column], lines: [Line]) -> Set<Int> {
  suspects =
    grid.headed_columns(columns).filter(index => may_hide_amounts(columns[index], index, lines))
  var found = Set.of(suspects.filter(index => is_totaled_down(index, lines)))
  if suspects.is_empty() { return found }

  var trial = copy columns
  for index in suspects { trial[index].role = :amount }
  total_columns.find_total_columns(edit trial, lines)
  for index, column in trial {
    covers = column.total?.choices.first() else continue
    found.extend(needed_across(index, covers, suspects, lines))
  }

  found
}

// Whether it's a column of figures that would hold amounts, but for its lowest heading.
fn may_hide_amounts(column: Column, index: Int, lines: [Line]) -> Bool {
  if column.meaning() is not some(:name | :code)
      or column.headings.any(heading => names_serial_number(heading.text))
      or Column { ..column, role: :amount }.meaning() == :rate {
    return false
  }

  var figures = 0, words = 0
  for line in lines {
    entry = line.entry_in(index) else continue
    if not line.has_values() or entry.is_percentage() { continue }
    if entry.source.is_figure() {
      figures += 1
    } else if entry.source.content is :words | :date and not entry.source.stands_for_figure() {
      words += 1
    }
  }

  figures > 0 and figures >= words
}

fn amount_in(line: Line, column: Int) -> Amount? {
  entry = try line.entry_in(column)
  if entry.straddles() { none } else { entry.source.figure()?.amount }
}

// A figure that only repeats a shipment's is the name of a group, such as a size or a month.
fn is_totaled_down(column: Int, lines: [Line]) -> Bool {
  stated = lines.filter_map(line => {
    if not may_be_sum(try line.entry_in(column), try line.total(), lines) { return none }
    amount_in(line, column)
  })

  if stated.is_empty() { return false }

  shipped =
    Set.of(lines.filter_map(line => if line.has_values() { amount_in(line, column) } else { none }))
  stated.any(amount => not shipped.has(amount))
}

// A 繰越 has a date of its own, and 3件 may only say how many lines a total covers.
fn may_be_sum(entry: Entry, total: Total, lines: [Line]) -> Bool {
  (some(label), some(figure)) = (total.label, entry.source.figure()) else return false
  if entry.cell.at.left <= label.at.left or label.key.contains("繰越") { return false }
  figure.unit != "件"
    or figure.amount != Amount.whole(
      total.covers.sum(run => lines[run.start..run.end].count(line => line.kind is :shipment))
    )
}

// Returns the `suspects` without which a column of totals wouldn't add up on most lines. They're
// taken from the nearest outward, since those further off may be dates. A total of 0 shows nothing.
fn needed_across(total: Int, covers: [Int], suspects: [Int], lines: [Line]) -> List<Int> {
  known = covers.filter(column => not suspects.has(column))
  nearest =
    covers.filter(column => suspects.has(column)).sorted_by(column => (column - total).abs())
  if nearest.is_empty() { return [] }

  // How many lines add up with each number of them.
  var agreeing = List.filled(nearest.size + 1, 0), stated = 0
  for line in lines {
    var rest = amount_in(line, total)?.units else continue
    if not line.has_values() or rest == 0 { continue }

    stated += 1
    for column in known { rest -= added_units(line, column) }
    for count in 0..=nearest.size {
      if count > 0 { rest -= added_units(line, nearest[count - 1]) }
      if rest == 0 { agreeing[count] += 1 }
    }
  }

  most = agreeing.max() else 0
  if 2 * agreeing[0] > stated or 2 * most <= stated { return [] }
  copy nearest[..agreeing.find_last_where(count => count == most) else 0]
}

// What a total across the line gains from a column. A merged figure only counts on its first line.
fn added_units(line: Line, column: Int) -> i128 {
  if line.entry_in(column)?.cell.at.top != line.row { return 0 }
  amount_in(line, column)?.units else 0
}
