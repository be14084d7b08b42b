// Says which one class a nonempty cell has, from where it was found to be.
import ./area { Area }
import ./bridges { Bridge }
import ./cell { Cell }
import ./grid { Column, Entry, LineKind }
import ./tables { Table }

pub type Class = data | heading | total | note | unplaced(Reason)

pub table Reason | message: Str {
  outside_tables | "it isn't in any table"
  no_headings    | "it's in a block that has no headings, or nothing under them"
  no_heading     | "its column has no heading"
  nothing_above  | "it's a ditto mark with no value above it"
  straddles      | "it's merged across columns that have different headings"
}

// `tables` has the one that the cell is part of, if there's just one, or those that a note stands
// by.
pub data Verdict { cell: Cell, class: Class, tables: List<Area> = [] }

fn looks_like_data(cell: Cell) -> Bool { cell.content is :figure(_) | :ditto }

pub fn loose_verdict(cell: Cell) -> Verdict {
  Verdict { cell, class: if looks_like_data(cell) { :unplaced(:outside_tables) } else { :note } }
}

// A cell that's merged across tables is a heading if it heads a section in any of them.
pub fn shared_verdicts(shared: [Bridge], found: [Table]) -> List<Verdict> {
  names = Set.of(found.flat_map(table => table.lines.filter_map(line => line.section_name()?.at)))
  shared.map(bridge => Verdict {
    cell: bridge.cell,
    class: if names.has(bridge.cell.at) { :heading } else { :note },
  })
}

// Words that stand beside figures may be a shipment's labels, so they aren't passed off as notes.
pub fn verdicts_without_table(cells: [Cell]) -> List<Verdict> {
  has_data = cells.any(cell => looks_like_data(cell))
  cells.map(cell => Verdict {
    cell,
    class: if has_data and not cell.is_remark() { :unplaced(:no_headings) } else { :note },
  })
}

pub fn verdicts_in(table: Table) -> List<Verdict> {
  var verdicts = table.headings.map(cell => Verdict { cell, class: :heading, tables: [table.at] })
  for cell in table.notes {
    verdicts.push(Verdict { cell, class: :note, tables: [table.at] })
  }

  // A label that's merged down over several lines is classed by the first that has values.
  var seen = Set<Area>()
  for wants_values in [true, false] {
    for line in table.lines {
      if line.has_values() != wants_values { continue }
      for entry in line.entries {
        if entry.cell.at.is_tall() {
          if seen.has(entry.cell.at) { continue }
          seen.add(entry.cell.at)
        }

        class = class_of(line.kind, table.columns[entry.column], entry)
        verdicts.push(Verdict { cell: entry.cell, class, tables: [table.at] })
      }
    }
  }

  verdicts
}

pub fn class_of(kind: LineKind, column: Column, entry: Entry) -> Class {
  // Apart from an adjustment's label, only a shipment or an adjustment has data, and none of it is
  // in a column of totals.
  claim if result is :data and not is_label(kind, entry) {
    kind is :shipment | :adjustment(_) and column.total is none
  }

  // Every other cell of those lines is data if it has a value and a heading of its own.
  claim (result is :data)
    == (is_value(kind, column, entry)
      or is_adjustment_value(kind, column, entry)
      or is_label(kind, entry))

  match kind {
    :shipment => class_in_shipment(column, entry)
    :adjustment(adjustment) => if entry.column == adjustment.column {
      :data
    } else {
      class_in_shipment(column, entry)
    }
    :total(_) => class_in_total(column, entry)
    :section(_, _) => :heading
    :note => :note
  }
}

pub spec fn is_value(kind: LineKind, column: Column, entry: Entry) -> Bool {
  kind is :shipment and has_value(column, entry)
}

pub spec fn is_adjustment_value(kind: LineKind, column: Column, entry: Entry) -> Bool {
  kind is :adjustment(_) and not is_label(kind, entry) and has_value(column, entry)
}

spec fn is_label(kind: LineKind, entry: Entry) -> Bool {
  kind is :adjustment(adjustment) and entry.column == adjustment.column
}

spec fn has_value(column: Column, entry: Entry) -> Bool {
  column.total is none
    and column.role is not :row_heading | :unheaded
    and entry.source.content is not :ditto
    and entry.column == entry.last_column
}

fn class_in_shipment(column: Column, entry: Entry) -> Class {
  if entry.source.content is :ditto { return :unplaced(:nothing_above) }
  if entry.straddles() { return :unplaced(:straddles) }
  match column.role {
    :row_heading => :heading
    :unheaded => if entry.cell.is_remark() { :note } else { :unplaced(:no_heading) }
    :code | :label | :amount | :rate => if column.total is none { :data } else { :total }
  }
}

// A figure that can't be checked against any one column is reported.
fn class_in_total(column: Column, entry: Entry) -> Class {
  if not entry.source.is_figure() {
    return if entry.cell.is_remark() { :note } else { :total }
  }

  if entry.straddles() { return :unplaced(:straddles) }
  if column.role == :unheaded { :unplaced(:no_heading) } else { :total }
}
