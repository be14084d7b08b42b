// Reads a whole sheet. In order, this finds its tables and their lines, gives each cell its class,
// hands the notes to the tables and sections, finds the units, decides what each total and tax
// covers, and puts late shipments in doubt.
import ./blocks
import ./captions
import ./cell { Cell, filled }
import ./classes { Verdict, loose_verdict, shared_verdicts, verdicts_in, verdicts_without_table }
import ./covers
import ./late_lines
import ./section_notes
import ./tables { Table }
import ./value_units

pub data Reading { tables: List<Table>, verdicts: List<Verdict> }

// The cells have to be in reading order, which the verdicts are too.
pub fn read_cells(cells: [Cell]) -> Reading {
  // Each nonempty cell has exactly one verdict, and nothing else has any.
  claim result.verdicts.map(verdict => verdict.cell.at)
    == cells.filter(cell => cell.content is not :blank).map(cell => cell.at)

  claim every table in result.tables { table.covers_no_total_column() }

  // Each cell of each table is in the column that has just the headings that are over it.
  claim every table in result.tables { table.is_under_headings() }

  layout = blocks.find_blocks(cells)
  var found = List<Table>(), verdicts = layout.loose.map(cell => loose_verdict(cell))
  var first_verdicts = List<Size>()
  for block in layout.blocks {
    invariant every table in found { table.is_under_headings() }

    if tables.read_table(block) is some(table) {
      first_verdicts.push(verdicts.size)
      verdicts.append(verdicts_in(table))
      found.push(table)
    } else {
      verdicts.append(verdicts_without_table(filled(block.cells)))
    }
  }

  verdicts.append(shared_verdicts(layout.shared, found))
  attach_notes(edit verdicts, edit found)
  section_notes.hand_out(edit found, layout.shared, cells)

  // Each table now has its notes, and so its units. Those may show that a line is part of a total.
  for index in 0..found.size {
    invariant every table in found { table.is_under_headings() }
    invariant every table in found[..index] { table.covers_no_total_column() }

    edit table = found[index]
    value_units.find_column_units(edit table)
    if table.find_further_lines() {
      for offset, verdict in verdicts_in(table) {
        verdicts[first_verdicts[index] + offset] = verdict
      }
    }

    for edit line in table.lines { value_units.assign_units(edit line, table.columns) }
    covers.find_covers(edit found[index], found[..index])
    found[index].find_tallies()
  }

  late_lines.put_in_doubt(edit found)
  verdicts.sort_by(verdict => (verdict.cell.at.top, verdict.cell.at.left))
  if verdicts.map(verdict => verdict.cell.at) != filled(cells).map(cell => cell.at) {
    panic("a cell was lost or classified twice")
  }

  Reading { tables: found, verdicts }
}

fn attach_notes(edit verdicts: List<Verdict>, edit found: List<Table>) {
  claim if every table in old found { table.is_under_headings() } {
    every table in found { table.is_under_headings() }
  }

  areas = found.map(table => table.at)
  note_rows = Set.of(verdicts.filter_map(each => if each.class == :note {
    Int(each.cell.at.top)
  } else {
    none
  }))

  for edit verdict in verdicts {
    if verdict.class != :note { continue }
    near: List<Int> = if verdict.tables is [own] {
      [areas.find(own) else panic("a note's table was found")]
    } else {
      captions.tables_near(verdict.cell, areas, note_rows)
    }

    verdict.tables = near.map(index => areas[index])
    for index in near { found[index].captions.push(verdict.cell) }
  }
}
