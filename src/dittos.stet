// Finds the cell that a ditto mark stands for.
import ./cell { Cell }
import ./grid { Entry }

// A mark with nothing above it keeps a mark as its source, and is later reported as unplaced.
pub fn resolve(entries: [Entry], above: [Entry]) -> List<Entry> {
  // No value appears where the line had none.
  claim result.size == entries.size
  claim every i in 0..entries.size {
    result[i].cell == entries[i].cell
      and result[i].column == entries[i].column
      and result[i].last_column == entries[i].last_column
  }

  // Only a ditto mark takes another cell's value, and it takes the one that's just above it.
  claim every i in 0..entries.size {
    if entries[i].cell.content is :ditto and above.any(upper => is_over(upper, entries[i])) {
      above.any(upper => upper.column == entries[i].column and upper.source == result[i].source)
    } else {
      result[i].source == entries[i].cell
    }
  }

  entries.map(entry => Entry { ..entry, source: source_of(entry, above) })
}

fn source_of(entry: Entry, above: [Entry]) -> Cell {
  if entry.cell.content is not :ditto { return entry.cell }
  above.first_where(upper => is_over(upper, entry))?.source else entry.cell
}

fn is_over(upper: Entry, lower: Entry) -> Bool {
  claim result == (upper.column == lower.column and not upper.straddles())

  upper.column == lower.column and not upper.straddles()
}
