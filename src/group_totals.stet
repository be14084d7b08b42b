// Picks out the labels that are a group's name and 計, though they end as other words do. Only the
// rest of the sheet tells 大林建設計 from 基本設計, or 田中計 from 東京中計. This comes before
// anything else is read, so that such a label is treated everywhere as 山田商事計 is.
import unicode
import ./cell { Cell, filled, is_name_with_units, rows_of }
import ./line_or_headings { is_heading_row }
import ./noted_names { name_in }
import ./text { key_of }
import ./total_labels { bare_name, hidden_name }

// The cells have to be in reading order.
pub fn mark(take cells: List<Cell>) -> List<Cell> {
  var groups: Set<Text>? = none, mentioned: Set<Text>? = none
  for index in 0..cells.size {
    hidden = hidden_name(cells[index]) else continue

    // Any sign of the name will do for what would otherwise be goods, but it takes a group to
    // overrule a label.
    if hidden.is_like_goods and mentioned is none { mentioned = mentioned_names(cells) }
    if not hidden.is_like_goods and groups is none { groups = group_names(cells) }
    is_named = if hidden.is_like_goods {
      mentioned?.has(hidden.name)
    } else {
      groups?.has(hidden.name)
    }

    if is_named == true { cells[index] = cells[index].naming_group() }
  }

  cells
}

// Returns the words that aren't plainly a table's headings or its title.
fn group_names(cells: [Cell]) -> Set<Text> {
  rows = rows_of(cells)
  var names = Set<Text>()
  for index, row in rows {
    is_title = row.count(cell => not cell.is_blank()) == 1
      and are_known_headings(rows.get(index + 1) else [])
    if is_title or are_known_headings(row) { continue }
    for cell in row {
      if cell.is_words() { names.add(bare_name(cell.key)) }
    }

    if not row.any(cell => cell.is_figure()) {
      names.extend(row.map(cell => Text(bare_name(name_in(cell).key))))
    }
  }

  names
}

fn are_known_headings(row: [Cell]) -> Bool {
  is_heading_row(row)
    and row.count(cell => not cell.is_blank()) > 1
    and row.any(cell => cell.is_heading_word())
    and not is_name_with_units(filled(row))
}

// What may be written with a customer's name, with nothing between them.
const attached_words: [Str] = ["株式会社", "有限会社", "合同会社", "御中", "様", "殿", "単位"]

// Returns each cell's words, both as a whole and one by one, as 大林建設 is in (株)大林建設
// 東京支店.
fn mentioned_names(cells: [Cell]) -> Set<Text> {
  var seen = Set<Str>(), names = Set<Text>()
  for cell in cells {
    if not cell.is_words() or seen.has(cell.text) { continue }
    seen.add(cell.text)
    add_names(edit names, cell.key)
    if cell.text.contains(" ") {
      for part in cell.text.split(' ') { add_names(edit names, key_of(part)) }
    }
  }

  names
}

fn add_names(edit names: Set<Text>, key: Str) {
  names.add(bare_name(key))
  var parted = Text(key)
  for word in attached_words {
    if parted.contains(word) { parted = parted.replace(word, "/") }
  }

  for name in unicode.split_where(parted, c => unicode.is_punctuation_or_symbol(c)) {
    names.add(name)
  }
}
