// A cell, with its text normalized and read.
import ./area { Area }
import ./content { Content, Figure, is_written }
import ./export { Borders, ExportedCell }
import ./text { contains_any, ends_with_any, key_of, starts_with_any, tidy }
import ./vocabulary {
  is_amount_in_words, meaning_of, names_period, split_brackets, unit_alone_in_note,
}

pub type CellFacts {
  pub readonly at: Area,
  pub readonly borders: Borders,
  pub readonly raw: Text,
  pub readonly text: Text,
  pub readonly key: Text,
  pub readonly content: Content,
  // Whether the rest of the sheet shows it to be a name and 計, whatever word it seems to end in.
  pub readonly names_group: Bool = false,
}
  // A cell is blank just when it has no text, and a figure is exactly the number in its text.
  claim (@content is :blank) == @text.is_empty()
  claim if @content is :figure(figure) { is_written(@text, figure.amount.units) }

// A merged cell or a ditto's source is shared by many rows.
pub type Cell = Frozen<CellFacts>

pub fn read_cell(exported: ExportedCell) -> Cell {
  claim result.at == exported.at and result.raw == exported.text
  claim result.text == tidy(exported.text)

  ExportedCell { at, borders, text: raw } = exported
  tidied = tidy(raw)
  content = content.read_content(tidied)
  Frozen.of(CellFacts { at, borders, raw, key: key_of(tidied), text: tidied, content })
}

pub fn CellFacts.moved_to(self, at: Area) -> Cell { Frozen.of(CellFacts { ..self, at }) }

pub fn CellFacts.with_text(self, text: Str) -> Cell {
  read_cell(ExportedCell { at: @at, borders: @borders, text })
}

pub fn CellFacts.naming_group(self) -> Cell { Frozen.of(CellFacts { ..self, names_group: true }) }

pub fn CellFacts.is_pending_word(self) -> Bool {
  @content is :placeholder and contains_any(@key, ["未着", "未定"])
}

// Takes a cell that stands where a heading would, so that 未着 there is a word like any other.
pub fn CellFacts.as_heading(self) -> Cell {
  Frozen.of(CellFacts { ..self, content: if @is_pending_word() { :words } else { @content } })
}

pub fn CellFacts.is_blank(self) -> Bool { @content is :blank }

pub fn CellFacts.is_words(self) -> Bool { @content is :words }

pub fn CellFacts.is_figure(self) -> Bool { @content is :figure(_) }

pub fn CellFacts.figure(self) -> Figure? {
  if @content is :figure(figure) { figure } else { none }
}

pub fn CellFacts.has_side_rule(self) -> Bool {
  @borders.left is not none or @borders.right is not none
}

pub fn CellFacts.has_level_rule(self) -> Bool {
  @borders.top is not none or @borders.bottom is not none
}

// Whether the wording alone marks it as a remark, a footnote or a note of units.
pub fn CellFacts.is_remark(self) -> Bool {
  key = @key.trim_prefix("(").trim_prefix("【").trim_prefix("[")
  starts_with_any(key, remark_openings)
    or ends_with_any(key, ["。", "現在", "現在)"])
    or key is "以上" | "以下余白"
}

const remark_openings: [Str] = [
  "※", "*", "注)", "注:", "注1", "注2", "注3", "注記", "備考:", "出所", "出典", "単位:", "単位は",
  "note:", "unit:", "units:",
]

// Whether it would be a note of units, or half of one, if it stood over a table.
pub fn CellFacts.is_note_of_units(self) -> Bool {
  (@is_remark() and contains_any(@key, ["単位", "unit"])) or @key == "単位" or @is_lone_unit()
}

pub fn CellFacts.is_lone_unit(self) -> Bool { unit_alone_in_note(@text) is not none }

pub fn CellFacts.is_bracketed_unit(self) -> Bool {
  @is_lone_unit() and split_brackets(@text).0.is_empty()
}

pub fn CellFacts.stands_for_figure(self) -> Bool {
  @content is :placeholder or is_amount_in_words(@key)
}

// Takes a heading, which is only a figure if it's one of a series such as years.
pub fn CellFacts.is_period(self) -> Bool { @content is :date | :figure(_) or names_period(@key) }

pub fn CellFacts.is_heading_word(self) -> Bool {
  meaning_of(@key) is not none and not is_amount_in_words(@key)
}

pub fn CellFacts.section_mark(self) -> Str? {
  section_marks.first_where(mark => @text.starts_with(mark))
}

pub fn CellFacts.has_section_mark(self) -> Bool { @section_mark() is not none }

const section_marks: [Str] = [
  "【", "[", "〔", "<", "《", "〈", "■", "□", "●", "○", "◆", "◇", "◎", "▼",
]

// Whether some cells of a row say nothing but units, as 単位:kg, (kg) and 単位 | kg do.
pub fn are_notes_of_units(cells: [Cell]) -> Bool {
  if not cells.all(cell => cell.is_words()) { return false }
  is_marked = cells.any(cell => cell.key.starts_with("単位"))
  cells.any(cell => cell.key != "単位") and cells.all(cell => {
    cell.is_note_of_units() and (is_marked or cell.is_remark() or cell.is_bracketed_unit())
  })
}

// Whether a row is like 神戸 | 単位:kg, and so may start a section. Takes only cells that aren't
// blank.
pub fn is_name_with_units(row: [Cell]) -> Bool {
  [name, ..] = row else return false
  are_notes_of_units(row[1..])
    and (name.has_section_mark() or (name.is_words() and not name.is_heading_word()))
}

pub fn filled(cells: [Cell]) -> List<Cell> { cells.filter(cell => not cell.is_blank()) }

// Groups cells that are in reading order by the row that they start on.
pub fn rows_of(cells: [Cell]) -> List<[Cell]> { cells.chunks_by(cell => cell.at.top) }

pub fn positions(row: [Cell]) -> List<(Int, Text)> {
  row.map(cell => (Int(cell.at.left), cell.key))
}

pub fn bounds_of(cells: [Cell]) -> Area {
  require not cells.is_empty()

  var bounds = cells[0].at
  for cell in cells { bounds = bounds.joined(cell.at) }
  bounds
}

pub fn every_column(cell: Cell) -> List<Int> {
  List.filled_by(cell.at.right - cell.at.left + 1, offset => cell.at.left + offset)
}
