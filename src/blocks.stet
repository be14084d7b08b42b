// Divides a sheet into blocks that may be tables, and the loose cells around them. It cuts along
// empty rows and columns, peels off titles and footnotes, and repeats until nothing more comes off.
import ./area { Area }
import ./bridges { Bridge }
import ./cell { Cell, are_notes_of_units, bounds_of, filled, is_name_with_units, rows_of }
import ./headings { plain_section_names }
import ./line_or_headings { Gap, is_over_first_line }
import ./noted_names { name_in }
import ./pending_words
import ./seams
import ./vocabulary { meaning_of, unit_in_heading }

// The `cells` are in reading order, and include blank ones for the sake of their borders.
pub data Block { cells: List<Cell>, bridges: List<Bridge> }

// Each nonempty cell is in one block's `cells`, or is `loose`, or is `shared` as a bridge.
pub data Layout { blocks: List<Block> = [], loose: List<Cell> = [], shared: List<Bridge> = [] }

// While pieces are divided further, each has a stand-in for a bridge that it shares. `bridges` has
// each one by its own address, and by those of its stand-ins.
data Cut {
  blocks: List<List<Cell>> = [],
  loose: List<Cell> = [],
  bridges: Map<Area, Bridge> = Map(),
}

// Headings affect where a sheet is cut, so finding that 未着 is one starts it again.
pub fn find_blocks(take cells: List<Cell>) -> Layout {
  if not cells.any(cell => cell.is_pending_word()) { return lay_out(cells) }
  loop {
    layout = lay_out(cells)
    headings = pending_words.find_headings(layout)
    if headings.is_empty() { return layout }
    for edit cell in cells {
      if headings.has(cell.at) { cell = cell.as_heading() }
    }
  }
}

fn lay_out(take cells: List<Cell>) -> Layout {
  var layout = Layout {}, waiting: List<List<Cell>> = [cells], known = Map<Area, Bridge>()
  while waiting.pop() is some(group) {
    if group.all(cell => cell.is_blank()) { continue }
    if divide(group) is some(cut) {
      // What crosses this cut may itself be a stand-in.
      for at, bridge in cut.bridges { known[at] = known.get(bridge.cell.at) else bridge }
      layout.loose.extend(filled(cut.loose).filter(cell => not known.has(cell.at)))
      waiting.extend(cut.blocks)
    } else {
      layout.add_block(group, known)
    }
  }

  layout.shared = known.filter_map((at, bridge) => if at == bridge.cell.at { bridge } else { none })
  layout.blocks.sort_by(block => (block.cells[0].at.top, block.cells[0].at.left))
  layout
}

fn Layout.add_block(edit self, take cells: List<Cell>, known: Map<Area, Bridge>) {
  shared = cells.filter_map(cell => copy known.get(cell.at))
  cells.retain(cell => not known.has(cell.at))
  top = cells.first_where(cell => not cell.is_blank())?.at.top else return
  @blocks.push(Block { cells, bridges: shared.filter(bridge => bridge.cell.at.top > top) })
}

// Returns none if the group is all one block. Otherwise each piece is smaller than the group.
fn divide(group: [Cell]) -> Cut? {
  cut_at_gaps(group, :rows)
    else cut_at_gaps(group, :columns)
    else peel_margins(group)
    else cut_at_bridged_gaps(group)
    else cut_at_side_seams(group)
    else cut_at_seams(group, :rows, seams.level_seams(group))
}

type Axis = rows | columns
data Span { first: Int, last: Int }

fn Axis.span(self, cell: Cell) -> Span {
  match self {
    :rows => Span { first: cell.at.top, last: cell.at.bottom }
    :columns => Span { first: cell.at.left, last: cell.at.right }
  }
}

// Whether a cell keeps its rows or its columns from being a gap. A blank one does so only by a rule
// that crosses the gap, since an export may give a table's outline to the cells outside it too.
fn Axis.is_filled_by(self, cell: Cell) -> Bool {
  match self {
    :rows => not cell.is_blank() or cell.has_side_rule()
    :columns => if cell.is_blank() { cell.has_level_rule() } else { not is_open_remark(cell) }
  }
}

// A remark with no box around it may run on past the edge of its table.
fn is_open_remark(cell: Cell) -> Bool { cell.is_remark() and not cell.has_side_rule() }

fn cut_at_gaps(group: [Cell], axis: Axis) -> Cut? {
  bands = filled_bands(group, axis)
  var pieces = List.filled(bands.size, List<Cell>()), cut = Cut {}
  for cell in group {
    start = axis.span(cell).first
    index = bands.partition_point(band => band.last < start)
    if index < bands.size and bands[index].first <= start {
      pieces[index].push(cell)
    } else {
      cut.loose.push(cell)
    }
  }

  for index, piece in pieces {
    if index > 0
        and is_continuation(
          axis,
          cut.blocks[cut.blocks.size - 1],
          pieces[index - 1],
          piece,
          bands[index].first - bands[index - 1].last - 1,
        ) {
      cut.blocks[cut.blocks.size - 1].extend(piece)
    } else {
      cut.blocks.push(piece)
    }
  }

  if cut.blocks.size == 1 and cut.loose.all(cell => cell.is_blank()) { return none }
  for edit block in cut.blocks { block.sort_by(cell => (cell.at.top, cell.at.left)) }
  cut
}

fn cut_at_side_seams(group: [Cell]) -> Cut? {
  found = try seams.side_seams(group)
  if found.starts.is_empty() { return none }
  rest = group.filter(cell => not found.titles.has(cell))
  var cut = try cut_side_by_side(rest, found.starts)
  cut.loose.extend(found.titles)
  cut
}

// Parts tables that would have an empty column between them, but for a section's heading.
fn cut_at_bridged_gaps(group: [Cell]) -> Cut? {
  lone = bridges.lone_merged_words(group)
  if lone.is_empty() { return none }

  apart = try cut_at_gaps(group.filter(cell => not lone.has(cell.at)), :columns)
  lefts = apart.blocks
    .filter(piece => has_labeled_figures(piece))
    .map(piece => Int(bounds_of(piece).left))
  if lefts.size < 2 { return none }

  sections = bridges.find(group, lefts[1..]).filter(bridge => not name_in(bridge.cell).is_remark())
  cut_side_by_side(group, lefts[1..].filter(left => sections.any(bridge => bridge.crosses(left))))
}

// Whether most of the rows that have figures also say what they're of, as a table's own do.
fn has_labeled_figures(piece: [Cell]) -> Bool {
  labeled = rows_of(piece).filter_map(row => {
    last = try row.find_last_where(cell => cell.is_figure() or cell.stands_for_figure())
    row[..last].any(cell => cell.content is :words | :date)
  })

  2 * labeled.count(is_labeled => is_labeled) > labeled.size
}

fn cut_side_by_side(group: [Cell], starts: [Int]) -> Cut? {
  found = bridges.find(group, starts)
  notes = found.flat_map(bridge => bridge.notes)
  taken = Set.of(found.map(bridge => bridge.cell.at) + notes.map(note => note.at))
  var cut = try cut_at_seams(group.filter(cell => not taken.has(cell.at)), :columns, starts)
  cut.loose = notes
  cut.bridges = Map.of(found, bridge => (bridge.cell.at, bridge))
  for edit block in cut.blocks {
    own = block.filter(cell => not cell.is_blank() and not is_open_remark(cell))
    if own.is_empty() { continue }

    for (stand_in, bridge) in bridges.stand_ins(found, filled(block), bounds_of(own)) {
      cut.bridges[stand_in.at] = bridge
      block.push(stand_in)
    }

    block.sort_by(cell => (cell.at.top, cell.at.left))
  }

  cut
}

// Each of `starts` is the first row or column of a piece, and they're in order.
fn cut_at_seams(group: [Cell], axis: Axis, starts: [Int]) -> Cut? {
  if starts.is_empty() { return none }
  var blocks = List.filled(starts.size + 1, List<Cell>())
  for cell in group {
    blocks[starts.partition_point(start => start <= axis.span(cell).first)].push(cell)
  }

  Cut { blocks }
}

// Returns the runs of rows or columns that are in use, in order.
fn filled_bands(group: [Cell], axis: Axis) -> List<Span> {
  spans = group.filter(cell => axis.is_filled_by(cell)).map(cell => axis.span(cell))
  var bands = List<Span>()
  for span in spans.sorted_by(each => each.first) {
    if edit bands.last() is some(band) and span.first <= band.last + 1 {
      band.last = max(band.last, span.last)
    } else {
      bands.push(span)
    }
  }

  bands
}

// Whether the gap before a piece is only spacing inside a `block`, whose latest piece is `before`.
fn is_continuation(axis: Axis, block: [Cell], before: [Cell], piece: [Cell], gap: Int) -> Bool {
  cells = filled(piece)
  rows = rows_of(cells)
  match axis {
    // The piece has no headings of its own. It may begin with the names of sections.
    :rows => {
      start = count_section_rows(rows, before) else return false
      Gap {
        block,
        before,
        height: gap,
        is_before_box: starts_box(rows[start], rows[..start]),
      }.is_before_line(rows[start], rows[start + 1..])
    }
    // The piece is level with the one before, and has figures but nothing to say what they're of.
    :columns => {
      with_figures = rows.filter(row => row.any(cell => cell.is_figure()))
      bare_count = with_figures.count(row => not row.any(cell => cell.is_words()))
      gap == 1
        and 2 * bare_count > with_figures.size
        and not cells[0].is_figure()
        and cells.all(cell => cell.content is not :date)
        and bounds_of(piece).bottom == bounds_of(before).bottom
    }
  }
}

// Counts the first rows that may be the names of sections, or their units. Returns none if they're
// all that there is, or look more like another table's top.
fn count_section_rows(rows: [[Cell]], before: [Cell]) -> Int? {
  var names = List<Cell>()
  for index, row in rows {
    if are_notes_of_units(row)
        and names.last() is some(name)
        and (is_marked_as_inner(name) or is_plain_section_name(name, rows, before)) {
      continue
    }

    if not may_name_sections(row)
        and not (is_name_with_units(row) and is_plain_section_name(row[0], rows, before)) {
      return if names.size <= 1 or names.all(name => is_marked_as_inner(name)) {
        index
      } else {
        none
      }
    }

    names.push(row[0])
  }

  none
}

// Tables that are side by side may each start a section on the same row.
fn may_name_sections(row: [Cell]) -> Bool {
  if row.size == 1 { return true }
  notes = row[1..].filter(cell => cell.is_note_of_units())
  has_units = are_notes_of_units(notes) and (notes[0].is_remark() or not row[0].is_note_of_units())
  names = if has_units { row.filter(cell => not notes.has(cell)) } else { copy row }
  every index, cell in names {
    cell.is_words()
      and (cell.has_section_mark() or (cell.at.is_wide() and meaning_of(name_in(cell).key) is none))
      and (index == 0 or names[index - 1].at.right + 1 < cell.at.left)
  }
}

fn is_plain_section_name(name: Cell, rows: [[Cell]], before: [Cell]) -> Bool {
  left = bounds_of(filled(before) + [name]).left
  plain_section_names(rows_of(before) + rows, left).has(name.at)
}

// Two plain words on rows of their own could be a title and a heading.
fn is_marked_as_inner(cell: Cell) -> Bool {
  cell.has_section_mark() or cell.at.is_wide() or cell.is_remark()
}

// Takes the first row of a piece after any `names`. The gap before a piece has no rules at its
// sides.
fn starts_box(row: [Cell], names: [[Cell]]) -> Bool { has_rules(row) and not names.any(has_rules) }

fn has_rules(row: [Cell]) -> Bool {
  row.any(cell => cell.has_side_rule() or cell.has_level_rule())
}

// Takes titles off the top of a group, and footnotes off the bottom.
fn peel_margins(group: [Cell]) -> Cut? {
  rows = rows_of(group)
  frame = Frame {
    left: bounds_of(filled(group)).left,
    right: bounds_of(filled(group)).right,
    has_side_rules: group.any(cell => cell.has_side_rule()),
    has_ruled_figures: group.any(cell => cell.is_figure() and cell.has_side_rule()),
  }

  var first = 0, end = rows.size
  while first < end and frame.is_caption(rows[first], rows[first + 1..]) { first += 1 }
  while first < end and frame.is_footnote(rows[end - 1]) { end -= 1 }
  if first == 0 and end == rows.size { return none }

  Cut {
    blocks: [rows[first..end].flat_map(row => copy row)],
    loose: rows[..first].flat_map(row => copy row) + rows[end..].flat_map(row => copy row),
  }
}

// What's known of a group as a whole.
data Frame { left: Int, right: Int, has_side_rules: Bool, has_ruled_figures: Bool }

fn Frame.is_caption(self, row: [Cell], below: [[Cell]]) -> Bool {
  cells = filled(row)
  is_over_body = is_over_first_line(cells, below)
  var plain = cells.filter(cell => not cell.is_remark() and not is_field(cell, is_over_body))

  if not is_over_body and has_corner_unit(plain) {
    plain.retain(cell => not cell.is_note_of_units())
  }

  if plain.is_empty() { return true }
  if plain is [only] and only.at.left <= @left and only.at.right >= @right { return true }
  if cells.any(cell => cell.has_side_rule() or cell.borders.top is not none) { return false }

  // Headings have no box if only the figures below them are ruled.
  if is_over_body and plain.size > 1 { return false }
  if @has_side_rules { return true }

  // With no rules to go by, a heading over a group of columns differs from a title by being merged,
  // and by starting further in. A title may have a date at the far end of its row.
  match plain {
    [only] => only.at.left == @left or not only.at.is_wide() or only.content is :date
    [title, date] => date.content is :date and title.is_words()
    else => false
  }
}

// A unit is a heading instead if it's boxed, or is in a row with other headings or units.
fn has_corner_unit(row: [Cell]) -> Bool {
  row.count(cell => cell.is_lone_unit()) == 1
    and row.all(
      cell => not cell.has_side_rule() and (cell.is_note_of_units() or not cell.is_heading_word())
    )
}

// A form's field has a colon, as in 担当:山田. So may a heading, as in 9:00 or 数量(単位:kg).
fn is_field(cell: Cell, is_over_body: Bool) -> Bool {
  if not cell.key.contains(":") { return false }
  may_be_heading = unit_in_heading(cell.text) is not none or cell.key.bytes[0].is_digit()
  not (may_be_heading and (is_over_body or cell.is_heading_word()))
}

fn Frame.is_footnote(self, row: [Cell]) -> Bool {
  cells = filled(row)
  if cells.any(cell => cell.has_side_rule()) { return false }
  cells.all(cell => cell.is_remark() or cell.key.contains(":"))
    or (@has_ruled_figures and not cells.any(cell => cell.is_figure()))
}
