// Picks out the totals and adjustments among a table's lines. Ditto marks are resolved in the same
// pass, since a mark looks past a total, and a total's sum depends on the marks above it.
import ./adjustment_labels { is_amount_billed, is_total_of_taxes, japanese_total }
import ./adjustments
import ./cell { Cell }
import ./dittos
import ./grid { Adjustment, Column, Doubt, Entry, Evidence, Line, Selection, Total }
import ./scopes { History }
import ./total_labels { Level, TotalLabel, bare_name, total_label }
import ./total_lines { TotalLines, as_further_line }

// Reads every line that isn't a section or a note. Only if the columns' units are known can it find
// the further lines of a total.
pub fn find_totals(edit lines: List<Line>, columns: [Column], knows_units: Bool = false) {
  claim grid.all_same_places(lines, old lines)

  var reader = Reader {
    columns,
    goods: adjustments.goods_columns(columns),
    knows_units,
    history: History(),
  }

  for index, edit line in lines {
    if line.kind is :section(_, _) { reader.is_under_adjustment = false }
    if line.kind is :section(_, _) | :note and not line.is_bare_label { continue }
    line.kind = :shipment
    line.doubt = none
    line.is_bare_label = false
    reader.read(index, edit line)
  }
}

// Whether knowing the units could change which lines are totals.
pub fn may_have_further_lines(lines: [Line], columns: [Column]) -> Bool {
  for index in 1..lines.size {
    label = lines[index - 1].total()?.label else continue
    if lines[index].total()?.evidence != :label
        and as_further_line(lines[index], lines[index - 1], label.key, columns) is not none {
      return true
    }
  }

  false
}

type Reader {
  columns: [Column],
  goods: List<Int>,
  knows_units: Bool,
  history: History,
  // The latest shipment or adjustment.
  last_shipment: List<Entry> = [],
  // The line just above, if it's a total.
  total_above: Line? = none,
  // What a ditto mark repeats in a breakdown. A line that leaves its labels blank passes them on.
  total_labels: List<Entry> = [],
  // Whether every line since the latest total may be the rest of it.
  is_under_total: Bool = false,
  // Whether the line just above, apart from notes, is an adjustment.
  is_under_adjustment: Bool = false,
  latest_total: TotalLines? = none,
  has_unlabeled_totals: Bool = false,
}

data Labeled { entry: Entry, label: TotalLabel }

fn Reader.read(edit self, index: Size, edit line: Line) {
  claim grid.same_places(line, old line)

  line.entries = dittos.resolve(line.entries, @last_shipment)
  if @total_above is not none and @is_breakdown(@total_labels) {
    as_total = dittos.resolve(line.entries, @total_labels)
    if @find_label(as_total) is not none { line.entries = as_total }
  }

  labels = adjustments.possible_labels(line, @goods)
  labeled = @label_as_total(line, labels)
  if labeled?.entry is some(entry)
      and labels.has(entry)
      and is_total_of_taxes(entry.source)
      and not @history.has_taxes_for(entry.source.key) {
    @add_adjustment(index, edit line, Adjustment {
      kind: :tax,
      label: entry.source,
      column: entry.column,
    })

    return
  }

  judgment = @judge(line, labeled)
  if judgment is not :total(:label) and @add_further_line(index, edit line) { return }

  match judgment {
    :total(evidence) => @add_total(index, edit line, labeled, evidence)
    :shipment(_) if adjustments.read_adjustment(labels) is some(adjustment) =>
      @add_adjustment(index, edit line, adjustment)
    :shipment(doubt) => {
      @is_under_total = @is_under_total and @may_continue_total(line)
      line.doubt = doubt else (if @is_under_total { :under_total } else { none })
      @history.add_line(index, line, @columns)
      @last_shipment = line.entries
      @total_above = none
      @is_under_adjustment = false
    }
  }
}

// Takes the line's possible `labels` as an adjustment, since the totals that go with adjustments
// have theirs in the same places.
fn Reader.label_as_total(self, line: Line, labels: [Entry]) -> Labeled? {
  found = @find_label(line.entries)
  for entry in reverse labels {
    if found is some(other) and other.label.is_certain and other.entry.column != entry.column {
      continue
    }

    if is_total_of_taxes(entry.source) {
      return Labeled { entry, label: TotalLabel { level: :plain } }
    }

    if @is_under_adjustment and is_amount_billed(entry.source) {
      return Labeled { entry, label: TotalLabel { level: :total } }
    }
  }

  found
}

fn Reader.add_adjustment(edit self, index: Size, edit line: Line, adjustment: Adjustment) {
  claim grid.same_places(line, old line)

  if line.entries is [label] {
    // A ditto mark under the label repeats it, while those in other columns look past the note.
    @last_shipment.retain(entry => entry.column != label.column)
    @last_shipment.push(label)
    line.kind = :note
    line.is_bare_label = true
    return
  }

  line.kind = :adjustment(Adjustment { ..adjustment, worded_rates: adjustments.worded_rates(line) })
  if line.is_addable() { @history.add_line(index, line, @columns) }
  @is_under_total = false
  @is_under_adjustment = true
  @last_shipment = line.entries
  @total_above = none
}

type Judgment = total(Evidence) | shipment(Doubt?)

// Round figures often add up by chance, so arithmetic only makes a total of a line that's also
// unlike the shipments above it. Any other line that adds up is kept, and is put in doubt.
fn Reader.judge(self, line: Line, labeled: Labeled?) -> Judgment {
  if labeled?.label is some(label) and (label.is_certain or @history.names.has(label.name)) {
    return :total(:label)
  }

  fits = @history.plain_fits(line, @columns, selection_of(label_cell(line, labeled)))
  mostly_adds_up = fits.any(fit => fit.convincing > 0 and 2 * fit.agreeing >= fit.stated)
  wholly_adds_up = fits.any(fit => fit.convincing > 0 and fit.agreeing == fit.stated)
  labels = line.entries.filter(entry => @is_label(entry) and entry.cell.at.top == line.row)

  if labels.is_empty()
      and @drops_a_label(line)
      and line.entries.any(entry => entry.source.is_figure()) {
    if mostly_adds_up { return :total(:arithmetic) }
    if @has_unlabeled_totals or @is_under_double_rule(line) { return :total(:layout) }
    if not line.entries.any(entry => @is_label(entry)) { return :shipment(:unlabeled) }
  }

  if labels is [only] and (labeled is not none or only.straddles()) {
    if mostly_adds_up { return :total(:arithmetic) }
    if labeled is not none { return :shipment(:ends_like_total) }
  }

  if wholly_adds_up { return :shipment(:adds_up) }
  drops_name = @is_nameless(line) and @last_shipment.any(entry => @is_name(entry))
  :shipment(if drops_name { :unlabeled } else { none })
}

// A unit, a dash or a remark is a label that doesn't say what was shipped.
fn Reader.is_name(self, entry: Entry) -> Bool {
  column = @columns[entry.column]
  @is_label(entry)
    and entry.source.content is not :placeholder
    and column.meaning() != :unit_name
    and column.headings.last()?.key != "備考"
}

fn Reader.is_nameless(self, line: Line) -> Bool {
  line.entries.any(entry => entry.source.is_figure())
    and not line.entries.any(entry => @is_name(entry))
}

// Whether a line is blank under the latest total's label, and has no name but that of a group in
// its breakdown.
fn Reader.may_continue_total(self, line: Line) -> Bool {
  labeled = @find_label(@total_labels) else return false
  line.entry_in(labeled.entry.column) is none
    and (@is_nameless(line)
      or (@is_breakdown(@total_labels) and @names_group_after(labeled.entry, line.entries)))
}

fn Reader.is_label(self, entry: Entry) -> Bool {
  @columns[entry.column].holds_labels() or (entry.source.is_words() and entry.straddles())
}

// Whether the line is blank where the shipment above has a label of its own.
fn Reader.drops_a_label(self, line: Line) -> Bool {
  @last_shipment.any(entry => @is_label(entry) and line.entry_in(entry.column) is none)
}

fn Reader.is_under_double_rule(self, line: Line) -> Bool {
  line.entries.any(entry => entry.cell.at.top == line.row and entry.cell.borders.top == :double)
    or @last_shipment.any(
      entry => entry.cell.at.bottom + 1 == line.row and entry.cell.borders.bottom == :double
    )
}

// allow(slow-guard): it goes through the line anyway
fn Reader.add_total(
  edit self,
  index: Size,
  edit line: Line,
  labeled: Labeled?,
  evidence: Evidence,
) {
  claim grid.same_places(line, old line)

  level: Level = labeled?.label.level else :plain
  if @total_above is some(above) {
    // A ditto among a total's figures repeats the total that's just above it.
    line.entries = line.entries.map(entry => {
      if @columns[entry.column].holds_labels() {
        entry
      } else {
        dittos.resolve([entry], above.entries)[0]
      }
    })
  }

  label = label_cell(line, labeled)
  selection = selection_of(label)
  line.kind = :total(Total {
    label,
    name: labeled?.label.name,
    level,
    evidence,
    selection,
    is_under_adjustment: @is_under_adjustment,
  })

  covers = @history.add_totals(index + 1, [[line]], @columns)
  line.set_covers(covers[0])
  if label is none { @has_unlabeled_totals = true }
  @total_above = line
  @is_under_total = true
  @is_under_adjustment = false
  @total_labels = line.entries
  if @knows_units and not @extend_total(index, line) {
    noted = @history.noted.likely_units(line, line, @columns)
    @latest_total = TotalLines(index, line, @group_name(line), @columns, noted)
  }
}

// Returns the label that a line would have as a total.
fn label_cell(line: Line, labeled: Labeled?) -> Cell? {
  labeled?.entry.source
    else line.entries.first_where(entry => entry.straddles() and entry.source.is_words())?.source
}

fn selection_of(label: Cell?) -> Selection {
  cell = label else return :everything
  if is_total_of_taxes(cell) { return :only_tax }
  if (japanese_total(cell) else cell.key[..]).contains("税抜") { :no_tax } else { :everything }
}

// Returns false, and leaves the line alone, if it isn't a further line of the total above.
fn Reader.add_further_line(edit self, index: Size, edit line: Line) -> Bool {
  claim grid.same_places(line, old line)

  above = @total_above else return false
  label = @latest_total?.label else return false
  further = as_further_line(line, above, label, @columns) else return false
  if not @extend_total(index, further) { return false }

  @total_labels = @without_unit_cells(@total_labels)
  @total_above = further
  line = further
  true
}

fn Reader.extend_total(edit self, index: Size, line: Line) -> Bool {
  if @latest_total?.run().end != index { return false }
  group_name = @group_name(line)
  edit @latest_total is some(total) and total.add(line, group_name, @columns)
}

// allow(slow-guard): it goes through the line anyway
fn Reader.group_name(self, line: Line) -> Text? {
  @history.names.named_by(Line { ..line, entries: @without_unit_cells(line.entries) }, @columns)
}

fn Reader.without_unit_cells(self, entries: [Entry]) -> List<Entry> {
  entries.filter(entry => @columns[entry.column].meaning() != :unit_name)
}

// A total's label comes before its figures. One that follows them, or follows where they would be,
// is a remark about a shipment, unless the line has no other label.
fn Reader.find_label(self, entries: [Entry]) -> Labeled? {
  var found: Labeled? = none, is_past_figures = false, has_other_label = false
  for entry in entries {
    if entry.source.is_figure() and not @columns[entry.column].holds_labels() {
      is_past_figures = true
    } else if has_other_label and (is_past_figures or @follows_missing_figures(entry, entries)) {
      break
    } else if total_label(entry.source) is some(label) {
      if label.is_certain { return Labeled { entry, label } }
      found = Labeled { entry, label }
    } else {
      has_other_label = true
    }
  }

  found
}

fn Reader.follows_missing_figures(self, entry: Entry, entries: [Entry]) -> Bool {
  @columns[entry.column].holds_labels()
    and @columns[..entry.column].any(column => column.role == :amount)
    and not entries.any(other => other.column > entry.column and other.source.is_figure())
}

// Whether a total is one of several that share a label, as in 合計 | 鋼材, then 合計 | 銅線.
fn Reader.is_breakdown(self, total: [Entry]) -> Bool {
  labeled = @find_label(total) else return false
  @names_group_after(labeled.entry, total)
}

fn Reader.names_group_after(self, label: Entry, entries: [Entry]) -> Bool {
  @without_unit_cells(entries)
    .any(entry => entry.column > label.column and @history.names.has(bare_name(entry.source.key)))
}
