// Picks out the totals among a table's lines. Ditto marks are resolved in the same pass, since a
// mark looks past a total, and a total's sum depends on the marks above it.
import ./dittos
import ./grid { Column, Entry, Line, Run, Total }
import ./scopes { History }
import ./total_labels { TotalLabel, bare_name, total_label }

// Every line that isn't a section or a note comes in as a shipment.
pub fn find_totals(edit lines: List<Line>, columns: [Column]) {
  var reader = Reader { columns, history: History() }
  for index, edit line in lines {
    if line.kind is :shipment { reader.read(index, edit line) }
  }

  point_leading_totals_down(edit lines)
}

type Reader {
  columns: [Column],
  history: History,
  last_shipment: List<Entry> = [],
  // The line just above, if it's a total.
  total_above: Line? = none,
}

data Labeled { entry: Entry, label: TotalLabel }

fn Reader.read(edit self, index: Size, edit line: Line) {
  line.entries = dittos.resolve(line.entries, @last_shipment)
  if @total_above is some(above) and @is_breakdown(above.entries) {
    as_total = dittos.resolve(line.entries, above.entries)
    if @find_label(as_total) is not none { line.entries = as_total }
  }

  found = @find_label(line.entries)
  if found is some(labeled)
      and (labeled.label.is_certain or @history.has_name(labeled.label.name)) {
    return @add_total(index, edit line, labeled)
  }

  @history.add_shipment(index, line, @columns)
  @last_shipment = line.entries
  @total_above = none
}

fn Reader.add_total(edit self, index: Size, edit line: Line, labeled: Labeled) {
  level = labeled.label.level
  if @total_above is some(above) {
    // A ditto among a total's figures repeats the total that's just above it.
    for edit entry in line.entries {
      if not @columns[entry.column].holds_labels() {
        entry = dittos.resolve([entry], above.entries)[0]
      }
    }
  }

  // A form keeps its 小計 for a group with no shipments, which isn't a total of the groups above.
  is_unused = level == :subtotal
    and @total_above is not none
    and line.entries.all(entry => (entry.source.figure()?.amount.units else 0) == 0)
  candidates = if is_unused { [] } else { @history.candidates(level, @group_name(line, labeled)) }
  scope = @history.best(line, @columns, candidates)
  if level is not :running | :figure { @history.add_total(index, scope?.rank else level.rank) }

  line.kind = :total(Total { label: labeled.entry.source, level, covers: scope?.runs else [] })
  @total_above = line
}

// A total's label comes before its figures. One that follows them is a remark about a shipment,
// unless the line has no other label.
fn Reader.find_label(self, entries: [Entry]) -> Labeled? {
  var found: Labeled? = none, is_past_figures = false, has_other_label = false
  for entry in entries {
    if entry.source.is_figure() and not @columns[entry.column].holds_labels() {
      is_past_figures = true
    } else if is_past_figures and has_other_label {
      break
    } else if total_label(entry.source) is some(label) {
      if label.is_certain { return Labeled { entry, label } }
      found = Labeled { entry, label }
    } else {
      has_other_label = true
    }
  }

  found
}

// Whether a total is one of several that share a label, as in 合計 | 鋼材, then 合計 | 銅線.
fn Reader.is_breakdown(self, total: [Entry]) -> Bool {
  labeled = @find_label(total) else return false
  total.any(
    entry => entry.column > labeled.entry.column and @history.has_name(bare_name(entry.source.key))
  )
}

// The group is named in the label, or else in a cell beside it.
fn Reader.group_name(self, line: Line, labeled: Labeled) -> Text? {
  if @history.has_name(labeled.label.name) { return labeled.label.name }
  line.entries
    .filter(entry => @columns[entry.column].holds_labels())
    .map(entry => Text(bare_name(entry.source.key)))
    .last_where(name => @history.has_name(name))
}

// Some tables print a total above its rows. A level of total that comes before the first shipment
// is read that way throughout.
fn point_leading_totals_down(edit lines: List<Line>) {
  first_shipment = lines.find_where(line => line.kind is :shipment) else return
  leading = lines[..first_shipment].filter_map(line => line.total()?.level)
  for index in 0..lines.size {
    level = lines[index].total()?.level else continue
    if not leading.has(level) or level is :running | :figure { continue }

    below = lines[index + 1..]
    size = below.find_where(line => {
      line.total()?.level is some(other)
        and other is not :running | :figure
        and (other == level or other.rank > level.rank)
    }) else below.size

    has_rows = below[..size].any(line => line.kind is :shipment)
    if has_rows and edit lines[index].kind is :total(total) {
      total.covers = [Run { start: index + 1, end: index + 1 + size }]
    }
  }
}
