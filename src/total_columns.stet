// Picks out the columns that total other columns.
//
// That takes two rounds, since no units are known yet. Here, `candidates` are the sets of columns
// that a total is tried on by the text of the cells alone, to decide whether it's a total at all.
// If it is, it keeps its `choices`, and covers.stet picks one of those once the units are known.
// They can take in more than the candidates do, such as 重量(kg) for a total of 重量(t).
part formula_columns

import ./cell { Cell }
import ./column_fits { best_fit, check_as_written, count_adding_up }
import ./column_labels { ColumnLabel, keys_of, labels_over, likeliest_first }
import ./formulas { formula_in, marks_in }
import ./grid { Column, ColumnSet, ColumnTotal, Evidence, Line }
import ./units { dimension_of }
import ./vocabulary { is_derived_rate, is_only_a_unit, names_an_amount, split_brackets }

pub fn find_total_columns(edit columns: List<Column>, lines: [Line]) {
  claim grid.same_headings(columns, old columns)

  shipments = lines.filter(line => line.has_values())
  labels = columns.map(column => labels_over(column))
  labeled = grid.headed_columns(columns)
    .filter(index => not labels[index].is_empty() and columns[index].role == :amount)
  if labeled.is_empty() { return }
  percentages = percentage_columns(columns, shipments)
  marks = columns.map(column => column.headings.flat_map(heading => marks_in(heading)))

  // What the 計 under a 合計 adds depends on whether the columns beside it are totals.
  for index in labeled.sorted_by(index => labels[index].size > 1) {
    for label in likeliest_first(labels[index]) {
      search = Search { index, label, columns, labels, marks, percentages, shipments }
      total = search.read_total() else continue
      columns[index].total = total
      break
    }
  }

  // A unit price under 合計 belongs to the total too, though it isn't a sum.
  total_cells = columns.filter_map(column => column.total?.label)
  for edit column in columns {
    if column.role == :rate
        and total_cells.first_where(label => column.headings.has(label)) is some(label) {
      column.total = ColumnTotal { label, evidence: :label }
    }
  }
}

fn percentage_columns(columns: [Column], shipments: [Line]) -> Set<Int> {
  Set.of(grid.headed_columns(columns).filter(index => {
    column = columns[index]
    if column.unit_in_headings()?.key == "%" { return true }
    column.role == :rate
      and (column.headings.any(heading => split_brackets(heading.key).0.ends_with("率"))
        or shipments.any(
          line => line.kind is :shipment and line.entry_in(index)?.is_percentage() == true
        ))
  }))
}

// Looks for what the column at `index` adds up, going by one `label` among its headings.
type Search {
  index: Size,
  label: read ColumnLabel,
  columns: [Column],
  labels: [List<ColumnLabel>],
  // The marks that a formula may call each column by, such as B.
  marks: [List<Text>],
  percentages: read Set<Int>,
  shipments: [Line],
}

fn Search.label_cell(self) -> Cell { @columns[@index].headings[@label.depth] }

fn Search.leftward(self) -> List<Int> { List.filled_by(@index, step => @index - 1 - step) }

fn Search.rightward(self) -> List<Int> {
  List.filled_by(@columns.size - @index - 1, step => @index + 1 + step)
}

// A label isn't enough, since 合計 also heads a quantity times a price, which is the shipment's
// own. So is a difference.
fn Search.read_total(self) -> ColumnTotal? {
  match @read_formula() {
    :adds(covers) => ColumnTotal {
      label: @label_cell(),
      evidence: try @evidence_for(covers),
      choices: [covers],
    }
    :subtracts => none
    :may_subtract => @read_by_headings(must_add_up: true)
    :nothing => @read_by_headings(must_add_up: false)
  }
}

fn Search.read_by_headings(self, must_add_up: Bool) -> ColumnTotal? {
  left = @side_with(@leftward())
  side = if left.candidates.is_empty() and not @follows_price() {
    @side_with(@rightward())
  } else {
    left
  }

  wider: List<ColumnSet> = if @needs_wider(left) { @wider_candidates() } else { [] }
  if wider.is_empty() and side.candidates.is_empty() { return none }

  covers = best_fit(wider + side.candidates, @index, @shipments, check_as_written)
  if must_add_up and not @is_borne_out(covers, side.others) { return none }
  evidence = try @evidence_for(covers)
  ColumnTotal { label: @label_cell(), evidence, choices: wider + @choices_among(side.others) }
}

// The columns on one side of a total, from the nearest, and the candidates among those that are
// headed as it is.
data Side { others: List<Int>, candidates: List<ColumnSet> }

fn Search.side_with(self, take others: List<Int>) -> Side {
  candidates = @candidates_among(others, column => @label.heads(column))
  Side { others, candidates }
}

// Such a 合計 is a product, and isn't for the columns on its right.
fn Search.follows_price(self) -> Bool {
  @label.depth == 0 and @columns.get(@index - 1) is some(before) and is_price(before)
}

// A percentage may have cut a bare label's candidates short. A label over a word such as 金額 may
// have too few columns on its `left` that are headed with that word.
fn Search.needs_wider(self, left: Side) -> Bool {
  if @label.measure.is_empty() { return not @percentages.is_empty() }
  left.candidates.all(covers => covers.size < 2)
}

// A certain label over several columns is enough. With only one of those, most lines have to add
// up.
fn Search.evidence_for(self, covers: ColumnSet) -> Evidence? {
  if @label.is_certain and covers.size >= 2 { return :label }
  stated = @shipments.count(line => line.entry_in(@index)?.source.is_figure() == true)
  adds_up = 2 * count_adding_up(@index, covers, @shipments) > stated
  if adds_up and (@label.is_certain or covers.size >= 2) { :arithmetic } else { none }
}

fn is_price(column: Column) -> Bool {
  column.role == :rate and not column.headings.any(heading => is_derived_rate(heading.key))
}

// Returns the other columns of amounts that are under the total's label.
fn Search.siblings(self) -> List<Int> {
  (@leftward() + @rightward()).filter(other => {
    @columns[other].role == :amount
      and @columns[other].headings.has(@label_cell())
      and not @percentages.has(other)
  })
}

// Returns what a total could cover by going past percentages, and taking in amounts that aren't
// headed as it is. Where the headings leave any doubt of that, its figures have to bear it out, as
// they always do for columns on its right.
fn Search.wider_candidates(self) -> List<ColumnSet> {
  if @percentages.has(@index) { return [] }
  siblings = @siblings()
  words = @words_under_label()
  standing = @standing(words, siblings)

  for (side, is_left) in [(@leftward(), true), (@rightward(), false)] {
    others = side.filter(other => not @percentages.has(other) and not siblings.has(other))
    alike = @candidates_among(others, column => words.all(word => keys_of(column, 0).has(word)))
    var candidates = copy alike
    if not words.is_empty() and standing != :part {
      candidates.append(@candidates_among(others, _ => true))
    }

    sure = candidates.filter(covers => is_left and @is_sure_of(covers, standing, alike))

    // A wide table has many candidates, so only the best of those in doubt is tried in full.
    best = best_fit(candidates, @index, @shipments, check_as_written)
    adds_up = not best.is_empty() and not sure.has(best) and @is_borne_out(best, others)
    candidates.retain(covers => sure.has(covers) or (adds_up and covers == best))
    if not candidates.is_empty() { return candidates }
  }

  []
}

// Returns the keys of the headings below the label, apart from units and further labels such as 計.
fn Search.words_under_label(self) -> List<Text> {
  own = @columns[@index].headings
  label_cells = @labels[@index].filter(label => label.is_certain).map(label => own[label.depth])
  own[@label.depth + 1..]
    .filter(cell => not is_only_a_unit(cell.text) and not label_cells.has(cell))
    .map(cell => cell.key)
}

// What a column is among those that are under one label.
type Standing =
  | whole           // the only one, over nothing or a word such as 金額
  | sum_of_totals   // 計, under a 合計 whose 国内 and 輸出 are totals
  | sum_of_amounts  // 計, beside columns that aren't all totals
  | part            // 国内, under a 合計 that has a 計 of its own
  | named           // any other that's over a word, such as 予算

fn Search.standing(self, words: [Text], siblings: [Int]) -> Standing {
  if siblings.is_empty() and words.all(word => only_describes_sum(word)) { return :whole }
  if words.is_empty() {
    are_totals = siblings.all(other => @columns[other].total is not none)
    return if are_totals { :sum_of_totals } else { :sum_of_amounts }
  }

  if siblings.any(other => @labels[other].size > @labels[@index].size) { :part } else { :named }
}

// Whether the headings alone show that the total may add these columns. The candidates that are
// `alike` have its own words among their headings.
fn Search.is_sure_of(self, covers: ColumnSet, standing: Standing, alike: [ColumnSet]) -> Bool {
  covers.size >= 2 and match standing {
    :sum_of_totals => true
    :sum_of_amounts => false
    :whole => not @may_be_product(covers)
    :part | :named => alike.has(covers) and not @may_be_product(covers)
  }
}

// As 金額, (税込) and A+B do under 合計, but not 予算.
fn only_describes_sum(key: Str) -> Bool {
  names_an_amount(key) or split_brackets(key).0.is_empty() or key.contains("+")
}

// Whether the total may be money that's worked out from these columns, and not their sum.
fn Search.may_be_product(self, covers: ColumnSet) -> Bool {
  meaning = @columns[@index].meaning()
  meanings = covers.map(other => @columns[other].meaning())
  if meaning is not none | some(:money) or meanings.all(each => each == :money) { return false }

  meanings.any(each => each != meanings[0])
    or @leftward().any(other => is_price(@columns[other]) and not @percentages.has(other))
    or (meaning == :money and covers.any(other => {
      @columns[other].unit_in_headings() is some(unit) and dimension_of(unit.key) != :money
    }))
}

// Whether at least half of the total's figures, apart from zeros, are the sum of these columns. One
// column has to be the only amount among the `others` and to match throughout, since it also
// matches wherever a quantity is 1.
fn Search.is_borne_out(self, covers: ColumnSet, others: [Int]) -> Bool {
  telling = @shipments.filter(
    line => line.entry_in(@index)?.source.figure() is some(figure) and figure.amount.units != 0
  )
  agreeing = count_adding_up(@index, covers, telling)
  if covers.size >= 2 { return agreeing > 0 and 2 * agreeing >= telling.size }
  agreeing > 0
    and agreeing == telling.size
    and others.count(other => @columns[other].role == :amount) == 1
}

// Returns the candidates again, but takes in the total's measure with another unit in the heading,
// unless its label has a column of its own for that one.
fn Search.choices_among(self, others: [Int]) -> List<ColumnSet> {
  cell = @label_cell()
  under_label = grid.headed_columns(@columns)
    .filter(other => @columns[other].headings.has(cell))
    .filter_map(other => copy @labels[other].first_where(label => label.depth == @label.depth))
  measure = @columns[@index].keys_without_units(@label.depth + 1)
  @candidates_among(others, column => {
    @label.heads(column)
      or (column.keys_without_units().last_items(measure.size) == measure
        and not under_label.any(other => other.heads(column)))
  })
}

// Returns the sets of columns that a total could cover, with the likeliest first. They're under the
// same headings as its label, and measure the same thing. `others` start from the nearest.
// allow(slow-guard): it has just sorted the same columns
fn Search.candidates_among(
  self,
  others: [Int],
  has_measure: fn(Column) -> Bool,
) -> List<ColumnSet> {
  parent = @columns[@index].headings[..@label.depth]
  var candidates = List<ColumnSet>(), covers = List<Int>(), meaning = @columns[@index].meaning()
  for other in others {
    column = @columns[other]
    if column.headings.first_items(@label.depth) != parent { break }
    if is_price(column) and @label.measure.is_empty() and meaning is none { break }
    if column.role != :amount or not has_measure(column) { continue }

    inner = @labels[other].first_where(label => {
      label.depth >= @label.depth
        and (label.is_certain or column.total?.label == column.headings[label.depth])
    })

    if inner is not none or column.total is not none {
      ends_group = inner is some(label)
        and label.depth == @label.depth
        and label.level.rank >= @label.level.rank
      if ends_group and covers.size > (candidates.last()?.size else 0) {
        candidates.push(covers.sorted())
        if @label.level != :plain { return candidates }
      }
    } else if meaning is none or column.meaning() is none or column.meaning() == meaning {
      covers.push(other)
      meaning = meaning else column.meaning()
    }
  }

  if covers.size > (candidates.last()?.size else 0) { candidates.push(covers.sorted()) }
  candidates
}
