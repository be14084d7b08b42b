// Picks out the columns that total other columns.
import ./cell { Cell }
import ./checks { Check, Term }
import ./content { Figure }
import ./formulas { formula_in, marks_in }
import ./grid { Column, ColumnSet, ColumnTotal, Entry, Evidence, Line }
import ./text { key_of }
import ./total_labels { Level, total_heading }
import ./units { dimension_of }
import ./vocabulary { is_derived_rate, is_only_a_unit, names_an_amount, split_brackets }

pub fn find_total_columns(edit columns: List<Column>, lines: [Line]) {
  claim grid.same_headings(columns, old columns)

  shipments = lines.filter(line => line.has_values())
  marks = columns.map(column => marks_of(column))
  marked = grid.headed_columns(columns)
    .filter(index => not marks[index].is_empty() and columns[index].role == :amount)
  if marked.is_empty() { return }
  percentages = percentage_columns(columns, shipments)
  formula_marks = columns.map(column => column.headings.flat_map(heading => marks_in(heading)))

  // What the 計 under a 合計 adds depends on whether the columns beside it are totals.
  for index in marked.sorted_by(index => marks[index].size > 1) {
    for mark in likeliest_first(marks[index]) {
      search = Search { index, mark, columns, marks, formula_marks, percentages, shipments }
      total = search.read_total() else continue
      columns[index].total = total
      break
    }
  }

  // A unit price under 合計 belongs to the total too, though it isn't a sum.
  labels = columns.filter_map(column => column.total?.label)
  for edit column in columns {
    if column.role == :rate
        and labels.first_where(label => column.headings.has(label)) is some(label) {
      column.total = ColumnTotal { label, evidence: :label }
    }
  }
}

// Where a total's label is among a column's headings. `measure` has the keys of those below it, as
// 数量 is below 合計.
data Mark { depth: Size, level: Level, is_certain: Bool, measure: List<Text> }

fn marks_of(column: Column) -> List<Mark> {
  var marks = List<Mark>()
  for depth, heading in column.headings {
    label = total_heading(heading) else continue
    if label.level is :running | :figure { continue }
    measure = keys_of(column, depth + 1)
    marks.push(Mark { depth, level: label.level, is_certain: label.is_certain, measure })
  }

  marks
}

// An upper label may only be a caption, as 出荷集計 is over 東京 | 大阪 | 合計.
fn likeliest_first(marks: [Mark]) -> List<Mark> {
  marks.filter(mark => mark.is_certain).reversed() + marks.filter(mark => not mark.is_certain)
}

fn keys_of(column: Column, depth: Size) -> List<Text> {
  column.headings[depth..].filter(cell => not is_only_a_unit(cell.text)).map(cell => cell.key)
}

fn percentage_columns(columns: [Column], shipments: [Line]) -> Set<Int> {
  Set.of(grid.headed_columns(columns).filter(index => {
    column = columns[index]
    if column.unit_in_headings()?.key == "%" { return true }
    column.role == :rate
      and (column.headings.any(heading => split_brackets(heading.key).0.ends_with("率"))
        or shipments.any(
          line => line.kind is :shipment and line.entry_in(index)?.is_percentage() == true
        ))
  }))
}

// Looks for what the column at `index` adds up, going by one `mark` among its headings.
type Search {
  index: Size,
  mark: read Mark,
  columns: [Column],
  marks: [List<Mark>],
  // What a formula would call each column, such as B.
  formula_marks: [List<Text>],
  percentages: read Set<Int>,
  shipments: [Line],
}

fn Search.label(self) -> Cell { @columns[@index].headings[@mark.depth] }

fn Search.leftward(self) -> List<Int> { List.filled_by(@index, step => @index - 1 - step) }

fn Search.rightward(self) -> List<Int> {
  List.filled_by(@columns.size - @index - 1, step => @index + 1 + step)
}

// A label isn't enough, since 合計 also heads a quantity times a price, which is the shipment's
// own. So is a difference.
fn Search.read_total(self) -> ColumnTotal? {
  var may_subtract = false
  for depth in @mark.depth..@columns[@index].headings.size {
    formula = formula_in(@columns[@index].headings[depth]) else continue
    match formula {
      :sum(names) => {
        covers = @columns_named(names, depth) else continue
        return ColumnTotal {
          label: @label(),
          evidence: try @evidence_for(covers),
          choices: [covers],
        }
      }
      :difference => return none
      :hyphenated(words) =>
        may_subtract = may_subtract or words.all(word => @has_heading_on_left(word))
    }
  }

  var others = @leftward()
  var candidates = @candidates_among(others, column => @mark.heads(column))
  needs_wider = if @mark.measure.is_empty() {
    not @percentages.is_empty()
  } else {
    candidates.all(covers => covers.size < 2)
  }

  follows_price = @mark.depth == 0 and @columns.get(@index - 1) is some(before) and is_price(before)
  if candidates.is_empty() and not follows_price {
    others = @rightward()
    candidates = @candidates_among(others, column => @mark.heads(column))
  }

  wider: List<ColumnSet> = if needs_wider { @wider_candidates() } else { [] }
  if wider.is_empty() and candidates.is_empty() { return none }
  covers = best_fit(wider + candidates, @index, @shipments, check_as_written)
  if may_subtract and not @is_borne_out(covers, others) { return none }
  evidence = try @evidence_for(covers)
  ColumnTotal { label: @label(), evidence, choices: wider + @choices_among(others) }
}

fn Search.has_heading_on_left(self, word: Str) -> Bool {
  @columns[..@index].any(column => column.headings.any(cell => split_brackets(cell.key).0 == word))
}

fn Search.evidence_for(self, covers: ColumnSet) -> Evidence? {
  if @mark.is_certain and covers.size >= 2 { return :label }
  stated = @shipments.count(line => line.entry_in(@index)?.source.is_figure() == true)
  adds_up = 2 * count_adding_up(@index, covers, @shipments) > stated
  if adds_up and (@mark.is_certain or covers.size >= 2) { :arithmetic } else { none }
}

// Takes the marks that are added by a formula in the total's heading at `depth`. Returns none
// unless each heads one column of amounts on its left. Marks may come again under each month, and
// may be over several measures.
// allow(slow-guard): it has just sorted the same columns
fn Search.columns_named(self, names: [Text], depth: Size) -> ColumnSet? {
  own = @columns[@index]
  siblings = @siblings()
  if @percentages.has(@index) or not (@mark.is_certain or siblings.is_empty()) { return none }
  has_measures = siblings.any(other => @columns[other].headings.has(own.headings[depth]))
  measure = Mark { ..@mark, measure: keys_of(own, depth + 1) }

  var covers = List<Int>()
  for name in names {
    var found = @marked_with(name).filter(other => @may_be_added(other))
    if found.size > 1 or has_measures { found.retain(other => measure.heads(@columns[other])) }
    if found.size > 1 {
      found.retain(
        other => @columns[other].headings.first_items(@mark.depth) == own.headings[..@mark.depth]
      )
    }

    [only] = found else return none

    // A column with more labels than this one hasn't been read yet, and may be a total too.
    is_total = @columns[only].total is not none or @marks[only].size > @marks[@index].size
    if is_total or covers.has(only) { return none }
    covers.push(only)
  }

  covers.sorted()
}

// A letter's case only counts if some column has it in that case.
fn Search.marked_with(self, name: Text) -> List<Int> {
  exact = @leftward().filter(other => @formula_marks[other].has(name))
  if not exact.is_empty() { return exact }
  @leftward().filter(other => @formula_marks[other].any(mark => mark.equals_no_case_ascii(name)))
}

// A column that has no figures yet may have been taken for labels.
fn Search.may_be_added(self, other: Int) -> Bool {
  column = @columns[other]
  if column.role != :label {
    return column.role == :amount and not @percentages.has(other)
  }

  column.meaning() is none | some(:money | :weight | :count | :quantity)
    and @shipments.all(line => line.entry_in(other)?.source.stands_for_figure() != false)
}

fn is_price(column: Column) -> Bool {
  column.role == :rate and not column.headings.any(heading => is_derived_rate(heading.key))
}

// Whether the column's headings end just as the total's do.
fn Mark.heads(self, column: Column) -> Bool {
  keys_of(column, 0).last_items(@measure.size) == @measure
}

// Returns the other columns of amounts that are under the total's label.
fn Search.siblings(self) -> List<Int> {
  (@leftward() + @rightward()).filter(other => {
    @columns[other].role == :amount
      and @columns[other].headings.has(@label())
      and not @percentages.has(other)
  })
}

// Returns what a total could cover by going past percentages, and taking in amounts that aren't
// headed as it is. Where the headings leave any doubt of that, its figures have to bear it out.
fn Search.wider_candidates(self) -> List<ColumnSet> {
  if @percentages.has(@index) { return [] }
  siblings = @siblings()
  sides = [@leftward(), @rightward()].map(
    side => side.filter(other => not @percentages.has(other) and not siblings.has(other))
  )
  own = @columns[@index].headings
  labels = @marks[@index].filter(mark => mark.is_certain).map(mark => own[mark.depth])
  words = own[@mark.depth + 1..]
    .filter(cell => not is_only_a_unit(cell.text) and not labels.has(cell))
    .map(cell => cell.key)

  // As 計 does under a 合計 whose 国内 and 輸出 are totals.
  sums_totals = words.is_empty()
    and not siblings.is_empty()
    and siblings.all(other => @columns[other].total is not none)
  is_whole = siblings.is_empty() and words.all(word => only_describes_sum(word))

  // As 国内 is under a 合計 that has a 計 of its own.
  is_part = not words.is_empty() and siblings.any(other => @marks[other].size > @marks[@index].size)

  for at, others in sides {
    alike = @candidates_among(others, column => words.all(word => keys_of(column, 0).has(word)))
    unlike: List<ColumnSet> = if words.is_empty() or is_part {
      []
    } else {
      @candidates_among(others, _ => true)
    }

    plain = (alike + unlike).filter(covers => {
      is_named = is_whole or (not words.is_empty() and alike.has(covers))
      at == 0 and covers.size >= 2 and (sums_totals or (is_named and not @may_be_product(covers)))
    })

    // A wide table has many choices, so only the best of those in doubt is tried in full.
    best = best_fit(alike + unlike, @index, @shipments, check_as_written)
    is_kept = not best.is_empty() and not plain.has(best) and @is_borne_out(best, others)
    found = (alike + unlike).filter(covers => plain.has(covers) or (is_kept and covers == best))
    if not found.is_empty() { return found }
  }

  []
}

// As 金額, (税込) and A+B do under 合計, but not 予算.
fn only_describes_sum(key: Str) -> Bool {
  names_an_amount(key) or split_brackets(key).0.is_empty() or key.contains("+")
}

// Whether the total may be money that's worked out from these columns, and not their sum.
fn Search.may_be_product(self, covers: ColumnSet) -> Bool {
  meaning = @columns[@index].meaning()
  meanings = covers.map(other => @columns[other].meaning())
  if meaning is not none | some(:money) or meanings.all(each => each == :money) { return false }

  meanings.any(each => each != meanings[0])
    or @leftward().any(other => is_price(@columns[other]) and not @percentages.has(other))
    or (meaning == :money and covers.any(other => {
      @columns[other].unit_in_headings() is some(unit) and dimension_of(unit.key) != :money
    }))
}

// Whether at least half of the total's figures, apart from zeros, are the sum of these columns. One
// column has to be the only amount among the `others` and to match throughout, since it also
// matches wherever a quantity is 1.
fn Search.is_borne_out(self, covers: ColumnSet, others: [Int]) -> Bool {
  telling = @shipments.filter(
    line => line.entry_in(@index)?.source.figure() is some(figure) and figure.amount.units != 0
  )
  agreeing = count_adding_up(@index, covers, telling)
  if covers.size >= 2 { return agreeing > 0 and 2 * agreeing >= telling.size }
  agreeing > 0
    and agreeing == telling.size
    and others.count(other => @columns[other].role == :amount) == 1
}

// A total may also cover its measure with another unit in the heading, unless its label has a
// column of its own for that one.
fn Search.choices_among(self, others: [Int]) -> List<ColumnSet> {
  label = @label()
  under_label = grid.headed_columns(@columns)
    .filter(other => @columns[other].headings.has(label))
    .filter_map(other => copy @marks[other].first_where(mark => mark.depth == @mark.depth))
  measure = @columns[@index].keys_without_units(@mark.depth + 1)
  @candidates_among(others, column => {
    @mark.heads(column)
      or (column.keys_without_units().last_items(measure.size) == measure
        and not under_label.any(other => other.heads(column)))
  })
}

// Returns the sets of columns that a total could cover, with the likeliest first. They're under the
// same headings as its label, and measure the same thing. `others` start from the nearest.
// allow(slow-guard): it has just sorted the same columns
fn Search.candidates_among(
  self,
  others: [Int],
  has_measure: fn(Column) -> Bool,
) -> List<ColumnSet> {
  parent = @columns[@index].headings[..@mark.depth]
  var candidates = List<ColumnSet>(), covers = List<Int>(), meaning = @columns[@index].meaning()
  for other in others {
    column = @columns[other]
    if column.headings.first_items(@mark.depth) != parent { break }
    if is_price(column) and @mark.measure.is_empty() and meaning is none { break }
    if column.role != :amount or not has_measure(column) { continue }

    inner = @marks[other].first_where(mark => {
      mark.depth >= @mark.depth
        and (mark.is_certain or column.total?.label == column.headings[mark.depth])
    })

    if inner is not none or column.total is not none {
      ends_group =
        inner is some(mark) and mark.depth == @mark.depth and mark.level.rank >= @mark.level.rank
      if ends_group and covers.size > (candidates.last()?.size else 0) {
        candidates.push(covers.sorted())
        if @mark.level != :plain { return candidates }
      }
    } else if meaning is none or column.meaning() is none or column.meaning() == meaning {
      covers.push(other)
      meaning = meaning else column.meaning()
    }
  }

  if covers.size > (candidates.last()?.size else 0) { candidates.push(covers.sorted()) }
  candidates
}

// Returns the first of the choices that the totals in a column contradict on the fewest shipments.
pub fn best_fit(
  choices: [ColumnSet],
  column: Int,
  lines: [Line],
  check: fn(Line, Entry, ColumnSet) -> Check,
) -> ColumnSet {
  claim result.is_empty() or choices.has(result)

  if choices is [only] { return only }
  var best: ColumnSet = [], fewest = Int.max_value()
  for choice in choices {
    // A wide table has many choices, so each is given up as soon as it can't be the best.
    var misses = 0
    for line in lines {
      if misses >= fewest { break }
      total = line.entry_in(column) else continue
      figure = total.source.figure() else continue
      if line.has_values() and contradicts(check(line, total, choice), figure) { misses += 1 }
    }

    if misses < fewest {
      best = choice
      fewest = misses
    }
  }

  best
}

// A spreadsheet prints 0 as the total of nothing.
fn contradicts(check: Check, total: Figure) -> Bool {
  if check.outcome is :nothing_to_add {
    total.amount.units != 0
  } else {
    check.outcome is not :agrees(_)
  }
}

fn count_adding_up(index: Size, covers: ColumnSet, shipments: [Line]) -> Int {
  shipments.count(line => {
    line.entry_in(index) is some(stated)
      and check_as_written(line, stated, covers).outcome is :agrees(_)
  })
}

fn check_as_written(line: Line, stated: Entry, covers: ColumnSet) -> Check {
  total = Term { ..as_written(stated), content: stated.source.content }
  checks.check(total, covers.filter_map(column => {
    entry = try line.entry_in(column)
    if line.is_label_or_rate(entry) { none } else { as_written(entry) }
  }))
}

// Recognizing a total goes by the text of the cells alone.
fn as_written(entry: Entry) -> Term {
  Term { ..entry.term(), unit: entry.source.figure()?.unit.map(unit => key_of(unit)) }
}
