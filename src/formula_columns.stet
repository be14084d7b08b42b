// Finds the columns that a total's formula adds, by the marks that head them, as in 合計(B+C).
part of total_columns

// Words such as 入庫-出庫 `may_subtract`, if they aren't a range. `nothing` is also for a formula
// whose columns can't be found.
type FormulaSays = adds(ColumnSet) | subtracts | may_subtract | nothing

// Of the headings from the total's label down, the first that adds or subtracts decides.
fn Search.read_formula(self) -> FormulaSays {
  headings = @columns[@index].headings
  var says = FormulaSays.nothing
  for depth in @label.depth..headings.size {
    formula = formula_in(headings[depth]) else continue
    match formula {
      :sum(added) => if @columns_marked(added, depth) is some(covers) { return :adds(covers) }
      :difference => return :subtracts
      :hyphenated(words) => if words.all(word => @has_heading_on_left(word)) {
        says = :may_subtract
      }
    }
  }

  says
}

fn Search.has_heading_on_left(self, word: Str) -> Bool {
  @columns[..@index].any(column => column.headings.any(cell => split_brackets(cell.key).0 == word))
}

// Takes the marks that are added by a formula in the total's heading at `depth`. Returns none
// unless each heads one column of amounts on its left. Marks may come again under each month, and
// may be over several measures.
// allow(slow-guard): it has just sorted the same columns
fn Search.columns_marked(self, added: [Text], depth: Size) -> ColumnSet? {
  own = @columns[@index]
  siblings = @siblings()
  if @percentages.has(@index) or not (@label.is_certain or siblings.is_empty()) { return none }
  has_measures = siblings.any(other => @columns[other].headings.has(own.headings[depth]))
  measure = ColumnLabel { ..@label, measure: keys_of(own, depth + 1) }

  var covers = List<Int>()
  for mark in added {
    var found = @marked_with(mark).filter(other => @may_be_added(other))
    if found.size > 1 or has_measures { found.retain(other => measure.heads(@columns[other])) }
    if found.size > 1 {
      found.retain(
        other => @columns[other].headings.first_items(@label.depth) == own.headings[..@label.depth]
      )
    }

    [only] = found else return none

    // A column with more labels than this one hasn't been read yet, and may be a total too.
    is_total = @columns[only].total is not none or @labels[only].size > @labels[@index].size
    if is_total or covers.has(only) { return none }
    covers.push(only)
  }

  covers.sorted()
}

// A letter's case only counts if some column has it in that case.
fn Search.marked_with(self, mark: Text) -> List<Int> {
  exact = @leftward().filter(other => @marks[other].has(mark))
  if not exact.is_empty() { return exact }
  @leftward().filter(other => @marks[other].any(its => its.equals_no_case_ascii(mark)))
}

// A column that has no figures yet may have been taken for labels.
fn Search.may_be_added(self, other: Int) -> Bool {
  column = @columns[other]
  if column.role != :label {
    return column.role == :amount and not @percentages.has(other)
  }

  column.meaning() is none | some(:money | :weight | :count | :quantity)
    and @shipments.all(line => line.entry_in(other)?.source.stands_for_figure() != false)
}
