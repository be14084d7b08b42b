// Works out which of a table's sections each line is in.
import ./cell { Cell }
import ./grid { Line, all_same_places }

pub fn assign(edit lines: List<Line>) {
  claim all_same_places(lines, old lines)

  var outline = Outline { nesting: nesting_in(lines) }, run = List<Cell>(), sections = List<Cell>()
  for edit line in lines {
    if line.kind is :note { continue }
    if line.kind is not :section(_, false) and not run.is_empty() {
      for names in run.chunks_by(mark_of) { outline.open(names) }
      sections = outline.levels.flat_map(level => level.names)
      run.clear()
    }

    if line.section_name() is some(name) { run.push(name) } else { line.sections = sections }
  }
}

// Having no mark counts as one more.
type Mark = Text

fn mark_of(name: Cell) -> Mark { name.section_mark() else "" }

// Each pair has a mark, and one that's for sections inside those, at any depth.
type Nesting = Set<(Mark, Mark)>

// A name that stands straight above one with another mark is the outer one.
fn nesting_in(lines: [Line]) -> Nesting {
  var marks = List<Mark>(), pairs = List<(Mark, Mark)>(), above: Mark? = none
  for line in lines {
    if line.kind is :note { continue }
    :section(name, starts_run) = line.kind else {
      above = none
      continue
    }

    mark = mark_of(name)
    marks.push_unique(mark)
    if above is some(outer) and outer != mark and not starts_run {
      pairs.push_unique((outer, mark))
    }

    above = mark
  }

  // An empty inner section may stand above the next outer one. The mark that came first wins.
  pairs.sort_by(
    ((outer, inner)) => marks.first_where(mark => mark == outer or mark == inner) != outer
  )
  var nesting = Nesting()
  for (outer, inner) in pairs {
    if nesting.has((inner, outer)) { continue }
    outside = marks.filter(mark => mark == outer or nesting.has((mark, outer)))
    inside = marks.filter(mark => mark == inner or nesting.has((inner, mark)))
    for mark in outside { nesting.extend(inside.map(each => (mark, each))) }
  }

  nesting
}

// The sections that are open, from the outermost in.
type Outline { nesting: Nesting, levels: List<Level> = [] }
data Level { mark: Mark, names: List<Cell> }

// Takes names with one mark that stand straight above each other. The first such run in a level
// sets how deep they nest, and a shorter one replaces the inner ones. A mark that has no place in
// the nesting goes on with the innermost level.
fn Outline.open(edit self, names: [Cell]) {
  own = mark_of(names[0])
  is_placed = @nesting.any(((outer, inner)) => own == outer or own == inner)
  mark: Mark = if is_placed { own } else { @levels.last()?.mark else own }
  kept = @levels.find_last_where(level => level.mark == mark or @nesting.has((level.mark, mark)))
  @levels.truncate((kept else -1) + 1)

  if edit @levels.last() is some(level) and level.mark == mark {
    depth = level.names.size
    level.names = level.names.first_items(max(depth - names.size, 0)) + names.last_items(depth)
  } else {
    @levels.push(Level { mark, names })
  }
}
