// Keeps the names that a table's lines have had so far, such as a customer's or a section's, so
// that a total can cover the group that it names.
import ./area { Area }
import ./grid { Column, Line, Run }
import ./noted_names { name_in }
import ./total_labels { bare_name }
import ./units { unit_key }

pub type GroupNames {
  // The indexes of the 単位 columns, once those are known.
  unit_columns: List<Int>,
  // The name that each column last had. It's only used to group lines, and is never exported.
  in_columns: Map<Int, Text> = Map(),
  // What a label may call each section: all of its text, or just its name if that has a note.
  of_sections: Map<Area, List<Text>> = Map(),
  runs_by_name: Map<Text, List<Run>> = Map(),
}

pub fn GroupNames.new(take unit_columns: List<Int>) -> GroupNames { GroupNames { unit_columns } }

// `previous_end` is the index after that of the last line that was added.
pub fn GroupNames.add_line(
  edit self,
  index: Size,
  line: Line,
  columns: [Column],
  previous_end: Size,
) {
  for entry in line.entries {
    if not columns[entry.column].holds_labels() { continue }
    @in_columns[entry.column] = if @unit_columns.has(entry.column) {
      unit_key(entry.source.text)
    } else {
      bare_name(entry.source.key)
    }
  }

  var names = Set.of(@in_columns.values())
  for section in line.sections {
    names.extend(@of_sections.get_or_insert_by(section.at, () => {
      [Text(bare_name(section.key)), Text(bare_name(name_in(section).key))]
    }))
  }

  for name in names {
    if name.is_empty() { continue }
    edit runs = @runs_by_name.get_or_insert(name, [])
    if edit runs.last() is some(run) and run.end == previous_end {
      run.end = index + 1
    } else {
      runs.push(Run { start: index, end: index + 1 })
    }
  }
}

pub fn GroupNames.has(self, name: Str) -> Bool { @runs_by_name.has(name) }

pub fn GroupNames.runs_of(self, name: Str) -> [Run] { @runs_by_name.get(name) else [] }

// A total names its group in its label, or else in a cell beside it. The unit in a 単位 column is
// only that of one figure, and doesn't name a group.
pub fn GroupNames.named_by(self, line: Line, columns: [Column]) -> Text? {
  if line.total()?.name is some(name) and @known_name(name) is some(known) { return known }
  line.entries
    .filter(entry => columns[entry.column].holds_labels() and not @unit_columns.has(entry.column))
    .filter_map(entry => @known_name(bare_name(entry.source.key)))
    .last()
}

// A label such as トン計 names the shipments that have that unit in a 単位 column, in any spelling.
fn GroupNames.known_name(self, name: Str) -> Text? {
  if @has(name) { return name }
  if not @unit_columns.is_empty() and @has(unit_key(name)) { unit_key(name) } else { none }
}
