// Keeps where a table's shipments and adjustments are so far, apart from `included` lines.
import ./grid { Line, Run }

pub type EarlierLines {
  // The indexes of the lines that are goods, of those that are adjustments, and of the taxes.
  pub readonly goods: List<Size> = [],
  pub readonly adjustments: List<Size> = [],
  pub readonly taxes: List<Size> = [],
  // The key of the latest tax's label.
  pub readonly tax_label: Text? = none,
  // The index after that of the latest line.
  pub readonly end: Size = 0,
}

pub fn EarlierLines.new() -> EarlierLines { EarlierLines {} }

pub fn EarlierLines.add(edit self, index: Size, line: Line) {
  if line.kind is :shipment { @goods.push(index) } else { @adjustments.push(index) }
  if line.is_tax() {
    @taxes.push(index)
    @tax_label = line.adjustment()?.label.key
  }

  @end = index + 1
}

pub fn EarlierLines.count_in(self, run: Run) -> Int {
  among(@goods, run).size + among(@adjustments, run).size
}

pub fn EarlierLines.are_only_adjustments(self, runs: [Run]) -> Bool {
  not @adjustments.is_empty() and runs.all(run => among(@goods, run).is_empty())
}

// Returns those of some lines' indexes that are in a run.
pub fn among(indexes: [Size], run: Run) -> [Size] {
  rest = indexes[indexes.partition_point(index => index < run.start)..]
  rest[..rest.partition_point(index => index < run.end)]
}
