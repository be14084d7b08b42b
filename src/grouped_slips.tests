// Generated slips of several groups, each with a 小計. They're worked out as a clerk would, and
// know nothing of the rules for what a total or a base covers.
import ./report { Report }
import ./summary { report_of }

type Yen = Int where 1000 <= it <= 999_999

data Group { goods: Yen, more_goods: Yen?, freight: Yen? }

// The groups that one tax is on, and a discount that comes between them and the tax.
data Batch { first: Group, second: Group?, third: Group?, discount: u8?, rounds_up: Bool }

fn Batch.groups(self) -> List<Group> { [some(@first), @second, @third].filter_map(group => group) }

// `money` is the sum of all but the totals.
data Slip { lines: List<Text>, money: Int = 0, taxes: Int = 0 }

// With a 単位 column, what the totals cover is decided a second time.
fn Slip.new(has_units: Bool) -> Slip {
  Slip { lines: ["品名 | 数量 | {if has_units { "単位" } else { "備考" }} | 金額"] }
}

// The quantities go down, so that no shipment is the sum of others by chance.
fn Slip.add_goods(edit self, money: Int) {
  @lines.push("鋼材 | {900 - @lines.size} | t | {money}")
  @money += money
}

fn Slip.add_adjustment(edit self, label: Str, money: Int) {
  @lines.push("{label} | | | {money}")
  @money += money
}

fn Slip.add_total(edit self, label: Str, money: Int) { @lines.push("{label} | | | {money}") }

fn Slip.add_group(edit self, group: Group) {
  before = @money
  @add_goods(group.goods)
  if group.more_goods is some(money) { @add_goods(money) }
  if group.freight is some(money) { @add_adjustment("運賃", money) }
  @add_total("小計", @money - before)
}

// Adds all but the tax, and returns its base.
fn Slip.add_untaxed(edit self, batch: Batch) -> Int {
  before = @money
  for group in batch.groups() { @add_group(group) }
  if batch.discount is some(money) { @add_adjustment("値引", -Int(money)) }
  @money - before
}

// Returns the base.
fn Slip.add_batch(edit self, batch: Batch, error: Int = 0) -> Int {
  base = @add_untaxed(batch)
  tax = if batch.rounds_up { base.ceil_div(10) } else { base.floor_div(10) }
  @add_adjustment("消費税(10%)", tax + error)
  @taxes += tax + error
  base
}

fn Slip.report(self) -> Report { report_of(@lines.join("\n")) }

test "a tax on several subtotals has them all for its base, and is only reported if it's wrong" (
  exports: Group?,
  batch: Batch,
  error: i8,
  has_units: Bool,
) {
  var slip = Slip(has_units)
  if exports is some(group) {
    slip.add_group(group)
    slip.add_total("合計", slip.money)
  }

  base = slip.add_batch(batch, error: 2 * (error % 10))
  report = slip.report()
  expect report.adjustments.last()?.base == "{base}"
  expect report.messages().size == if error % 10 == 0 { 0 } else { 1 }
  expect report.messages().all(problem => problem.contains("10% of {base},"))
}

test "a tax on the last group agrees, whatever tax-free groups are above it" (
  exports: Group,
  group: Group,
  has_units: Bool,
) {
  var slip = Slip(has_units)
  slip.add_group(exports)
  base = slip.add_batch(Batch {
    first: group,
    second: none,
    third: none,
    discount: none,
    rounds_up: false,
  })

  expect slip.report().adjustments.last()?.base == "{base}" and slip.report().messages() == []
}

test "right subtotals and taxes agree, however the groups are taxed" (
  first: Batch,
  more: List<Batch>,
  has_units: Bool,
) {
  var slip = Slip(has_units), bases = List<Text>()
  for batch in [first] + more.first_items(3) { bases.push("{slip.add_batch(batch)}") }
  slip.add_total(each("合計", "総計", "税込合計", "累計"), slip.money)

  report = slip.report()
  expect report.messages() == [] and report.totals.all(total => total.status == :agrees)
  expect report.adjustments.filter_map(row => row.base) == bases
}

test "a group of just charges, or an empty one, may follow a tax and have its own" (
  first: Batch,
  freight: Yen?,
  last: Batch,
  has_units: Bool,
) {
  var slip = Slip(has_units)
  _ = slip.add_batch(first)
  if freight is some(money) { slip.add_adjustment("運賃", money) }
  slip.add_total("小計", freight else 0)
  slip.add_adjustment("消費税", (freight else 0) / 10)
  _ = slip.add_batch(last)
  slip.add_total("合計", slip.money)
  expect slip.report().messages() == []
}

test "a plain 計 under an adjustment is said to be just as far off as it is" (
  earlier: Batch?,
  batch: Batch,
  error: i8,
  has_units: Bool,
) {
  var slip = Slip(has_units)
  if earlier is some(above) { _ = slip.add_batch(above) }
  taxes_above = slip.taxes
  _ = slip.add_batch(batch)
  (label, right) = each(
    ("税込合計", slip.money),
    ("計", slip.money),
    ("税抜合計", slip.money - slip.taxes),
    ("消費税合計", slip.taxes),
    ("消費税計", slip.taxes - taxes_above),
  )

  slip.add_total(label, right + error % 30)
  expect slip.report().totals.last()?.difference == "{error % 30}"
}
