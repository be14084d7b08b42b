// Units of measure. Those of money are spelled out in currencies.stet.
import ./area { Area }
import ./currencies { is_known_anywhere, main_currency, other_currency }
import ./multipliers { without_multiplier }
import ./text { key_of }

// `text` is how the unit is printed, `key` is how it's compared, and `at` is the cell that states
// it.
pub type UnitFacts { pub readonly text: Text, pub readonly key: Text, pub readonly at: Area }
  // A unit is compared by the key of the very spelling that's printed.
  claim @key == unit_key(@text)

// The unit in a heading or a note is shared by many figures.
pub type Unit = Frozen<UnitFacts>

pub fn read_unit(text: Str, at: Area) -> Unit {
  Frozen.of(UnitFacts { text, key: unit_key(text), at })
}

// Returns the same key for every spelling of a unit.
pub fn unit_key(unit: Str) -> Text {
  key = key_of(unit)
  usual_spelling(key) else key
}

table usual_spelling(key: Str) -> Str? {
  "トン" or "mt" or "m/t" => "t"
  "キロ"                  => "kg"
  "リットル"              => "l"
  "cbm"                   => "m3"
  "c/s"                   => "ケース"
  else                    => main_currency(key)
}

// Takes the key of a unit of money, and returns the same one for every spelling and multiple of its
// currency.
pub fn currency_key(key: Str) -> Text {
  base = without_multiplier(key)
  other_currency(base) else usual_spelling(base) else base
}

// The key of the unit that a line has in each of some columns.
pub type LineUnits = List<Text?>

// A line that only fills in more columns than another doesn't have a different unit.
pub fn differ(first: LineUnits, second: LineUnits) -> Bool {
  require first.size == second.size

  claim if first is [one] and second is [other] {
    result == (one is not none and other is not none and one != other)
  }

  for index, unit in first {
    if unit is not none and second[index] is not none and unit != second[index] { return true }
  }

  has_unit_missing_from(first, second) and has_unit_missing_from(second, first)
}

fn has_unit_missing_from(units: LineUnits, others: LineUnits) -> Bool {
  units.any(unit => unit is not none and not others.has(unit))
}

pub type Dimension = money | weight | extent | count | ratio

// Returns none for a unit that isn't known.
pub fn dimension_of(unit: Str) -> Dimension? {
  key = key_of(unit)
  if basic_dimension(key) is some(dimension) { return dimension }

  (above, below) = key.cut('/')
  if basic_dimension(above) is not none and basic_dimension(try below) is not none { return :ratio }
  none
}

// Takes a unit's key.
pub fn is_unit_of_money(key: Str) -> Bool { dimension_in_note(key) == :money }

// Takes a unit's key. A note or a 単位 column may also give a unit that no figure is written with,
// such as 元 or 百万ドル. With a multiplier, a unit is another of the same kind.
pub fn dimension_in_note(key: Str) -> Dimension? {
  if basic_dimension(key) is some(dimension) { return dimension }

  base = without_multiplier(key)
  if other_currency(base) is not none { return :money }
  if basic_dimension(usual_spelling(base) else base) is some(dimension) { return dimension }

  (above, some(below)) = base.cut('/') else return none
  dimension_of("{without_multiplier(above)}/{without_multiplier(below)}")
}

table basic_dimension(key: Str) -> Dimension? {
  "g" or "kg" or "t" or "mt" or "m/t" or "キロ" or "トン" or "千トン" or "lb" => :weight
  "m" or "m2" or "m3" or "l" or "kl" or "リットル" or "cbm" => :extent
  "個" or "千個" or "箱" or "本" or "枚" or "台" or "袋" or "件" or "缶" or "巻" => :count
  "梱" or "俵" or "点" or "ケース" or "パレット" or "ダース" or "セット" => :count
  "pcs" or "c/s" or "ctn" or "teu" => :count
  "%"                              => :ratio
  else                             => if is_known_anywhere(key) { :money } else { none }
}

expect dimension_of("㎏") == :weight
expect dimension_of("円/kg") == :ratio
expect dimension_of("M/T") == :weight
expect dimension_of("税込") is none
