// Recognizes the words that label a total.
import unicode
import ./adjustment_labels { japanese_total }
import ./cell { Cell }
import ./text { ends_with_any, key_of }
import ./vocabulary { brackets, meaning_of, split_brackets }

// A total covers the shipments since the last total of its own rank or a higher one.
pub type Rank = Int where 1 <= it <= 4

// A plain 計 doesn't say how much it covers. A `figure` is a summary that isn't a sum.
pub table Level | rank: Rank {
  plain         | 1
  subtotal      | 1
  intermediate  | 2
  total         | 3
  grand         | 4
  running       | 4
  figure        | 1
}

// `name` is the group that it's the total of, as 東京 is in 東京計, or else is empty. A label is
// uncertain if it could also be the name of a product, as 圧力計 (a pressure gauge) is.
pub data TotalLabel { level: Level, name: Text = "", is_certain: Bool = true }

// The first that matches wins.
const endings: [(Str, Level)] = [
  ("総合計", :grand),
  ("総計", :grand),
  ("grandtotal", :grand),
  ("合計", :total),
  ("中計", :intermediate),
  ("小計", :subtotal),
  ("subtotal", :subtotal),
  ("sub-total", :subtotal),
  ("total", :plain),
  ("累計", :running),
  ("繰越", :figure),
  ("平均", :figure),
]

// What a summary is of, as in 4月合計額 and 前月繰越高.
const measures: [Str] = [
  "額", "金額", "高", "残高", "分", "単価", "値", "数量", "重量", "個数", "件数",
]

const periods: [Str] = ["日", "週", "月", "年", "期", "旬", "年度", "頁", "ページ"]

const ordinary_words: [Str] = [
  "時計", "設計", "会計", "統計", "温度計", "湿度計", "体温計", "体重計", "血圧計", "圧力計",
  "流量計", "電圧計", "電流計", "速度計", "歩数計",
]

pub fn total_label(cell: Cell) -> TotalLabel? {
  if not cell.is_words() or not may_be_label(cell.key) { return none }
  if japanese_total(cell) is some(word) { return read_label(word, word) }

  spaced = with_label_apart(cell.text) else return read_label(cell.text, cell.key, cell.names_group)
  read_label(spaced, key_of(spaced))
}

// Over a column, Amount before tax says what the shipments' own money is.
pub fn total_heading(cell: Cell) -> TotalLabel? {
  label = try total_label(cell)
  if japanese_total(cell) is none { label } else { none }
}

// Turns 佐藤物産(計) into 佐藤物産 計. The name may have brackets too, as (株)丸紅 does.
fn with_label_apart(text: Str) -> Text? {
  for (opening, closing) in brackets {
    if not text.contains(closing) { continue }
    parts = text.split_text(opening)
    for index in reverse 1..parts.size {
      (inside, some(_)) = parts[index].cut_text(closing) else continue
      if not is_certain_label(inside) { continue }

      name = parts[..index].join(opening)
      if bare_name(name).is_empty() or is_certain_label(name) { return none }
      after = text[name.size + opening.size + inside.size + closing.size..]
      return "{name.trim()} {inside.trim()}{after}"
    }
  }

  none
}

fn is_certain_label(text: Str) -> Bool { read_label(text, key_of(text))?.is_certain == true }

fn read_label(text: Str, key: Str, names_group: Bool = false) -> TotalLabel? {
  word = without_brackets(key)
  unnumbered = unicode.trim_where(word, c => c.is_digit())
  is_apart = has_name_apart(text)
  var label = if (is_apart or names_group) and unnumbered != "計" {
    total_of(word.trim_suffix("計"))
  } else {
    try (read_word(unnumbered, word) else read_name_after(word, text))
  }

  (before, inside) = split_brackets(key)
  if label.name.is_empty() and not before.is_empty() { label.name = inside else "" }
  if is_apart { label.is_certain = true }

  // 東京合計 may be one of several, under a 合計 of its own.
  if label.level == :total and not word.starts_with("合計") { label.level = :plain }
  label
}

// Returns a key or a text without the marks and brackets around it.
pub fn bare_name(key: Str) -> Str { unicode.trim_where(key, is_between_words) }

fn is_between_words(c: Char) -> Bool { c == ' ' or unicode.is_punctuation_or_symbol(c) }

// Returns a label's bare name, and leaves out what's in brackets after it too.
fn without_brackets(text: Str) -> Str {
  (before, inside) = split_brackets(text)
  bare_name(if before.is_empty() { inside else "" } else { before })
}

// A space sets the name apart in 東京 計 and 林 計, but not in a word that's spaced out, as 時 計,
// 東京 小 計 and 照 度 計 are.
fn has_name_apart(text: Str) -> Bool {
  if not text.contains(" 計") { return false }
  name = without_brackets(text).strip_suffix(" 計") else return false
  words = name.split(' ').list()
  if words.size > 1 and words.last_items(2).all(word => word.char_count() == 1) { return false }
  last = unicode.split_where(name, is_between_words).last() else ""
  last.char_count() != 1 or not is_known_word("{last}計")
}

fn is_known_word(word: Str) -> Bool {
  ordinary_words.has(word) or endings.any(((ending, _)) => ending == word)
}

// What would stand before 計 if a cell were a group's total, though it ends as goods do, like
// 大林建設計, or as another label does, like 田中計.
pub data HiddenName { name: Text, is_like_goods: Bool }

pub fn hidden_name(cell: Cell) -> HiddenName? {
  if not cell.is_words() or not cell.key.contains("計") { return none }
  word = without_brackets(cell.key)
  name = try word.strip_suffix("計")
  is_like_goods = ends_with_any(word, ordinary_words)
  if not is_like_goods and not endings.any(((ending, _)) => word.ends_with(ending)) { return none }

  // 温度計 and 東京 小計 are what they seem, even beside groups named 温度 and 東京小.
  if is_known_word(word) or is_known_word(try without_brackets(cell.text).split(' ').last()) {
    return none
  }

  HiddenName { name: bare_name(name), is_like_goods }
}

// This only saves time.
fn may_be_label(key: Str) -> Bool {
  text.contains_any(key, ["計", "総数", "total", "amount", "繰越", "平均"])
}

// `unnumbered` lacks the number that tells 小計1 from 小計2.
fn read_word(unnumbered: Str, word: Str) -> TotalLabel? {
  if word == "総数" { return TotalLabel { level: :grand } }
  if unnumbered == "計" { return TotalLabel { level: :plain } }
  for (ending, level) in endings {
    if word.strip_suffix(ending) is some(name) {
      return TotalLabel { level, name: bare_name(name) }
    }

    if word.cut_text(ending) is (name, some(measure)) and measures.has(measure) {
      return TotalLabel { level, name: bare_name(name) }
    }

    // As in 合計運賃, 合計 5件 and 小計1.
    rest = word.strip_prefix(ending) else continue
    if rest.bytes.first() is some('0'..='9')
        or meaning_of(rest) is some(:money | :weight | :count | :quantity) {
      return TotalLabel { level }
    }
  }

  name = try word.strip_suffix("計")
  if ends_with_any(word, ordinary_words) { none } else { total_of(name) }
}

fn total_of(name: Str) -> TotalLabel {
  TotalLabel { level: :plain, name: bare_name(name), is_certain: ends_with_any(name, periods) }
}

// A name after the label has to be set apart, as in 小計 東京, 小計:東京 and 小計A, but not in
// 合計機.
fn read_name_after(word: Str, text: Str) -> TotalLabel? {
  for (ending, level) in endings {
    rest = word.strip_prefix(ending) else continue
    name = bare_name(rest)
    if ending.ends_with("計") and (text.contains("計 ") or name != rest or name.size == 1) {
      return TotalLabel { level, name }
    }
  }

  none
}

pub fn is_certain_total(cell: Cell) -> Bool { total_label(cell)?.is_certain == true }
