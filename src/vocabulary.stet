// What the words in headings mean. Most functions take a cell's `key`. Those that take its `text`
// need its case, or return a unit as it's printed. `split_brackets` takes either.
import ./multipliers { has_number, is_round }
import ./text { ends_with_any, key_of }
import ./units

// A code only looks like a number, and a rate is a number that makes no sense to add up.
pub type Meaning = name | code | rate | money | weight | count | quantity | unit_name

pub fn meaning_of(key: Str) -> Meaning? {
  word = split_brackets(key).0
  if word is "年" | "月" | "日" | "番" | "順" | "便" | "#" | "id" { return :code }
  if word is "単位" | "unit" { return :unit_name }
  for (meaning, endings) in endings_by_meaning {
    if ends_with_any(word, endings) { return meaning }
  }

  none
}

// The first that matches wins.
const endings_by_meaning: [(Meaning, [Str])] = [
  (:name, ["品名", "品目", "商品", "得意先", "仕向地", "仕向先", "備考", "摘要", "item"]),
  (
    :code,
    ["no", "no.", "番号", "品番", "型番", "コード", "code", "伝票", "ロット", "規格", "サイズ"],
  ),
  (:code, ["日付", "月日", "年月", "出荷日", "納品日", "着日", "納期", "date"]),
  (
    :rate,
    ["単価", "単重", "入数", "率", "比", "レート", "平均", "累計", "残", "残高", "price", "rate"],
  ),
  (
    :money,
    ["額", "価格", "代金", "運賃", "費", "料金", "手数料", "保険料", "売上", "税", "amount"],
  ),
  (:weight, ["重量", "目方", "weight"]),
  (:count, ["個数", "件数", "箱数", "本数", "枚数", "台数"]),
  (:quantity, ["量", "数", "容積", "qty", "quantity"]),
]

// Takes a heading's text. Whether it ends in 番号 or the word No, as InvoiceNo does but Milano
// doesn't.
pub fn names_serial_number(text: Str) -> Bool {
  word = split_brackets(text).0.trim().trim_suffix(".")
  key = key_of(word)
  if not key.ends_with("no") { return key.ends_with("番号") }

  [before, n, _] = word.bytes.last_items(3) else return true
  not (before.is_letter() and n.is_letter()) or (before is 'a'..='z' and n == 'N')
}

pub fn names_an_amount(key: Str) -> Bool {
  meaning_of(key) is some(:rate | :money | :weight | :count | :quantity)
}

pub fn names_currencies(key: Str) -> Bool {
  (key.starts_with("通貨") or key.starts_with("currency"))
    and split_brackets(key).0 is "通貨" | "currency"
}

pub fn names_period(key: Str) -> Bool {
  word = split_brackets(key).0
  word is "上旬" | "中旬" | "下旬" | "上期" | "下期"
    or (word.bytes.any(byte => byte.is_digit())
      and ends_with_any(word, ["週", "月", "期", "年", "年度"]))
}

// Whether a rate is worked out from the amounts on its line, so that nothing is a multiple of it.
pub fn is_derived_rate(key: Str) -> Bool {
  ends_with_any(split_brackets(key).0, ["平均", "累計", "比"])
}

// Whether it's what a clerk writes in place of a figure. Several of these end as headings do.
pub fn is_amount_in_words(key: Str) -> Bool {
  amounts_in_words.has(key) or often_heads_amounts(key) or heads_nothing(key)
}

const amounts_in_words: [Str] = [
  "少量", "微量", "適量", "全量", "同量", "若干", "少数", "多数", "同数", "別途", "実費", "時価",
  "全額", "半額", "同額",
]

// These amounts in words are never headings.
pub fn heads_nothing(key: Str) -> Bool {
  key == "一式" or key.strip_prefix("約")?.bytes.first() is some('0'..='9')
}

// These are as likely to be over a column of figures as in it.
pub fn often_heads_amounts(key: Str) -> Bool {
  key is "無償" | "無料" | "無税" | "免税" | "非課税" | "欠品" | "欠航" | "休止"
}

// Whether it may only happen to end as a heading does, as 電源コード may, but not 商品コード.
pub fn may_name_goods(key: Str) -> Bool {
  ["コード", "商品", "ロット", "サイズ"].any(ending => {
    start = key.strip_suffix(ending) else return false
    not start.is_empty()
      and meaning_of(start) is none
      and not ends_with_any(start, ["品", "先", "客"])
  })
}

// Splits off what a text has in brackets at its end, as in 重量(kg).
pub fn split_brackets(text: Str) -> (Str, Str?) {
  for (opening, closing) in brackets {
    inner = text.strip_suffix(closing) else continue
    if inner.cut_text(opening) is (before, some(inside)) { return (before, inside) }
  }

  (text, none)
}

pub const brackets: [(Str, Str)] = [("(", ")"), ("[", "]"), ("【", "】"), ("〔", "〕"), ("<", ">")]

// Returns the unit that a heading states, as in 重量(kg), (単位:kg) or just kg.
pub fn unit_in_heading(text: Str) -> Str? {
  unit = stated_unit(text)
  if units.dimension_of(unit) is not none { unit } else { none }
}

fn stated_unit(text: Str) -> Str {
  (before, inside) = split_brackets(text)
  (inside else before).trim_prefix("単位").trim_prefix(":").trim()
}

// Returns the unit if that's all that a text says. A note may name any currency, as (元) does. Of
// those with a number, (1,000円) may be a unit, but 1,000円 and (300円) are amounts.
pub fn unit_alone_in_note(text: Str) -> Str? {
  (before, inside) = split_brackets(text)
  if inside is not none and not before.is_empty() { return none }

  unit = stated_unit(text)
  key = key_of(unit)
  if units.dimension_in_note(key) is none { return none }
  if has_number(key) and (inside is none or not is_round(key, zeros: 3)) { none } else { unit }
}

pub fn is_only_a_unit(text: Str) -> Bool {
  unit_in_heading(text) is not none and split_brackets(text) is ("", _) | (_, none)
}

pub fn without_unit(key: Str) -> Str {
  if unit_in_heading(key) is none { return key }
  if split_brackets(key) is (before, some(_)) { before } else { "" }
}

expect meaning_of("伝票no.") == :code
expect meaning_of("重量(kg)") == :weight
expect meaning_of("入数") == :rate
expect meaning_of("4月") is none
expect unit_in_heading("金額 (千円)") == "千円"
expect unit_in_heading("(単位:kg)") == "kg"
expect unit_in_heading("金額(税込)") is none
expect ["重量(kg)", "kg", "金額(税込)"].map(key => without_unit(key)) == ["重量", "", "金額(税込)"]
