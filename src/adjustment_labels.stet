// Recognizes the words that label a tax, a charge, a discount, or a part of another line, and
// the totals that go with them.
import ./amount { Amount }
import ./cell { Cell }
import ./text { contains_any, ends_with_any, key_of, starts_with_any }
import ./total_labels { bare_name, total_label }
import ./vocabulary { brackets }

// An `included` line repeats part of another, so nothing adds it. The first that fits wins.
pub type AdjustmentKind = included | tax | discount | charge

const included_openings: [Str] = ["うち", "内消費税"]
const tax_endings: [Str] = ["消費税", "tax", "vat"]
const discount_endings: [Str] = ["値引", "割引", "discount"]
const charge_endings: [Str] = ["運賃", "送料", "保険料", "手数料", "梱包費", "freight", "insurance"]

// Returns the first kind that a label fits.
pub fn kind_of(cell: Cell) -> AdjustmentKind? {
  if not cell.is_words() or not may_be_label(cell.key) { return none }
  if japanese_total(cell) is not none { return none }

  word = stem_of(cell.text)
  if starts_with_any(word, included_openings) and not begins_with_name(word, cell.text) {
    return :included
  }

  if ends_with_any(word, tax_endings) and not ends_with_name(word, cell.text) { return :tax }
  if ends_with_any(word, discount_endings) { return :discount }
  if ends_with_any(word, charge_endings) { :charge } else { none }
}

// Whether うち only begins a longer word, as in うちだ商店. A space sets it apart, unless the word
// is うちわ or is spaced out. Takes a text and its stem.
fn begins_with_name(word: Str, text: Str) -> Bool {
  if not word.starts_with("うち") { return false }
  if word.starts_with("うちわ") { return true }

  (before, rest) = text.cut_text("ち")
  after = rest else return false
  next = if before.ends_with("う") { after } else { after.trim_start() }
  next.char_list().first() is some('\u{3041}'..='\u{309f}') and not word.starts_with("うちその他")
}

// Whether Tax or VAT only ends a longer word, as in PENTAX. The stem has lost its spaces, so
// it's found again with each ending spoiled that comes straight after a letter.
fn ends_with_name(word: Str, text: Str) -> Bool {
  if word.ends_with("消費税") { return false }

  lower = text.lower_ascii()
  var spoiled = copy lower.bytes
  for at in 1..lower.size {
    if lower[at - 1].is_letter()
        and lower[at] is 't' | 'v'
        and lower[at + 1..].trim_start().starts_with("a") {
      spoiled[at] = '_'
    }
  }

  not ends_with_any(stem_of(spoiled.utf8_lossy()), tax_endings)
}

// This only saves time. Each of the words has one of these characters, and most goods have none.
fn may_be_label(key: Str) -> Bool {
  if not key.chars.any(c => c is 'う' | '税' | '引' | '賃' | '料' | '梱' | 'f' | 'u' | 'v' | 'x') {
    return false
  }

  contains_any(key, included_openings)
    or contains_any(key, tax_endings)
    or contains_any(key, discount_endings)
    or contains_any(key, charge_endings)
}

// Whether it's 消費税計 or 消費税合計, which may be written as 消費税等合計額 or 消費税(計).
pub fn is_total_of_taxes(cell: Cell) -> Bool {
  if cell.key.size < "消費税計".size or not cell.key.contains("消費税") { return false }
  word = stem_of(cell.text)
  name = word.strip_suffix("合計")
    else word.strip_suffix("計")
    else return word == "消費税" and total_label(cell)?.level == :plain

  stem_of(name) == "消費税"
}

const total_openings: [Str] = [
  "total", "grandtotal", "subtotal", "sub-total", "amount", "netamount",
]

// Returns 税抜合計 for a label such as Total before tax, and 税込合計 for one such as Amount incl.
// VAT.
pub fn japanese_total(cell: Cell) -> Str? {
  if not contains_any(cell.key, ["tax", "vat"]) { return none }
  word = stem_of(cell.text)
  bare = bare_name(word)
  opening = try total_openings.first_where(each => bare.starts_with(each))
  rest = bare[opening.size..]
  match (try (rest.strip_suffix("tax") else rest.strip_suffix("vat"))).trim_suffix(".") {
    "before" | "excl" | "excluding" => "税抜合計"
    "after" | "incl" | "including" => "税込合計"
    else => none
  }
}

// Whether it's a label such as ご請求額, which is a 合計 if it's straight below an adjustment.
pub fn is_amount_billed(cell: Cell) -> Bool {
  if not cell.key.contains("請求") { return false }
  var word = cell.key[..]
  while without_last_brackets(word) is some(shorter) { word = shorter }
  ends_with_any(word, ["請求額", "請求金額"])
}

// Returns a label's key without all that's ignored in it.
fn stem_of(text: Str) -> Text {
  key = key_of(split_rates(text).rest)
  var word = key[..]
  while (without_last_brackets(word) else without_final(word)) is some(shorter) { word = shorter }
  word
}

fn without_final(word: Str) -> Str? {
  word.strip_suffix("き") else word.strip_suffix("等") else word.strip_suffix("額")
}

// Takes off the brackets around a word, or else what's bracketed after it.
fn without_last_brackets(word: Str) -> Str? {
  for (opening, closing) in brackets + [("《", "》"), ("〈", "〉"), ("「", "」")] {
    inner = word.strip_suffix(closing) else continue
    var depth = 1
    for at in reverse 0..inner.size {
      if inner.bytes[at..].starts_with(closing) { depth += 1 }
      if inner.bytes[at..].starts_with(opening) { depth -= 1 }
      if depth == 0 {
        return if at == 0 { inner[opening.size..] } else { inner[..at] }
      }
    }
  }

  none
}

// The percentages in a text, and all else that it has.
pub data RatedText { rates: List<Amount>, rest: Text }

const number_bytes = ascii_set("0123456789,.")

// A mark that leads up to a rate goes with it, as in VAT @ 7.5% and 値引 △5%.
pub fn split_rates(text: Str) -> RatedText {
  var rates = List<Amount>(), rest = "", unread = text
  while unread.cut('%') is (before, some(after)) {
    spaced = before.trim_end()
    start = (spaced.bytes.find_last_where(byte => not number_bytes.has(byte)) else -1) + 1
    if amount.read_unsigned(spaced[start..].trim_prefix(",")) is some(rate) {
      rates.push(rate)
      rest.add(
        spaced[..start].trim_end()
          .trim_suffix("@")
          .trim_suffix("-")
          .trim_suffix("△")
          .trim_suffix("▲")
      )
    } else {
      rest.add("{before}%")
    }

    unread = after
  }

  RatedText { rates, rest: rest + unread }
}
