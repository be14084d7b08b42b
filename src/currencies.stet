// All the ways to write a currency. Where a new one goes depends on where it has to be read:
//
// - Most only need a row in `other_currency`. They're then money in a note of units, a 単位 column
//   or a 通貨 column, with any multiplier. Each spelling is a unit of its own, and the code only
//   matches a 通貨 column with a note.
// - One in `main_currency` is also known in a heading and after a number, and its spellings are one
//   unit. There it only takes the multipliers that `is_known_anywhere` lists.
// - To be read before a number, it also has to be among the `signs_before_numbers`.
// - A further way for a heading to say yen, without being a unit, goes in `says_in_yen`.
//
// Which units have an allowance for rounding is a rule of its own, in rounding.stet.
import unicode
import ./multipliers { without_multiplier }
import ./text { contains_any, key_of, starts_with_any }
import ./units { is_unit_of_money, unit_key }

// Returns the one key for every spelling of a main currency.
pub table main_currency(key: Str) -> Str? {
  "円" or "¥" or "jpy"                        => "円"
  "usd" or "$" or "ドル" or "米ドル" or "us$" => "usd"
  "eur" or "ユーロ" or "€"                    => "eur"
  else                                        => none
}

// Returns the code for every spelling of another currency.
pub table other_currency(key: Str) -> Str? {
  "cny" or "元" or "人民元" or "rmb" => "cny"
  "krw" or "ウォン"                  => "krw"
  "gbp" or "ポンド"                  => "gbp"
  "thb" or "バーツ"                  => "thb"
  "hkd" or "香港ドル"                => "hkd"
  "twd" or "台湾ドル"                => "twd"
  "aud" or "豪ドル"                  => "aud"
  "sgd"                              => "sgd"
  else                               => none
}

// Whether it's a unit of money even in a heading, or after a number.
pub fn is_known_anywhere(key: Str) -> Bool {
  key is "千円" | "万円" | "百万円" | "億円" | "千ドル"
    or (main_currency(key) is not none and key is not "¥" | "€")
}

// What may stand before a number, with its unit if that isn't printed as it's written. The yen sign
// has the backslash's code in Japanese fonts.
pub const signs_before_numbers: [(Str, Str?)] = [
  ("¥", "円"),
  ("\\", "円"),
  ("$", none),
  ("US$", none),
  ("USD", none),
  ("JPY", none),
  ("EUR", none),
  ("€", none),
]

// Takes a heading's text. It may say so without stating a unit, as 円貨額 and 金額(円、税抜) do,
// but 金額(円/ドル) leaves it open.
pub fn says_in_yen(text: Str) -> Bool {
  if contains_any(key_of(text), ["円貨", "邦貨", "円換算"]) { return true }
  named = unicode.split_where(text, parts_words)
    .map(word => key_of(word))
    .filter(word => names_yen(word) or is_unit_of_money(word) or word is "外貨" | "外貨建")
  not named.is_empty() and named.all(names_yen)
}

fn parts_words(c: Char) -> Bool {
  c == ' ' or (unicode.is_punctuation_or_symbol(c) and c is not '¥' | '$' | '€' | '@')
}

fn names_yen(word: Str) -> Bool {
  unit_key(without_multiplier(word)) is "円" | "日本円" | "yen"
    or starts_with_any(word, ["円建", "円金額", "円価", "円額"])
}
