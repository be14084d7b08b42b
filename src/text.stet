// Normalizes the text of a cell.
import unicode

// Returns the ordinary form of a full-width character. NFKC would do too much here, since it turns
// 10² into 102, and a footnote's ① into a digit.
fn narrow(c: Char) -> Char {
  // A full-width digit becomes the same digit, and nothing else becomes a digit or stops being one.
  claim if c is '\u{ff10}'..='\u{ff19}' { Int(result) - 0x30 == Int(c) - 0xff10 }
  claim if c is '0'..='9' { result == c }
  claim if result is '0'..='9' { c is '0'..='9' | '\u{ff10}'..='\u{ff19}' }

  match c {
    '\u{ff01}'..='\u{ff5e}' => Char(u8(Int(c) - 0xfee0))
    '\u{ffe5}' => '¥'
    '\u{2212}' => '-'
    else => if c.is_space() { ' ' } else { c }
  }
}

// Returns the text as it's exported: on one line, with ordinary digits and single spaces.
pub fn tidy(raw: Str) -> Text {
  // Apart from spaces, it has the same characters in the same order, each in its ordinary form.
  claim without_spaces(result.char_list()) == ordinary_chars(raw)

  var tidied = "", owes_space = false
  for c in raw.chars {
    invariant without_spaces(tidied.char_list()) + ordinary_chars(_rest) == ordinary_chars(raw)

    ordinary = narrow(c)
    if ordinary != ' ' {
      if owes_space { tidied.push_char(' ') }
      tidied.push_char(ordinary)
    }

    owes_space = ordinary == ' ' and not tidied.is_empty()
  }

  tidied
}

spec fn without_spaces(chars: [Char]) -> [Char] { chars.filter(c => c != ' ') }

spec fn ordinary_chars(text: Str) -> [Char] { without_spaces(text.char_list().map(c => narrow(c))) }

// Returns the form in which labels are compared. Clerks space words out to fill a cell, as in 合
// 計.
pub fn key_of(text: Str) -> Text {
  if text.is_ascii() { return text.replace(" ", "").lower_ascii() }
  unicode.nfkc(text).replace(" ", "").lower_ascii()
}

pub fn starts_with_any(text: Str, prefixes: [Str]) -> Bool {
  prefixes.any(prefix => text.starts_with(prefix))
}

pub fn ends_with_any(text: Str, suffixes: [Str]) -> Bool {
  suffixes.any(suffix => text.ends_with(suffix))
}

pub fn contains_any(text: Str, parts: [Str]) -> Bool { parts.any(part => text.contains(part)) }

expect tidy("　１，２３４．５\n ｋｇ ") == "1,234.5 kg"
expect tidy("10² ①") == "10² ①"
expect tidy("\u{3000} \t") == ""
expect key_of("合 計 ｹｰｽ No") == "合計ケースno"

test "tidying keeps words apart, with one space between them" (words: List<u16>) {
  gap = each(" ", "\u{3000}", "\n\t ", "\r\u{c}\u{a0}")
  texts = words.map(word => "{word}")
  expect tidy("{gap}{texts.join(gap)}{gap}") == texts.join(" ")
}
