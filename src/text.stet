// Normalizes the text of a cell.
import unicode

// Returns the ordinary form of a full-width character. NFKC would do too much here, since it turns
// 10² into 102, and a footnote's ① into a digit.
fn narrow(c: Char) -> Char {
  // A full-width digit becomes the same digit, and nothing else becomes a digit or stops being one.
  claim if c is '\u{ff10}'..='\u{ff19}' { Int(result) - 0x30 == Int(c) - 0xff10 }
  claim if c is '0'..='9' { result == c }
  claim if result is '0'..='9' { c is '0'..='9' | '\u{ff10}'..='\u{ff19}' }

  match c {
    '\u{ff01}'..='\u{ff5e}' => Char(u8(Int(c) - 0xfee0))
    '\u{ffe5}' => '¥'
    '\u{2212}' => '-'
    else => if c.is_space() { ' ' } else { c }
  }
}

// Returns the text as it's exported: on one line, with ordinary digits and single spaces.
pub fn tidy(raw: Str) -> Text {
  var narrowed = ""
  for c in raw.chars { narrowed.push_char(narrow(c)) }
  narrowed.words().list().join(" ")
}

// Returns the form in which labels are compared. Clerks space words out to fill a cell, as in 合
// 計.
pub fn key_of(text: Str) -> Text {
  if text.is_ascii() { return text.replace(" ", "").lower_ascii() }
  unicode.nfkc(text).replace(" ", "").lower_ascii()
}

pub fn starts_with_any(text: Str, prefixes: [Str]) -> Bool {
  prefixes.any(prefix => text.starts_with(prefix))
}

pub fn ends_with_any(text: Str, suffixes: [Str]) -> Bool {
  suffixes.any(suffix => text.ends_with(suffix))
}

pub fn contains_any(text: Str, parts: [Str]) -> Bool { parts.any(part => text.contains(part)) }

expect tidy("　１，２３４．５\n ｋｇ ") == "1,234.5 kg"
expect tidy("10² ①") == "10² ①"
expect tidy("\u{3000} \t") == ""
expect key_of("合 計 ｹｰｽ No") == "合計ケースno"
