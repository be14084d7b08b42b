// Reads the marks that headings give to columns, as in 国内(B), and the formulas that name them, as
// in 合計(B+C). This goes by a heading's text, since its key has 1 for ①.
import unicode
import ./cell { Cell }
import ./text { contains_any, key_of }
import ./vocabulary { brackets, names_period }

// A `sum` only adds marks, each of them once. A `difference` has a minus. Words that are
// `hyphenated` may be a difference, a range or no formula at all.
pub type Formula = sum(marks: List<Text>) | difference | hyphenated(words: List<Text>)

pub fn marks_in(heading: Cell) -> List<Text> { parts_of(heading).filter(part => is_mark(part)) }

// Returns none for any other formula, too.
pub fn formula_in(heading: Cell) -> Formula? {
  parts = parts_of(heading)
  if parts.any(part => is_difference(part)) { return :difference }
  for part in parts {
    terms = part.split('+').map(term => Text(term))
    if terms.size >= 2 and terms.all(term => is_mark(term)) and Set.of(terms).size == terms.size {
      return :sum(terms)
    }
  }

  words = (try parts.first_where(part => part.has('-'))).split('-').map(word => key_of(word))
  if words.any(word => names_period(word)) { none } else { :hyphenated(words) }
}

pub fn marks_added_in(heading: Cell) -> List<Text> {
  if formula_in(heading) is some(:sum(marks)) { marks } else { [] }
}

// Whether a row is like (A) | (B) | (A+B).
pub fn are_marks_and_formulas(row: [Cell]) -> Bool {
  formulas = row.filter(cell => formula_in(cell) is not none)
  0 < formulas.size < row.size
    and row.all(cell => formulas.has(cell) or not marks_in(cell).is_empty())
}

// Returns what follows any name, with no brackets. 合計(D=B+C)(税抜) has the parts D, B+C and 税抜.
fn parts_of(heading: Cell) -> List<Text> {
  var text = heading.text.replace(" ", "")
  for (opening, closing) in brackets { text = text.replace(opening, "(").replace(closing, ")") }

  chars = text.char_list()
  name = chars[..chars.find_where(c => c == '(' or is_circled_number(c)) else 0]
  is_term = name.last() is some(last) and is_operator(last) and last != 'ー'
  rest = if is_term { text[..] } else { text[name.sum(c => c.utf8_size())..] }
  rest.replace(")(", "=").replace("(", "").replace(")", "").split('=').map(part => Text(part))
}

fn is_mark(text: Str) -> Bool {
  text.char_list() is [c] and (c is 'A'..='Z' | 'a'..='z' or is_circled_number(c))
}

fn is_circled_number(c: Char) -> Bool { c is '①'..='⑳' | '㉑'..='㉟' | '㊱'..='㊿' }

// Between words, a hyphen may be a range, as in 4-6月. Another operator shows it to be a minus.
fn is_difference(part: Str) -> Bool {
  terms = unicode.split_where(part, is_operator)
  if terms.size < 2 { return false }
  if terms.all(term => is_mark(term)) { return part.char_list().any(is_minus) }
  part.has('-') and contains_any(part, ["+", "×", "*", "÷"]) and not terms.any(names_period)
}

fn is_operator(c: Char) -> Bool { is_minus(c) or c is '+' | '×' | '*' | '÷' | '/' }

fn is_minus(c: Char) -> Bool { c is '-' | 'ー' | '‐' | '–' | '—' | '―' | '△' | '▲' }
