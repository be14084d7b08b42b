// Reads the units that notes state.
import ./cell { Cell }
import ./multipliers {
  has_multiplier, has_number, hints_at_multiplier, is_multiplier, is_round, without_multiplier,
}
import ./text { ends_with_any, key_of, starts_with_any }
import ./total_labels { bare_name }
import ./units { Unit, dimension_in_note, dimension_of, is_unit_of_money, read_unit, unit_key }
import ./vocabulary { meaning_of, unit_alone_in_note }

// A note may name the heading that a unit is for, as `subject`.
pub data NotedUnit { unit: Unit, subject: Text? }

pub fn units_in_notes(notes: [Cell]) -> List<NotedUnit> {
  found = notes.flat_map(note => if lone_unit(note, notes) is some(unit) {
    [NotedUnit { unit, subject: none }]
  } else {
    noted_units(note)
  })

  has_stray = notes.any(
    note => is_multiplier(bare_name(note.key)) and hints_at_multiplier(bare_name(note.key))
  )
  if has_stray { only_multiplied(found) } else { found }
}

// A multiplier that's part of no unit may be meant for any that has none.
fn only_multiplied(found: [NotedUnit]) -> List<NotedUnit> {
  found.filter(each => has_multiplier(each.unit.key))
}

// Reads a note such as (千円), or a unit with 単位 in a cell to its left.
fn lone_unit(note: Cell, notes: [Cell]) -> Unit? {
  unit = try unit_alone_in_note(note.text)
  is_marked = note.is_bracketed_unit()
    or notes.any(other => other.at.top == note.at.top and other.key is "単位" | "単位:")
  if is_marked { read_unit(closed_up(unit), note.at) } else { none }
}

// Reads a note such as (単位:トン、千円) or 単位:重量=kg 金額=円, even if it ends a title.
fn noted_units(note: Cell) -> List<NotedUnit> {
  text = note.text.replace("単 位", "単位")
  list = list_in(text) else return []
  has_colon = list.trim().starts_with(":")
  words = Words(list)

  var found = List<NotedUnit>(), subject: Text? = none, end = 0
  var has_stray = hints_at_multiplier(key_of(text[..text.size - list.size]))
  while end < words.all.size {
    start = end
    end += 1
    if words.is_subject(start) {
      subject = words.key(start, end)
      continue
    }

    if words.all[start].text == "in" and words.is_spaced(end) { continue }

    end = words.end_of_unit(start)
    key = words.key(start, end)
    is_named = subject is not none
    is_unit = is_named or (has_colon and found.is_empty()) or words.is_further_unit(start, end)
    if is_unit {
      unit = read_unit(closed_up(words.printed(start, end)), note.at)
      found.push(NotedUnit { unit, subject: subject.take() })
    }

    is_apart = not is_unit or (is_multiplier(key) and not is_named)
    if is_apart and hints_at_multiplier(key.trim_suffix("単位")) { has_stray = true }
    if words.may_abbreviate_multiplier(start) { has_stray = true }
  }

  if has_stray { only_multiplied(found) } else { found }
}

// Returns what follows the word 単位 or Unit, if that's a list of units.
fn list_in(text: Str) -> Str? {
  var rest = try (text.cut_text("単位").1 else text.cut_text("Unit").1)
  while is_about_prices(rest) { rest = try rest.cut_text("Unit").1 }

  list = rest.trim_prefix("s")
  if starts_with_any(list.trim(), [":", "は", "…"]) or rest.starts_with(" ") { list } else { none }
}

// Takes what follows Unit. Unit price: USD states a unit, but Unit price in USD per kg is only
// prose.
fn is_about_prices(rest: Str) -> Bool {
  words = Words(rest)
  words.is_spaced(0)
    and words.key(0, 1).trim_suffix("s") is "price" | "cost" | "value" | "weight"
    and (words.all.size == 1
      or (words.is_spaced(1) and dimension_in_note(unit_key(words.all[1].text)) is none))
}

// `gap` has the separators before it, and `start` is where it is in the list.
data Word { gap: Str, text: Str, start: Size }

// A unit is one of a list's words, or a run of them from `start` up to `end`.
type Words { list: Str, all: List<Word> }

fn Words.new(list: Str) -> Words {
  var all = List<Word>(), gap_start = 0, start = 0, at = 0
  for c in "{list} ".chars {
    if is_separator(c) and not is_inside_number(list, at) {
      if start < at {
        all.push(Word { gap: list[gap_start..start], text: list[start..at], start })
        gap_start = at
      }

      start = at + c.utf8_size()
    }

    at += c.utf8_size()
  }

  Words { list, all }
}

fn is_separator(c: Char) -> Bool {
  c is ' ' | ':' | '=' | ',' | '、' | '・' | '…' | '。' | 'は' | '(' | ')' | '[' | ']' | '【' | '】'
}

fn is_inside_number(text: Str, at: Int) -> Bool {
  text.get(at) == ','
    and [at - 1, at + 1, at + 2, at + 3].all(near => text.get(near)?.is_digit() == true)
}

fn Words.printed(self, start: Int, end: Int) -> Text {
  last = @all[end - 1]
  text = @list[@all[start].start..last.start + last.text.size]
  if text.contains("(") { return "{text})" }
  if end - start > 1 { text.trim_suffix(".").trim_suffix(";") } else { text }
}

fn Words.key(self, start: Int, end: Int) -> Text { key_of(@printed(start, end)) }

fn Words.is_spaced(self, at: Int) -> Bool { @all.get(at)?.gap == " " }

fn Words.is_subject(self, at: Int) -> Bool {
  dimension_of(@all[at].text) is none and meaning_of(@key(at, at + 1)) is not none
}

// The M in USD M may be a million, or meters.
fn Words.may_abbreviate_multiplier(self, at: Int) -> Bool {
  @all[at].text is "K" | "k" | "M" | "MM"
    and ((at > 0 and @is_spaced(at) and is_unit_of_money(@key(at - 1, at)))
      or (@is_spaced(at + 1) and is_unit_of_money(@key(at + 1, at + 2))))
}

// Enough for 百 万 人 民 元, or JPY in 100 millions.
const max_words = 8

// Returns the end of the longest run of words from `start` that's one unit.
fn Words.end_of_unit(self, start: Int) -> Int {
  var found = start + 1
  for end in start + 2..=min(start + max_words, @all.size) {
    if not @may_join(end - 1) { break }
    if @is_one_unit(start, end) and not @is_parted_from_its_unit(start, end) { found = end }
  }

  // As in 千 カナダ ドル and thousand metric tons.
  key = @key(start, found)
  goes_on = found > start + 1
    and dimension_in_note(key) is none
    and @is_spaced(found)
    and (ends_with_any(key, ["metric", "us", "japanese"]) or @all[found].text == "ドル")
  if goes_on { found + 1 } else { found }
}

// A bracket or a comma is only part of a unit beside a multiplier, as in JPY (million).
fn Words.may_join(self, at: Int) -> Bool {
  if @is_subject(at) or @all[at].text == "/" { return false }
  @is_spaced(at)
    or (@all[at].gap.trim() is "(" | ","
      and (is_multiplier(@key(at, at + 1))
        or (is_multiplier(@key(at - 1, at)) and hints_at_multiplier(@key(at - 1, at)))
        or links_multiplier(@key(at, at + 1))))
}

// It's a known unit, or else one word with a multiplier.
fn Words.is_one_unit(self, start: Int, end: Int) -> Bool {
  key = @key(start, end)
  if dimension_in_note(key) is not none { return true }

  words = @all[start..end].map(word => key_of(word.text)).filter(word => not links_multiplier(word))
  others = words.filter(word => not is_multiplier(word))
  others.size < words.size
    and others.size <= 1
    and others.join("").contains(without_multiplier(key))
    and not links_multiplier(@key(end - 1, end))
}

fn links_multiplier(key: Str) -> Bool { key is "of" | "in" | "x" | "×" }

// Whether a run ends in a multiplier that goes with the next word, as トン 千 does before 円. One
// that comes straight after a currency in English is that currency's.
fn Words.is_parted_from_its_unit(self, start: Int, end: Int) -> Bool {
  last = @all[end - 1]
  if not is_multiplier(key_of(last.text)) or not @is_spaced(end) or @is_subject(end) {
    return false
  }

  if is_multiplier(@key(start, end)) { return false }

  next = unit_key(@all[end].text)
  if not last.text.bytes[0].is_letter() { return looks_like_unit(next) }
  if last.gap != " " { return true }
  is_unit_of_money(next) or (looks_like_unit(next) and not is_unit_of_money(@key(start, end)))
}

// Takes a run that nothing shows to be a unit but its own words. One with a number may only be an
// amount, as in ドル(1ドル=150円) and 箱(20kg), unless it's the next item of the list.
fn Words.is_further_unit(self, start: Int, end: Int) -> Bool {
  key = unit_key(@printed(start, end))
  base = without_multiplier(key)
  is_like_unit = not base.is_empty() and looks_like_unit(base)
  gap = @all[start].gap.trim()
  is_listed = start == 0 or gap is "," | "、" | "・"
  if not has_number(key) {
    is_counted = is_listed and is_multiplier(@key(start, start + 1)) and not base.is_empty()
    return is_like_unit or looks_like_unit(key) or is_counted
  }

  (is_listed and dimension_in_note(key) is not none)
    or ((is_listed or gap.is_empty()) and is_like_unit and is_round(key, zeros: 2))
}

// Takes a key. A note may go on with words such as 税込. A unit that isn't known is usually one
// character, as 束 is, or is in katakana.
fn looks_like_unit(key: Str) -> Bool {
  counter = key.trim_prefix("千").trim_prefix("万")
  dimension_in_note(key) is not none
    or counter.char_count() == 1
    or counter.char_list().all(c => c is 'ァ'..='ー')
}

// Returns a unit as it's exported, with no spaces between kanji.
fn closed_up(unit: Str) -> Text {
  var closed = ""
  for word in unit.split(' ') {
    joins = closed.char_list().last() is some(last)
      and is_kanji(last)
      and word.char_list().first() is some(first)
      and is_kanji(first)
    if not closed.is_empty() and not joins { closed.push(' ') }
    closed.add(word)
  }

  closed
}

fn is_kanji(c: Char) -> Bool { c is '\u{4e00}'..='\u{9fff}' }
