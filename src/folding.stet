// Folds characters, so that a name matches whatever its case, however its accents are written and
// whatever invisible characters are in it.
import unicode
import ./decoding { decoded }

// Characters that fold to the same one match each other.
pub inline fn fold(char: Char) -> Char {
  if char.is_space() { return ' ' }
  if is_hyphen(char) { return '-' }
  if char is '’' | '‘' | 'ʼ' | '´' | '`' { '\'' } else { unicode.fold_char(char) }
}

inline fn is_hyphen(char: Char) -> Bool { char is '-' | '\u{2010}'..='\u{2015}' | '\u{2212}' }

// The first of these is the soft hyphen.
pub inline fn is_invisible(char: Char) -> Bool {
  char >= '\u{ad}' and unicode.is_default_ignorable(char)
}

pub fn visible_part(text: Str) -> Text {
  var visible = ""
  for char in text.chars {
    if not is_invisible(char) { visible.push_char(char) }
  }

  visible
}

// Only letters that have a case count, since Chinese and Japanese put no spaces around a name. Such
// a letter's accent is part of it, even if it's a separate character. An invisible character
// neither ends a word nor begins one.
pub fn continues_word(char: Char, is_mid_word: Bool) -> Bool {
  has_case(char) or (is_mid_word and (char is '\u{300}'..='\u{36f}' or is_invisible(char)))
}

fn has_case(char: Char) -> Bool {
  if Int(char) < 0x80 {
    u8(Int(char)).is_letter()
  } else {
    unicode.is_lower(char) or unicode.is_upper(char)
  }
}

// A mark that belongs to the character before it.
fn is_accent(char: Char) -> Bool {
  Int(char) >= 0x300
    and unicode.category(char) is :nonspacing_mark | :spacing_mark
    and not has_case(char)
    and not is_invisible(char)
}

// In Turkish the capital of i is İ, so a dot on an i is part of the letter and not an accent.
const dot_above: Char = '\u{307}'

// The last two are the ligatures that end in one.
fn is_i(char: Char) -> Bool { char is 'i' | 'I' | 'ı' | '\u{fb01}' | '\u{fb03}' }

// Each accent becomes a separate character, and they come in Unicode's standard order.
fn decomposed(text: Str) -> List<Char> {
  var chars = List<Char>(), follows_i = false
  for char in unicode.nfd(text).chars {
    if not (follows_i and char == dot_above) { chars.push(char) }
    follows_i = is_i(char)
  }

  chars
}

// A letter's accents may be written in any order, so they can't be compared one at a time. They all
// fold to this, and a key ends with a list of which ones they were.
pub const any_accent: Char = '\u{300}'

// This sets that list apart, since nothing folds to it.
pub const before_accents: Char = '\n'

pub fn accents_in(text: [u8]) -> List<Char> {
  decomposed(unicode.upper(visible_part(text.utf8_lossy()))).filter(is_accent)
}

pub type Parts = List<Char> where it.size > 0

// What a character folds to where `fold` won't do, as ß does to ss, and é to an e and an accent.
pub fn parts_of(char: Char) -> read Parts? {
  if Int(char) < 0x80 { none } else { expansions.get(char) }
}

pub fn has_accent(char: Char) -> Bool {
  claim result == folded_char(char).has(any_accent)

  if parts_of(char) is some(parts) { parts.has(any_accent) } else { fold(char) == any_accent }
}

// How many whitespace characters there are at the end, if invisible ones are left out.
pub spec fn gap_at_end(chars: [Char]) -> Int {
  claim result >= 0

  last = chars.last() else return 0
  before = gap_at_end(chars[..chars.size - 1])
  if is_invisible(last) { before } else if last.is_space() { before + 1 } else { 0 }
}

// How many invisible characters there are at the end.
pub spec fn run_at_end(chars: [Char]) -> Int {
  claim result >= 0

  last = chars.last() else return 0
  if is_invisible(last) { run_at_end(chars[..chars.size - 1]) + 1 } else { 0 }
}

pub spec fn folded_char(char: Char) -> [Char] {
  claim not result.is_empty()

  parts_of(char) else [fold(char)]
}

pub spec fn ends_in_i(chars: [Char]) -> Bool {
  last = chars.last() else return false
  if is_invisible(last) { ends_in_i(chars[..chars.size - 1]) } else { is_i(last) }
}

pub spec fn ends_in_hyphen(chars: [Char]) -> Bool {
  last = chars.last() else return false
  if is_invisible(last) { ends_in_hyphen(chars[..chars.size - 1]) } else { is_hyphen(last) }
}

// An invisible character doesn't count, and nor does whitespace after a hyphen. Any other run of
// whitespace counts as one character, and so do an i and its dot.
pub spec fn is_skipped(before: [Char], char: Char) -> Bool {
  if is_invisible(char) { return true }
  if char.is_space() { return gap_at_end(before) > 0 or ends_in_hyphen(before) }
  char == dot_above and ends_in_i(before)
}

pub spec fn folded(chars: [Char]) -> [Char] {
  last = chars.last() else return []
  before = chars[..chars.size - 1]
  folded(before) + if is_skipped(before, last) { [] } else { folded_char(last) }
}

// Texts match if these are equal.
pub spec fn folded_text(text: [u8]) -> [Char] {
  chars = folded(decoded(text) else [])
  if text.size > Size.max_items() { return chars }  // Only a proof's text can be this long.
  if chars.has(any_accent) { chars + [before_accents] + accents_in(text) } else { chars }
}

// What the characters so far end in, which decides whether the next one counts.
pub data Tail { gap: Int = 0, run: Int = 0, is_hyphen: Bool = false, is_i: Bool = false }

pub spec fn Tail.is_of(self, chars: [Char]) -> Bool {
  @gap == gap_at_end(chars)
    and @run == run_at_end(chars)
    and @is_hyphen == ends_in_hyphen(chars)
    and @is_i == ends_in_i(chars)
}

pub inline fn Tail.skips(self, char: Char) -> Bool {
  if is_invisible(char) { return true }
  if char.is_space() { @gap > 0 or @is_hyphen } else { @is_i and char == dot_above }
}

pub inline fn Tail.after(self, char: Char) -> Tail {
  if is_invisible(char) { return Tail { ..self, run: @run + 1 } }
  if char.is_space() { return Tail { gap: @gap + 1 } }
  Tail { is_hyphen: is_hyphen(char), is_i: is_i(char) }
}

pub fn key_of(text: Str) -> List<Char> {
  claim result == folded_text(text)

  chars = text.char_list()
  prove decoded(text) == chars by { decoding.text_decodes(text) }
  var key = List<Char>(), tail = Tail {}
  for at, char in chars {
    invariant key == folded(chars[..at]) and tail.is_of(chars[..at])

    adds_nothing = tail.skips(char)
    tail = tail.after(char)
    if adds_nothing { continue }
    if parts_of(char) is some(parts) { key.extend(parts) } else { key.push(fold(char)) }
  }

  if key.has(any_accent) { key.append([before_accents] + accents_in(text)) }
  key
}

pub proof fn folds_one_more(chars: [Char], char: Char) {
  claim folded(chars + [char])
    == folded(chars) + if is_skipped(chars, char) { [] } else { folded_char(char) }
}

const expansions: Map<Char, Parts> = find_expansions()

// No character outside these ranges has parts. Leaving the others out keeps builds quick.
const ranges_to_search = [
  (0x80, 0x3100),
  (0xa640, 0xd7a4),
  (0xf900, 0x1_2000),
  (0x1_3400, 0x1_3500),
  (0x1_6000, 0x1_7000),
  (0x1_bc00, 0x1_ea00),
  (0x2_f800, 0x2_fa1e),
]

fn find_expansions() -> Map<Char, Parts> {
  var found = Map<Char, Parts>(), codes = List<Int>()
  for (start, end) in ranges_to_search {
    for code in start..end {
      char = Char(u32(code))
      codes.clear()
      unicode.push_nfd_codes(edit codes, char)
      if codes == [code] and not has_case(char) and not is_accent(char) { continue }

      // By way of capitals, since those of ı and i are the same.
      capitals = decomposed(unicode.upper(unicode.fold_full("{char}")))
      parts = capitals.map(part => if is_accent(part) { any_accent } else { fold(part) })
      if parts != [fold(char)] { found[char] = parts }
    }
  }

  found
}
