// Folds characters, so that a name matches whatever its case, its accents, its width, its kind of
// hyphen or quote and the invisible characters in it.
import unicode
import ./decoding { decoded }

// Characters that fold to the same one match each other.
pub inline fn fold(char: Char) -> Char {
  if is_ascii_letter(char) { return char.lower_ascii() }
  if char.is_space() { return ' ' }
  if Int(char) < 0x80 {
    return if char == '`' { '\'' } else { char }
  }

  if is_hyphen(char) { return '-' }
  if is_apostrophe(char) { return '\'' }
  if char is '“' | '”' | '„' | '\u{201f}' | '«' | '»' { return '"' }
  unicode.fold_char(narrowed(char))
}

// The ASCII character for a full-width form.
inline fn narrowed(char: Char) -> Char {
  if char is '\u{ff01}'..='\u{ff5e}' { Char(u32(Int(char) - 0xfee0)) } else { char }
}

// Most characters are these, so they're tried first.
inline fn is_ascii_letter(char: Char) -> Bool { Int(char) < 0x80 and u8(Int(char)).is_letter() }

inline fn is_hyphen(char: Char) -> Bool {
  narrowed(char) is '-' | '\u{2010}'..='\u{2015}' | '\u{2043}' | '\u{2212}' | '\u{fe58}'
    | '\u{fe63}'
}

inline fn is_apostrophe(char: Char) -> Bool {
  narrowed(char) is '\'' | '’' | '‘' | 'ʼ' | '´' | '`' | '\u{2bb}' | '\u{201b}' | '\u{2032}'
}

// The first of these is the soft hyphen.
pub inline fn is_invisible(char: Char) -> Bool {
  char >= '\u{ad}' and unicode.is_default_ignorable(char)
}

pub inline fn is_blank(char: Char) -> Bool { char.is_space() or is_invisible(char) }

pub fn visible_part(text: Str) -> Text {
  var visible = ""
  for char in text.chars {
    if not is_invisible(char) { visible.push_char(char) }
  }

  visible
}

// Only letters that have a case count, since Chinese and Japanese put no spaces around a name. Such
// a letter's accent is part of it, even if it's a separate character. An invisible character
// neither ends a word nor begins one.
pub inline fn continues_word(char: Char, is_mid_word: Bool) -> Bool {
  has_case(char) or (is_mid_word and (is_accent(char) or is_invisible(char)))
}

inline fn has_case(char: Char) -> Bool {
  if Int(char) < 0x80 {
    u8(Int(char)).is_letter()
  } else {
    unicode.is_lower(char) or unicode.is_upper(char)
  }
}

// In any script. ʼ and the ʻokina aren't, as they fold to an apostrophe.
inline fn is_letter(char: Char) -> Bool { is_ascii_letter(char) or unicode.is_letter(fold(char)) }

// A diacritic that doesn't count when it's on a letter. The iota subscript folds to a letter.
inline fn is_accent(char: Char) -> Bool { char is '\u{300}'..='\u{36f}' and char != '\u{345}' }

// An accent, or any other combining character that belongs to the character before it.
fn is_diacritic(char: Char) -> Bool {
  Int(char) >= 0x300
    and unicode.category(char) is :nonspacing_mark | :spacing_mark
    and not has_case(char)
    and not is_invisible(char)
}

// Each diacritic becomes a separate character, and they come in Unicode's standard order. In
// Turkish the capital of i is İ, so a dot on an i is part of the letter and not an accent.
fn decomposed_capitals(text: Str) -> List<Char> {
  var chars = List<Char>(), follows_i = false
  for char in unicode.nfd(unicode.upper(text)).chars {
    if not (follows_i and char == '\u{307}') { chars.push(char) }
    follows_i = narrowed(char) == 'I'
  }

  chars
}

fn without_accents(chars: [Char]) -> List<Char> {
  var kept = List<Char>(), is_on_letter = false
  for char in chars {
    if is_on_letter and is_accent(char) { continue }
    kept.push(char)
    if not is_diacritic(char) { is_on_letter = is_letter(char) }
  }

  kept
}

// A letter's diacritics may be written in any order, so they can't be compared one at a time. Those
// that count all fold to this, and a key ends with a list of which ones they were.
pub const any_diacritic: Char = '\u{300}'

// This sets that list apart, since nothing folds to it.
pub const before_diacritics: Char = '\n'

pub fn diacritics_in(text: [u8]) -> List<Char> {
  without_accents(decomposed_capitals(visible_part(text.utf8_lossy()))).filter(is_diacritic)
}

// Texts that have the same key have the same accents too if these are equal.
pub fn exact_form(text: [u8]) -> List<Char> {
  capitals = decomposed_capitals(unicode.fold_full(visible_part(text.utf8_lossy())))
  capitals.filter(char => not char.is_space()).map(fold)
}

pub type Parts = List<Char> where it.size > 0

// What a character folds to where `fold` won't do, as ß does to ss, é to e, and バ to ハ and a
// diacritic.
pub inline fn parts_of(char: Char) -> read Parts? {
  if Int(char) < 0x80 { none } else { expansions.get(char) }
}

pub inline fn has_diacritic(char: Char) -> Bool {
  claim result == folded_char(char).has(any_diacritic)

  if parts_of(char) is some(parts) { parts.has(any_diacritic) } else { fold(char) == any_diacritic }
}

// How many whitespace characters there are at the end, if invisible ones are left out.
pub spec fn gap_at_end(chars: [Char]) -> Int {
  claim result >= 0

  last = chars.last() else return 0
  before = gap_at_end(chars[..chars.size - 1])
  if is_invisible(last) { before } else if last.is_space() { before + 1 } else { 0 }
}

// How many invisible characters and separate accents there are at the end.
pub spec fn run_at_end(chars: [Char]) -> Int {
  claim result >= 0

  last = chars.last() else return 0
  if is_invisible(last) or is_accent(last) { run_at_end(chars[..chars.size - 1]) + 1 } else { 0 }
}

pub spec fn folded_char(char: Char) -> [Char] {
  claim not result.is_empty()

  parts_of(char) else [fold(char)]
}

// An accent after these characters would be on a letter.
pub spec fn takes_accents(chars: [Char]) -> Bool {
  last = chars.last() else return false
  if is_invisible(last) or is_accent(last) { return takes_accents(chars[..chars.size - 1]) }
  not last.is_space()
    and (is_letter(last) or (is_diacritic(last) and takes_accents(chars[..chars.size - 1])))
}

pub spec fn ends_in_hyphen(chars: [Char]) -> Bool {
  last = chars.last() else return false
  if is_invisible(last) { ends_in_hyphen(chars[..chars.size - 1]) } else { is_hyphen(last) }
}

// Invisible characters, a letter's accents and whitespace after a hyphen don't count. Any other run
// of whitespace counts as one character.
pub spec fn is_skipped(before: [Char], char: Char) -> Bool {
  if is_invisible(char) { return true }
  if char.is_space() { return gap_at_end(before) > 0 or ends_in_hyphen(before) }
  is_accent(char) and takes_accents(before)
}

pub spec fn folded(chars: [Char]) -> [Char] {
  last = chars.last() else return []
  before = chars[..chars.size - 1]
  folded(before) + if is_skipped(before, last) { [] } else { folded_char(last) }
}

// A text's key. Texts match if these are equal, unless two customers have that key.
pub spec fn folded_text(text: [u8]) -> [Char] {
  chars = folded(decoded(text) else [])
  if text.size > Size.max_items() { return chars }  // Only a proof's text can be this long.
  if chars.has(any_diacritic) { chars + [before_diacritics] + diacritics_in(text) } else { chars }
}

// What the characters so far end in, which decides whether the next one counts.
pub data Tail { gap: Int = 0, run: Int = 0, is_hyphen: Bool = false, is_letter: Bool = false }

pub spec fn Tail.is_of(self, chars: [Char]) -> Bool {
  @gap == gap_at_end(chars)
    and @run == run_at_end(chars)
    and @is_hyphen == ends_in_hyphen(chars)
    and @is_letter == takes_accents(chars)
}

pub inline fn Tail.skips(self, char: Char) -> Bool {
  if is_invisible(char) { return true }
  if char.is_space() { @gap > 0 or @is_hyphen } else { @is_letter and is_accent(char) }
}

pub inline fn Tail.after(self, char: Char) -> Tail {
  if is_invisible(char) { return Tail { ..self, run: @run + 1 } }
  if char.is_space() { return Tail { gap: @gap + 1 } }
  if is_accent(char) { return Tail { run: @run + 1, is_letter: @is_letter } }
  Tail {
    is_hyphen: is_hyphen(char),
    is_letter: is_letter(char) or (@is_letter and is_diacritic(char)),
  }
}

pub fn key_of(text: Str) -> List<Char> {
  claim result == folded_text(text)

  chars = text.char_list()
  prove decoded(text) == chars by { decoding.text_decodes(text) }
  var key = List<Char>(), tail = Tail {}
  for at, char in chars {
    invariant key == folded(chars[..at]) and tail.is_of(chars[..at])

    adds_nothing = tail.skips(char)
    tail = tail.after(char)
    if adds_nothing { continue }
    if parts_of(char) is some(parts) { key.extend(parts) } else { key.push(fold(char)) }
  }

  if key.has(any_diacritic) { key.append([before_diacritics] + diacritics_in(text)) }
  key
}

pub proof fn folds_one_more(chars: [Char], char: Char) {
  spec gap = if char.is_space() { gap_at_end(chars) + 1 } else { 0 }
  claim gap_at_end(chars + [char]) == if is_invisible(char) { gap_at_end(chars) } else { gap }
  claim folded(chars + [char])
    == folded(chars) + if is_skipped(chars, char) { [] } else { folded_char(char) }
}

const expansions: Map<Char, Parts> = find_expansions()

// No character outside these ranges has parts. Leaving the others out keeps builds quick.
const ranges_to_search = [
  (0x80, 0x3100),
  (0xa640, 0xd7a4),
  (0xf900, 0x1_2000),
  (0x1_3400, 0x1_3500),
  (0x1_6000, 0x1_7000),
  (0x1_bc00, 0x1_ea00),
  (0x2_f800, 0x2_fa1e),
]

fn find_expansions() -> Map<Char, Parts> {
  var found = Map<Char, Parts>(), codes = List<Int>()
  for (start, end) in ranges_to_search {
    for code in start..end {
      char = Char(u32(code))
      codes.clear()
      unicode.push_nfd_codes(edit codes, char)
      if codes == [code] and not has_case(char) and not is_diacritic(char) { continue }

      // By way of capitals, since those of ı and i are the same.
      capitals = without_accents(decomposed_capitals(unicode.fold_full("{char}")))
      parts = capitals.map(part => if is_diacritic(part) { any_diacritic } else { fold(part) })
      if parts != [fold(char)] { found[char] = parts }
    }
  }

  found
}
