// A slow, plain model of the scanner, for tests to compare it with. It calls none of the program's
// code, so that one slip can't change both.
import unicode

pub data Name { spelling: Text, owner: Size, is_whole_word: Bool = false }

// A stretch of a text, in characters, that no name is found wholly within.
pub data Shield { start: Int, end: Int }

pub data Passage { chars: List<Char>, shields: List<Shield> = [] }

// Each row has an ASCII character, and those that match it apart from its full-width form.
pub const look_alikes: List<(Char, Text)> = [
  ('-', "\u{2010}\u{2011}\u{2012}\u{2013}\u{2014}\u{2015}\u{2212}\u{2043}\u{fe58}\u{fe63}"),
  ('\'', "’‘ʼ´`\u{2032}\u{201b}\u{2bb}"),
  ('"', "“”„\u{201f}«»"),
]

// Two texts are the same spelling, with the same accents, if these are equal.
pub fn in_capitals(text: Str) -> Text {
  var plain = ""
  for char in text.words().list().join(" ").chars {
    narrow = if char is '！'..='～' { unicode.nfkc("{char}").char_list()[0] } else { char }
    plain.push_char(look_alikes.first_where(row => row.1.contains("{narrow}"))?.0 else narrow)
  }

  unicode.nfd(unicode.upper(plain.replace("- ", "-")))
}

// They're the same but for accents if these are equal. An accent only goes if it's on a letter,
// which may have other diacritics too.
pub fn unaccented(text: Str) -> List<Char> {
  var kept = List<Char>()
  for char in in_capitals(text).chars {
    base = kept.last_where(earlier => unicode.category(earlier) is not :nonspacing_mark)
    is_on_letter = base is some(letter) and unicode.is_letter(letter)
    if not (is_on_letter and char is '\u{300}'..='\u{36f}') { kept.push(char) }
  }

  kept
}

// The name that the text is one way to write. Accents only count between two customers.
fn name_for(names: [Name], text: [Char]) -> Name? {
  words = text.map(char => if char.is_space() { " " } else { "{char}" }).join("")
  if words != words.trim() { return none }
  bare = unaccented(words)
  alike = names.filter(name => unaccented(name.spelling) == bare)
  is_shared = alike.any(name => name.owner != alike[0].owner)
  alike.first_where(name => not is_shared or in_capitals(name.spelling) == in_capitals(words))
}

pub fn is_found_anywhere(names: [Name], text: [Char]) -> Bool {
  name_for(names, text) is some(name) and not name.is_whole_word
}

// Whether this is part of what a person sees as one letter that has a case.
fn has_case(chars: [Char], at: Int) -> Bool {
  start = joined_chars(chars[..at + 1])
  unicode.graphemes(start).last() is some(seen) and unicode.upper(seen) != unicode.lower(seen)
}

pub fn is_inside_word(chars: [Char], at: Int) -> Bool {
  0 < at < chars.size and has_case(chars, at - 1) and has_case(chars, at)
}

fn joined_chars(chars: [Char]) -> Text { chars.map(char => "{char}").join("") }

// The end and the owner of each name that starts at `at`, shortest first. The last name that was
// taken ended at `plain_start`, and a word starts afresh there.
fn matches_at(names: [Name], passage: Passage, at: Int, plain_start: Int) -> List<(Int, Size)> {
  chars = passage.chars
  var matches = List<(Int, Size)>()
  for end in at + 1..=min(chars.size, at + 40) {
    name = name_for(names, chars[at..end]) else continue
    if passage.shields.any(shield => shield.start <= at and end <= shield.end) { continue }
    follows_letter = at > plain_start and has_case(chars[plain_start..], at - plain_start - 1)
    precedes_letter = end < chars.size and has_case(chars, end)
    if name.is_whole_word and (follows_letter or precedes_letter) { continue }
    matches.push((end, name.owner))
  }

  matches
}

// Those of them that neither start nor end inside a word.
pub fn clean_matches_at(
  names: [Name],
  passage: Passage,
  at: Int,
  plain_start: Int,
) -> List<(Int, Size)> {
  if is_inside_word(passage.chars[plain_start..], at - plain_start) { return [] }
  matches_at(names, passage, at, plain_start)
    .filter(((end, _)) => not is_inside_word(passage.chars, end))
}

// Shows each name as <customer:text>. It tries every spelling against every stretch of the text.
pub fn with_names_marked(names: [Name], text: Str, shields: [Shield] = []) -> Text {
  chars = text.char_list()
  passage = Passage { chars, shields }
  var output = "", at = 0, plain_start = 0
  while at < chars.size {
    matches = matches_at(names, passage, at, plain_start)
    var next = matches.last_where(((end, _)) => not is_inside_word(chars, end)) else matches.last()
    if next is none {
      output += "{chars[at]}"
      at += 1
      continue
    }

    // The first name, and then the rest of each that overlaps the one before.
    while next is some((end, owner)) {
      while chars[at].is_space() {
        output += "{chars[at]}"
        at += 1
      }

      output += "<{owner}:{joined_chars(chars[at..end])}>"
      next = none
      for start in at..end {
        for other in clean_matches_at(names, passage, start, plain_start) {
          if other.0 > (next?.0 else end) { next = other }
        }
      }

      at = end
    }

    plain_start = at
  }

  output
}

// The same for input that may have tokens, each of which is shown as [customer].
pub fn with_tokens_marked(tokens: [Text], names: [Name], text: Str) -> Text {
  for owner, token in tokens {
    (before, some(after)) = text.cut_text(token) else continue
    return with_tokens_marked(tokens, names, before)
      + "[{owner}]"
      + with_tokens_marked(tokens, names, after)
  }

  with_names_marked(names, text)
}

// Where an ASCII text has a customer's digits, or the marker word of a bad token.
pub fn shields_in(text: Str, digits: Str) -> List<Shield> {
  padded = " {text.lower_ascii()} "
  var shields = List<Shield>()
  for at in 0..text.size {
    if text[at..].starts_with(digits) { shields.push(Shield { start: at, end: at + 18 }) }
    after = padded[at + 1..].strip_prefix("standin") else continue
    is_alone = padded[at] is ' ' | '_' and after[0] == ' '
    if is_alone or after[0] == '_' or after.starts_with(digits) {
      shields.push(Shield { start: at, end: at + 7 })
    }
  }

  shields
}
