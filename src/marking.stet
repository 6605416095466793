// The rules for cutting a whole text into names, tokens and plain bytes. Claims use them to say
// what the scanner has to find, and none of this is built into the program.
import ./decoding { Stream, char_at, is_clean_start }
import ./matching { has_letter_at, name_at_start, spelled_by }
import ./roster { CustomerId, Roster }
import ./tokens { token_size }
import ./trie { Item }

part proofs/marking, proofs/marking_harm

// Plain text has a mark for each byte, so that how it was divided leaves no trace.
pub spec type Mark = byte(u8) | name(CustomerId, List<u8>) | token(CustomerId, List<u8>)

pub spec fn plain_marks(text: [u8]) -> [Mark] { text.map(byte => Mark.byte(byte)) }

// The size of the first character. A byte that isn't part of one stands alone.
pub spec fn first_size(text: [u8]) -> Int {
  claim text.is_empty() or 0 < result <= text.size

  if char_at(text, 0) is none { 1 } else { utf8_width(text[0]) }
}

// The marks of a text that has no tokens. Of names that overlap, the first wins.
pub spec fn name_marks(items: [Item], text: [u8], is_mid_word: Bool) -> [Mark] {
  decreases text.size

  if text.is_empty() { return [] }
  if name_at_start(items, text, is_mid_word) is some((owner, size)) {
    return [Mark.name(owner, text[..size])] + name_marks(items, text[size..], false)
  }

  size = first_size(text)
  plain_marks(text[..size]) + name_marks(items, text[size..], has_letter_at(text, 0, is_mid_word))
}

// Where the first customer's token starts, or else the text's size.
pub spec fn first_token(roster: Roster, text: [u8]) -> Int {
  claim 0 <= result <= text.size
  claim result == text.size or roster.token_at(text, result) is not none
  claim every at in 0..result { roster.token_at(text, at) is none }

  range_list(0, text.size).find_where(at => roster.token_at(text, at) is not none) else text.size
}

// Tokens are found first, and names in the text between them.
pub spec fn marks(roster: Roster, text: [u8], is_mid_word: Bool) -> [Mark] {
  decreases text.size

  start = first_token(roster, text)
  names = name_marks(roster.spellings.items(), text[..start], is_mid_word)
  owner = roster.token_at(text, start) else return names
  end = start + token_size
  names + [Mark.token(owner, text[start..end])] + marks(roster, text[end..], false)
}

// No listed name is left in the plain text, in any case or spacing, unless it has to be a whole
// word.
pub proof fn no_name_is_left(roster: Roster, text: [u8], name: [u8], at: Int, is_mid_word: Bool) {
  require spelled_by(roster.spellings.items(), name) is some(entry) and not entry.is_whole_word
  decreases text.size
  claim not has_plain_at(marks(roster, text, is_mid_word), name, at)

  start = first_token(roster, text)
  names = name_marks(roster.spellings.items(), text[..start], is_mid_word)
  no_name_is_left_between_tokens(roster.spellings.items(), text[..start], name, at, is_mid_word)
  if roster.token_at(text, start) is not none {
    no_name_is_left(roster, text[start + token_size..], name, at - names.size - 1, false)
  }
}

// Whatever is marked as a customer's name is one of that customer's spellings.
pub proof fn no_name_is_mistaken(roster: Roster, text: [u8], is_mid_word: Bool) {
  decreases text.size
  claim has_true_names(roster.spellings.items(), marks(roster, text, is_mid_word))

  start = first_token(roster, text)
  no_name_is_mistaken_between_tokens(roster.spellings.items(), text[..start], is_mid_word)
  if roster.token_at(text, start) is not none {
    no_name_is_mistaken(roster, text[start + token_size..], false)
  }
}

spec fn has_plain_at(all: [Mark], text: [u8], at: Int) -> Bool {
  0 <= at <= all.size - text.size
    and every offset, byte in text { all[at + offset] == Mark.byte(byte) }
}

spec fn has_true_names(items: [Item], all: [Mark]) -> Bool {
  every mark in all {
    if mark is :name(owner, written) {
      spelled_by(items, written) is some(entry) and entry.owner == owner
    }
  }
}
