// What a damaged or invented token looks like. The auditor lists these, and shielding keeps names
// from being found within them.
import ./roster { Roster }
import ./tokens { digit_count, marker, marker_word, token_size }

pub type Verdict =
  | unknown  // It has a token's form, but is no customer's.
  | damaged  // It has the marker word, a customer's digits or a token's look, but not its form.

// A longer word that starts with the marker is cut off here.
const max_suspect_size = 40

// The most bytes that `suspect_at` looks at.
pub const lookahead = max_suspect_size + marker.size

// Returns the verdict and the size of what the text starts with, which isn't a customer's token.
// `previous` is the byte before the text.
pub fn suspect_at(roster: Roster, text: [u8], previous: u8) -> (Verdict, Size)? {
  if not starts_with_marker(text) {
    if starts_with_lone_marker_word(text, previous) { return (:damaged, marker_word.size) }

    return if starts_with_customer_digits(roster, text) { (:damaged, digit_count) } else { none }
  }

  if tokens.is_well_formed(text.first_items(token_size)) { return (:unknown, token_size) }
  var size = marker.size
  while size < min(text.size, max_suspect_size) and is_word_byte(text[size]) {
    if starts_with_marker(text[size..]) { break }
    size += 1
  }

  (:damaged, size)
}

// Invisible characters can break up both the marker and the digits, so that `suspect_at` finds
// neither. This takes the next visible byte, keeps what looks like the start of a token in
// `visible`, and returns whether that's now all of one.
pub inline fn ends_broken_token(byte: u8, edit visible: List<u8>) -> Bool {
  if byte == marker[0] { visible.clear() } else if visible.is_empty() { return false }
  visible.push(byte)
  if not tokens.is_prefix(visible) { visible.clear() }
  visible.size == token_size
}

// The size of the customer's digits or the bad token's marker word that `visible` starts with.
// That's `written` without its invisible characters, and `previous` is the byte before `written`.
pub fn known_part_size(roster: Roster, visible: [u8], written: [u8], previous: u8) -> Size? {
  if starts_with_customer_digits(roster, visible) { return digit_count }
  if starts_with_joined_marker_word(roster, visible) { return marker_word.size }
  if starts_with_lone_marker_word(written, previous) { marker_word.size } else { none }
}

pub fn starts_with_marker(text: [u8]) -> Bool {
  text.first() is some('S' | 's') and text.first_items(marker.size).equals_no_case_ascii(marker)
}

fn starts_with_lone_marker_word(text: [u8], previous: u8) -> Bool {
  text.first() is some('S' | 's')
    and not is_alphanumeric(previous)
    and text.first_items(marker_word.size).equals_no_case_ascii(marker_word)
    and not (text.get(marker_word.size) is some(next) and is_alphanumeric(next))
}

// The marker word is a token's if the rest of the marker or a customer's digits follow it.
fn starts_with_joined_marker_word(roster: Roster, text: [u8]) -> Bool {
  text.first_items(marker_word.size).equals_no_case_ascii(marker_word)
    and (starts_with_marker(text) or starts_with_customer_digits(roster, text[marker_word.size..]))
}

fn starts_with_customer_digits(roster: Roster, text: [u8]) -> Bool {
  digits = text.slice(0, digit_count) else return false
  digits.all(byte => byte.is_digit()) and roster.owner_of(concat([marker, digits, "_"])) is not none
}

pub fn is_alphanumeric(byte: u8) -> Bool { byte.is_letter() or byte.is_digit() }

fn is_word_byte(byte: u8) -> Bool { is_alphanumeric(byte) or byte == '_' }
