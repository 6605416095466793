// The rules for which name, if any, a text starts with. Claims use them to say what the search in
// spellings.stet has to find, and none of this is built into the program.
import ./decoding { Stream, char_at, decoded, is_clean_start }
import ./folding {
  is_blank, continues_word, exact_form, folded, folded_text, gap_at_end, is_invisible, run_at_end,
  takes_accents,
}
import ./roster { CustomerId }
import ./trie { Entry, Form, Item, lookup }

part proofs/matching

// A name has no run of over 1,000 whitespace characters, or of over 1,000 invisible ones and
// accents.
pub spec fn has_short_runs(chars: [Char]) -> Bool {
  if chars.is_empty() { return true }
  gap_at_end(chars) <= 1000
    and run_at_end(chars) <= 1000
    and has_short_runs(chars[..chars.size - 1])
}

// The folded spelling that these bytes are one way to write. It's none if they can't be a name.
// Whitespace and invisible characters before or after a name aren't part of it.
pub spec fn key_written_as(written: [u8]) -> List<Char>? {
  chars = try decoded(written)
  (first, last) = (try chars.first(), try chars.last())
  if is_blank(first) or is_blank(last) { return none }
  if not has_short_runs(chars) { return none }
  folded_text(written)
}

pub spec fn has_accents_of(written: [u8], form: Form) -> Bool {
  // Only a proof's text can be longer.
  written.size <= Size.max_items() and exact_form(written) == form.exact
}

// Which of the spellings that have its key a text is. If they aren't all one customer's, it needs a
// spelling's own accents.
pub spec fn chosen(forms: [Form], written: [u8]) -> Entry? {
  first = try forms.first()
  if every form in forms { form.entry.owner == first.entry.owner } { return first.entry }
  forms.first_where(form => has_accents_of(written, form))?.entry
}

pub spec fn spelled_by(items: [Item], written: [u8]) -> Entry? {
  chosen(lookup(items, try key_written_as(written)), written)
}

pub spec fn has_letter_at(text: [u8], at: Int, is_mid_word: Bool) -> Bool {
  char_at(text, at) is some(char) and continues_word(char, is_mid_word)
}

pub spec fn last_is_letter(chars: [Char]) -> Bool {
  chars.last() is some(last) and continues_word(last, last_is_letter(chars[..chars.size - 1]))
}

pub spec fn ends_in_letter(written: [u8]) -> Bool {
  decoded(written) is some(chars) and last_is_letter(chars)
}

// Where the invisible characters at `at` end, or else the first `limit` of them.
pub spec fn past_invisible(text: [u8], at: Int, limit: Int) -> Int {
  decreases limit
  claim result >= at and (at > text.size or result <= text.size)

  if limit > 0 and char_at(text, at) is some(char) and is_invisible(char) {
    past_invisible(text, at + utf8_width(text[at]), limit - 1)
  } else {
    at
  }
}

// A word is taken to go on if over 1,000 invisible characters follow it.
pub spec fn precedes_letter(text: [u8], end: Int) -> Bool {
  0 <= end <= text.size
    and has_letter_at(text, past_invisible(text, end, 1000), ends_in_letter(text[..end]))
}

pub spec fn splits_word(text: [u8], end: Int) -> Bool {
  precedes_letter(text, end) and ends_in_letter(text[..end])
}

// What's known of the place where a text starts. `shield` is how many of its first bytes are part
// of a bad token, and so can't be a name by themselves.
pub spec data Place { is_mid_word: Bool, shield: Int = 0 }

// The customer whose name the text's first `size` bytes match.
pub spec fn owner_of_first(items: [Item], text: [u8], size: Int, place: Place) -> CustomerId? {
  if not (0 < size <= text.size) or size <= place.shield { return none }
  entry = try spelled_by(items, text[..size])
  if entry.is_whole_word and (place.is_mid_word or precedes_letter(text, size)) { return none }
  entry.owner
}

// The size of the best match that's no longer than `limit`, or 0 if there's none.
pub spec fn best_size(items: [Item], text: [u8], limit: Int, place: Place) -> Int {
  claim result == 0
    or (0 < result <= limit and owner_of_first(items, text, result, place) is not none)

  if limit <= 0 { return 0 }
  shorter = best_size(items, text, limit - 1, place)
  if owner_of_first(items, text, limit, place) is none { return shorter }
  if splits_word(text, limit) and shorter > 0 and not splits_word(text, shorter) {
    shorter
  } else {
    limit
  }
}

// The owner and the size of the name that the text starts with.
pub spec fn name_at_start(items: [Item], text: [u8], place: Place) -> (CustomerId, Int)? {
  claim if result is some((_, size)) { 0 < size <= text.size }

  size = best_size(items, text, text.size, place)
  (try owner_of_first(items, text, size, place), size)
}

// Whether a letter comes just before `at`. `was_mid_word` says that of the text's start.
pub spec fn is_mid_word_at(text: [u8], at: Int, was_mid_word: Bool) -> Bool {
  if at <= 0 { return was_mid_word }
  before = is_mid_word_at(text, at - 1, was_mid_word)
  if char_at(text, at - 1) is some(char) { continues_word(char, before) } else { before }
}

pub spec fn starts_inside_word(text: [u8], at: Int, was_mid_word: Bool) -> Bool {
  is_mid_word_at(text, at, was_mid_word) and has_letter_at(text, at, true)
}

// The size of the whitespace and the invisible characters at the start.
pub spec fn blank_size(text: [u8]) -> Int {
  decreases text.size
  claim 0 <= result <= text.size

  char = char_at(text, 0) else return 0
  size = utf8_width(text[0])
  if is_blank(char) { size + blank_size(text[size..]) } else { 0 }
}

// No more text could change which name this text starts with, if any.
pub spec fn is_settled(items: [Item], text: [u8], place: Place) -> Bool {
  every whole: Stream {
    if is_clean_start(text, whole.bytes) {
      name_at_start(items, whole.bytes, place) == name_at_start(items, text, place)
    }
  }
}

// If any spelling matches, a name is found. It only splits a word if they all do, and of those that
// are alike in that, it's the longest.
pub proof fn best_match_wins(items: [Item], text: [u8], other: Int, place: Place) {
  require owner_of_first(items, text, other, place) is not none
  claim name_at_start(items, text, place) is some((_, size))
    and (not splits_word(text, size) or splits_word(text, other))
    and (splits_word(text, size) != splits_word(text, other) or other <= size)

  best_is_no_worse(items, text, text.size, other, place)
}
