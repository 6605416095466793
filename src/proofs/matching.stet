// Lemmas that let a search for a name stop before the end of the text.
part of matching

proof fn best_is_no_worse(items: [Item], text: [u8], limit: Int, other: Int, is_mid_word: Bool) {
  require other <= limit, owner_of_first(items, text, other, is_mid_word) is not none
  decreases limit

  spec size = best_size(items, text, limit, is_mid_word)
  claim size > 0 and (not splits_word(text, size) or splits_word(text, other))
  claim splits_word(text, size) != splits_word(text, other) or other <= size

  if other < limit { best_is_no_worse(items, text, limit - 1, other, is_mid_word) }
}

pub proof fn best_is_kept(items: [Item], text: [u8], from: Int, to: Int, is_mid_word: Bool) {
  require 0 <= from <= to <= text.size
  require every end in from + 1..to + 1 { spelled_by(items, text[..end]) is none }
  decreases to
  claim best_size(items, text, to, is_mid_word) == best_size(items, text, from, is_mid_word)

  if from < to { best_is_kept(items, text, from, to - 1, is_mid_word) }
}

// Nothing matches up to the middle of a character.
pub proof fn best_is_kept_inside_char(items: [Item], text: [u8], at: Int, is_mid_word: Bool) {
  require char_at(text, at) is not none, decoded(text[..at]) is not none

  spec last = at + utf8_width(text[at]) - 1
  claim best_size(items, text, last, is_mid_word) == best_size(items, text, at, is_mid_word)

  prove every end in at + 1..last + 1 { spelled_by(items, text[..end]) is none } by {
    decoding.decodes_through_next_char(text, at, end)
  }

  best_is_kept(items, text, at, last, is_mid_word)
}

proof fn folds_further(start: [Char], chars: [Char]) {
  require start.is_prefix_of(chars)
  decreases chars.size
  claim folded(start).is_prefix_of(folded(chars))
  claim if has_short_gaps(chars) { has_short_gaps(start) }
  claim if start.size < chars.size and gap_at_end(chars) == 0 {
    folded(start).size < folded(chars).size
  }

  if start.size < chars.size { folds_further(start, chars[..chars.size - 1]) }
}

// No spelling goes on from `chars` with the character `next`, where none stands for a bad byte.
pub spec fn is_dead_end(items: [Item], chars: [Char], next: Char?) -> Bool {
  char = next else return true
  not has_short_gaps(chars + [char])
    or (every item in items { not folded(chars + [char]).is_prefix_of(item.key) })
    or (every item in items {
      not folded(chars).is_prefix_of(item.key) or item.key == folded(chars)
    })
}

pub proof fn best_is_kept_after_dead_end(items: [Item], text: [u8], at: Int, is_mid_word: Bool) {
  require 0 <= at <= text.size
  require decoded(text[..at]) is some(chars) and is_dead_end(items, chars, char_at(text, at))
  claim best_size(items, text, text.size, is_mid_word) == best_size(items, text, at, is_mid_word)

  prove every end in at + 1..text.size + 1 { spelled_by(items, text[..end]) is none } by {
    decoding.decodes_through_next_char(text, at, end)
    if decoded(text[..end]) is some(longer) and char_at(text, at) is some(char) {
      chars = decoded(text[..at]) else []
      folds_further(chars, longer)
      folds_further(chars + [char], longer)
    }
  }

  best_is_kept(items, text, at, text.size, is_mid_word)
}
