// Lemmas that let a search for a name stop before the end of the text.
part of matching

proof fn best_is_no_worse(items: [Item], text: [u8], limit: Int, other: Int, place: Place) {
  require other <= limit, owner_of_first(items, text, other, place) is not none
  decreases limit

  spec size = best_size(items, text, limit, place)
  claim size > 0 and (not splits_word(text, size) or splits_word(text, other))
  claim splits_word(text, size) != splits_word(text, other) or other <= size

  if other < limit { best_is_no_worse(items, text, limit - 1, other, place) }
}

pub proof fn best_is_kept(items: [Item], text: [u8], from: Int, to: Int, place: Place) {
  require 0 <= from <= to <= text.size
  require every end in from + 1..to + 1 { spelled_by(items, text[..end]) is none }
  decreases to
  claim best_size(items, text, to, place) == best_size(items, text, from, place)

  if from < to { best_is_kept(items, text, from, to - 1, place) }
}

// Nothing matches up to the middle of a character.
pub proof fn best_is_kept_inside_char(items: [Item], text: [u8], at: Int, place: Place) {
  require char_at(text, at) is not none, decoded(text[..at]) is not none

  spec last = at + utf8_width(text[at]) - 1
  claim best_size(items, text, last, place) == best_size(items, text, at, place)
  claim if is_decided(items, text, at, place) { is_decided(items, text, last, place) }

  prove every end in at + 1..last + 1 { spelled_by(items, text[..end]) is none } by {
    decoding.decodes_through_next_char(text, at, end)
  }
}

proof fn folds_further(start: [Char], chars: [Char]) {
  require start.is_prefix_of(chars)
  decreases chars.size
  claim folded(start).is_prefix_of(folded(chars))
  claim if has_short_runs(chars) { has_short_runs(start) }
  claim if not takes_accents(start) and folded(start).size == folded(chars).size {
    not takes_accents(chars)
      and (start.size == chars.size
        or chars[chars.size - 1].is_space()
        or is_invisible(chars[chars.size - 1]))
  }

  if start.size < chars.size { folds_further(start, chars[..chars.size - 1]) }
}

// No spelling goes on from `chars`.
pub spec fn is_last_key(items: [Item], chars: [Char]) -> Bool {
  not takes_accents(chars) and every item in items {
    not folded(chars).is_prefix_of(item.key) or item.key == folded(chars)
  }
}

// No spelling goes on from `chars` with the character `next`, where none stands for a bad byte.
pub spec fn is_dead_end(items: [Item], chars: [Char], next: Char?) -> Bool {
  char = next else return true
  (chars.is_empty() and is_blank(char))
    or not has_short_runs(chars + [char])
    or (every item in items { not folded(chars + [char]).is_prefix_of(item.key) })
    or is_last_key(items, chars)
}

pub proof fn best_is_kept_after_dead_end(items: [Item], text: [u8], at: Int, place: Place) {
  require 0 <= at <= text.size
  require decoded(text[..at]) is some(chars) and is_dead_end(items, chars, char_at(text, at))
  claim best_size(items, text, text.size, place) == best_size(items, text, at, place)

  prove every end in at + 1..text.size + 1 { spelled_by(items, text[..end]) is none } by {
    decoding.decodes_through_next_char(text, at, end)
    if decoded(text[..end]) is some(longer) and char_at(text, at) is some(char) {
      chars = decoded(text[..at]) else []
      folds_further(chars + [char], longer)
    }
  }

  best_is_kept(items, text, at, text.size, place)
}

// The first `size` bytes are a match, and the search has to see the next visible character, which
// hasn't arrived.
pub spec fn awaits_next_char(items: [Item], text: [u8], size: Int, place: Place) -> Bool {
  if not (0 < size <= text.size) or past_invisible(text, size, 1000) < text.size { return false }
  if size <= place.shield { return false }
  entry = spelled_by(items, text[..size]) else return false
  shorter = best_size(items, text, size - 1, place)
  if entry.is_whole_word { return not place.is_mid_word }
  size < text.size
    or (ends_in_letter(text[..size]) and shorter > 0 and not splits_word(text, shorter))
}

// No match of up to `limit` bytes waits for more text.
pub spec fn is_decided(items: [Item], text: [u8], limit: Int, place: Place) -> Bool {
  every size in 1..limit + 1 { not awaits_next_char(items, text, size, place) }
}

proof fn skips_alike(text: [u8], whole: [u8], at: Int, limit: Int) {
  require is_clean_start(text, whole), 0 <= at, past_invisible(text, at, limit) < text.size
  decreases limit
  claim past_invisible(whole, at, limit) == past_invisible(text, at, limit)

  if limit > 0 and char_at(text, at) is some(char) and is_invisible(char) {
    skips_alike(text, whole, at + utf8_width(text[at]), limit - 1)
  }
}

pub proof fn next_char_settles(text: [u8], size: Int) {
  require 0 <= size, past_invisible(text, size, 1000) < text.size
  claim every whole: Stream {
    if is_clean_start(text, whole.bytes) {
      splits_word(whole.bytes, size) == splits_word(text, size)
    }
  } by {
    if is_clean_start(text, whole.bytes) { skips_alike(text, whole.bytes, size, 1000) }
  }
}

// A shield only matters if it covers the name that's found without one.
pub proof fn short_shield_is_ignored(items: [Item], text: [u8], place: Place) {
  spec bare = Place { is_mid_word: place.is_mid_word }
  claim if name_at_start(items, text, bare) is none { name_at_start(items, text, place) is none }
  claim if name_at_start(items, text, bare) is some((_, size)) and size > place.shield {
    name_at_start(items, text, place) == name_at_start(items, text, bare)
  }

  if name_at_start(items, text, place) is some((_, size)) {
    best_match_wins(items, text, size, bare)
  }

  if name_at_start(items, text, bare) is some((_, size)) and size > place.shield {
    best_match_wins(items, text, size, place)
  }
}

proof fn matches_alike(items: [Item], text: [u8], whole: [u8], size: Int, place: Place) {
  require is_clean_start(text, whole), 0 <= size < text.size
  require not awaits_next_char(items, text, size, place)
  claim owner_of_first(items, whole, size, place) == owner_of_first(items, text, size, place)
  claim if owner_of_first(items, text, size, place) is not none {
    splits_word(whole, size) == splits_word(text, size)
  }

  if past_invisible(text, size, 1000) < text.size { skips_alike(text, whole, size, 1000) }
}

proof fn best_is_alike(items: [Item], text: [u8], whole: [u8], limit: Int, place: Place) {
  require is_clean_start(text, whole), 0 <= limit <= text.size
  require is_decided(items, text, limit, place)
  decreases limit

  spec size = best_size(items, text, limit, place)
  claim best_size(items, whole, limit, place) == size
  claim owner_of_first(items, whole, size, place) == owner_of_first(items, text, size, place)

  if limit > 0 {
    best_is_alike(items, text, whole, limit - 1, place)
    matches_alike(items, text, whole, best_size(items, text, limit - 1, place), place)
    if limit < text.size { matches_alike(items, text, whole, limit, place) }
  }
}

pub proof fn dead_end_settles(items: [Item], text: [u8], at: Int, place: Place) {
  require 0 <= at <= text.size
  require decoded(text[..at]) is some(chars)
    and is_dead_end(items, chars, char_at(text, at))
    and (at < text.size or is_last_key(items, chars))
  require is_decided(items, text, at, place)
  claim is_settled(items, text, place)

  prove every whole: Stream {
    if is_clean_start(text, whole.bytes) {
      name_at_start(items, whole.bytes, place) == name_at_start(items, text, place)
    }
  } by {
    best_is_kept_after_dead_end(items, whole.bytes, at, place)
    best_is_alike(items, text, whole.bytes, at, place)
  }
}
