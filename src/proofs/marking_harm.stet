// Lemmas for the claims that no name is left or mistaken.
part of marking

// Plain marks at the start come from the start of the text.
proof fn plain_start_is_copied(roster: Roster, text: [u8], start: [u8], context: Context) {
  require has_plain_at(name_marks(roster, text, context), start, 0)
  decreases text.size
  claim start.is_prefix_of(text)

  if not text.is_empty() and not start.is_empty() {
    (first, size, next) = first_step(roster, text, context)
    if first_name(roster, text, context) is none {
      if size < start.size {
        plain_start_is_copied(roster, text[size..], start[size..], next)
      }
    }
  }
}

proof fn blanks_are_blank(text: [u8], end: Int, at: Int) {
  require 0 <= end <= text.size, 0 <= at < matching.blank_size(text[..end])
  decreases text.size
  claim if char_at(text, at) is some(char) { is_blank(char) }

  size = utf8_width(text[0])
  if at >= size { blanks_are_blank(text[size..], end - size, at - size) }
}

proof fn name_starts_with_char(items: [Item], name: [u8], text: [u8]) {
  require spelled_by(items, name) is not none, name.is_prefix_of(text)
  claim char_at(text, 0) is some(char) and not is_blank(char)
}

proof fn no_name_is_left_between_tokens(
  roster: Roster,
  text: [u8],
  name: [u8],
  at: Int,
  context: Context,
) {
  require is_always_found(roster, name, context.behind.source)
  decreases text.size
  claim not has_plain_at(name_marks(roster, text, context), name, at)

  if not text.is_empty() and has_plain_at(name_marks(roster, text, context), name, at) {
    (first, size, next) = first_step(roster, text, context)
    if at >= first.size {
      no_name_is_left_between_tokens(roster, text[size..], name, at - first.size, next)
    } else if first_name(roster, text, context) is not none {
      // A name doesn't start among the blanks before the rest of another.
      prove name_marks(roster, text, context)[first.size - 1] is :name(_, _)
      prove name.is_prefix_of(text[at..])
      blanks_are_blank(text, size, at)
    } else if at == 0 {
      plain_start_is_copied(roster, text, name, context)
      shield = shielding.shield_at_start(roster, context.behind, Stream { bytes: text }.bytes)
      place = Place { is_mid_word: context.is_mid_word, shield }
      matching.best_match_wins(roster.spellings.items(), text, name.size, place)
    } else {
      // A name can't start in the middle of a character.
      prove text[at] == name[0] and is_continuation_byte(text, at)
    }
  }
}

proof fn owners_of_plain(text: [u8]) {
  decreases text.size
  claim owners(plain_marks(text)).size == text.size
  claim every owner in owners(plain_marks(text)) { owner is none }

  if not text.is_empty() { owners_of_plain(text[..text.size - 1]) }
}

// The first step gives its name's owner all but its blanks, and leaves the later bytes to the next.
proof fn first_step_owns(roster: Roster, text: [u8], at: Int, context: Context) {
  require not text.is_empty()

  spec step = first_step(roster, text, context)
  spec owner = owners(name_marks(roster, text, context)).get(at)
  claim owners(step.0).size == step.1
  claim if at >= step.1 {
    owner == owners(name_marks(roster, text[step.1..], step.2)).get(at - step.1)
  }

  claim if at < step.1 and owner is some(some(found)) {
    first_name(roster, text, context)?.0 == found
  }

  claim if at < step.1
      and first_name(roster, text, context) is not none
      and char_at(text, at) is some(char) {
    is_blank(char) or owner is some(some(_))
  }

  if first_name(roster, text, context) is none {
    owners_of_plain(text[..step.1])
  } else {
    start = if context.rest is none { 0 } else { matching.blank_size(text[..step.1]) }
    owners_of_plain(text[..start])
    if 0 <= at < start { blanks_are_blank(text, step.1, at) }
  }
}

// Starting afresh at `from` never puts a later place inside a word.
proof fn words_shift(text: [u8], from: Int, at: Int, was_mid_word: Bool, is_mid_word: Bool) {
  require 0 <= from <= at <= text.size, not is_mid_word or is_mid_word_at(text, from, was_mid_word)
  decreases at
  claim if is_mid_word_at(text[from..], at - from, is_mid_word) {
    is_mid_word_at(text, at, was_mid_word)
  }

  if from < at { words_shift(text, from, at - 1, was_mid_word, is_mid_word) }
}

proof fn clean_name_stays(roster: Roster, text: [u8], start: Int, size: Int, context: Context) {
  require has_clean_name(roster, text, start, size, context)

  spec step = first_step(roster, text, context)

  require start >= step.1

  claim has_clean_name(roster, text[step.1..], start - step.1, size, step.2)

  prove not step.2.is_mid_word or is_mid_word_at(text, step.1, context.is_mid_word) by {
    unfold is_mid_word_at(text, step.1, context.is_mid_word) 5
  }

  words_shift(text, step.1, start, context.is_mid_word, step.2.is_mid_word)
  shielding.moves_in_parts(context.behind, text, step.1, start - step.1)
  prove text[step.1..][start - step.1..] == text[start..]
  prove char_at(text[step.1..], start - step.1) == char_at(text, start)
}

proof fn overlap_is_furthest(
  roster: Roster,
  text: [u8],
  limit: Int,
  end: Int,
  at: Int,
  context: Context,
) {
  require 0 <= at < limit
  decreases limit
  claim if clean_name_at(roster, text, at, context) is some((_, reach)) {
    reach - end <= (overlap(roster, text, limit, end, context)?.1 else 0)
  }

  if at < limit - 1 {
    overlap_is_furthest(roster, text, limit - 1, end, at, context)
  }
}

// If it begins within the first step, that's a name, and any more of it is within the next rest.
proof fn clean_name_is_covered(
  roster: Roster,
  text: [u8],
  start: Int,
  size: Int,
  context: Context,
) {
  require has_clean_name(roster, text, start, size, context)

  spec step = first_step(roster, text, context)

  require start < step.1

  claim first_name(roster, text, context) is not none
  claim start + size - step.1 <= (step.2.rest?.1 else 0) <= text.size - step.1

  place = Place {
    is_mid_word: is_mid_word_at(text, start, context.is_mid_word),
    shield: shielding.shield_at_start(roster, context.behind.moved(text[..start]), text[start..]),
  }

  name_starts_with_char(roster.spellings.items(), text[start..][..size], text[start..])
  matching.best_match_wins(roster.spellings.items(), text[start..], size, place)
  overlap_is_furthest(roster, text, step.1, step.1, start, context)
}

// The rest that's due at `from` is the end of a name.
spec fn has_true_rest(items: [Item], text: [u8], from: Int, rest: (CustomerId, Int)?) -> Bool {
  (owner, size) = rest else return true
  size > 0 and any start in 0..from + 1 { is_name(items, text, start, from + size, owner) }
}

proof fn overlap_is_true(
  roster: Roster,
  text: [u8],
  from: Int,
  limit: Int,
  end: Int,
  context: Context,
) {
  require 0 <= from <= text.size, limit <= end
  decreases limit

  spec rest = overlap(roster, text[from..], limit, end, context)
  claim has_true_rest(roster.spellings.items(), text, from + end, rest)

  if limit > 0 { overlap_is_true(roster, text, from, limit - 1, end, context) }
}

proof fn no_name_is_mistaken_between_tokens(
  roster: Roster,
  text: [u8],
  from: Int,
  at: Int,
  context: Context,
) {
  spec items = roster.spellings.items()

  require 0 <= from <= text.size, has_true_rest(items, text, from, context.rest)
  decreases text.size - from

  spec found = owners(name_marks(roster, text[from..], context))
  claim found.size == text.size - from
  claim if found.get(at - from) is some(some(owner)) { is_in_name(items, text, at, owner) }

  if from < text.size {
    (_, size, next) = first_step(roster, text[from..], context)
    first_step_owns(roster, text[from..], at - from, context)
    overlap_is_true(roster, text, from, size, size, context)
    no_name_is_mistaken_between_tokens(roster, text, from + size, at, next)
    if context.rest is none and first_name(roster, text[from..], context) is some((owner, _)) {
      prove is_name(items, text, from, from + size, owner)
    }
  }
}

// A name in a part of a text is one in the whole of it.
proof fn names_stay(items: [Item], text: [u8], from: Int, to: Int, at: Int) {
  require 0 <= from <= to <= text.size
  claim every owner: CustomerId {
    if is_in_name(items, text[from..to], at, owner) { is_in_name(items, text, from + at, owner) }
  } by {
    prove every start in 0..at + 1 {
      every end in at + 1..to - from + 1 {
        if is_name(items, text[from..to], start, end, owner) {
          is_name(items, text, from + start, from + end, owner)
        }
      }
    }
  }
}
