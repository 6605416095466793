// Lemmas that let a text be marked a part at a time.
part of marking

// The first `at` bytes of the text have been given these marks. `first_context` is about the start
// of the text, and `context` about the rest.
pub spec data Progress {
  text: List<u8>,
  first_context: Context,
  marks: List<Mark>,
  at: Int,
  context: Context,
}

pub spec fn Progress.advanced(self, more: [Mark], size: Int, context: Context) -> Progress {
  Progress { ..self, marks: @marks + more, at: @at + size, context }
}

// The marks are right whatever follows the text.
pub spec fn Progress.is_right(self, roster: Roster) -> Bool {
  opaque
  0 <= @at <= @text.size and every rest: Stream {
    marks(roster, @text + rest.bytes, @first_context)
      == @marks + marks(roster, @text[@at..] + rest.bytes, @context)
  }
}

// The same, for a text that's all or the start of a stretch with no tokens.
pub spec fn Progress.is_right_on_names(self, roster: Roster, is_final: Bool) -> Bool {
  opaque
  0 <= @at <= @text.size and every whole: Stream {
    if (if is_final { whole.bytes == @text } else { is_clean_start(@text, whole.bytes) }) {
      name_marks(roster, whole.bytes, @first_context)
        == @marks + name_marks(roster, whole.bytes[@at..], @context)
    }
  }
}

proof fn rest_is_clean_start(text: [u8], whole: [u8], at: Int) {
  require is_clean_start(text, whole), 0 <= at <= text.size
  claim is_clean_start(text[at..], whole[at..])
}

// No more text could change which name the text starts with.
pub spec fn has_settled_name(roster: Roster, text: [u8], context: Context) -> Bool {
  every whole: Stream {
    if is_clean_start(text, whole.bytes) {
      unshielded_name(roster, context.behind, whole.bytes, context.is_mid_word)
        == unshielded_name(roster, context.behind, text, context.is_mid_word)
    }
  }
}

// No more text could change the overlap of the names that begin before `limit`.
pub spec fn has_settled_overlap(
  roster: Roster,
  text: [u8],
  limit: Int,
  end: Int,
  context: Context,
) -> Bool {
  opaque
  every whole: Stream {
    if is_clean_start(text, whole.bytes) {
      overlap(roster, whole.bytes, limit, end, context)
          == overlap(roster, text, limit, end, context)
        and is_mid_word_at(whole.bytes, limit, context.is_mid_word)
          == is_mid_word_at(text, limit, context.is_mid_word)
    }
  }
}

// No more text could make the name at `at`, if any, one that overlaps, or stop it from being one.
spec fn is_decided_at(roster: Roster, text: [u8], at: Int, end: Int, context: Context) -> Bool {
  if char_at(text, at) is none or starts_inside_word(text, at, context.is_mid_word) { return true }
  here = Context {
    behind: context.behind.moved(text[..at]),
    is_mid_word: is_mid_word_at(text, at, context.is_mid_word),
  }

  if not has_settled_name(roster, text[at..], here) { return false }
  (_, size) = unshielded_name(roster, here.behind, text[at..], here.is_mid_word) else return true
  at + size - end <= (overlap(roster, text, at, end, context)?.1 else 0) or every whole: Stream {
    if is_clean_start(text[at..], whole.bytes) {
      splits_word(whole.bytes, size) == splits_word(text[at..], size)
    }
  }
}

pub proof fn overlap_settles(roster: Roster, text: [u8], at: Int, end: Int, context: Context) {
  require 0 <= at < text.size

  spec is_ready = has_settled_overlap(roster, text, at, end, context)
    and is_decided_at(roster, text, at, end, context)
  claim if is_ready { has_settled_overlap(roster, text, at + 1, end, context) }

  prove every whole: Stream {
    if is_ready and is_clean_start(text, whole.bytes) {
      overlap(roster, whole.bytes, at + 1, end, context)
          == overlap(roster, text, at + 1, end, context)
        and is_mid_word_at(whole.bytes, at + 1, context.is_mid_word)
          == is_mid_word_at(text, at + 1, context.is_mid_word)
    }
  } by {
    if is_clean_start(text, whole.bytes) { rest_is_clean_start(text, whole.bytes, at) }
  }
}

pub proof fn step_settles(roster: Roster, text: [u8], context: Context) {
  require not text.is_empty()
  require if context.rest is some((_, size)) {
    0 < size <= text.size
  } else {
    has_settled_name(roster, text, context)
  }

  require if first_name(roster, text, context) is some((_, size)) {
    has_settled_overlap(roster, text, size, size, context)
  }

  claim is_settled(roster, text, context)
}

// No more text could change the first step.
pub spec fn is_settled(roster: Roster, text: [u8], context: Context) -> Bool {
  not text.is_empty() and every whole: Stream {
    if is_clean_start(text, whole.bytes) {
      first_step(roster, whole.bytes, context) == first_step(roster, text, context)
    }
  }
}

pub proof fn marks_one_step(roster: Roster, done: Progress, is_final: Bool) {
  require 0 <= done.at < done.text.size, done.is_right_on_names(roster, is_final)
  require is_final or is_settled(roster, done.text[done.at..], done.context)

  spec step = first_step(roster, done.text[done.at..], done.context)
  spec next = done.advanced(step.0, step.1, step.2)
  claim next.is_right_on_names(roster, is_final)

  prove every whole: Stream {
    if (if is_final { whole.bytes == done.text } else { is_clean_start(done.text, whole.bytes) }) {
      name_marks(roster, whole.bytes, done.first_context)
        == next.marks + name_marks(roster, whole.bytes[next.at..], next.context)
    }
  } by {
    if not is_final { rest_is_clean_start(done.text, whole.bytes, done.at) }
  }
}

// Nothing follows the end of a final text, so the context there makes no difference.
pub proof fn marks_all_names(roster: Roster, done: Progress, any_context: Context) {
  require done.is_right_on_names(roster, true), done.at == done.text.size
  claim done.marks == name_marks(roster, done.text, done.first_context)
  claim Progress { ..done, context: any_context }.is_right_on_names(roster, true)
}

pub proof fn tokens_shift(roster: Roster, text: [u8], from: Int) {
  require 0 <= from <= text.size
  claim every at in 0..text.size - from + 1 {
    roster.token_at(text[from..], at) == roster.token_at(text, from + at)
  }
}

// A token that's all there is found whatever follows it.
proof fn tokens_stay(roster: Roster, text: [u8], rest: [u8]) {
  claim every at in 0..text.size - token_size + 1 {
    roster.token_at(text + rest, at) == roster.token_at(text, at)
  }
}

// The marks of the names before a token, and of that token.
pub spec fn marks_through_token(
  roster: Roster,
  text: [u8],
  start: Int,
  context: Context,
) -> [Mark] {
  owner = roster.token_at(text, start) else return []
  name_marks(roster, text[..start], context) + [Mark.token(owner, text[start..start + token_size])]
}

proof fn marks_first_token(roster: Roster, text: [u8], rest: [u8], start: Int, context: Context) {
  require roster.token_at(text, start) is not none
  require every at in 0..start { roster.token_at(text, at) is none }
  claim marks(roster, text + rest, context)
    == marks_through_token(roster, text, start, context)
      + marks(roster, text[start + token_size..] + rest, afresh(context.behind.source))

  tokens_stay(roster, text, rest)
}

pub proof fn marks_next_token(roster: Roster, done: Progress, start: Int) {
  require done.is_right(roster),
    0 <= done.at <= start,
    roster.token_at(done.text, start) is not none
  require every at in done.at..start { roster.token_at(done.text, at) is none }

  spec (tail, offset) = (done.text[done.at..], start - done.at)
  spec next = done.advanced(
    marks_through_token(roster, tail, offset, done.context),
    offset + token_size,
    afresh(done.context.behind.source),
  )
  claim next.is_right(roster) and roster.token_at(tail, offset) == roster.token_at(done.text, start)

  prove every rest: Stream {
    marks(roster, done.text + rest.bytes, done.first_context)
      == next.marks + marks(roster, done.text[next.at..] + rest.bytes, next.context)
  } by {
    marks_first_token(roster, tail, rest.bytes, offset, done.context)
  }
}

pub proof fn marks_last_names(roster: Roster, done: Progress) {
  require done.is_right(roster), 0 <= done.at <= done.text.size
  require every at in done.at..done.text.size { roster.token_at(done.text, at) is none }

  spec tail = done.text[done.at..]
  claim marks(roster, done.text, done.first_context)
    == done.marks + name_marks(roster, tail, done.context)

  prove first_token(roster, tail) == tail.size
}

// `part` starts the text, and whatever follows the text, it ends before any token, and not inside a
// character.
pub spec fn is_safe_part(roster: Roster, part: [u8], text: [u8]) -> Bool {
  opaque
  part.is_prefix_of(text) and every rest: Stream {
    is_clean_start(part, (text + rest.bytes)[..first_token(roster, text + rest.bytes)])
  }
}

pub proof fn part_is_safe(roster: Roster, part: [u8], text: [u8], end: Int) {
  require 0 <= end <= text.size, decoding.ends_between_chars(part, text[..end])
  require every at in 0..end { roster.token_at(text, at) is none }
  require every at in 0..end {
    at <= text.size - token_size or not tokens.fits_form(text[at..])
  }

  claim is_safe_part(roster, part, text)

  prove every rest: Stream {
    is_clean_start(part, (text + rest.bytes)[..first_token(roster, text + rest.bytes)])
  } by {
    start = first_token(roster, text + rest.bytes)
    prove if text.size - token_size < start < text.size { tokens.fits_form(text[start..]) }
  }
}

// The rest of a text is marked in the same way once some of its first names are cut off.
proof fn marks_after_names(roster: Roster, text: [u8], names: Progress) {
  spec start = first_token(roster, text)

  require 0 <= names.at <= start, names.context.behind.source == names.first_context.behind.source
  require name_marks(roster, text[..start], names.first_context)
    == names.marks + name_marks(roster, text[names.at..start], names.context)

  claim marks(roster, text, names.first_context)
    == names.marks + marks(roster, text[names.at..], names.context)

  tokens_shift(roster, text, names.at)
  prove first_token(roster, text[names.at..]) == start - names.at
}

pub proof fn marks_safe_names(roster: Roster, done: Progress, names: Progress) {
  require done.is_right(roster), 0 <= done.at <= done.text.size
  require is_safe_part(roster, names.text, done.text[done.at..])
  require 0 <= names.at <= names.text.size <= done.text.size - done.at
  require names.is_right_on_names(roster, false),
    names.first_context == done.context,
    names.context.behind.source == done.context.behind.source

  spec next = done.advanced(names.marks, names.at, names.context)
  claim next.is_right(roster)

  prove every rest: Stream {
    marks(roster, done.text + rest.bytes, done.first_context)
      == next.marks + marks(roster, done.text[next.at..] + rest.bytes, next.context)
  } by {
    marks_after_names(roster, done.text[done.at..] + rest.bytes, names)
  }
}
