// Cuts a stream into names, tokens and the text between them. The result doesn't depend on how the
// stream is divided into chunks, since whatever the next chunk could change is held back.
import ./decoding { Stream, read_char }
import ./folding { continues_word }
import ./overlaps
import ./marking { Context, Mark, Progress, afresh, marks, plain_marks }
import ./roster { CustomerId, Roster }
import ./scan_state { State }
import ./shielding
import ./sources { Source }
import ./spellings { Match }
import ./tokens { marker, token_size }

part proofs/scanner

pub type Kind = plain | name(CustomerId) | token(CustomerId)

pub data Piece { kind: Kind, written: List<u8> }

// Whatever is marked as a token is exactly that customer's token, so nothing is restored by a
// guess.
pub spec fn has_exact_tokens(roster: Roster, pieces: [Piece]) -> Bool {
  every piece in pieces {
    if piece.kind is :token(owner) {
      owner < roster.customers.size and piece.written == roster.customers[owner].token.bytes
    }
  }
}

pub spec fn joined(pieces: [Piece]) -> [u8] { pieces.flat_map(piece => piece.written) }

pub spec fn Piece.marks(self) -> [Mark] {
  match @kind {
    :plain => plain_marks(@written)
    :name(owner) => [Mark.name(owner, @written)]
    :token(owner) => [Mark.token(owner, @written)]
  }
}

pub spec fn marks_of(pieces: [Piece]) -> [Mark] { pieces.flat_map(piece => piece.marks()) }

pub type Scanner { held: List<u8> = [], state: State }

// The marks that it has yet to give out, if `rest` is the rest of the stream.
pub spec fn Scanner.owes(self, roster: Roster, rest: [u8]) -> [Mark] {
  marks(roster, @held + rest, @state.context())
}

pub fn Scanner.new(source: Source) -> Scanner {
  claim every roster: Roster {
    every rest: Stream {
      result.owes(roster, rest.bytes) == marks(roster, rest.bytes, afresh(source))
    }
  }

  Scanner { state: State.new(source) }
}

pub fn Scanner.push(edit self, roster: Roster, chunk: [u8]) -> List<Piece> {
  claim has_exact_tokens(roster, result)
  claim joined(result) + @held == old @held + chunk  // No byte is lost, added or moved.
  claim every rest: Stream {
    (old self).owes(roster, chunk + rest.bytes) == marks_of(result) + @owes(roster, rest.bytes)
  }

  @held.extend(chunk)
  (pieces, used) = scan(roster, @held, false, edit @state)
  @held.remove_range(0, used)
  pieces
}

// Returns what was held back. Don't call it on a stream that broke off, which may end in half a
// name.
pub fn Scanner.finish(take self, roster: Roster) -> List<Piece> {
  claim has_exact_tokens(roster, result)
  claim joined(result) == old @held
  claim marks_of(result) == (old self).owes(roster, [])

  scan(roster, @held, true, edit @state).0
}

pub fn scan_all(roster: Roster, text: [u8], source: Source) -> List<Piece> {
  claim marks_of(result) == marks(roster, text, afresh(source)) and joined(result) == text

  Scanner { held: text, state: State.new(source) }.finish(roster)
}

// Returns the pieces, and how many bytes they cover. Tokens are found first, so that a name such as
// Stan can't break one up.
fn scan(roster: Roster, text: [u8], is_final: Bool, edit state: State) -> (List<Piece>, Size) {
  spec first = (old state).context()
  claim has_exact_tokens(roster, result.0)
  claim result.1 <= text.size and joined(result.0) == text[..result.1]
  claim if is_final { result.1 == text.size }
  claim if is_final {
    marks_of(result.0) == marks(roster, text, first)
  } else {
    progress(text, first, result.0, result.1, state.context()).is_right(roster)
  }

  var pieces = List<Piece>(), at: Size = 0
  while next_token(roster, text, at) is some((start, owner)) {
    spec done = progress(text, first, pieces, at, state.context())

    invariant has_exact_tokens(roster, pieces) and at <= text.size and joined(pieces) == text[..at]
    invariant done.is_right(roster)

    proof marking.marks_next_token(roster, done, start)
    _ = scan_names(roster, text[at..start], true, edit state, edit pieces)
    state = State.new(state.behind.source)
    at = start + token_size
    pieces.push(Piece { kind: :token(owner), written: text[start..at] })
  }

  spec before = pieces
  spec done = progress(text, first, pieces, at, state.context())
  proof marking.tokens_shift(roster, text, at)
  rest = if is_final { text[at..] } else { safe_part(roster, text[at..]) }
  used = scan_names(roster, rest, is_final, edit state, edit pieces)
  spec names = progress(rest, done.context, pieces[before.size..], used, state.context())
  prove marks_of(pieces) == done.marks + names.marks by {
    prove pieces == before + pieces[before.size..]
  }

  proof if is_final {
    marking.marks_last_names(roster, done)
  } else {
    marking.marks_safe_names(roster, done, names)
  }

  (pieces, at + used)
}

// Returns the start and the owner of the first customer's token at or after `from`.
fn next_token(roster: Roster, text: [u8], from: Size) -> (Size, CustomerId)? {
  claim if result is some((start, owner)) {
    from <= start <= text.size - token_size
      and roster.owner_of(text[start..start + token_size]) == owner
  }

  claim every at in from..(result?.0 else text.size) { roster.token_at(text, at) is none }

  var at = from
  loop {
    proof tokens_have_markers(roster, text, at)
    start = at + try text[at..].find_bytes(marker)
    if roster.owner_of(try text.slice(start, start + token_size)) is some(owner) {
      return (start, owner)
    }

    at = start + 1
  }
}

// Leaves out what may be the start of a token, or of a character.
fn safe_part(roster: Roster, text: [u8]) -> [u8] {
  proved require every at in 0..text.size { roster.token_at(text, at) is none }
  claim result.is_prefix_of(text) and marking.is_safe_part(roster, result, text)

  trimmed = trim_partial_token(text)
  part = decoding.whole_chars(trimmed)
  proof marking.part_is_safe(roster, part, text, trimmed.size)
  part
}

fn trim_partial_token(text: [u8]) -> [u8] {
  claim result.is_prefix_of(text)
  claim every start in 0..result.size {
    start <= text.size - token_size or not tokens.fits_form(text[start..])
  }

  for start in max(text.size - token_size + 1, 0)..text.size {
    if tokens.is_prefix(text[start..]) { return text[..start] }
  }

  text
}

// Adds the pieces of a text that has no tokens, and returns how many bytes they cover. If more text
// may follow, the state is left at the end of those.
fn scan_names(
  roster: Roster,
  text: [u8],
  is_final: Bool,
  edit state: State,
  edit pieces: List<Piece>,
) -> Size {
  spec first = (old state).context()
  claim if has_exact_tokens(roster, old pieces) { has_exact_tokens(roster, pieces) }
  claim result <= text.size and joined(pieces) == joined(old pieces) + text[..result]
  claim if is_final { result == text.size }
  claim (old pieces).is_prefix_of(pieces)
  claim state.behind.source == first.behind.source
  claim progress(text, first, pieces[old pieces.size..], result, state.context())
    .is_right_on_names(roster, is_final)
  claim if is_final {
    marks_of(pieces) == marks_of(old pieces) + marking.name_marks(roster, text, first)
  }

  // Moving the lookbehind past each character would be slow, so it stays at `plain_start`.
  var plain_start: Size = 0, at: Size = 0
  spec var done = progress(text, first, [], 0, first)
  while at < text.size {
    spec context = context_after(state, text[plain_start..at])
    spec given = progress(text, first, pieces[old pieces.size..], plain_start, context)

    invariant joined(pieces) == joined(old pieces) + text[..plain_start]
    invariant (old pieces).is_prefix_of(pieces) and done.is_right_on_names(roster, is_final)
    invariant done == given.advanced(plain_marks(text[plain_start..at]), at - plain_start, context)

    plain = text[plain_start..at]
    found = match state.rest {
      some(rest) => Match.found(rest.owner, rest.size)
      none =>
        shielding.name_at(roster, state.behind, plain, text[at..], is_final, state.is_mid_word)
    }

    spec step = marking.first_step(roster, text[at..], context)
    match found {
      :nothing => {
        char = read_char(text[at..], 0)
        state.is_mid_word = char is some((letter, _)) and continues_word(letter, state.is_mid_word)
        prove step.0 == plain_marks(text[at..at + step.1])
        prove plain_marks(text[plain_start..at]) + step.0
          == plain_marks(text[plain_start..at + step.1])
        proof shielding.moves_in_parts(state.behind, text[plain_start..], at - plain_start, step.1)
        at += char?.1 else 1
      }
      :undecided => break
      :found(owner, size) => {
        add_plain(plain, edit pieces)
        state.behind.move_past(plain)
        plain_start = at
        end = at + size
        start = if state.rest is none { at } else { at + overlaps.blank_size(text[at..end]) }
        if not overlaps.move_past_name(roster, text[at..], size, is_final, edit state) { break }
        add_plain(text[at..start], edit pieces)
        pieces.push(Piece { kind: :name(owner), written: text[start..end] })
        plain_start = end
        at = end
      }
    }

    proof if not is_final { marking.step_settles(roster, done.text[done.at..], context) }
    proof marking.marks_one_step(roster, done, is_final)
    spec done = done.advanced(step.0, step.1, step.2)
  }

  add_plain(text[plain_start..at], edit pieces)
  spec last = context_after(state, text[plain_start..at])
  prove done == progress(text, first, pieces[old pieces.size..], at, last)
  if not is_final { state.behind.move_past(text[plain_start..at]) }
  proof if is_final { marking.marks_all_names(roster, done, state.context()) }
  prove pieces == old pieces + pieces[old pieces.size..]
  at
}

fn add_plain(text: [u8], edit pieces: List<Piece>) {
  if not text.is_empty() { pieces.push(Piece { kind: :plain, written: text }) }
}
