// Cuts a stream into names, tokens and the text between them. The result doesn't depend on how the
// stream is divided into chunks, since whatever the next chunk could change is held back.
import ./folding { continues_word }
import ./roster { CustomerId, Roster }
import ./tokens { marker, token_size }

part proofs/scanner

// Stands for a byte that isn't part of any character.
const not_utf8: Char = '\u{fffd}'

pub type Kind = plain | name(CustomerId) | token(CustomerId)

pub data Piece { kind: Kind, written: List<u8> }

// Whatever is marked as a token is exactly that customer's token, so nothing is restored by a
// guess.
pub spec fn has_exact_tokens(roster: Roster, pieces: [Piece]) -> Bool {
  every piece in pieces {
    if piece.kind is :token(owner) {
      owner < roster.customers.size and piece.written == roster.customers[owner].token.bytes
    }
  }
}

spec fn joined(pieces: [Piece]) -> [u8] { pieces.flat_map(piece => piece.written) }

pub type Scanner {
  held: List<u8> = [],
  is_mid_word: Bool = false,  // Plain text that ends in a letter comes just before `held`.
}

pub fn Scanner.new() -> Scanner { Scanner {} }

pub fn Scanner.push(edit self, roster: Roster, chunk: [u8]) -> List<Piece> {
  claim has_exact_tokens(roster, result)
  claim joined(result) + @held == old @held + chunk  // No byte is lost, added or moved.

  @held.extend(chunk)
  (pieces, used) = scan(roster, @held, false, edit @is_mid_word)
  @held.remove_range(0, used)
  pieces
}

// Returns what was held back. Don't call it on a stream that broke off, which may end in half a
// name.
pub fn Scanner.finish(take self, roster: Roster) -> List<Piece> {
  claim has_exact_tokens(roster, result)
  claim joined(result) == old @held

  scan(roster, @held, true, edit @is_mid_word).0
}

pub fn scan_all(roster: Roster, text: [u8]) -> List<Piece> { Scanner { held: text }.finish(roster) }

// Returns the pieces, and how many bytes they cover. Tokens are found first, so that a name such as
// Stan can't break one up.
fn scan(roster: Roster, text: [u8], is_final: Bool, edit is_mid_word: Bool) -> (List<Piece>, Size) {
  claim has_exact_tokens(roster, result.0)
  claim result.1 <= text.size and joined(result.0) == text[..result.1]
  claim if is_final { result.1 == text.size }

  var pieces = List<Piece>(), at: Size = 0
  while next_token(roster, text, at) is some((start, owner)) {
    invariant has_exact_tokens(roster, pieces) and at <= text.size and joined(pieces) == text[..at]

    _ = scan_names(roster, text[at..start], true, edit is_mid_word, edit pieces)
    is_mid_word = false
    at = start + token_size
    pieces.push(Piece { kind: :token(owner), written: text[start..at] })
  }

  rest = if is_final { text[at..] } else { trim_partial_token(text[at..]).trim_partial_char() }
  at += scan_names(roster, rest, is_final, edit is_mid_word, edit pieces)
  (pieces, at)
}

// Returns the start and the owner of the first customer's token at or after `from`.
fn next_token(roster: Roster, text: [u8], from: Size) -> (Size, CustomerId)? {
  claim if result is some((start, owner)) {
    from <= start <= text.size - token_size
      and roster.owner_of(text[start..start + token_size]) == owner
  }

  claim every at in from..(result?.0 else text.size) { roster.token_at(text, at) is none }

  var at = from
  loop {
    invariant every earlier in from..at { roster.token_at(text, earlier) is none }

    proof tokens_have_markers(roster, text, at)
    start = at + try text[at..].find_bytes(marker)
    if roster.owner_of(try text.slice(start, start + token_size)) is some(owner) {
      return (start, owner)
    }

    at = start + 1
  }
}

fn trim_partial_token(text: [u8]) -> [u8] {
  claim result.is_prefix_of(text)
  claim every start in 0..result.size {
    start <= text.size - token_size or not tokens.fits_form(text[start..])
  }

  for start in max(text.size - token_size + 1, 0)..text.size {
    if tokens.is_prefix(text[start..]) { return text[..start] }
  }

  text
}

// Adds the pieces of a text that has no tokens, and returns how many bytes they cover.
fn scan_names(
  roster: Roster,
  text: [u8],
  is_final: Bool,
  edit is_mid_word: Bool,
  edit pieces: List<Piece>,
) -> Size {
  claim if has_exact_tokens(roster, old pieces) { has_exact_tokens(roster, pieces) }
  claim result <= text.size and joined(pieces) == joined(old pieces) + text[..result]
  claim if is_final { result == text.size }

  var plain_start: Size = 0, at: Size = 0
  while at < text.size {
    invariant joined(pieces) == joined(old pieces) + text[..plain_start]

    match roster.spellings.longest_at_start(text[at..], is_final, is_mid_word) {
      :nothing => {
        (char, size) = text.decode_char(at) else (not_utf8, 1)
        is_mid_word = continues_word(char)
        at += size
      }
      :undecided => break
      :found(owner, size) => {
        end = at + size
        add_plain(text[plain_start..at], edit pieces)
        pieces.push(Piece { kind: :name(owner), written: text[at..end] })
        is_mid_word = false
        plain_start = end
        at = end
      }
    }
  }

  add_plain(text[plain_start..at], edit pieces)
  at
}

fn add_plain(text: [u8], edit pieces: List<Piece>) {
  if not text.is_empty() { pieces.push(Piece { kind: :plain, written: text }) }
}
