// Cuts a stream into names, tokens and the text between them. The result doesn't depend on how the
// stream is divided into chunks, since whatever the next chunk could change is held back.
import ./roster { CustomerId, Roster }
import ./tokens { marker, token_size }

pub type Kind = plain | name(CustomerId) | token(CustomerId)

pub data Piece { kind: Kind, written: List<u8> }

pub type Scanner { held: List<u8> = [] }

pub fn Scanner.new() -> Scanner { Scanner {} }

pub fn Scanner.push(edit self, roster: Roster, chunk: [u8]) -> List<Piece> {
  @held.extend(chunk)
  (pieces, used) = scan(roster, @held, is_final: false)
  @held.remove_range(0, used)
  pieces
}

// Returns what was held back. Don't call it on a stream that broke off, which may end in half a
// name.
pub fn Scanner.finish(self, roster: Roster) -> List<Piece> { scan_all(roster, @held) }

pub fn scan_all(roster: Roster, text: [u8]) -> List<Piece> { scan(roster, text, is_final: true).0 }

// Returns the pieces, and how many bytes they cover. Tokens are found first, so that a name such as
// Stan can't break one up.
fn scan(roster: Roster, text: [u8], is_final: Bool) -> (List<Piece>, Size) {
  var pieces = List<Piece>(), at: Size = 0
  while next_token(roster, text, at) is some((start, owner)) {
    _ = scan_names(roster, text[at..start], true, edit pieces)
    at = start + token_size
    pieces.push(Piece { kind: :token(owner), written: text[start..at] })
  }

  rest = if is_final { text[at..] } else { trim_partial_token(text[at..]).trim_partial_char() }
  at += scan_names(roster, rest, is_final, edit pieces)
  (pieces, at)
}

// Returns the start and the owner of the first customer's token at or after `from`.
fn next_token(roster: Roster, text: [u8], from: Size) -> (Size, CustomerId)? {
  var at = from
  while text[at..].find_bytes(marker) is some(offset) {
    start = at + offset
    if roster.owner_of(try text.slice(start, start + token_size)) is some(owner) {
      return (start, owner)
    }

    at = start + marker.size
  }

  none
}

fn trim_partial_token(text: [u8]) -> [u8] {
  for start in max(text.size - token_size + 1, 0)..text.size {
    if tokens.is_prefix(text[start..]) { return text[..start] }
  }

  text
}

// Adds the pieces of a text that has no tokens, and returns how many bytes they cover.
fn scan_names(roster: Roster, text: [u8], is_final: Bool, edit pieces: List<Piece>) -> Size {
  var plain_start: Size = 0, at: Size = 0
  while at < text.size {
    match roster.spellings.longest_at(text, at, is_final) {
      :nothing => at += 1
      :undecided => break
      :found(owner, end) => {
        add_plain(text[plain_start..at], edit pieces)
        pieces.push(Piece { kind: :name(owner), written: text[at..end] })
        plain_start = end
        at = end
      }
    }
  }

  add_plain(text[plain_start..at], edit pieces)
  at
}

fn add_plain(text: [u8], edit pieces: List<Piece>) {
  if not text.is_empty() { pieces.push(Piece { kind: :plain, written: text }) }
}
