// Writes scanned text for a reader, with a name where the reader may see it and a token elsewhere.
import ./roster { CustomerId, Roster }
import ./scanner { Piece }

pub data Clearance { sees: Set<CustomerId> }

// For the analysis commands, and for output that anybody may read.
pub fn Clearance.nobody() -> Clearance {
  claim result.sees.is_empty()

  Clearance { sees: Set() }
}

// A name can be wrapped over two lines. Its token keeps those breaks, so that no records merge.
fn is_separator(byte: u8) -> Bool { byte is '\n' | '\r' | '\t' }

fn Clearance.render_piece(self, roster: Roster, piece: Piece) -> List<u8> {
  claim match piece.kind {
    :plain => result == piece.written
    :token(owner) => if @sees.has(owner) {
      result == roster.customers[owner].name.bytes
    } else {
      result == piece.written
    }
    :name(owner) => if @sees.has(owner) {
      result == piece.written
    } else {
      token = roster.customers[owner].token.bytes
      result.starts_with(token) and result[token.size..].all(byte => byte is '\n' | '\r' | '\t')
    }
  }

  match piece.kind {
    :token(owner) if @sees.has(owner) => copy roster.customers[owner].name.bytes
    :name(owner) if not @sees.has(owner) => {
      roster.customers[owner].token.bytes + piece.written.filter(is_separator)
    }
    :plain | :token(_) | :name(_) => piece.written
  }
}

pub fn Clearance.render(self, roster: Roster, pieces: [Piece]) -> List<u8> {
  claim result == pieces.flat_map(piece => @render_piece(roster, piece))

  var output = List<u8>()
  for piece in pieces { output.extend(@render_piece(roster, piece)) }
  output
}

// Replaces every listed name in a whole text.
pub fn mask(roster: Roster, text: [u8]) -> List<u8> {
  Clearance.nobody().render(roster, scanner.scan_all(roster, text))
}
