// Writes scanned text for a reader, with a name where the reader may see it and a token elsewhere.
import ./marking { Mark, marks }
import ./roster { CustomerId, Roster }
import ./scanner { Piece, marks_of }

pub data Clearance { sees: Set<CustomerId> }

// For the analysis commands, and for output that anybody may read.
pub fn Clearance.nobody() -> Clearance {
  claim result.sees.is_empty() and identical(result, Clearance { sees: Set() })

  Clearance { sees: Set() }
}

// What this reader is to get for one mark. A scan's marks only have the roster's customers.
spec fn Clearance.view_of_mark(self, roster: Roster, mark: Mark) -> [u8] {
  match mark {
    :byte(byte) => [byte]
    :token(owner, written) => if @sees.has(owner)
        and roster.customers.get(owner) is some(customer) {
      customer.name.bytes
    } else {
      written
    }
    :name(owner, written) => {
      if @sees.has(owner) { return written }
      customer = roster.customers.get(owner) else return []
      customer.token.bytes + written.filter(byte => byte is '\n' | '\r' | '\t')
    }
  }
}

pub spec fn Clearance.view(self, roster: Roster, all: [Mark]) -> [u8] {
  all.flat_map(mark => @view_of_mark(roster, mark))
}

// The marks with a token for every name.
pub spec fn masked(roster: Roster, all: [Mark]) -> [u8] {
  Clearance { sees: Set() }.view(roster, all)
}

// A name can be wrapped over two lines. Its token keeps those breaks, so that no records merge.
fn is_separator(byte: u8) -> Bool { byte is '\n' | '\r' | '\t' }

fn Clearance.render_piece(self, roster: Roster, piece: Piece) -> List<u8> {
  claim result == @view(roster, piece.marks())
  claim match piece.kind {
    :plain => result == piece.written
    :token(owner) => if @sees.has(owner) {
      result == roster.customers[owner].name.bytes
    } else {
      result == piece.written
    }
    :name(owner) => if @sees.has(owner) {
      result == piece.written
    } else {
      token = roster.customers[owner].token.bytes
      result.starts_with(token) and result[token.size..].all(byte => byte is '\n' | '\r' | '\t')
    }
  }

  match piece.kind {
    :token(owner) if @sees.has(owner) => copy roster.customers[owner].name.bytes
    :name(owner) if not @sees.has(owner) => {
      roster.customers[owner].token.bytes + piece.written.filter(is_separator)
    }
    :plain | :token(_) | :name(_) => piece.written
  }
}

pub fn Clearance.render(self, roster: Roster, pieces: [Piece]) -> List<u8> {
  claim result == @view(roster, marks_of(pieces))

  var output = List<u8>()
  for piece in pieces { output.extend(@render_piece(roster, piece)) }

  output
}

// Replaces every listed name in a whole text.
pub fn mask(roster: Roster, text: [u8]) -> List<u8> {
  claim result == masked(roster, marks(roster, text, false))

  Clearance.nobody().render(roster, scanner.scan_all(roster, text))
}
