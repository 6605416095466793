// Writes scanned text for a reader, with a name where the reader may see it, and a code name or a
// token elsewhere.
import ./escapes { Escaping }
import ./marking { afresh, Mark, marks }
import ./roster { CustomerId, Roster }
import ./scanner { Piece, marks_of }
import ./sources { Source }

// Code names are kept here and not in the roster, so that they play no part in finding names.
pub data Clearance { sees: Set<CustomerId>, code_names: Map<CustomerId, Text> = Map() }

// For the analysis commands, and for output that anybody may read.
pub fn Clearance.nobody() -> Clearance {
  claim identical(result, Clearance { sees: Set(), code_names: Map() })

  Clearance { sees: Set() }
}

// The tabs, line breaks and page breaks that start before `end`.
spec fn separators_before(name: [u8], end: Int) -> [u8] {
  claim has_only_separators(result)

  if not (0 < end <= name.size) { return [] }
  all: List<Text> = ["\t", "\n", "\u{b}", "\u{c}", "\r", "\u{85}", "\u{2028}", "\u{2029}"]
  found = all.first_where(separator => separator.bytes.is_prefix_of(name[end - 1..])) else ""
  separators_before(name, end - 1) + found.bytes
}

// The characters that are separators once they're decoded, as they're written.
spec fn escaped_separators(name: [u8], escaping: Escaping) -> [u8] {
  decreases name.size

  if name.is_empty() { return [] }
  end = escaping.first_char_end(name)
  char = escaping.decoded(name[..end])
  rest = escaped_separators(name[end..], escaping)
  if separators_before(char, char.size).is_empty() { rest } else { name[..end] + rest }
}

// What's kept of a name that's hidden.
spec fn kept_from(name: [u8], escaping: Escaping) -> [u8] {
  if escaping.is_absent_from(name) { return separators_before(name, name.size) }
  escaped_separators(name, escaping)
}

// What this reader is to get for one mark. A scan's marks only have the roster's customers.
spec fn Clearance.view_of_mark(self, roster: Roster, mark: Mark, escaping: Escaping) -> [u8] {
  match mark {
    :byte(byte) => [byte]
    :token(owner, written) => if @sees.has(owner)
        and roster.customers.get(owner) is some(customer) {
      escaping.encode(customer.name)
    } else if @code_names.get(owner) is some(code_name) {
      escaping.encode(code_name)
    } else {
      written
    }
    :name(owner, written) => {
      if @sees.has(owner) { return written }
      if @code_names.get(owner) is some(code_name) {
        return escaping.encode(code_name) + kept_from(written, escaping)
      }

      customer = roster.customers.get(owner) else return []
      customer.token.bytes + kept_from(written, escaping)
    }
  }
}

pub spec fn Clearance.escaped_view(self, roster: Roster, all: [Mark], escaping: Escaping) -> [u8] {
  all.flat_map(mark => @view_of_mark(roster, mark, escaping))
}

pub spec fn Clearance.view(self, roster: Roster, all: [Mark]) -> [u8] {
  @escaped_view(roster, all, :verbatim)
}

// The marks with a token for every name.
pub spec fn masked(roster: Roster, all: [Mark]) -> [u8] {
  Clearance { sees: Set() }.view(roster, all)
}

// A name can be wrapped over two lines. Its token keeps those breaks, so that no records merge.
fn separators_in(name: [u8]) -> List<u8> {
  claim result == separators_before(name, name.size)

  var kept = List<u8>()
  for at, byte in name {
    match name[at..] {
      ['\t'..='\r', ..] => kept.push(byte)
      [0xc2, 0x85, ..] => kept.extend("\u{85}")
      [0xe2, 0x80, 0xa8, ..] => kept.extend("\u{2028}")
      [0xe2, 0x80, 0xa9, ..] => kept.extend("\u{2029}")
      else => {}
    }
  }

  kept
}

fn separators_as_written(name: [u8], escaping: Escaping) -> List<u8> {
  claim result == kept_from(name, escaping)

  if not escaping.may_be_in(name) { return separators_in(name) }

  var kept = List<u8>(), at: Size = 0
  while at < name.size {
    invariant kept + escaped_separators(name[at..], escaping) == escaped_separators(name, escaping)

    char = escaping.first_char(name[at..])
    if not separators_in(escaping.decode(char)).is_empty() { kept.extend(char) }
    at += char.size
  }

  kept
}

spec fn has_only_separators(bytes: [u8]) -> Bool {
  match bytes {
    [] => true
    [.., '\t'..='\r'] => has_only_separators(bytes[..bytes.size - 1])
    [.., 0xc2, 0x85] => has_only_separators(bytes[..bytes.size - 2])
    [.., 0xe2, 0x80, 0xa8 | 0xa9] => has_only_separators(bytes[..bytes.size - 3])
    else => false
  }
}

fn Clearance.render_piece(self, roster: Roster, piece: Piece, escaping: Escaping) -> List<u8> {
  claim result == @escaped_view(roster, piece.marks(), escaping)
  claim match piece.kind {
    :plain => result == piece.written
    :token(owner) => if @sees.has(owner) {
      result == escaping.encode(roster.customers[owner].name)
    } else if @code_names.get(owner) is some(code_name) {
      result == escaping.encode(code_name)
    } else {
      result == piece.written
    }
    :name(owner) => if @sees.has(owner) {
      result == piece.written
    } else {
      stand_in = match @code_names.get(owner) {
        some(code_name) => escaping.encode(code_name)
        none => roster.customers[owner].token.bytes
      }

      result.starts_with(stand_in)
        and (escaping.may_be_in(piece.written) or has_only_separators(result[stand_in.size..]))
    }
  }

  match piece.kind {
    :token(owner) if @sees.has(owner) => escaping.encode(roster.customers[owner].name)
    :token(owner) => match @code_names.get(owner) {
      some(code_name) => escaping.encode(code_name)
      none => piece.written
    }
    :name(owner) if not @sees.has(owner) => {
      kept = separators_as_written(piece.written, escaping)
      match @code_names.get(owner) {
        some(code_name) => escaping.encode(code_name) + kept
        none => roster.customers[owner].token.bytes + kept
      }
    }
    :plain | :name(_) => piece.written
  }
}

// `escaping` is how the pieces are written, and so how a restored name or a code name has to be.
pub fn Clearance.render(
  self,
  roster: Roster,
  pieces: [Piece],
  escaping: Escaping = :verbatim,
) -> List<u8> {
  claim result == @escaped_view(roster, marks_of(pieces), escaping)

  var output = List<u8>()
  for piece in pieces { output.extend(@render_piece(roster, piece, escaping)) }

  output
}

// A code name is written out as it is, so it mustn't have a name that's hidden from the reader, or
// pass its customer off as another by that one's token.
pub spec fn is_safe_code_name(sees: Set<CustomerId>, id: CustomerId, all: [Mark]) -> Bool {
  every mark in all {
    (if mark is :name(owner, _) { sees.has(owner) })
      and (if mark is :token(owner, _) { owner == id })
  }
}

pub fn Clearance.allows_code_name(self, roster: Roster, id: CustomerId, code_name: Str) -> Bool {
  claim result == is_safe_code_name(@sees, id, marks(roster, code_name, afresh(:input)))

  // No command printed this, so a name counts even within what looks like a bad token.
  scanner.scan_all(roster, code_name, :input).all(piece => match piece.kind {
    :plain => true
    :name(owner) => @sees.has(owner)
    :token(owner) => owner == id
  })
}

// Replaces every listed name in a whole text.
pub fn mask(roster: Roster, text: [u8], source: Source) -> List<u8> {
  claim result == masked(roster, marks(roster, text, afresh(source)))

  Clearance.nobody().render(roster, scanner.scan_all(roster, text, source))
}
