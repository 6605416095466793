// Finds the names and tokens in each value of a record, and writes the record again for a reader.
import ./clearance { Clearance }
import ./escapes { Escaping }
import ./records { Record, byte_order_mark }
import ./roster { Roster }
import ./scanner { Piece }
import ./values { Value, is_special }

// `matches` has the values with a name or a token in them. The rest is the same for every reader.
pub type ScannedRecord { written: List<u8>, matches: List<ScannedValue> }

type ScannedValue { value: Value, pieces: List<Piece> }

pub fn scan(roster: Roster, all: [Record]) -> List<ScannedRecord> {
  all.map(record => scan_record(roster, record))
}

fn scan_record(roster: Roster, record: Record) -> ScannedRecord {
  var matches = List<ScannedValue>()
  for value in record.values {
    pieces = scan_value(roster, value.written_in(record.written), value.escaping())
    if pieces.any(piece => piece.kind is not :plain) {
      matches.push(ScannedValue { value, pieces })
    }
  }

  ScannedRecord { written: record.written, matches }
}

// The decoded text is scanned, and then each piece gets back the escapes that it was written with.
fn scan_value(roster: Roster, written: [u8], escaping: Escaping) -> List<Piece> {
  if not escaping.may_be_in(written) { return scanner.scan_all(roster, written) }

  var pieces = List<Piece>(), at: Size = 0
  for piece in scanner.scan_all(roster, escaping.decode(written)) {
    end = at + escaping.written_size(written[at..], piece.written)
    pieces.push(Piece { kind: piece.kind, written: written[at..end] })
    at = end
  }

  pieces
}

pub fn render(clearance: Clearance, roster: Roster, all: [ScannedRecord]) -> List<u8> {
  var output = List<u8>()
  for record in all {
    var at: Size = 0
    for scanned in record.matches {
      output.extend(record.written[at..scanned.value.start])
      output.extend(render_value(clearance, roster, scanned, record.written))
      at = scanned.value.end
    }

    output.extend(record.written[at..])
  }

  output
}

// Replaces every listed name in the records.
pub fn mask(roster: Roster, all: [Record]) -> List<u8> {
  render(Clearance.nobody(), roster, scan(roster, all))
}

fn render_value(
  clearance: Clearance,
  roster: Roster,
  scanned: ScannedValue,
  record: [u8],
) -> List<u8> {
  shown = clearance.render(roster, scanned.pieces, scanned.value.escaping())
  if not gains_quotes(scanned.value, record, shown) { return shown }
  concat([`"`, shown.replace(`"`, `""`), `"`])
}

fn gains_quotes(value: Value, record: [u8], shown: [u8]) -> Bool {
  match value.style {
    :bare_field(separator) => shown.any(byte => is_special(byte, separator))
      // A name may begin with U+FEFF, which would be taken for a byte order mark here.
      or (value.start == 0 and shown.starts_with(byte_order_mark))
    :number => shown != value.written_in(record)
    :quoted_field | :string => false
  }
}
