// Finds the names and tokens in each value of a record, and writes the record again for a reader.
import ./clearance { Clearance }
import ./escapes { Escaping }
import ./marking { afresh, Mark, marks, plain_marks }
import ./records { Record, byte_order_mark }
import ./roster { Roster }
import ./scanner { Piece, joined, marks_of }
import ./sources { Source }
import ./values { Value, is_special }

part proofs/rewriting

// `matches` has the values with a name or a token in them. The rest is the same for every reader.
pub type ScannedRecord { written: List<u8>, matches: List<ScannedValue> }

type ScannedValue { value: Value, pieces: List<Piece> }

spec fn part_of(record: [u8], start: Int, end: Int) -> [u8] {
  if 0 <= start <= end <= record.size { record[start..end] } else { [] }
}

// What the rules for plain text find in a value, once it's decoded.
spec fn marks_of_value(roster: Roster, source: Source, value: Value, record: [u8]) -> [Mark] {
  marks(roster, value.escaping().decoded(part_of(record, value.start, value.end)), afresh(source))
}

spec fn decoded_marks(piece: Piece, escaping: Escaping) -> [Mark] {
  text = escaping.decoded(piece.written)
  match piece.kind {
    :plain => plain_marks(text)
    :name(owner) => [Mark.name(owner, text)]
    :token(owner) => [Mark.token(owner, text)]
  }
}

spec fn read_back(pieces: [Piece], escaping: Escaping) -> [Mark] {
  pieces.flat_map(piece => decoded_marks(piece, escaping))
}

spec fn has_match(all: [Mark]) -> Bool {
  any mark in all { mark is not :byte(_) }
}

spec fn ScannedValue.is_right(self, roster: Roster, source: Source, record: [u8]) -> Bool {
  joined(@pieces) == part_of(record, @value.start, @value.end)
    and read_back(@pieces, @value.escaping()) == marks_of_value(roster, source, @value, record)
}

// Each value that has a name or a token is listed, and is cut just where those are.
spec fn ScannedRecord.is_scan_of(self, roster: Roster, source: Source, record: Record) -> Bool {
  opaque
  @written == record.written
    and @matches.map(scanned => scanned.value) == record.values.filter(
      value => has_match(marks_of_value(roster, source, value, record.written))
    )
    and every scanned in @matches { scanned.is_right(roster, source, record.written) }
}

pub spec fn are_scans_of(
  scans: [ScannedRecord],
  roster: Roster,
  source: Source,
  all: [Record],
) -> Bool {
  scans.size == all.size
    and every at, record in all { scans[at].is_scan_of(roster, source, record) }
}

pub fn scan(roster: Roster, source: Source, all: [Record]) -> List<ScannedRecord> {
  claim are_scans_of(result, roster, source, all)

  all.map(record => scan_record(roster, source, record))
}

fn scan_record(roster: Roster, source: Source, record: Record) -> ScannedRecord {
  claim result.is_scan_of(roster, source, record)

  var matches = List<ScannedValue>()
  for at, value in record.values {
    invariant matches.map(scanned => scanned.value) == record.values[..at].filter(
      done => has_match(marks_of_value(roster, source, done, record.written))
    )

    pieces = scan_value(roster, source, value.written_in(record.written), value.escaping())
    proof matches_are_pieces(pieces, value.escaping())
    if pieces.any(piece => piece.kind is not :plain) {
      matches.push(ScannedValue { value, pieces })
    }
  }

  ScannedRecord { written: record.written, matches }
}

// The decoded text is scanned, and then each piece gets back the escapes that it was written with.
fn scan_value(roster: Roster, source: Source, written: [u8], escaping: Escaping) -> List<Piece> {
  claim joined(result) == written
  claim read_back(result, escaping) == marks(roster, escaping.decoded(written), afresh(source))

  if not escaping.may_be_in(written) {
    as_written = scanner.scan_all(roster, written, source)
    proof plain_pieces_read_back(as_written, escaping)
    return as_written
  }

  found = scanner.scan_all(roster, escaping.decode(written), source)
  var pieces = List<Piece>(), at: Size = 0
  for index, piece in found {
    invariant at <= written.size and joined(pieces) == written[..at]
    invariant escaping.decoded(written[at..]) == joined(found[index..])
    invariant read_back(pieces, escaping) == marks_of(found[..index])

    end = at + escaping.written_size(written[at..], piece.written)
    proof escapes.decodes_in_parts(escaping, written[at..], end - at)
    prove joined(found[index..]) == piece.written + joined(found[index + 1..])
    prove written[at..][..end - at] == written[at..end]
      and written[at..][end - at..] == written[end..]
    prove escaping.decoded(written[at..end]) == piece.written
    pieces.push(Piece { kind: piece.kind, written: written[at..end] })
    at = end
  }

  pieces
}

spec fn view_of_value(
  clearance: Clearance,
  roster: Roster,
  record: ScannedRecord,
  scanned: ScannedValue,
) -> [u8] {
  opaque
  shown = clearance.escaped_view(roster, marks_of(scanned.pieces), scanned.value.escaping())
  if not needs_quotes(scanned.value, record.written, shown) { return shown }
  if scanned.value.style is :number { return ['"'] + shown + ['"'] }
  ['"'] + shown.replace(`"`, `""`) + ['"']
}

spec fn needs_quotes(value: Value, record: [u8], shown: [u8]) -> Bool {
  if value.style is :number { return shown != part_of(record, value.start, value.end) }
  :bare_field(separator) = value.style else return false
  (value.start == 0 and "\u{feff}".bytes.is_prefix_of(shown)) or any byte in shown {
    byte == separator or byte == '"' or byte == '\r' or byte == '\n'
  }
}

// Where the first `count` of a record's matches end.
spec fn ScannedRecord.end_of(self, count: Int) -> Int {
  if 0 < count <= @matches.size { @matches[count - 1].value.end } else { 0 }
}

spec fn view_up_to(
  clearance: Clearance,
  roster: Roster,
  record: ScannedRecord,
  count: Int,
) -> [u8] {
  if not (0 < count <= record.matches.size) { return [] }
  last = record.matches[count - 1]
  view_up_to(clearance, roster, record, count - 1)
    + part_of(record.written, record.end_of(count - 1), last.value.start)
    + view_of_value(clearance, roster, record, last)
}

spec fn view_of_record(clearance: Clearance, roster: Roster, record: ScannedRecord) -> [u8] {
  opaque
  view_up_to(clearance, roster, record, record.matches.size)
    + part_of(record.written, record.end_of(record.matches.size), record.written.size)
}

// What a reader is to get: its own view of each value that has a match, and the rest as it was.
pub spec fn view(clearance: Clearance, roster: Roster, all: [ScannedRecord]) -> [u8] {
  all.flat_map(record => view_of_record(clearance, roster, record))
}

pub fn render(clearance: Clearance, roster: Roster, all: [ScannedRecord]) -> List<u8> {
  claim result == view(clearance, roster, all)

  var output = List<u8>()
  for record in all { output.append(render_record(clearance, roster, record)) }
  output
}

fn render_record(clearance: Clearance, roster: Roster, record: ScannedRecord) -> List<u8> {
  claim result == view_of_record(clearance, roster, record)

  var output = List<u8>(), at: Size = 0
  for count, scanned in record.matches {
    invariant output == view_up_to(clearance, roster, record, count) and at == record.end_of(count)

    output.extend(record.written[at..scanned.value.start])
    output.extend(render_value(clearance, roster, record, scanned))
    at = scanned.value.end
  }

  output.extend(record.written[at..])
  output
}

fn render_value(
  clearance: Clearance,
  roster: Roster,
  record: ScannedRecord,
  scanned: ScannedValue,
) -> List<u8> {
  claim result == view_of_value(clearance, roster, record, scanned)

  shown = clearance.render(roster, scanned.pieces, scanned.value.escaping())
  if not gains_quotes(scanned.value, record.written, shown) { return shown }
  if scanned.value.style is :number { return concat([`"`, shown, `"`]) }  // It has JSON's escapes.
  concat([`"`, shown.replace(`"`, `""`), `"`])
}

fn gains_quotes(value: Value, record: [u8], shown: [u8]) -> Bool {
  claim result == needs_quotes(value, record, shown)

  match value.style {
    :bare_field(separator) => shown.any(byte => is_special(byte, separator))
      // A name may begin with U+FEFF, which would be taken for a byte order mark here.
      or (value.start == 0 and shown.starts_with(byte_order_mark))
    :number => shown != value.written_in(record)
    :quoted_field | :string => false
  }
}
