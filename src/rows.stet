// Finds the fields in one row of a table.
import ./values { Value, is_special }

// The row begins at `start`, and has no line end. Returns none if it breaks the format.
pub fn fields_of(row: [u8], start: Size, separator: u8) -> List<Value>? {
  var fields = List<Value>(), at = start
  loop {
    if row.get(at) == '"' {
      end = try closing_quote(row, at + 1)
      fields.push(Value.new(:quoted_field, at + 1, end))
      at = end + 1
    } else {
      size = row[at..].find_where(byte => is_special(byte, separator)) else (row.size - at)
      fields.push(Value.new(:bare_field(separator), at, at + size))
      at += size
    }

    if at == row.size { return fields }
    if row[at] != separator { return none }
    at += 1
  }
}

fn closing_quote(row: [u8], from: Size) -> Size? {
  var at = from
  loop {
    at += try row[at..].find('"')
    if row.get(at + 1) != '"' { return at }
    at += 2
  }
}
