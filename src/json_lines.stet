// Finds the strings, keys and numbers in one line of JSON. std's parser doesn't say where they are,
// and limits how deep they may be.
import ./escapes { Escaping }
import ./values { Value }

const blanks = ascii_set(" \t\r")
const digits = ascii_set("0123456789")
const literals: List<Text> = ["true", "false", "null"]

// What has to come next, unless it's a closing bracket.
type Expected = item | key | colon | comma

// The JSON begins at `start`, and has no line end. Returns none if it isn't valid.
pub fn values_of(line: [u8], start: Size) -> List<Value>? {
  var found = List<Value>(), at: Size = line.skip(start, blanks)
  var expected = Expected.item, closers = List<u8>(), has_just_opened = false
  while line.get(at) is some(byte) {
    var end = at + 1
    match (byte, expected) {
      ('[', :item) => closers.push(']')
      ('{', :item) => {
        closers.push('}')
        expected = :key
      }
      (']' | '}', _) if expected is :comma or has_just_opened => {
        if closers.pop() != byte { return none }
        expected = :comma
      }
      (':', :colon) => expected = :item
      (',', :comma) => expected = if (try closers.last()) == '}' { :key } else { :item }
      ('"', :item | :key) => {
        end = (try closing_quote(line, at + 1)) + 1
        found.push(Value.new(:string, at + 1, end - 1))
        expected = if expected is :key { :colon } else { :comma }
      }
      ('-' | '0'..='9', :item) => {
        end = try number_end(line, at)
        found.push(Value.new(:number, at, end))
        expected = :comma
      }
      (_, :item) => {
        end = at + (try literals.first_where(word => line[at..].starts_with(word))).size
        expected = :comma
      }
      else => return none
    }

    has_just_opened = byte is '[' | '{'
    at = line.skip(end, blanks)
  }

  if expected is :comma and closers.is_empty() { found } else { none }
}

fn closing_quote(line: [u8], from: Size) -> Size? {
  var at = from
  loop {
    match try line.get(at) {
      '"' => return at
      '\\' => at += try Escaping.backslashes.escape_size(line[at..])
      0..=0x1f => return none
      else => at += 1
    }
  }
}

fn number_end(line: [u8], from: Size) -> Size? {
  var at = from
  if line.get(at) == '-' { at += 1 }
  at = if line.get(at) == '0' { at + 1 } else { try digits_end(line, at) }
  if line.get(at) == '.' { at = try digits_end(line, at + 1) }
  if line.get(at) is not some('e' | 'E') { return at }
  digits_end(line, if line.get(at + 1) is some('+' | '-') { at + 2 } else { at + 1 })
}

fn digits_end(line: [u8], from: Size) -> Size? {
  end = line.skip(from, digits)
  if end > from { end } else { none }
}
