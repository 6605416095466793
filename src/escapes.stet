// How the characters of a value are written: as they are, or with a table's or JSON's escapes.
import json
import ./decoding { read_char }
import ./marking

part proofs/escapes

pub type Escaping = verbatim | doubled_quotes | backslashes

// Half a surrogate pair is decoded to this byte. It isn't UTF-8, so it matches nothing.
const half_pair: u8 = 0xff

// The number in a \u escape at the start of the text.
spec fn first_code(written: [u8]) -> Int? {
  claim if result is some(code) { written.size >= 6 and 0 <= code <= 0xffff }

  if written.size < 6 or written[0] != '\\' or written[1] != 'u' { return none }
  hex_value(written[2], written[3], written[4], written[5])
}

// What the first escape stands for, or else the first byte, and how many bytes that is as written.
pub spec fn Escaping.first_unit(self, written: [u8]) -> ([u8], Int) {
  claim written.is_empty() or 0 < result.1 <= written.size

  if written.size < 2 { return (written, 1) }
  if self is :doubled_quotes and written[0] == '"' and written[1] == '"' { return (['"'], 2) }
  if self is not :backslashes or written[0] != '\\' { return ([written[0]], 1) }
  if escaped_by(written[1]) is some(byte) { return ([byte], 2) }
  code = first_code(written) else return ([written[0]], 1)
  if 0xd800 <= code < 0xdc00 and first_code(written[6..]) is some(low) and 0xdc00 <= low < 0xe000 {
    return (utf8_of((code - 0xd7c0) * 0x400 + low - 0xdc00), 12)
  }

  (utf8_of(code), 6)
}

pub spec fn Escaping.decoded(self, written: [u8]) -> [u8] {
  decreases written.size

  if written.is_empty() { return [] }
  (bytes, size) = @first_unit(written)
  bytes + @decoded(written[size..])
}

// If the text starts with an escape, returns the bytes that it stands for, and its own size.
inline fn Escaping.escape_at_start(self, written: [u8]) -> (List<u8>, Size)? {
  spec unit = @first_unit(written)
  claim match result {
    some((bytes, size)) => bytes == unit.0 and size == unit.1 and size > 1
    none => written.is_empty() or (unit.0 == [written[0]] and unit.1 == 1)
  }

  match written {
    ['"', '"', ..] if self is :doubled_quotes => (['"'], 2)
    ['\\', 'u', ..] if self is :backslashes => unicode_escape(written)
    ['\\', letter, ..] if self is :backslashes => ([try escaped_by(letter)], 2)
    else => none
  }
}

fn escaped_by(letter: u8) -> u8? {
  match letter {
    '"' | '\\' | '/' => letter
    'b' => 0x08
    'f' => 0x0c
    'n' => '\n'
    'r' => '\r'
    't' => '\t'
    else => none
  }
}

fn unicode_escape(written: [u8]) -> (List<u8>, Size)? {
  first = try code_unit(written)
  if first is 0xd800..=0xdbff and code_unit(written[6..]) is some(low) and low is 0xdc00..=0xdfff {
    return (utf8_of(0x1_0000 + (first - 0xd800) * 0x400 + (low - 0xdc00)), 12)
  }

  (utf8_of(first), 6)
}

fn code_unit(written: [u8]) -> Int? {
  claim result == first_code(written)

  ['\\', 'u', a, b, c, d, ..] = written else return none
  hex_value(a, b, c, d)
}

fn hex_value(a: u8, b: u8, c: u8, d: u8) -> Int? {
  high = (try a.to_digit(16)) * 16 + try b.to_digit(16)
  high * 256 + (try c.to_digit(16)) * 16 + try d.to_digit(16)
}

fn utf8_of(code: Int) -> List<u8> {
  char = Char.of(u32(code)) else return [half_pair]
  "{char}".into_bytes()
}

// The size of the escape that the text starts with, if it's a valid one.
pub fn Escaping.escape_size(self, written: [u8]) -> Size? { @escape_at_start(written)?.1 }

pub spec fn Escaping.is_absent_from(self, written: [u8]) -> Bool {
  self is :verbatim or not written.has(if self is :backslashes { '\\' } else { '"' })
}

// Most values have no escapes, and need no decoding.
pub fn Escaping.may_be_in(self, written: [u8]) -> Bool {
  claim result != @is_absent_from(written)
  claim result or @decoded(written) == written

  proof plain_text_decodes_to_itself(self, written)
  match self {
    :verbatim => false
    :doubled_quotes => written.has('"')
    :backslashes => written.has('\\')
  }
}

pub fn Escaping.decode(self, written: [u8]) -> List<u8> {
  claim result == @decoded(written)

  if not @may_be_in(written) { return written }

  var text = List<u8>(), at: Size = 0
  while at < written.size {
    invariant at <= written.size and text + @decoded(written[at..]) == @decoded(written)

    if @escape_at_start(written[at..]) is some((bytes, size)) {
      text.extend(bytes)
      at += size
    } else {
      text.push(written[at])
      at += 1
    }
  }

  text
}

// How many bytes it took to write `text`, which is whole characters from the start of `written`.
pub fn Escaping.written_size(self, written: [u8], text: [u8]) -> Size {
  claim @is_cut_at(written, result) and @decoded(written[..result]).size == text.size

  var at: Size = 0, covered: Size = 0
  while covered < text.size and at < written.size {
    // `at` is never inside an escape, and `covered` is the same position in the decoded text.
    invariant @is_cut_at(written, at) and @decoded(written[..at]).size == covered

    proof cuts_after_next_unit(self, written, at)
    if @escape_at_start(written[at..]) is some((bytes, size)) {
      covered += bytes.size
      at += size
    } else {
      covered += 1
      at += 1
    }
  }

  if covered != text.size { panic("the text ends inside an escape, or after the value") }
  at
}

pub spec fn Escaping.first_char_end(self, written: [u8]) -> Int {
  claim written.is_empty() or 0 < result <= written.size

  size = @first_unit(written).1
  if size > 1 { size } else { marking.first_size(written) }
}

// The first character, as it's written.
pub fn Escaping.first_char(self, written: [u8]) -> [u8] {
  claim not written.is_empty() and result == written[..@first_char_end(written)]

  size = @escape_size(written) else read_char(written, 0)?.1 else 1
  written[..size]
}

// Uses an escape only where one is needed.
pub fn Escaping.encode(self, text: Str) -> List<u8> {
  claim if self is :verbatim { result == text.bytes }

  match self {
    :verbatim => text.bytes
    :doubled_quotes => text.bytes.replace(`"`, `""`)
    :backslashes => {
      quoted = json.quote(text)
      quoted.bytes[1..quoted.size - 1]
    }
  }
}
