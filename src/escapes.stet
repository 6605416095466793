// How the characters of a value are written: as they are, or with a table's or JSON's escapes.
import json

pub type Escaping = verbatim | doubled_quotes | backslashes

// Half a surrogate pair is decoded to this byte. It isn't UTF-8, so it matches nothing.
const half_pair: u8 = 0xff

// If the text starts with an escape, returns the bytes that it stands for, and its own size.
inline fn Escaping.escape_at_start(self, written: [u8]) -> (List<u8>, Size)? {
  match written {
    ['"', '"', ..] if self is :doubled_quotes => (['"'], 2)
    ['\\', 'u', ..] if self is :backslashes => unicode_escape(written)
    ['\\', letter, ..] if self is :backslashes => ([try escaped_by(letter)], 2)
    else => none
  }
}

fn escaped_by(letter: u8) -> u8? {
  match letter {
    '"' | '\\' | '/' => letter
    'b' => 0x08
    'f' => 0x0c
    'n' => '\n'
    'r' => '\r'
    't' => '\t'
    else => none
  }
}

fn unicode_escape(written: [u8]) -> (List<u8>, Size)? {
  first = try code_unit(written)
  if first is 0xd800..=0xdbff and code_unit(written[6..]) is some(low) and low is 0xdc00..=0xdfff {
    return (utf8_of(0x1_0000 + (first - 0xd800) * 0x400 + (low - 0xdc00)), 12)
  }

  (utf8_of(first), 6)
}

fn code_unit(written: [u8]) -> Int? {
  if written.size < 6 or written is not ['\\', 'u', ..] { return none }
  written[2..6].parse_digits(16)
}

fn utf8_of(code: Int) -> List<u8> {
  char = Char.of(u32(code)) else return [half_pair]
  "{char}".into_bytes()
}

// The size of the escape that the text starts with, if it's a valid one.
pub fn Escaping.escape_size(self, written: [u8]) -> Size? { @escape_at_start(written)?.1 }

// Most values have no escapes, and need no decoding.
pub fn Escaping.may_be_in(self, written: [u8]) -> Bool {
  match self {
    :verbatim => false
    :doubled_quotes => written.has('"')
    :backslashes => written.has('\\')
  }
}

pub fn Escaping.decode(self, written: [u8]) -> List<u8> {
  if not @may_be_in(written) { return written }

  var text = List<u8>(), at: Size = 0
  while at < written.size {
    if @escape_at_start(written[at..]) is some((bytes, size)) {
      text.extend(bytes)
      at += size
    } else {
      text.push(written[at])
      at += 1
    }
  }

  text
}

// How many bytes it took to write `text`, which is whole characters from the start of `written`.
pub fn Escaping.written_size(self, written: [u8], text: [u8]) -> Size {
  var at: Size = 0, covered: Size = 0
  while covered < text.size {
    if @escape_at_start(written[at..]) is some((bytes, size)) {
      covered += bytes.size
      at += size
    } else {
      covered += 1
      at += 1
    }
  }

  if covered > text.size { panic("the text ends inside a character") }
  at
}

// Each character, as it's written.
pub fn Escaping.chars_of(self, written: [u8]) -> List<[u8]> {
  var chars = List<[u8]>(), at: Size = 0
  while at < written.size {
    size = @escape_size(written[at..]) else written.decode_char(at)?.1 else 1
    chars.push(written[at..at + size])
    at += size
  }

  chars
}

// Uses an escape only where one is needed.
pub fn Escaping.encode(self, text: Str) -> List<u8> {
  match self {
    :verbatim => text.bytes
    :doubled_quotes => text.bytes.replace(`"`, `""`)
    :backslashes => {
      quoted = json.quote(text)
      quoted.bytes[1..quoted.size - 1]
    }
  }
}
