// What bytes mean as UTF-8, in the terms that the claims about names use.

pub spec fn char_at(text: [u8], at: Int) -> Char? {
  if 0 <= at < text.size and utf8_whole(text, at) { Char(utf8_point(text, at)) } else { none }
}

// `decode_char`, with a claim that says which character it returns.
pub inline fn read_char(text: [u8], at: Size) -> (Char, Size)? {
  claim match result {
    some((char, size)) => char_at(text, at) == char and size == utf8_width(text[at])
    none => char_at(text, at) is none
  }

  if text.get(at) is some(byte) and byte < 0x80 { (Char(byte), 1) } else { text.decode_char(at) }
}

// It's none unless all of the bytes are whole characters.
pub spec fn decoded(bytes: [u8]) -> List<Char>? {
  claim if result is some(chars) { chars.is_empty() == bytes.is_empty() }

  if bytes.is_empty() { return [] }
  first = try char_at(bytes, 0)
  [first] + try decoded(bytes[utf8_width(bytes[0])..])
}

// Bytes of any length, for a claim about all that a stream may turn out to hold.
pub spec data Stream { bytes: List<u8> }

// `text` is the start of `whole`, and doesn't stop in the middle of one of its characters.
pub spec fn is_clean_start(text: [u8], whole: [u8]) -> Bool {
  text.is_prefix_of(whole) and every at in 0..text.size { char_at(whole, at) == char_at(text, at) }
}

// `part` is a clean start of anything that starts with `text`.
pub spec fn ends_between_chars(part: [u8], text: [u8]) -> Bool {
  part.is_prefix_of(text) and every whole: Stream {
    if text.is_prefix_of(whole.bytes) { is_clean_start(part, whole.bytes) }
  }
}

// `trim_partial_char`, with a claim that says what it's for.
pub fn whole_chars(text: [u8]) -> [u8] {
  claim ends_between_chars(result, text)

  text.trim_partial_char()
}

pub proof fn decodes_in_parts(first: [u8], second: [u8]) {
  require decoded(first) is not none
  claim match decoded(second) {
    some(chars) => decoded(first + second) == (decoded(first) else []) + chars
    none => decoded(first + second) is none
  }

  if not first.is_empty() {
    size = utf8_width(first[0])
    decodes_in_parts(first[size..], second)
  }
}

// Bytes that go on past `at` only decode if they have all of the character that's there.
pub proof fn decodes_through_next_char(text: [u8], at: Int, end: Int) {
  require 0 <= at < end <= text.size, decoded(text[..at]) is not none

  spec next = at + utf8_width(text[at])
  claim if char_at(text, at) is none or end < next { decoded(text[..end]) is none }
  claim if char_at(text, at) is some(char) and decoded(text[..end]) is some(chars) {
    ((decoded(text[..at]) else []) + [char]).is_prefix_of(chars)
  }

  decodes_in_parts(text[..at], text[at..end])
}

pub proof fn decodes_next_char(text: [u8], at: Int) {
  require 0 <= at < text.size, decoded(text[..at]) is not none
  claim if char_at(text, at) is some(char) {
    decoded(text[..at + utf8_width(text[at])]) == (decoded(text[..at]) else []) + [char]
  }

  if char_at(text, at) is some(char) {
    next = at + utf8_width(text[at])
    decodes_in_parts(text[..at], text[at..next])
  }
}

pub proof fn text_decodes(text: [u8]) {
  require is_utf8(text)
  claim decoded(text) is some(chars) and chars.map(char => Int(u32(char))) == utf8_chars(text)

  if not text.is_empty() { text_decodes(text[utf8_width(text[0])..]) }
}
