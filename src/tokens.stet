// What a token looks like: the marker, 18 digits and a closing underscore.
//
// It's one word, so it passes through grep, awk, CSV and JSON without quoting. The closing
// underscore keeps its digits apart from any that follow the name.
import sha256

pub const marker = "STANDIN_"
pub const marker_word = "STANDIN"  // What's left of the marker once a text is split into words.
pub const digit_count = 18
pub const token_size = 27
const possible_tokens: u64 = 1_000_000_000_000_000_000

// The secret behind the tokens. Without one, anybody could work out the token of a guessed name.
pub type Key = List<u8> where it.size >= 16

pub type Token = Text where is_well_formed(it)

// The bytes are all of a token's form, or the start of it.
pub spec fn fits_form(bytes: [u8]) -> Bool {
  bytes.size <= 27 and every at, byte in bytes {
    if at < 8 { byte == "STANDIN_"[at] } else if at < 26 { '0' <= byte <= '9' } else { byte == '_' }
  }
}

// A token depends on nothing else, so it stays the same when the list of customers changes.
pub fn for_name(key: Key, name: Str) -> Token {
  number = sha256.hmac_bytes(key, name).be64(0) else panic("a digest has 32 bytes")
  "{marker}{Int(number % possible_tokens).zero_pad(digit_count)}_"
}

// Whether the bytes could be the start of a token, or all of one.
pub fn is_prefix(bytes: [u8]) -> Bool {
  claim result == fits_form(bytes)

  if bytes.size > token_size { return false }
  for at, byte in bytes {
    fits = if at < marker.size {
      byte == marker[at]
    } else if at < marker.size + digit_count {
      byte.is_digit()
    } else {
      byte == '_'
    }

    if not fits { return false }
  }

  true
}

pub fn is_well_formed(bytes: [u8]) -> Bool { bytes.size == token_size and is_prefix(bytes) }
