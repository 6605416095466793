// A value is a part of a record in which names and tokens are looked for.
import ./escapes { Escaping }

pub type Style = bare_field(separator: u8) | quoted_field | string | number

// Its position in its record leaves out any quotes around it.
pub data Value { style: Style, start: u32, end: u32 }

pub fn Value.new(style: Style, start: Size, end: Size) -> Value {
  Value { style, start: u32(start), end: u32(end) }
}

pub fn Value.escaping(self) -> Escaping {
  match @style {
    :bare_field(_) => :verbatim
    :quoted_field => :doubled_quotes
    // A number has no escapes, but it becomes a string if anything in it is replaced.
    :string | :number => :backslashes
  }
}

pub fn Value.written_in(self, record: [u8]) -> [u8] { record[@start..@end] }

pub fn Value.text_in(self, record: [u8]) -> List<u8> { @escaping().decode(@written_in(record)) }

// A field that has such a byte has to be in quotes.
pub fn is_special(byte: u8, separator: u8) -> Bool {
  byte == separator or byte is '"' | '\r' | '\n'
}
