// Finds the tokens in a stream that were damaged or invented. It only looks, and changes nothing.
import ./folding { is_invisible }
import ./records { Record }
import ./roster { Roster }
import ./tokens { digit_count, marker, marker_word, token_size }

pub type Verdict =
  | unknown  // It has a token's form, but is no customer's.
  | damaged  // It has the marker word, a customer's digits or a token's look, but not its form.

pub data Finding { line: Int, verdict: Verdict, text: Text }

// How much of a damaged token a finding shows.
const max_shown = 40

// The most bytes that it takes to judge one position.
const lookahead = max_shown + marker.size

pub type Auditor {
  held: List<u8> = [],
  previous: u8 = '\n',  // The last byte that was checked.
  // What looks like the start of a token, without its invisible characters.
  visible: List<u8> = [],
  line: Int = 1,
}

pub fn Auditor.new() -> Auditor { Auditor {} }

pub fn Auditor.push(edit self, roster: Roster, chunk: [u8]) -> List<Finding> {
  @held.extend(chunk)

  // No finding spans two lines, so a whole line needs no lookahead.
  @check_up_to(roster, max(@held.size - lookahead, @held.find_last('\n') else 0))
}

pub fn Auditor.finish(edit self, roster: Roster) -> List<Finding> {
  @check_up_to(roster, @held.size)
}

// Each value is checked on its own. Lines are counted as they're written, so JSON's \n isn't one.
pub fn check_record(roster: Roster, record: Record) -> List<Finding> {
  var findings = List<Finding>(), line = record.line
  for value in record.values {
    var auditor = Auditor { held: value.text_in(record.written), line }
    for finding in auditor.finish(roster) {
      findings.push(if value.style is :string { Finding { ..finding, line } } else { finding })
    }

    line += value.written_in(record.written).count(byte => byte == '\n')
  }

  findings
}

fn Auditor.check_up_to(edit self, roster: Roster, end: Int) -> List<Finding> {
  var findings = List<Finding>(), at = 0
  while at < end {
    rest = @held[at..]
    if starts_with_marker(rest) and roster.owner_of(rest.first_items(token_size)) is not none {
      @visible.clear()
      at += token_size
    } else if suspect_at(roster, rest, @previous) is some((verdict, size)) {
      findings.push(Finding { line: @line, verdict, text: shown(rest[..size]) })
      @visible.clear()
      at += size
    } else if rest.decode_char(0) is some((char, size)) and is_invisible(char) {
      at += size
    } else {
      if digits_ended_by(rest[0], edit @visible) is some(text) {
        findings.push(Finding { line: @line, verdict: :damaged, text })
      }

      if rest[0] == '\n' { @line += 1 }
      at += 1
    }

    @previous = @held[at - 1]
  }

  @held.remove_range(0, at)
  findings
}

// Invisible characters can break up both the marker and the digits, so that neither is found. This
// takes the next visible byte, and returns the digits if that ends such a token.
inline fn digits_ended_by(byte: u8, edit visible: List<u8>) -> Text? {
  if byte == marker[0] { visible.clear() } else if visible.is_empty() { return none }
  visible.push(byte)
  if not tokens.is_prefix(visible) { visible.clear() }
  if visible.size < token_size { return none }
  shown(visible[marker.size..marker.size + digit_count])
}

// Returns the verdict and the size of what the text starts with, which isn't a customer's token.
fn suspect_at(roster: Roster, text: [u8], previous: u8) -> (Verdict, Size)? {
  if not starts_with_marker(text) {
    if starts_with_lone_marker_word(text, previous) { return (:damaged, marker_word.size) }

    return if starts_with_customer_digits(roster, text) { (:damaged, digit_count) } else { none }
  }

  if tokens.is_well_formed(text.first_items(token_size)) { return (:unknown, token_size) }
  var size = marker.size
  while size < min(text.size, max_shown) and is_word_byte(text[size]) {
    if starts_with_marker(text[size..]) { break }
    size += 1
  }

  (:damaged, size)
}

pub fn starts_with_marker(text: [u8]) -> Bool {
  text.first() is some('S' | 's') and text.first_items(marker.size).equals_no_case_ascii(marker)
}

pub fn starts_with_lone_marker_word(text: [u8], previous: u8) -> Bool {
  text.first() is some('S' | 's')
    and not is_alphanumeric(previous)
    and text.first_items(marker_word.size).equals_no_case_ascii(marker_word)
    and not (text.get(marker_word.size) is some(next) and is_alphanumeric(next))
}

pub fn starts_with_customer_digits(roster: Roster, text: [u8]) -> Bool {
  digits = text.slice(0, digit_count) else return false
  digits.all(byte => byte.is_digit()) and roster.owner_of(concat([marker, digits, "_"])) is not none
}

pub fn is_alphanumeric(byte: u8) -> Bool { byte.is_letter() or byte.is_digit() }

fn is_word_byte(byte: u8) -> Bool { is_alphanumeric(byte) or byte == '_' }

// Letters after the marker could be part of a name, so each is shown as a question mark.
fn shown(suspect: [u8]) -> Text {
  var text = ""
  for at, byte in suspect {
    text.push_char(if at >= marker.size and byte.is_letter() { '?' } else { Char(byte) })
  }

  text
}
