// Finds the tokens in a stream that were damaged or invented. It only looks, and changes nothing.
import ./bad_tokens { Verdict, ends_broken_token, lookahead, starts_with_marker, suspect_at }
import ./folding { is_invisible }
import ./records { Record }
import ./roster { Roster }
import ./tokens { digit_count, marker, token_size }

pub data Finding { line: Int, verdict: Verdict, text: Text }

pub type Auditor {
  held: List<u8> = [],
  previous: u8 = '\n',  // The last byte that was checked.
  // What looks like the start of a token, without its invisible characters.
  visible: List<u8> = [],
  line: Int = 1,
}

pub fn Auditor.new() -> Auditor { Auditor {} }

pub fn Auditor.push(edit self, roster: Roster, chunk: [u8]) -> List<Finding> {
  @held.extend(chunk)

  // No finding spans two lines, so a whole line needs no lookahead.
  @check_up_to(roster, max(@held.size - lookahead, @held.find_last('\n') else 0))
}

pub fn Auditor.finish(edit self, roster: Roster) -> List<Finding> {
  @check_up_to(roster, @held.size)
}

// Each value is checked on its own. Lines are counted as they're written, so JSON's \n isn't one.
pub fn check_record(roster: Roster, record: Record) -> List<Finding> {
  var findings = List<Finding>(), line = record.line
  for value in record.values {
    var auditor = Auditor { held: value.text_in(record.written), line }
    for finding in auditor.finish(roster) {
      findings.push(if value.style is :string { Finding { ..finding, line } } else { finding })
    }

    line += value.written_in(record.written).count(byte => byte == '\n')
  }

  findings
}

fn Auditor.check_up_to(edit self, roster: Roster, end: Int) -> List<Finding> {
  var findings = List<Finding>(), at = 0
  while at < end {
    rest = @held[at..]
    if starts_with_marker(rest) and roster.owner_of(rest.first_items(token_size)) is not none {
      @visible.clear()
      at += token_size
    } else if suspect_at(roster, rest, @previous) is some((verdict, size)) {
      findings.push(Finding { line: @line, verdict, text: shown(rest[..size]) })
      @visible.clear()
      at += size
    } else if rest.decode_char(0) is some((char, size)) and is_invisible(char) {
      at += size
    } else {
      if ends_broken_token(rest[0], edit @visible) {
        digits = @visible[marker.size..marker.size + digit_count]
        findings.push(Finding { line: @line, verdict: :damaged, text: shown(digits) })
      }

      if rest[0] == '\n' { @line += 1 }
      at += 1
    }

    @previous = @held[at - 1]
  }

  @held.remove_range(0, at)
  findings
}

// Letters after the marker could be part of a name, so each is shown as a question mark.
fn shown(suspect: [u8]) -> Text {
  var text = ""
  for at, byte in suspect {
    text.push_char(if at >= marker.size and byte.is_letter() { '?' } else { Char(byte) })
  }

  text
}
