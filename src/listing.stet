// Lists one stream's damaged and invented tokens on standard output, as they're found.
import io
import ./audit { Auditor, Finding }
import ./clearance
import ./job { Failure }
import ./roster { Roster }

pub type Listing { source: Text, auditor: Auditor, pub readonly has_findings: Bool = false }

pub fn Listing.new(source: Str) -> Listing { Listing { source, auditor: Auditor.new() } }

pub fn Listing.push(edit self, roster: Roster, chunk: [u8]) {
  @print(roster, @auditor.push(roster, chunk))
}

pub fn Listing.finish(edit self, roster: Roster) { @print(roster, @auditor.finish(roster)) }

fn Listing.print(edit self, roster: Roster, findings: [Finding]) {
  if findings.is_empty() { return }
  @has_findings = true

  var lines = List<u8>()
  for finding in findings {
    // A finding shows digits, and an alias may be a number.
    text = clearance.mask(roster, finding.text)
    lines.extend(concat([
      "{@source}, line {finding.line}: {finding.verdict.name} token ",
      text,
      "\n",
    ]))
  }

  io.write_stdout(lines) catch e {
    fail Failure { message: "can't list the damaged tokens: {e.reason}" }
  }
}
