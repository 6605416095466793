// Lists one stream's damaged and invented tokens on standard output, as they're found.
import io
import ./audit { Auditor, Finding }
import ./clearance { masked }
import ./job { Failure }
import ./marking { afresh, marks }
import ./records { Record }
import ./roster { Roster }

pub type Listing { source: Text, auditor: Auditor, pub readonly has_findings: Bool = false }

pub fn Listing.new(source: Str) -> Listing { Listing { source, auditor: Auditor.new() } }

pub fn Listing.push(edit self, roster: Roster, chunk: [u8]) {
  @print(roster, @auditor.push(roster, chunk))
}

pub fn Listing.finish(edit self, roster: Roster) { @print(roster, @auditor.finish(roster)) }

pub fn Listing.push_records(edit self, roster: Roster, all: [Record]) {
  @print(roster, all.flat_map(record => audit.check_record(roster, record)))
}

fn heading(source: Str, finding: Finding) -> Text {
  "{source}, line {finding.line}: {finding.verdict.name} token "
}

// A finding's text is shown with a token for every name, whatever its verdict.
spec fn line_for(source: Str, roster: Roster, finding: Finding) -> [u8] {
  heading(source, finding).bytes
    + masked(roster, marks(roster, finding.text, afresh(:results)))
    + ['\n']
}

fn Listing.print(edit self, roster: Roster, findings: [Finding]) {
  claim before io.write_stdout(bytes) {
    bytes == findings.flat_map(finding => line_for(old @source, roster, finding))
  }

  claim never uses Stdout except [io.write_stdout]
  claim if succeeds and not findings.is_empty() { io.write_stdout returned _ }

  if findings.is_empty() { return }
  @has_findings = true

  var lines = List<u8>()
  for finding in findings {
    lines.extend(heading(@source, finding))

    // A finding may show digits that aren't a customer's, and an alias may be a number.
    lines.extend(clearance.mask(roster, finding.text, :results))
    lines.push('\n')
  }

  io.write_stdout(lines) catch e {
    fail Failure { message: "can't list the damaged tokens: {e.reason}" }
  }
}
