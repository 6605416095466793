// Passes the commands' error output on, under the same rules as the results.
import tasks
import ./job { Failure, Job }
import ./listing { Listing }
import ./marking
import ./report { Report }
import ./roster { Roster }
import ./scanner { Piece, Scanner, marks_of }
import ./standard_error { StandardError }

// A line that grows past this is passed on in parts.
const max_held_bytes = 64 << 10

// Returns when every command has closed its error output, and says whether a token was listed.
pub fn relay(roster: Roster, chain: [Job], reports: [Report], stderr: StandardError) -> Bool {
  claim before relay_from_analysis(_, job, _, _) {
    any each in chain { identical(job, each) }
  }

  (has_findings, _) = tasks.all(
    () => tasks.map(chain, job => relay_from_analysis(roster, job, reports, stderr)),
    () => tasks.map(reports, report => relay_from_report(roster, report)),
  )

  has_findings.has(true)
}

// Every audience gets a copy, and the relay's own error output gets one with no names.
fn relay_from_analysis(roster: Roster, job: Job, reports: [Report], stderr: StandardError) -> Bool {
  var listing = Listing.new("errors of {job.label}")
  read_lines(roster, job, lines => {
    stderr.print(roster, lines)
    for report in reports { report.log_errors(roster, lines) }
    for piece in lines { listing.push(roster, piece.written) }
  })

  listing.finish(roster)
  listing.has_findings
}

// Only its own audience gets this. A report has real names, and may print one in a form that no
// scan would find, such as cut short.
fn relay_from_report(roster: Roster, report: Report) {
  claim before Job.read_errors(job) { identical(job, report.job) }
  claim before Report.log_errors(reader, _, _) { identical(reader, report) }
  claim never uses Stdout
  claim never uses Net.write
  claim never uses Log

  read_lines(roster, report.job, lines => report.log_errors(roster, lines))
}

// Passes on whole lines, so that two commands' messages don't get mixed.
fn read_lines(roster: Roster, job: Job, on_lines: fn([Piece]) fails Failure) {
  var scanner = Scanner.new(:results), pending = List<Piece>(), is_mid_line = false
  is_complete = job.ends_by_itself(
    () => while job.read_errors() is some(chunk) {
      is_mid_line = chunk.last() != '\n'
      pending.append(scanner.push(roster, chunk))
      lines = take_lines(edit pending)
      if not lines.is_empty() { on_lines(lines) }
    }
  )

  // If the last line broke off, what the scanner holds may be half a name or half a token.
  if is_complete or not is_mid_line { pending.append(scanner.finish(roster)) }
  if is_mid_line { pending.push(Piece { kind: :plain, written: ['\n'] }) }
  if not pending.is_empty() { on_lines(pending) }
}

// Removes and returns the pieces up to the last line break that isn't inside a name.
fn take_lines(edit pending: List<Piece>) -> List<Piece> {
  claim marks_of(result) + marks_of(pending) == marks_of(old pending)

  for index in reverse 0..pending.size {
    if pending[index].kind is :plain and pending[index].written.find_last('\n') is some(at) {
      spec whole = pending[index]
      prove marks_of(pending)
        == marks_of(pending[..index]) + whole.marks() + marks_of(pending[index + 1..])
      unfinished = pending[index].written.split_off(at + 1)
      spec tail = marking.plain_marks(unfinished)
      var rest = pending.split_off(index + 1)
      prove pending == (old pending)[..index] + [pending[index]]
        and rest == (old pending)[index + 1..]
      if not unfinished.is_empty() { rest.insert(0, Piece { kind: :plain, written: unfinished }) }
      prove marks_of(rest) == tail + marks_of((old pending)[index + 1..])
      return replace(edit pending, rest)
    }
  }

  is_too_long = pending.sum(piece => piece.written.size) > max_held_bytes
  if is_too_long { replace(edit pending, []) } else { [] }
}
