// Runs standard input through the chain of analysis commands, with its names replaced.
//
// The commands aren't piped to each other directly. Their bytes pass through here, so that a
// command's input only ends once the command before it has succeeded.
import io
import net
import tasks
import ./clearance { Clearance, masked }
import ./decoding { Stream }
import ./marking { afresh, Mark, marks }
import ./job { Failure, Job }
import ./records { BadRecord, Format, Reader, Record, bytes_of }
import ./rewriting { ScannedRecord, are_scans_of }
import ./roster { Roster }
import ./scanner { Scanner, marks_of }

part proofs/analysis

pub fn start(commands: [Text]) -> List<Job> {
  claim if succeeds { result.size == commands.size }

  var chain = List<Job>()
  for at, command in commands { chain.push(Job.start("analysis {at + 1}", command)) }
  chain
}

// Passes the last command's output to `on_results`, and returns once every command has succeeded.
pub fn run(
  roster: Roster,
  input_format: Format?,
  chain: [Job],
  on_results: fn([u8]) fails Failure | BadRecord,
) {
  require not chain.is_empty()
  claim if succeeds {
    every job in chain { has_succeeded(job) }
  }

  claim before send_masked_input(_, first) { identical(first, chain[0]) and input_format is none }
  claim before send_masked_records(_, format, first) {
    identical(first, chain[0]) and input_format == format
  }

  claim before copy_output(from, to) {
    any at in 1..chain.size { identical(from, chain[at - 1]) and identical(to, chain[at]) }
  }

  _ = tasks.all(
    () => {
      last = chain[chain.size - 1]
      _ = tasks.all(
        () => while last.read_output() is some(chunk) { on_results(chunk) },
        () => last.check(last.wait(), was_cut_off: false),
      )
    },
    () => feed(roster, input_format, chain[0]),
    () => tasks.map_index(chain.size - 1, at => link(chain[at], chain[at + 1])),
  )
}

// The first command may end without reading everything, and the input may never end.
fn feed(roster: Roster, input_format: Format?, first: Job) {
  tasks.cancel_when(
    () => match input_format {
      some(format) => send_masked_records(roster, format, first)
      none => send_masked_input(roster, first)
    } catch Failure(e) {
      if not tasks.is_canceled() { fail e }
    },
    () => first.wait_until_gone(),
  )
}

spec fn input_so_far() -> [u8] {
  read_input.calls.flat_map(call => if call.result is some(some(chunk)) { chunk } else { [] })
}

spec fn sent_so_far() -> [u8] { Net.write.calls.flat_map(call => call.args.bytes) }

spec fn masked_text(roster: Roster, text: [u8]) -> [u8] {
  masked(roster, marks(roster, text, afresh(:input)))
}

// `sent` is the start of the masked input, whatever the rest of the input turns out to be.
spec fn is_safe_to_send(roster: Roster, input: [u8], sent: [u8]) -> Bool {
  every rest: Stream { sent.is_prefix_of(masked_text(roster, input + rest.bytes)) }
}

fn send_masked_input(roster: Roster, first: Job) {
  claim before Job.send(job, _) { identical(job, first) }
  claim before Net.write(_, bytes) {
    if read_input returned none {
      sent_so_far() + bytes == masked_text(roster, input_so_far())
    } else {
      is_safe_to_send(roster, input_so_far(), sent_so_far() + bytes)
    }
  }

  // The command's input only ends once it has been sent everything.
  claim before Job.end_input {
    read_input returned none and sent_so_far() == masked_text(roster, input_so_far())
  }

  var scanner = Scanner.new(:input)
  spec var input: List<u8> = []
  spec var sent: List<u8> = []
  while read_input() is some(chunk) {
    invariant not (read_input returned none) and input == input_so_far() and sent == sent_so_far()
    invariant is_in_step(roster, scanner, input, sent)

    spec before = scanner
    pieces = scanner.push(roster, chunk)
    bytes = Clearance.nobody().render(roster, pieces)
    proof stays_in_step(roster, before, scanner, input, sent, chunk, marks_of(pieces))
    spec input = input + chunk
    spec sent = sent + bytes
    if not first.send(bytes) { return }
  }

  proof ends_in_step(roster, scanner, input, sent)
  _ = first.send(Clearance.nobody().render(roster, scanner.finish(roster)))
  first.end_input()
}

spec fn records_so_far() -> [Record] {
  Reader.push.calls.flat_map(call => call.result else [])
    + Reader.finish.calls.flat_map(call => call.result else [])
}

spec fn scans_so_far() -> [ScannedRecord] {
  rewriting.scan.calls.flat_map(call => call.result else [])
}

// `sent` is all the records that have been read, with a token for every name in their values.
spec fn has_masked_records(roster: Roster, sent: [u8]) -> Bool {
  are_scans_of(scans_so_far(), roster, :input, records_so_far())
    and sent == rewriting.view(Clearance { sees: Set() }, roster, scans_so_far())
}

fn send_masked_records(roster: Roster, format: Format, first: Job) {
  claim before Reader.new(given, source) { given == format and source is :input }
  claim before Job.send(job, _) { identical(job, first) }
  claim before Net.write(_, bytes) {
    bytes_of(records_so_far()).is_prefix_of(input_so_far())
      and has_masked_records(roster, sent_so_far() + bytes)
  }

  // The command's input only ends once it has been sent everything, so never after a bad record.
  claim before Job.end_input {
    read_input returned none
      and bytes_of(records_so_far()) == input_so_far()
      and has_masked_records(roster, sent_so_far())
  }

  var reader = Reader.new(format, :input)
  while read_input() is some(chunk) {
    invariant not (read_input returned none) and Reader.finish.calls.size == 0
    invariant bytes_of(records_so_far()) + reader.pending() == input_so_far()
    invariant has_masked_records(roster, sent_so_far())

    spec earlier = records_so_far()
    spec earlier_scans = scans_so_far()
    complete = reader.push(chunk)
    prove records_so_far() == earlier + complete
    prove bytes_of(records_so_far()).is_prefix_of(input_so_far())
    scans = rewriting.scan(roster, :input, complete)
    prove scans_so_far() == earlier_scans + scans
    prove are_scans_of(earlier_scans + scans, roster, :input, earlier + complete)
    bytes = rewriting.render(Clearance.nobody(), roster, scans)
    prove has_masked_records(roster, sent_so_far() + bytes)
    is_reading = first.send(bytes)
    reader.check()
    if not is_reading { return }
  }

  rest = rewriting.scan(roster, :input, reader.finish())
  _ = first.send(rewriting.render(Clearance.nobody(), roster, rest))
  reader.check()
  first.end_input()
}

fn read_input() -> List<u8>? {
  io.read_stdin_chunk() catch e { fail Failure { message: "can't read the input: {e.reason}" } }
}

// The command was waited for, and how it ended passed the check.
pub spec fn has_succeeded(job: Job) -> Bool {
  any Job.wait(waited) returned ending {
    identical(waited, job) and Job.check(ending: ending) returned _
  }
}

fn link(from: Job, to: Job) {
  claim before Job.end_input(job) { identical(job, to) and has_succeeded(from) }
  claim if succeeds { has_succeeded(from) }

  (was_cut_off, ending) = tasks.all(() => not copy_output(from, to), () => from.wait())
  from.check(ending, was_cut_off)
  to.end_input()
}

// Returns false if `to` stopped reading first.
fn copy_output(from: Job, to: Job) -> Bool {
  // A later command gets nothing but what the one before it printed.
  claim before Job.send(job, bytes) {
    identical(job, to)
      and last Job.read_output(source) returned some(chunk)
      and identical(source, from)
      and chunk == bytes
  }

  // It gets all of that, unless it stopped reading.
  claim before Job.read_output { Job.send.calls.size == Job.read_output.calls.size }
  claim if succeeds {
    if result { Job.read_output returned none } else { Job.send returned false }
  }

  while from.read_output() is some(chunk) {
    if not to.send(chunk) {
      from.close_output()
      return false
    }
  }

  true
}
