// The relay's standard error, which gets no names. Other tasks run while a write waits for its
// reader, so commands can still be stopped.
import exec
import net
import ./clearance { Clearance, masked }
import ./job { Failure }
import ./marking { Context, marks }
import ./roster { Roster }
import ./scanner { Piece, marks_of }

// There's no stream if it's closed, or on the tests' simulated machine.
pub type StandardError { stream: net.ConnId? }

pub fn StandardError.open() -> StandardError {
  StandardError { stream: if Exec.standard_stream(:error) is :ok(stream) { stream } else { none } }
}

pub fn StandardError.print(self, roster: Roster, lines: [Piece]) {
  claim before StandardError.write(_, bytes) { bytes == masked(roster, marks_of(lines)) }

  @write(Clearance.nobody().render(roster, lines))
}

// For a warning, or a run that has already failed. There's nowhere else to say so if this is lost.
pub fn StandardError.complain(self, roster: Roster, message: Str) {
  claim before StandardError.write(_, bytes) { bytes == concat([complaint(roster, message), "\n"]) }

  @write(concat([complaint(roster, message), "\n"])) catch _ {}
}

// Even the relay's own messages are masked, since an audience may be named after a customer.
pub fn complaint(roster: Roster, message: Str) -> List<u8> {
  claim result == "standins: ".bytes + masked(roster, marks(roster, message, Context {}))

  "standins: ".bytes + clearance.mask(roster, message)
}

fn StandardError.write(self, bytes: [u8]) {
  claim before Net.write(_, written) { written == bytes }
  claim before Stderr.write(written) { @stream is none and written == bytes }

  lost = Failure { message: "error output was lost" }
  stream = @stream else {
    if Stderr.write(bytes) is :failed(_) { fail lost }
    return
  }

  match Net.write(stream, bytes) {
    :sent => {}
    :closed | :malformed => fail lost
    :timed_out | :canceled => fail job.interrupted()
  }
}
