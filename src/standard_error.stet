// The relay's standard error, which gets no names. Other tasks run while a write waits for its
// reader, so commands can still be stopped.
import exec
import net
import system
import ./clearance { Clearance, masked }
import ./job { Failure }
import ./roster { Roster }
import ./scanner { Piece, marks_of }

// Each of the relay's own messages starts with this.
const prefix = "standins: "

// A message as it's logged, which is only done while no command is running.
pub fn log_line(message: Str) -> LogLine { system.unquoted_line(prefix + message) }

// There's no stream if it's closed, or on the tests' simulated machine.
pub type StandardError { stream: net.ConnId? }

pub fn StandardError.open() -> StandardError {
  StandardError { stream: if Exec.standard_stream(:error) is :ok(stream) { stream } else { none } }
}

pub fn StandardError.print(self, roster: Roster, lines: [Piece]) {
  claim before StandardError.write(_, bytes) { bytes == masked(roster, marks_of(lines)) }

  @write(Clearance.nobody().render(roster, lines))
}

// For a warning, or a run that has already failed. There's nowhere else to say so if this is lost.
// A message isn't masked, since a token among words that the reader knows would give its name away.
// So whatever it quotes has to be masked already.
pub fn StandardError.complain(self, message: Str) {
  claim before StandardError.write(_, bytes) { bytes == concat([prefix, message, "\n"]) }

  @write(concat([prefix, message, "\n"])) catch _ {}
}

fn StandardError.write(self, bytes: [u8]) {
  claim before Net.write(_, written) { written == bytes }
  claim before Stderr.write(written) { @stream is none and written == bytes }

  lost = Failure { message: "error output was lost" }
  stream = @stream else {
    if Stderr.write(bytes) is :failed(_) { fail lost }
    return
  }

  match Net.write(stream, bytes) {
    :sent => {}
    :closed | :malformed => fail lost
    :timed_out | :canceled => fail job.interrupted()
  }
}
