// One running shell command, and the pipes to it.
import exec
import net
import tasks

// Something that stops the run, or spoils one report.
pub data Failure { message: Text }

pub fn interrupted() -> Failure { Failure { message: "interrupted" } }

// How long a command has to clean up, between SIGTERM and SIGKILL.
pub const stop_grace = 2s

// How long a command's background processes have to finish after it exits.
const background_grace = 5s

const chunk_size = 64 << 10

// A shell exits with 128 more than the number of the signal that killed its command.
const sigpipe = 13
const last_signal = 64

pub type Job {
  pub readonly label: Text,  // Messages use this, since the command's text may have a name in it.
  child: exec.Child,
  input: net.ConnId,
  output: net.ConnId,
  errors: net.ConnId,
  stopping: tasks.Notify,
}

pub type Ending = exited(Int) | killed(Int) | left_processes | needed_terminal

pub fn Job.start(label: Str, command: Str) -> Job {
  options = exec.Start { input: :pipe, output: :pipe, error: :pipe, group: :tree(background_grace) }
  child = match exec.start(exec.any_program("/bin/sh", ["-c", "--", command]), options) {
    :started(started) => started
    :not_runnable => fail Failure { message: "can't start {label}: /bin/sh isn't a program" }
    :failed(cause) => fail Failure { message: "can't start {label}: {cause}" }
  }

  // Its ending can then be read more than once, and the only stop that's reported is one for using
  // the terminal.
  Exec.defer_reaping(child, true)

  input = Exec.stream(child, :input) else panic("the input is a pipe")
  output = Exec.stream(child, :output) else panic("the output is a pipe")
  errors = Exec.stream(child, :error) else panic("the error output is a pipe")
  Job { label, child, input, output, errors, stopping: tasks.Notify.new() }
}

// Returns false if the command has stopped reading.
pub fn Job.send(self, bytes: [u8]) -> Bool {
  claim before Net.write(pipe, written) { pipe.id() == @input and written == bytes }

  match Net.write(@input, bytes) {
    :sent => true
    :closed => false
    :malformed => fail Failure { message: "can't write to {@label}" }
    :timed_out | :canceled => fail interrupted()
  }
}

// Tells the command that it has had all of its input.
pub fn Job.end_input(self) { Net.close(@input) }

pub fn Job.read_output(self) -> List<u8>? { @read(@output) }

pub fn Job.read_errors(self) -> List<u8>? { @read(@errors) }

// The command gets SIGPIPE if it writes again.
pub fn Job.close_output(self) { Net.close(@output) }

fn Job.read(self, pipe: net.ConnId) -> List<u8>? {
  var chunk = List<u8>()
  match Net.read(pipe, edit chunk, chunk_size) {
    :ok(_) => chunk
    :closed => none
    :malformed => fail Failure { message: "can't read from {@label}" }
    :timed_out | :canceled => fail interrupted()
  }
}

// Returns when the command has ended or the task is canceled. Another task may be in `wait`.
pub fn Job.wait_until_gone(self) { _ = Exec.wait_without_reaping(@child) }

pub fn Job.wait(self) -> Ending {
  match Exec.wait(@child) {
    :exited(0) if Exec.killed_leftovers(@child) => :left_processes
    :exited(code) => :exited(code)
    :killed(signal) => :killed(signal)
    :stopped(_) => {
      @stop()
      :needed_terminal
    }
    :timed_out | :canceled => fail interrupted()
    :closed | :malformed => fail Failure { message: "can't tell how {@label} ended" }
  }
}

// Its input stays open until it's gone, so that it can't take a part of that for the whole.
pub fn Job.stop(self) {
  if Exec.has_ended(@child) { return }
  @stopping.wake_all()
  _ = exec.stop(@child, :term, stop_grace)
}

// Runs `meanwhile`, and waits for the command to end. Returns false if it was stopped or killed,
// and so may have been partway through writing something.
pub fn Job.ends_by_itself(self, meanwhile: fn() fails Failure) -> Bool {
  @stopping.watch(stop => {
    meanwhile()
    @wait_until_gone()
    not stop.was_woken()
      and Exec.wait(@child) is :exited(code)
      and not (128 < code <= 128 + last_signal)
  })
}

// Fails unless the command succeeded. `was_cut_off` means that its reader had had enough, as `head`
// may, and SIGPIPE is then the usual way to end.
pub fn Job.check(self, ending: Ending, was_cut_off: Bool) {
  claim succeeds == (ending is :exited(0) or (was_cut_off and ending is :exited(141) | :killed(13)))

  problem: Text = match ending {
    :exited(0) => return
    :exited(code) if was_cut_off and code == 128 + sigpipe => return
    :killed(signal) if was_cut_off and signal == sigpipe => return
    :exited(code) => "exited with {code}"
    :killed(signal) => "was killed by signal {signal}"
    :left_processes => "left processes running, which were killed"
    :needed_terminal => "tried to use the terminal"
  }

  fail Failure { message: "{@label} {problem}" }
}
