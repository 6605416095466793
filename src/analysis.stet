// Runs standard input through the chain of analysis commands, with its names replaced.
//
// The commands aren't piped to each other directly. Their bytes pass through here, so that a
// command's input only ends once the command before it has succeeded.
import io
import tasks
import ./clearance { Clearance }
import ./job { Failure, Job }
import ./roster { Roster }
import ./scanner { Scanner }

pub fn start(commands: [Text]) -> List<Job> {
  var chain = List<Job>()
  for at, command in commands { chain.push(Job.start("analysis {at + 1}", command)) }
  chain
}

// Passes the last command's output to `on_results`, and returns once every command has succeeded.
pub fn run(roster: Roster, chain: [Job], on_results: fn([u8]) fails Failure) {
  require not chain.is_empty()

  _ = tasks.all(
    () => {
      last = chain[chain.size - 1]
      _ = tasks.all(
        () => while last.read_output() is some(chunk) { on_results(chunk) },
        () => last.check(last.wait(), was_cut_off: false),
      )
    },
    () => feed(roster, chain[0]),
    () => tasks.map_index(chain.size - 1, at => link(chain[at], chain[at + 1])),
  )
}

// The first command may end without reading everything, and the input may never end.
fn feed(roster: Roster, first: Job) {
  tasks.cancel_when(
    () => send_masked_input(roster, first) catch e {
      if not tasks.is_canceled() { fail e }
    },
    () => first.wait_until_gone(),
  )
}

fn send_masked_input(roster: Roster, first: Job) {
  var scanner = Scanner.new()
  while read_input() is some(chunk) {
    if not first.send(Clearance.nobody().render(roster, scanner.push(roster, chunk))) { return }
  }

  _ = first.send(Clearance.nobody().render(roster, scanner.finish(roster)))
  first.end_input()
}

fn read_input() -> List<u8>? {
  io.read_stdin_chunk() catch e { fail Failure { message: "can't read the input: {e.reason}" } }
}

fn link(from: Job, to: Job) {
  (was_cut_off, ending) = tasks.all(() => not copy_output(from, to), () => from.wait())
  from.check(ending, was_cut_off)
  to.end_input()
}

// Returns false if `to` stopped reading first.
fn copy_output(from: Job, to: Job) -> Bool {
  while from.read_output() is some(chunk) {
    if not to.send(chunk) {
      from.close_output()
      return false
    }
  }

  true
}
