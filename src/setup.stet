// Reads the key and the plan, and prepares the output folder. No message has a path in it, since a
// path can have a secret name.
import codec
import io
import system
import ./audience_files { FileNames }
import ./plan { InvalidPlan, Plan }
import ./standard_error
import ./tokens

pub data BadSetup { message: Text }

pub fn load_plan(plan_file: Path, key_file: Path) -> Plan {
  claim if succeeds {
    any plan.parse returned parsed { identical(result, parsed) }
  }

  source = io.read_text(plan_file) catch e {
    fail BadSetup { message: "can't read the plan: {e.reason}" }
  }

  key = read_or_make_key(key_file) catch e {
    fail BadSetup { message: "can't use the key file: {e.reason}" }
  }

  checked_key = tokens.Key.of(key) else fail BadSetup { message: "the key has fewer than 16 bytes" }
  plan.parse(source, checked_key) catch InvalidPlan(e) {
    fail BadSetup { message: "in the plan, {e.message}" }
  }
}

// Surrounding whitespace is ignored, so that an editor's final newline doesn't change every token.
fn read_or_make_key(file: Path) -> List<u8> {
  if not io.exists(file) { make_key(file) }
  io.read(file).trim()
}

fn make_key(file: Path) {
  // If another run gets there first, both use its key.
  io.save_new(file, "{codec.hex(Random.bytes(32))}\n") catch io.Error { reason: :exists, .. } {
    return
  }

  Log.line(standard_error.log_line("made a new key. Keep it to get the same tokens next time"))
}

// Opens the folder and takes it for this run, and removes the files that it will write, so that an
// earlier run's report can't be taken for this one's. `inputs` are files that it mustn't replace.
pub fn claim_folder(path: Path, plan: Plan, inputs: [Path]) -> (io.Folder, io.Lock) {
  {
    folder = io.Folder.open_or_create(path)
    lock = folder.lock(0s) catch io.Error { reason: :busy, .. } {
      fail BadSetup { message: "another run is using the output folder" }
    }

    names = plan.audiences.flat_map(audience => FileNames.of(audience).all())
    if names.any(name => inputs.any(input => io.is_same_file("{path}/{name}", input))) {
      fail BadSetup { message: "a report would replace the plan or the key" }
    }

    for name in names { folder.remove(name) }
    (folder, lock)
  } catch io.Error(e) {
    fail BadSetup { message: "can't use the output folder: {e.reason}" }
  }
}
