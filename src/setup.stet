// Reads the key and the plan. No message has a path in it, since a path can have a secret name.
import codec
import io
import system
import ./plan { InvalidPlan, Plan }
import ./tokens

pub data BadSetup { message: Text }

pub fn load_plan(plan_file: Path, key_file: Path) -> Plan {
  source = io.read_text(plan_file) catch e {
    fail BadSetup { message: "can't read the plan: {e.reason}" }
  }

  key = read_or_make_key(key_file) catch e {
    fail BadSetup { message: "can't use the key file: {e.reason}" }
  }

  checked_key = tokens.Key.of(key) else fail BadSetup { message: "the key has fewer than 16 bytes" }
  plan.parse(source, checked_key) catch InvalidPlan(e) {
    fail BadSetup { message: "in the plan, {e.message}" }
  }
}

// Surrounding whitespace is ignored, so that an editor's final newline doesn't change every token.
fn read_or_make_key(file: Path) -> List<u8> {
  if not io.exists(file) { make_key(file) }
  io.read(file).trim()
}

fn make_key(file: Path) {
  // If another run gets there first, both use its key.
  io.save_new(file, "{codec.hex(Random.bytes(32))}\n") catch io.Error { reason: :exists, .. } {
    return
  }

  Log.line("standins: made a new key. Keep it to get the same tokens next time")
}
