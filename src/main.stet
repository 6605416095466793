// standins --plan FILE --key FILE < RECORDS
import cli
import io
import system
import ./clearance { Clearance }
import ./roster { Roster }
import ./scanner { Scanner }
import ./setup

// Replaces the secret names in standard input with tokens.
data Options {
  plan: cli.File,  // the customers, the analysis commands and the audiences, in JSON
  key: cli.File,   // the secret that keeps tokens the same between runs, made if it's missing
}

Options is cli.Cli { plan as "--plan FILE", key as "--key FILE" }

fn mask_input(roster: Roster) {
  var scanner = Scanner.new()
  while io.read_stdin_chunk() is some(chunk) {
    io.write_stdout(Clearance.nobody().render(roster, scanner.push(roster, chunk)))
  }

  io.write_stdout(Clearance.nobody().render(roster, scanner.finish(roster)))
}

fn main() -> u8 {
  system.private_file_modes()
  options = cli.read<Options>("standins") catch e { return cli.report(e) }
  plan = setup.load_plan(options.plan.path(), options.key.path()) catch e {
    return io.report(2, "standins: {system.unquoted_line(e.message)}")
  }

  mask_input(plan.roster) catch e { return io.report(1, "standins: {e}") }
  0
}
