// standins --plan FILE --key FILE < RECORDS
import cli
import io
import system
import tasks
import ./analysis
import ./job { Failure }
import ./plan { Plan }
import ./setup

// Replaces the secret names in standard input with tokens, and runs it through the analysis.
data Options {
  plan: cli.File,  // the customers, the analysis commands and the audiences, in JSON
  key: cli.File,   // the secret that keeps tokens the same between runs, made if it's missing
}

Options is cli.Cli { plan as "--plan FILE", key as "--key FILE" }

fn run(plan: Plan) {
  chain = analysis.start(plan.analysis)
  analysis.run(plan.roster, chain, chunk => {
    io.write_stdout(chunk) catch e { fail Failure { message: "output was lost: {e.reason}" } }
  }) catch e {
    _ = tasks.map(chain, job => job.stop())
    fail e
  }
}

fn main() -> u8 {
  system.private_file_modes()
  options = cli.read<Options>("standins") catch e { return cli.report(e) }
  plan = setup.load_plan(options.plan.path(), options.key.path()) catch e {
    return io.report(2, "standins: {system.unquoted_line(e.message)}")
  }

  run(plan) catch e {
    return io.report(1, "standins: {system.unquoted_line(e.message)}")
  }

  0
}
