// standins --plan FILE --key FILE --out FOLDER < RECORDS
import cli
import exec
import io
import net
import sockets
import system
import ./analysis
import ./audience_files { AudienceFiles }
import ./error_output
import ./job { Job }
import ./listing { Listing }
import ./relay
import ./report { Report }
import ./setup
import ./standard_error { StandardError }

// Commands only run under the plan that was loaded.
claim before relay.run(plan, _) {
  any setup.load_plan returned loaded { identical(plan, loaded) }
}

claim never uses exec.start except [relay.run]

// The input is only read in order to be masked.
claim never uses Stdin except [analysis.read_input]

claim never uses analysis.read_input except [
  analysis.send_masked_input,
  analysis.send_masked_records,
]

// Only these write to a command or to standard error, and each has claims about what it sends.
claim never uses Net.write except [Job.send, StandardError.print, StandardError.complain]

claim never uses Job.send except [
  analysis.send_masked_input,
  analysis.send_masked_records,
  analysis.copy_output,
  Report.send,
  Report.send_records,
]

claim never uses analysis.copy_output except [analysis.run]

claim before analysis.run(_, _, chain, _) {
  any analysis.start returned started { identical(chain, started) }
}

claim before error_output.relay(_, chain, _, _) {
  any analysis.start returned started { identical(chain, started) }
}

// Only these end a command's input, and their claims say when.
claim never uses Job.end_input except [
  analysis.send_masked_input,
  analysis.send_masked_records,
  analysis.link,
  Report.end_results,
]

// A report's input is only ended within `fan_out`, which claims that the analysis has succeeded.
claim never uses Report.end_results except [relay.fan_out]

// Within that, only these two end it, and they claim that it was offered all of the results first.
claim never uses Report.end_results except [relay.fan_out_text, relay.fan_out_records]

// Only these read what a command printed, or write to a file or a standard stream.
claim never uses Job.read_output except [analysis.run, Report.save_output]

claim never uses Job.read_errors except [
  error_output.relay_from_analysis,
  error_output.relay_from_report,
]

claim never uses error_output.relay_from_analysis except [error_output.relay]

claim never uses files except [
  setup.load_plan,
  setup.claim_folder,
  exec.start,
  Report.start,
  Report.save_output,
  Report.log_errors,
  Report.publish,
]

claim never uses Stdout except [Listing.print, cli.read, cli.report]

claim never uses Log except [
  StandardError.print,
  StandardError.complain,
  relay.complain_at_end,
  setup.make_key,
  cli.read,
  cli.report,
  io.report,
  io.Folder.lock,
]

// A wait for a lock that has no end would log the path, which can have a secret name.
claim before io.Folder.lock(_, wait, _) { wait != forever }

// Only `relay.relay` saves a report as complete, and its claim says when.
claim never uses Report.publish except [relay.relay]
claim never uses AudienceFiles.publish except [Report.publish]
claim never uses io.Folder.rename except [AudienceFiles.publish]
claim never uses io.rename

// Runs standard input through a chain of analysis commands, with tokens in place of secret names.
// Each audience's report command then gets the results, with the names that it may see.
// Tokens that the analysis damaged or invented are listed on standard output.
data Options {
  plan: cli.File,  // the customers, the analysis commands and the audiences, in JSON
  key: cli.File,   // the secret that keeps tokens the same between runs, made if it's missing
  out: cli.File,   // where to save each audience's report
}

Options is cli.Cli {
  plan as "--plan FILE", key as "--key FILE", out as "--out FOLDER"
}

fn run(plan_file: Path, key_file: Path, out: Path) -> u8 {
  plan = setup.load_plan(plan_file, key_file)
  (folder, _lock) = setup.claim_folder(out, plan, [plan_file, key_file])

  // A signal cancels the relay, which then needs long enough to stop its commands.
  (outcome, received) =
    sockets.until_signal([:int, :term, :hup], job.stop_grace * 3, () => { relay.run(plan, folder) })

  if received is some(signal) { Signals.exit_with_signal(signal) }
  outcome.exit_code
}

fn main() -> u8 {
  system.private_file_modes()
  options = cli.read<Options>("standins") catch e { return cli.report(e) }
  run(options.plan.path(), options.key.path(), options.out.path()) catch e {
    io.report(2, standard_error.log_line(e.message))
  }
}
