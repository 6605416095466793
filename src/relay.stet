// One run: the analysis, and the reports that its results fan out to.
import exec
import io
import tasks
import ./analysis
import ./clearance
import ./error_output
import ./job { Failure, Job }
import ./listing { Listing }
import ./plan { Plan }
import ./records { BadRecord, Format, Reader, Record }
import ./report { Report }
import ./rewriting
import ./roster { Roster }
import ./scanner { Piece, Scanner }
import ./standard_error { StandardError }

pub table Outcome | exit_code: u8 {
  succeeded       | 0
  failed          | 1
  listed_tokens   | 3  // The reports are complete, but a token was damaged or invented.
}

pub fn run(plan: Plan, folder: io.Folder) -> Outcome {
  // Each report is for one of the plan's audiences, and names are found and shown by its roster.
  claim before Report.start(roster, _, audience) {
    identical(roster, plan.roster) and any each in plan.audiences { identical(audience, each) }
  }

  claim before analysis.send_masked_input(roster, _) { identical(roster, plan.roster) }
  claim before Scanner.push(_, roster, _) { identical(roster, plan.roster) }
  claim before Scanner.finish(_, roster) { identical(roster, plan.roster) }
  claim before clearance.Clearance.render(_, roster, _, _) { identical(roster, plan.roster) }

  // A path can come to mean another folder, so files are only reached through one that's open.
  claim never uses files except [
    exec.start,
    io.Folder.create_new,
    io.Folder.remove,
    io.Folder.rename,
    io.Folder.stat,
    io.Folder.sync,
    io.File.add,
    io.File.stat,
    io.File.sync,
  ]

  // The input is read in the plan's format.
  claim before analysis.run(_, format, _, _) { format == plan.input_format }

  start_and_relay(plan, folder) catch e {
    complain_at_end(e.message)
    :failed
  }
}

// No command is running by now, so this may block. Unlike `complain`, it works after a signal.
fn complain_at_end(message: Str) { Log.line(standard_error.log_line(message)) }

fn start_and_relay(plan: Plan, folder: io.Folder) -> Outcome {
  // Such a write blocks every task while nobody reads it, and then no command could be stopped.
  // StandardError claims that it only makes one if it has no stream.
  claim never uses Log except [StandardError.print, StandardError.complain]
  claim never uses Stdout except [io.write_stdout]

  stderr = StandardError.open()
  for warning in plan.warnings { stderr.complain(warning) }

  chain = analysis.start(plan.analysis)
  reports = plan.audiences.map(audience => Report.start(plan.roster, folder, audience))

  // A failure mustn't cancel the reading of error output, which is what explains it.
  (outcome, errors_have_findings) = tasks.all(
    () => relay(plan, chain, reports, stderr) catch e {
      as_cleanup(() => stop_all(chain, reports))
      message = match e {
        Failure(failure) => failure.message
        BadRecord(bad) => bad.message
      }

      if not tasks.is_canceled() { stderr.complain(message) }
      Outcome.failed
    },
    () => error_output.relay(plan.roster, chain, reports, stderr),
  )

  if outcome is :succeeded and errors_have_findings { :listed_tokens } else { outcome }
}

// A report that fails doesn't stop the others, but an analysis that fails stops everything.
fn relay(plan: Plan, chain: [Job], reports: [Report], stderr: StandardError) -> Outcome {
  claim before Report.publish(report) {
    fan_out returned _
      and any wait_for_report(waited, _) returned true { identical(waited, report) }
  }

  (has_findings, successes) = tasks.all(
    () => fan_out(plan, chain, reports),
    () => tasks.map(reports, report => wait_for_report(report, stderr)),
  )

  for at, report in reports {
    if successes[at] { report.publish() }
  }

  if successes.has(false) { :failed } else if has_findings { :listed_tokens } else { :succeeded }
}

// Returns whether a token was listed.
fn fan_out(plan: Plan, chain: [Job], reports: [Report]) -> Bool {
  claim before fan_out_records(_, format, _, _) { plan.results_format == format }
  claim before fan_out_text { plan.results_format is none }

  // A report is never told that its input is complete unless the whole analysis has succeeded.
  claim before Report.end_results { analysis.run returned _ }
  claim if succeeds { analysis.run returned _ }

  match plan.results_format {
    some(format) => fan_out_records(plan, format, chain, reports)
    none => fan_out_text(plan, chain, reports)
  }
}

spec fn was_offered(report: Report, results: [Piece]) -> Bool {
  any Report.send(reader, _, sent) returned _ { identical(reader, report) and sent == results }
}

fn fan_out_text(plan: Plan, chain: [Job], reports: [Report]) -> Bool {
  // A report's input isn't ended before it has been offered all that the scanner held back.
  claim before Report.end_results(report) {
    any Scanner.finish returned rest { was_offered(report, rest) }
  }

  claim if succeeds {
    every report in reports {
      any Report.end_results(ended) returned _ { identical(ended, report) }
    }
  }

  roster = plan.roster
  var scanner = Scanner.new(:results), listing = Listing.new("results")
  analysis.run(roster, plan.input_format, chain, chunk => {
    claim before Report.send(_, _, pieces) {
      any Scanner.push(_, _, pushed) returned scanned { pushed == chunk and pieces == scanned }
    }

    // Each chunk is scanned once, and every report is offered all that comes of it, once.
    claim if succeeds {
      Scanner.push.calls.size == 1
        and Report.send.calls.size == reports.size
        and any Scanner.push returned scanned {
          every report in reports { was_offered(report, scanned) }
        }
    }

    listing.push(roster, chunk)
    results = scanner.push(roster, chunk)
    for report in reports { report.send(roster, results) }
  })

  listing.finish(roster)
  rest = scanner.finish(roster)
  for report in reports {
    report.send(roster, rest)
    report.end_results()
  }

  listing.has_findings
}

spec fn were_offered(reports: [Report], results: [Record]) -> Bool {
  any offer_records(_, offered, readers, _) returned _ {
    offered == results and identical(readers, reports)
  }
}

fn fan_out_records(plan: Plan, format: Format, chain: [Job], reports: [Report]) -> Bool {
  claim before Reader.new(given, source) { source is :input or given == format }

  // A report's input isn't ended before it has been offered the last record, or after a bad one.
  claim before Report.end_results {
    any Reader.finish(finished) returned rest {
      not finished.has_refused() and were_offered(reports, rest)
    }
  }

  claim if succeeds {
    every report in reports {
      any Report.end_results(ended) returned _ { identical(ended, report) }
    }
  }

  var reader = Reader.new(format, :results), listing = Listing.new("results")
  analysis.run(plan.roster, plan.input_format, chain, chunk => {
    // Each chunk is read once, and the records that it completes are offered once.
    claim if succeeds {
      Reader.push.calls.size == 1
        and offer_records.calls.size == 1
        and any Reader.push(_, pushed) returned complete {
          pushed == chunk and were_offered(reports, complete)
        }
    }

    offer_records(plan.roster, reader.push(chunk), reports, edit listing)
    reader.check()
  })

  offer_records(plan.roster, reader.finish(), reports, edit listing)
  reader.check()
  for report in reports { report.end_results() }
  listing.has_findings
}

fn offer_records(roster: Roster, results: [Record], reports: [Report], edit listing: Listing) {
  claim before Report.send_records(_, _, scans) {
    rewriting.are_scans_of(scans, roster, :results, results)
  }

  claim if succeeds {
    Report.send_records.calls.size == reports.size and every report in reports {
      any Report.send_records(reader, _, _) returned _ { identical(reader, report) }
    }
  }

  listing.push_records(roster, results)
  scanned = rewriting.scan(roster, :results, results)
  for report in reports { report.send_records(roster, scanned) }
}

// Returns whether it succeeded.
fn wait_for_report(report: Report, stderr: StandardError) -> Bool {
  claim if succeeds and result {
    Report.save_output returned _
      and any Job.wait(job) returned ending { identical(job, report.job) and ending is :exited(0) }
  }

  (_, ending) = tasks.all(() => report.save_output(), () => report.job.wait())
  report.job.check(ending, was_cut_off: false) catch e {
    stderr.complain(e.message)
    return false
  }

  true
}

fn stop_all(chain: [Job], reports: [Report]) {
  _ = tasks.all(
    () => tasks.map(chain, job => job.stop()),
    () => tasks.map(reports, report => report.job.stop()),
  )
}
