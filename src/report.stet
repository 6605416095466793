// One audience's report command: what it's sent, and what goes in that audience's files.
import io
import ./audience_files { AudienceFiles, FileNames }
import ./clearance { Clearance }
import ./job { Failure, Job }
import ./plan { Audience }
import ./rewriting { ScannedRecord }
import ./roster { Roster }
import ./scanner { Piece, marks_of }

pub type Report { pub readonly job: Job, clearance: Clearance, files: AudienceFiles }

pub fn Report.start(roster: Roster, folder: io.Folder, audience: Audience) -> Report {
  // The command, the clearance and the files are all this one audience's.
  claim if succeeds {
    identical(result.clearance, audience.clearance)
      and identical(result.files.names, FileNames.of(audience))
      and any Job.start(_, command) returned job {
        command == audience.report and identical(job, result.job)
      }
  }

  // An audience may be named after a customer. This is all that any message quotes.
  label = "the report for {clearance.mask(roster, audience.name, :input).utf8_lossy()}"
  files = AudienceFiles.create(folder, audience) catch e { fail save_failure(label, e) }
  job = Job.start(label, audience.report)
  Report { job, clearance: audience.clearance, files }
}

// A report may stop reading early. Its exit code then says whether it succeeded.
pub fn Report.send(self, roster: Roster, results: [Piece]) {
  claim before Job.send(job, bytes) {
    identical(job, @job) and bytes == @clearance.view(roster, marks_of(results))
  }

  claim Job.send.calls.size == 1

  _ = @job.send(@clearance.render(roster, results))
}

pub fn Report.send_records(self, roster: Roster, results: [ScannedRecord]) {
  claim before Job.send(job, bytes) {
    identical(job, @job) and bytes == rewriting.view(@clearance, roster, results)
  }

  claim Job.send.calls.size == 1

  _ = @job.send(rewriting.render(@clearance, roster, results))
}

pub fn Report.end_results(self) { @job.end_input() }

// The command isn't given the file itself, since it might ignore a full disk and exit with 0.
pub fn Report.save_output(self) {
  claim before AudienceFiles.add_output(files, bytes) {
    identical(files, @files) and last Job.read_output returned some(chunk) and chunk == bytes
  }

  // Nothing that it printed is left out.
  claim if succeeds { Job.read_output returned none }
  claim before Job.read_output {
    AudienceFiles.add_output.calls.size == Job.read_output.calls.size
  }

  claim before Job.read_output(job) { identical(job, @job) }
  claim never uses files except [AudienceFiles.add_output]

  while @job.read_output() is some(chunk) {
    @files.add_output(chunk) catch e { fail save_failure(@job.label, e) }
  }
}

pub fn Report.log_errors(self, roster: Roster, lines: [Piece]) {
  claim before AudienceFiles.add_errors(files, bytes) {
    identical(files, @files) and bytes == @clearance.view(roster, marks_of(lines))
  }

  claim never uses files except [AudienceFiles.add_errors]

  @files.add_errors(@clearance.render(roster, lines)) catch e {
    fail save_failure("the errors of {@job.label}", e)
  }
}

pub fn Report.publish(self) {
  claim before AudienceFiles.publish(files) { identical(files, @files) }

  @files.publish() catch e { fail save_failure(@job.label, e) }
}

fn save_failure(label: Str, error: io.Error) -> Failure {
  Failure { message: "can't save {label}: {error.reason}" }
}
