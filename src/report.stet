// One audience's report command, and its files in the output folder.
import io
import ./clearance { Clearance }
import ./job { Failure, Job }
import ./plan { Audience }
import ./rewriting { ScannedRecord }
import ./roster { Roster }
import ./scanner { Piece, marks_of }

// A report is written to `partial`, and only gets its real name once it's known to be complete.
pub data Files { partial: Path, complete: Path, errors: Path }

pub fn files_of(folder: Path, audience: Audience) -> Files {
  Files {
    partial: "{folder}/{audience.name}.partial",
    complete: "{folder}/{audience.name}.out",
    errors: "{folder}/{audience.name}.err",
  }
}

pub fn Files.all(self) -> List<Path> { [@partial, @complete, @errors] }

pub type Report { pub readonly job: Job, clearance: Clearance, files: Files, partial: io.File }

pub fn Report.start(folder: Path, audience: Audience) -> Report {
  // The command, the clearance and the files are all this one audience's.
  claim if succeeds {
    identical(result.clearance, audience.clearance)
      and identical(result.files, files_of(folder, audience))
      and any Job.start(_, command) returned job {
        command == audience.report and identical(job, result.job)
      }
  }

  label = "the report for {audience.name}"
  files = files_of(folder, audience)
  partial = io.create_new(files.partial, replacing: none) catch e { fail save_failure(label, e) }
  job = Job.start(label, audience.report)
  Report { job, clearance: audience.clearance, files, partial }
}

// A report may stop reading early. Its exit code then says whether it succeeded.
pub fn Report.send(self, roster: Roster, results: [Piece]) {
  claim before Job.send(job, bytes) {
    identical(job, @job) and bytes == @clearance.view(roster, marks_of(results))
  }

  claim Job.send.calls.size == 1

  _ = @job.send(@clearance.render(roster, results))
}

pub fn Report.send_records(self, roster: Roster, results: [ScannedRecord]) {
  claim before Job.send(job, bytes) {
    identical(job, @job) and bytes == rewriting.view(@clearance, roster, results)
  }

  claim Job.send.calls.size == 1

  _ = @job.send(rewriting.render(@clearance, roster, results))
}

pub fn Report.end_results(self) { @job.end_input() }

// The command isn't given the file itself, since it might ignore a full disk and exit with 0.
pub fn Report.save_output(self) {
  claim before io.File.add(file, bytes) {
    identical(file, @partial) and last Job.read_output returned some(chunk) and chunk == bytes
  }

  // Nothing that it printed is left out.
  claim if succeeds { Job.read_output returned none }
  claim before Job.read_output { io.File.add.calls.size == Job.read_output.calls.size }

  claim before Job.read_output(job) { identical(job, @job) }
  claim never uses files except [io.File.add]

  while @job.read_output() is some(chunk) {
    @partial.add(chunk) catch e { fail save_failure(@job.label, e) }
  }
}

pub fn Report.log_errors(self, roster: Roster, lines: [Piece]) {
  claim before io.append_lines(file, bytes, header, wait) {
    identical(file, @files.errors)
      and header.is_empty()
      and wait != forever
      and bytes == @clearance.view(roster, marks_of(lines))
  }

  claim never uses files except [io.append_lines]

  io.append_lines(@files.errors, @clearance.render(roster, lines), wait: 24h) catch e {
    fail save_failure("the errors of {@job.label}", e)
  }
}

pub fn Report.publish(self) {
  // It's on the disk before it gets its name, so a power cut can't leave a part under that.
  claim before io.rename(from, to, _) {
    identical(from, @files.partial)
      and identical(to, @files.complete)
      and any io.File.sync(file) returned _ { identical(file, @partial) }
  }

  {
    @partial.sync()
    io.rename(@files.partial, @files.complete)
  } catch e {
    fail save_failure(@job.label, e)
  }
}

fn save_failure(label: Str, error: io.Error) -> Failure {
  Failure { message: "can't save {label}: {error.reason}" }
}
