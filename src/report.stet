// One audience's report command, and its files in the output folder.
import io
import ./clearance { Clearance }
import ./error_files
import ./job { Failure, Job }
import ./plan { Audience }
import ./rewriting { ScannedRecord }
import ./roster { Roster }
import ./scanner { Piece, marks_of }

// A report is written to `partial`, and only gets its real name once it's known to be complete.
pub data Files { partial: Text, complete: Text, errors: Text }

pub fn files_of(audience: Audience) -> Files {
  Files {
    partial: "{audience.name}.partial",
    complete: "{audience.name}.out",
    errors: "{audience.name}.err",
  }
}

pub fn Files.all(self) -> List<Text> { [@partial, @complete, @errors] }

pub type Report {
  pub readonly job: Job,
  clearance: Clearance,
  folder: read io.Folder,
  files: Files,
  partial: io.File,
}

pub fn Report.start(roster: Roster, folder: io.Folder, audience: Audience) -> Report {
  // The command, the clearance and the files are all this one audience's.
  claim if succeeds {
    identical(result.clearance, audience.clearance)
      and identical(result.files, files_of(audience))
      and any Job.start(_, command) returned job {
        command == audience.report and identical(job, result.job)
      }
  }

  // An audience may be named after a customer. This is all that any message quotes.
  label = "the report for {clearance.mask(roster, audience.name, :input).utf8_lossy()}"
  files = files_of(audience)
  partial = folder.create_new(files.partial, replacing: none) catch e {
    fail save_failure(label, e)
  }

  job = Job.start(label, audience.report)
  Report { job, clearance: audience.clearance, folder, files, partial }
}

// A report may stop reading early. Its exit code then says whether it succeeded.
pub fn Report.send(self, roster: Roster, results: [Piece]) {
  claim before Job.send(job, bytes) {
    identical(job, @job) and bytes == @clearance.view(roster, marks_of(results))
  }

  claim Job.send.calls.size == 1

  _ = @job.send(@clearance.render(roster, results))
}

pub fn Report.send_records(self, roster: Roster, results: [ScannedRecord]) {
  claim before Job.send(job, bytes) {
    identical(job, @job) and bytes == rewriting.view(@clearance, roster, results)
  }

  claim Job.send.calls.size == 1

  _ = @job.send(rewriting.render(@clearance, roster, results))
}

pub fn Report.end_results(self) { @job.end_input() }

// The command isn't given the file itself, since it might ignore a full disk and exit with 0.
pub fn Report.save_output(self) {
  claim before io.File.add(file, bytes) {
    identical(file, @partial) and last Job.read_output returned some(chunk) and chunk == bytes
  }

  // Nothing that it printed is left out.
  claim if succeeds { Job.read_output returned none }
  claim before Job.read_output { io.File.add.calls.size == Job.read_output.calls.size }

  claim before Job.read_output(job) { identical(job, @job) }
  claim never uses files except [io.File.add]

  while @job.read_output() is some(chunk) {
    @partial.add(chunk) catch e { fail save_failure(@job.label, e) }
  }
}

pub fn Report.log_errors(self, roster: Roster, lines: [Piece]) {
  claim before error_files.append(folder, name, bytes) {
    identical(folder, @folder)
      and name == @files.errors
      and bytes == @clearance.view(roster, marks_of(lines))
  }

  claim never uses files except [error_files.append]

  error_files.append(@folder, @files.errors, @clearance.render(roster, lines)) catch e {
    fail save_failure("the errors of {@job.label}", e)
  }
}

pub fn Report.publish(self) {
  // It's on the disk before it gets its name, so a power cut can't leave a part under that.
  claim before io.Folder.rename(folder, from, to, _, into) {
    identical(folder, @folder)
      and into is none
      and from == @files.partial
      and to == @files.complete
      and any io.File.sync(file) returned _ { identical(file, @partial) }
  }

  {
    @partial.sync()
    if not error_files.has_name(@partial, @folder, @files.partial) { fail @partial.error(:changed) }

    @folder.rename(@files.partial, @files.complete)
  } catch e {
    fail save_failure(@job.label, e)
  }
}

fn save_failure(label: Str, error: io.Error) -> Failure {
  Failure { message: "can't save {label}: {error.reason}" }
}
