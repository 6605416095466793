// One audience's files in the output folder. Each is kept open from when it's made, so that nothing
// is written into, or saved from, a file that someone else has put under its name.
//
// The two are kept in different places. NAME.partial is made once and has one writer, so it's a
// plain field. NAME.err is made, or made again, by whichever of several tasks has errors to add.
// Tasks can't edit a value that they share, so that file is kept behind a shared port.
import io
import semaphore
import tasks
import ./plan { Audience }

// A report is written to `partial`, and only gets its real name once it's known to be complete.
pub data FileNames { partial: Text, complete: Text, errors: Text }

pub fn FileNames.of(audience: Audience) -> FileNames {
  FileNames {
    partial: "{audience.name}.partial",
    complete: "{audience.name}.out",
    errors: "{audience.name}.err",
  }
}

pub fn FileNames.all(self) -> List<Text> { [@partial, @complete, @errors] }

pub type AudienceFiles { folder: read io.Folder, pub readonly names: FileNames, partial: io.File }

pub fn AudienceFiles.create(folder: io.Folder, audience: Audience) -> AudienceFiles {
  names = FileNames.of(audience)
  partial = folder.create_new(names.partial, replacing: none)
  AudienceFiles { folder, names, partial }
}

pub fn AudienceFiles.add_output(self, output: [u8]) {
  claim before io.File.add(file, bytes) { identical(file, @partial) and bytes == output }
  claim io.File.add.calls.size == 1
  claim if succeeds { io.File.add returned _ }
  claim never uses files except [io.File.add]

  @partial.add(output)
}

pub fn AudienceFiles.publish(self) {
  // It's on the disk before it gets its name, so a power cut can't leave a part under that.
  claim before io.Folder.rename(folder, from, to, _, into) {
    identical(folder, @folder)
      and into is none
      and from == @names.partial
      and to == @names.complete
      and any io.File.sync(file) returned _ { identical(file, @partial) }
  }

  @partial.sync()
  if not is_still_at(@partial, @folder, @names.partial) { fail @partial.error(:changed) }
  @folder.rename(@names.partial, @names.complete)
}

// Whether the open file is still the one that the folder has under this name.
fn is_still_at(file: io.File, folder: io.Folder, name: Str) -> Bool {
  folder.stat(name) is some(found) and found.is_same_file(file.stat())
}

pub fn AudienceFiles.add_errors(self, lines: [u8]) {
  claim before append_errors(folder, name, bytes) {
    identical(folder, @folder) and name == @names.errors and bytes == lines
  }

  claim never uses files except [append_errors]

  append_errors(@folder, @names.errors, lines)
}

type ErrorFile { file: io.File, is_mid_line: Bool = false }

// The error files that this run has made, by name. A file is off the shelf while a task writes to
// it, so the tasks take turns.
shared port ErrorFiles = Shelf { remove, put, handle_turn }
default ErrorFiles = Shelf {}

type Shelf { files: Map<Text, ErrorFile> = Map(), turns: semaphore.Semaphore? = none }

fn Shelf.remove(edit self, name: Str) -> ErrorFile? { @files.swap_remove(name) }

fn Shelf.put(edit self, name: Str, take file: ErrorFile) { @files[name] = file }

// The semaphore is made at the first turn, since a port's default value can't make one.
fn Shelf.handle_turn(edit self, request: semaphore.Request) -> semaphore.Response uses tasks {
  var turns = @turns.take() else semaphore.Semaphore.new(1)
  response = turns.handle(request)
  @turns = turns
  response
}

fn append_errors(folder: io.Folder, name: Str, lines: [u8]) {
  claim before io.File.add(_, bytes) { bytes == lines or bytes == ['\n'] }

  semaphore.with_permit_from(
    request => ErrorFiles.handle_turn(request),
    () => {
      ErrorFile { file, is_mid_line } = own_error_file(folder, name)

      // Part of a long line mustn't run into another command's line.
      if is_mid_line { file.add("\n") }
      file.add(lines)
      file.sync()
      ErrorFiles.put(name, ErrorFile { file, is_mid_line: lines.last() != '\n' })
    },
  ) catch tasks.CancelReason(_) {
    fail folder.error(name, :canceled)
  }
}

// The file that this run made, or else a new one in place of whatever has the name.
fn own_error_file(folder: io.Folder, name: Str) -> ErrorFile {
  if take ErrorFiles.remove(name) is some(made) and is_still_at(made.file, folder, name) {
    return made
  }

  folder.remove(name, durable: false)
  file = folder.create_new(name, replacing: none)
  folder.sync()
  ErrorFile { file }
}
