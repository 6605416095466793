// Adds to the audiences' error files. Each is made when it's first needed, and is then kept open,
// so that nothing is written into a file that someone else has put under its name.
import io
import semaphore
import tasks

// Several tasks add to one file, and they take turns.
pub shared port Turns = semaphore.Semaphore

shared port MadeFiles = Shelf { remove, put }
default MadeFiles = Shelf {}

type Shelf { files: Map<Text, Made> = Map() }

type Made { file: io.File, is_mid_line: Bool = false }

fn Shelf.remove(edit self, name: Str) -> Made? { @files.swap_remove(name) }

fn Shelf.put(edit self, name: Str, take made: Made) { @files[name] = made }

pub fn append(folder: io.Folder, name: Str, lines: [u8]) {
  claim before io.File.add(_, bytes) { bytes == lines or bytes == ['\n'] }

  semaphore.with_permit(Turns, () => {
    Made { file, is_mid_line } = own_file(folder, name)

    // Part of a long line mustn't run into another command's line.
    if is_mid_line { file.add("\n") }
    file.add(lines)
    file.sync()
    MadeFiles.put(name, Made { file, is_mid_line: lines.last() != '\n' })
  }) catch tasks.CancelReason(_) {
    fail folder.error(name, :canceled)
  }
}

// The file that this run made, or else a new one in place of whatever has the name.
fn own_file(folder: io.Folder, name: Str) -> Made {
  if take MadeFiles.remove(name) is some(made) and has_name(made.file, folder, name) { return made }
  folder.remove(name, durable: false)
  file = folder.create_new(name, replacing: none)
  folder.sync()
  Made { file }
}

pub fn has_name(file: io.File, folder: io.Folder, name: Str) -> Bool {
  folder.stat(name) is some(found) and found.is_same_file(file.stat())
}
