// Keeps a fake directory in a folder, as a file with one line of JSON for each change made to it.
// A step then costs one short write, however large the directory is.
import io
import json
import ./directory { Change, Directory, Snapshot }
import ./fake_directory { FakeDirectory }

pub data Damaged { line_number: Int }

pub Damaged is Shown {
  fn text(self) -> LogLine { "line {@line_number} of journal.jsonl is damaged" }
}

// The directory in a folder, open for changes. Other runs wait until it's dropped.
pub type Journal { fake: FakeDirectory, file: io.Appender, lock: io.Lock }

// Returns none if there's no directory there yet. It writes nothing.
pub fn read(folder: Path) -> Snapshot? {
  _lock = io.lock("{folder}/", shared: true) catch io.Error { reason: :missing, .. } { return none }
  replay(try read_whole_lines(folder)).snapshot
}

// Creates an empty directory if there's none.
pub fn open(folder: Path) -> Journal {
  io.make_private_folders(folder)
  lock = io.lock("{folder}/")
  lines = read_whole_lines(folder) else []
  fake = replay(lines)

  // A fresh copy has no torn end, and is all on the disk even if an earlier run's sync failed.
  io.save_private(file_in(folder), lines)
  Journal { fake, file: io.open_appender(file_in(folder)), lock }
}

pub fn Journal.holds(self, snapshot: Snapshot) -> Bool { @fake.snapshot == snapshot }

// After `unavailable`, memory may be ahead of the file, so open the journal again before going on.
pub Journal is Directory {
  fn apply(edit self, change: Change) -> Directory.apply {
    @fake.make(change) catch refusal { return :refused(refusal) }
    @file.add("{json.encode(change)}\n") catch e { return :unavailable("{e}") }
    @file.sync() catch e { return :unavailable("{e}") }
    :done
  }
}

fn file_in(folder: Path) -> Path { "{folder}/journal.jsonl" }

fn read_whole_lines(folder: Path) -> List<u8>? {
  var contents = io.read(file_in(folder)) catch io.Error { reason: :missing, .. } { return none }
  contents.truncate(whole_lines_size(contents))
  contents
}

// A crash can leave the last line cut short, or with zeros in it. That change was never reported as
// done, so it's left out.
fn whole_lines_size(contents: [u8]) -> Size {
  last_end = contents.find_last('\n') else return 0
  last_start = if contents[..last_end].find_last('\n') is some(end) { end + 1 } else { 0 }
  if contents[last_start..last_end].has(0) { last_start } else { last_end + 1 }
}

fn replay(lines: [u8]) -> FakeDirectory {
  var fake = FakeDirectory.new(), line_number = 0
  for line in lines.split('\n') {
    line_number += 1
    if line.is_empty() { continue }
    change = json.decode_saved<Change>(line) catch _ { fail Damaged { line_number } }
    fake.make(change) catch _ { fail Damaged { line_number } }
  }

  fake
}
