// Keeps a fake directory in a folder, as a file with one line of JSON for each change made to it.
// A step then costs one short write, however large the directory is.
import io
import json
import ./directory { Change, Directory, Snapshot }
import ./directory_model { Model, model_of }
import ./fake_directory { FakeDirectory }
import ./journal_rules {
  after_changes, are_accepted, end_of_last_line, has_no_zeros, holds_journal, records,
}

// A longer line is synced a piece at a time, so a crash can only garble this many of the file's
// last bytes. Nearly every line is shorter.
const max_unsynced_bytes = 256

pub data Damaged { line_number: Int }

pub Damaged is Shown {
  fn text(self) -> LogLine { "line {@line_number} of journal.jsonl is damaged" }
}

// A directory as a run read it, and the journal's lines that decide it. They leave out a torn end.
pub type Reading { pub readonly snapshot: Snapshot, pub readonly lines: List<u8> }
  claim if replay(@lines) returns fake { model_of(@snapshot).is_same(model_of(fake.snapshot)) }

// A run has the directory to itself, but hasn't written to it. Other runs wait until it's dropped.
pub type Turn { folder: Path, pub readonly lines: List<u8>, lock: io.Lock }

// The directory in a folder, open for changes. Other runs wait until it's dropped.
pub type Journal { fake: FakeDirectory, file: io.Appender, lock: io.Lock }

pub fn Reading.empty() -> Reading {
  claim result.snapshot == Snapshot {} and result.lines.is_empty()

  Reading { snapshot: Snapshot {}, lines: [] }
}

spec fn is_file_missing() -> Bool { io.read failed io.Error { reason: :missing, .. } }

// Returns none if there's no directory there yet. It writes nothing.
pub fn read(folder: Path) -> Reading? {
  claim never uses files except [files.read, io.lock]
  claim before io.read(path, _) { path == file_in(folder) }

  // A journal reads back as the directory that its changes made.
  claim every io.read(_, _) returned contents {
    every changes: List<Change> {
      if holds_journal(contents, changes) {
        succeeds
          and result is some(found)
          and records(found.lines, changes)
          and model_of(found.snapshot).is_same(after_changes(changes))
      }
    }
  }

  // No other failure is taken for a missing directory.
  claim if succeeds {
    if result is none {
      io.lock failed io.Error { reason: :missing, .. } or is_file_missing()
    } else {
      io.read returned _
    }
  }

  _lock = try lock_folder(folder, shared: true)
  lines = try read_whole_lines(folder)
  Reading { snapshot: replay(lines).snapshot, lines }
}

// If the journal was read, the turn has every one of its changes.
spec fn has_every_change(turn: Turn?) -> Bool {
  every io.read(_, _) returned contents {
    every changes: List<Change> {
      if holds_journal(contents, changes) { turn is some(found) and records(found.lines, changes) }
    }
  }
}

// Waits for a turn at a directory that's already there, and returns none if it isn't. It makes
// nothing.
pub fn wait_for_directory(folder: Path) -> Turn? {
  claim never uses files except [files.read, io.lock, check_access]
  claim before io.read(path, _) { path == file_in(folder) and io.lock returned _ }
  claim if succeeds { has_every_change(result) }
  claim if succeeds and result is some(turn) { turn.folder == folder and io.read returned _ }
  claim if succeeds and is_file_missing() { result is none }

  lock = try lock_folder(folder, shared: false)
  lines = try read_whole_lines(folder)
  check_access(folder)
  Turn { folder, lines, lock }
}

// Makes the folder if it's missing, and waits for a turn there. It writes no file. A missing
// journal counts as an empty one, so this only returns none if the folder is removed meanwhile.
pub fn make_folder_and_wait(folder: Path) -> Turn? {
  claim never uses files except [files.read, io.lock, io.make_private_folders]
  claim before io.read(path, _) { path == file_in(folder) and io.lock returned _ }
  claim if succeeds { has_every_change(result) }
  claim if succeeds and result is some(turn) {
    turn.folder == folder
      and (io.read returned _ or is_file_missing())
      and if is_file_missing() { turn.lines.is_empty() }
  }

  io.make_private_folders(folder)
  lock = try lock_folder(folder, shared: false)
  Turn { folder, lines: read_whole_lines(folder) else [], lock }
}

// The lock is on the folder, because `open` replaces the journal's file. Without the slash,
// `io.lock` would make an empty file in a missing folder's place, even in a dry run.
fn lock_folder(folder: Path, shared: Bool) -> io.Lock? {
  io.lock("{folder}/", shared: shared) catch io.Error { reason: :missing, .. } { return none }
}

// For a folder that's already there, this call makes nothing. It warns if other users have access,
// and fails if one of them may have put the folder there.
fn check_access(folder: Path) {
  claim never uses files except [io.make_private_folders]

  io.make_private_folders(folder)
}

// Whether no step has been carried out since that reading. Comparing the lines is enough, because
// they decide the directory. Comparing directories wouldn't be, because steps can undo each other.
// It fails if the lines have changed because they're damaged.
pub fn Turn.is_still(self, earlier: Reading) -> Bool {
  claim if @lines == earlier.lines { succeeds and result }
  claim if succeeds and result { @lines == earlier.lines }

  if @lines == earlier.lines { return true }
  _ = replay(@lines)
  false
}

// Creates an empty directory if there's none.
pub fn open(take turn: Turn) -> Journal {
  claim before io.save_private(path, saved) { path == file_in(turn.folder) and saved == turn.lines }
  claim before io.open_appender(path, _, _, _) {
    path == file_in(turn.folder) and io.save_private returned _
  }

  // The directory is the one that the turn's lines make.
  claim if succeeds and turn.lines.is_empty() { result.model().is_same(Model.empty()) }
  claim every changes: List<Change> {
    if succeeds and records(turn.lines, changes) and are_accepted(changes) {
      result.model().is_same(after_changes(changes))
    }
  }

  claim every earlier: Reading {
    if succeeds and turn.lines == earlier.lines {
      result.model().is_same(model_of(earlier.snapshot))
    }
  }

  Turn { folder, lines, lock } = take turn
  fake = replay(lines)

  // A fresh copy has no torn end, and is all on the disk even if an earlier run's sync failed.
  io.save_private(file_in(folder), lines)
  Journal { fake, file: io.open_appender(file_in(folder)), lock }
}

// A run that was killed may have left its last line unsynced, though it reads back.
pub fn sync(folder: Path) {
  claim never uses files except [io.sync]
  claim if succeeds { io.sync(file_in(folder)) returned _ }

  io.sync(file_in(folder))
}

pub spec fn Journal.model(self) -> Model { model_of(@fake.snapshot) }

// After `unavailable`, memory may be ahead of the file, so open the journal again before going on.
pub Journal is Directory {
  fn apply(edit self, change: Change) -> Directory.apply {
    claim never uses files except [io.Appender.add, io.Appender.sync]

    // It refuses just what the proofs about plans expect, and then changes nothing.
    claim (result is :refused(_)) == not (old self).model().accepts(:change(change))
    claim if result is :refused(_) { identical(@fake, old @fake) and io.Appender.add never called }

    // Any other change is made, unless the disk fails.
    claim result is :done | :refused(_) or io.Appender.add failed or io.Appender.sync failed
    claim if result is :done {
      @model().is_same((old self).model().after_step(:change(change)))
    }

    // It's only done once the file has one more line, which spells it, and has been synced.
    claim if result is :done { @file.added == old @file.added + json.encode(change) + "\n" }
    claim if result is :done { @file.synced_size == @file.size }

    @fake.make(change) catch refusal { return :refused(refusal) }
    add_durably(edit @file, "{json.encode(change)}\n") catch e { return :unavailable("{e}") }
    :done
  }
}

fn add_durably(edit file: io.Appender, line: [u8]) {
  require not line.is_empty()
  claim if succeeds {
    file.added == old file.added + line and file.synced_size == file.size
  }

  claim succeeds or io.Appender.add failed or io.Appender.sync failed

  var written = 0
  while written < line.size {
    end = min(written + max_unsynced_bytes, line.size)
    file.add(line[written..end])
    file.sync()
    written = end
  }
}

fn file_in(folder: Path) -> Path { "{folder}/journal.jsonl" }

fn read_whole_lines(folder: Path) -> List<u8>? {
  var contents = io.read(file_in(folder)) catch io.Error { reason: :missing, .. } { return none }
  size = whole_lines_size(contents)
  if not could_be_torn_line(contents[size..]) {
    fail Damaged { line_number: contents[..size].count(byte => byte == '\n') + 1 }
  }

  contents.truncate(size)
  contents
}

// What had been synced of a torn line is intact. Damage that starts any earlier may be hiding
// changes that were reported as done.
fn could_be_torn_line(ending: [u8]) -> Bool {
  if ending.size <= max_unsynced_bytes { return true }

  // A line is a JSON object in UTF-8, with its control characters escaped.
  synced = ending[..ending.size - max_unsynced_bytes]
  synced[0] == '{' and synced.all(byte => ' ' <= byte <= 0xf4)
}

// A crash can leave the last line cut short, or with zeros in it. That change was never reported as
// done, so it's left out.
fn whole_lines_size(contents: [u8]) -> Size {
  claim every changes: List<Change> {
    if holds_journal(contents, changes) { result == end_of_last_line(contents) }
  }

  prove every changes: List<Change> {
    if holds_journal(contents, changes) { not contents[..end_of_last_line(contents)].has(0) }
  } by {
    has_no_zeros(contents[..end_of_last_line(contents)], changes)
  }

  last_end = contents.find_last('\n') else return 0
  last_start = if contents[..last_end].find_last('\n') is some(end) { end + 1 } else { 0 }
  if contents[last_start..last_end].has(0) { last_start } else { last_end + 1 }
}

fn replay(lines: [u8]) -> FakeDirectory {
  claim if lines.is_empty() {
    succeeds and model_of(result.snapshot).is_same(Model.empty())
  }

  claim every changes: List<Change> {
    if records(lines, changes) and are_accepted(changes) {
      succeeds and model_of(result.snapshot).is_same(after_changes(changes))
    }
  }

  var fake = FakeDirectory.new(), line_number = 0
  for line in lines.split('\n') {
    invariant 0 <= line_number <= lines.parts('\n').size
      and _rest.remaining() == lines.parts('\n')[line_number..]
    invariant every changes: List<Change> {
      if records(lines, changes) and are_accepted(changes) {
        model_of(fake.snapshot).is_same(after_changes(changes[..min(line_number, changes.size)]))
      }
    }

    line_number += 1
    if line.is_empty() { continue }

    // JSON would take these for padding, and not for damage.
    if line[..line.size - 1].has('\r') { fail Damaged { line_number } }
    change = json.decode_saved<Change>(line) catch _ { fail Damaged { line_number } }
    fake.make(change) catch _ { fail Damaged { line_number } }
  }

  fake
}
