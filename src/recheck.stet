// While a run waits, at the prompt or for other runs, its plan may be overtaken. Carrying it out
// could then undo what was done meanwhile, such as a lockout.
import io
import time
import ./directory_model { model_of }
import ./inputs { Source, is_pipe }
import ./journal { Journal, Turn }
import ./planner { Scope }
import ./proposals { Proposal }
import ./refusals { no_directory }
import ./stopping { Stop, cannot_start }

// The last time that the run looked, the folder had a directory in it.
spec fn has_found_directory() -> Bool { last journal.read_whole_lines(_) returned some(_) }

// The run has found the same text in the file, and the same date, if they could have changed.
spec fn has_rechecked(source: Source) -> Bool {
  (source.is_piped or io.read_text(source.file) returned source.text)
    and (source.is_day_given or any Clock.now() returned now { time.date(now) == source.day })
}

// Waits for the run's turn, and opens the directory if the file, the day and the directory are
// still those that the plan was made from.
pub fn open_unchanged(proposal: Proposal) -> Journal {
  claim never uses files except [files.read, wait_for_turn, journal.open]
  claim before wait_for_turn(folder, _) { folder == proposal.folder }
  claim journal.open.calls.size <= 1

  // With --only, nothing is made unless the directory is still there once the wait is over.
  claim before io.make_private_folders(_) { proposal.scope is :everyone or has_found_directory() }
  claim before journal.open(_) { proposal.scope is :everyone or has_found_directory() }

  // The file and the date are looked at once the wait is over, and before anything is written.
  claim before journal.open(_) {
    wait_for_turn returned _
      and after wait_for_turn(_, _) returned _ { has_rechecked(proposal.source) }
  }

  // The journal has just the lines that the plan was made from, so no step has run since.
  claim before journal.open(turn) {
    turn.lines == proposal.reading.lines
      and any wait_for_turn(_, _) returned waited_for { identical(waited_for, turn) }
  }

  claim if succeeds {
    journal.open returned _ and result.model().is_same(model_of(proposal.reading.snapshot))
  }

  turn = wait_for_turn(proposal.folder, proposal.scope)
  is_directory_same = turn.is_still(proposal.reading) catch e { fail cannot_open("{e}") }

  // A damaged directory is reported first, but a changed one last.
  refuse_changed_file(proposal.source)
  refuse_changed_day(proposal.source)
  if not is_directory_same { fail overtaken("the directory") }
  journal.open(take turn) catch e { fail cannot_open("{e}") }
}

// Only a full run may create a directory.
fn wait_for_turn(folder: Path, scope: Scope) -> Turn {
  claim never uses files except [journal.make_folder_and_wait, journal.wait_for_directory]
  claim before journal.make_folder_and_wait(path) { path == folder }
  claim before journal.wait_for_directory(path) { path == folder }
  claim if succeeds {
    (any journal.make_folder_and_wait(_) returned some(turn) { identical(turn, result) })
      or any journal.wait_for_directory(_) returned some(turn) { identical(turn, result) }
  }

  found = match scope {
    :everyone => journal.make_folder_and_wait(folder)
    :only(_) => journal.wait_for_directory(folder)
  } catch e {
    fail cannot_open("{e}")
  }

  take found else fail no_directory(folder)
}

fn refuse_changed_file(source: Source) {
  claim if succeeds and not source.is_piped {
    any io.read_text(path, _) returned text { path == source.file and text == source.text }
  }

  if source.is_piped { return }

  // Reading a pipe that has taken the file's place could hold up every other run for good.
  is_same = (not is_pipe(source.file) and io.read_text(source.file) == source.text) catch e {
    fail cannot_start("the file can't be read any more ({e}), so run this again")
  }

  if not is_same { fail overtaken("the file") }
}

fn refuse_changed_day(source: Source) {
  if not source.is_day_given and time.date(Clock.now()) != source.day {
    fail overtaken("the date in UTC")
  }
}

fn overtaken(what: Str) -> Stop {
  cannot_start("{what} has changed since the plan was made, so run this again")
}

fn cannot_open(reason: Str) -> Stop { cannot_start("can't open the directory: {reason}") }
