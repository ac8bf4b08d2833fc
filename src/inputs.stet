// Reads what a plan is made from: the file, the date and the directory.
import io
import time { Date }
import ./accounts { Accounts }
import ./accounts_file
import ./journal { Reading }
import ./stopping { cannot_start }

// What the wanted accounts are made from.
pub data Source {
  file: Path,
  text: Text,
  is_piped: Bool,  // A file that's piped in can't be read again.
  day: Date,
  is_day_given: Bool,  // Otherwise the day was the date in UTC, and midnight ends it.
}

pub fn read_source(file: Path, given_day: Date?) -> Source {
  claim if succeeds {
    result.file == file
      and is_pipe(file) returned result.is_piped
      and io.read_text(file) returned result.text
  }

  // It's for the day that's given, or else for the date in UTC at the start.
  claim before io.read_text(_) { given_day is not none or Clock.now called }
  claim if succeeds {
    if given_day is some(day) {
      result.is_day_given and result.day == day
    } else {
      not result.is_day_given
        and Clock.now.calls.size == 1
        and any Clock.now() returned now { result.day == time.date(now) }
    }
  }

  day = given_day else time.date(Clock.now())
  (is_piped, text) = (is_pipe(file), io.read_text(file)) catch e { fail cannot_start("{e}") }
  Source { file, text, is_piped, day, is_day_given: given_day is not none }
}

// A terminal counts too, since what was typed can't be read again.
pub fn is_pipe(file: Path) -> Bool {
  claim if succeeds and result {
    any io.stat(path) returned found { path == file and found is some(stat) and stat.kind != :file }
  }

  io.stat(file) is some(stat) and stat.kind is :pipe | :socket | :char_device
}

pub fn read_wanted(source: Source) -> Accounts {
  claim if succeeds {
    any accounts_file.parse(text, day) returned wanted {
      text == source.text and day == source.day and identical(wanted, result)
    }
  }

  accounts_file.parse(source.text, source.day) catch mistake {
    fail cannot_start(mistake.describe())
  }
}

// Returns none if the folder has no directory.
pub fn read_directory(folder: Path) -> Reading? {
  claim if succeeds {
    any journal.read(path) returned found { path == folder and identical(result, found) }
  }

  journal.read(folder) catch e { fail cannot_start("can't read the directory: {e}") }
}
