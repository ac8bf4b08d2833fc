// The `provision` command. README.md says how it's used.
import cli
import io
import system
import ./accounts { Accounts }
import ./accounts_file
import ./directory { Snapshot }
import ./journal
import ./planner { Step }

// Prints the steps that make a directory match FILE, which lists the wanted accounts.
data Options {
  file: cli.File,
  directory: cli.File,  // where the directory is kept
}

Options is cli.Cli { file as "FILE", directory as "--directory FOLDER" }

// Ends the command early, with a message for the administrator.
data Stop { exit_code: u8, message: Text }

fn cannot_start(message: Str) -> Stop { Stop { exit_code: 2, message } }

fn main() -> u8 {
  options = cli.read<Options>("provision") catch e { return cli.report(e) }
  reconcile(options) catch stop {
    return io.report(stop.exit_code, "provision: {system.unquoted_line(stop.message)}")
  }

  0
}

fn reconcile(options: Options) {
  wanted = read_wanted(options.file.path())
  current = read_current(options.directory.path())
  steps = planner.plan(current, wanted)
  if steps.is_empty() {
    return print("Nothing to do: the directory matches the file.")
  }

  print_plan(steps)
}

fn read_wanted(file: Path) -> Accounts {
  text = io.read_text(file) catch e { fail cannot_start("{e}") }
  accounts_file.parse(text) catch mistake { fail cannot_start(mistake.describe()) }
}

fn read_current(folder: Path) -> Snapshot {
  found = journal.read(folder) catch e { fail cannot_start("can't read the directory: {e}") }
  if found is some(snapshot) { return snapshot }

  // The folder's name may have been mistyped, and then everyone would be welcomed again.
  print("There's no directory in that folder yet, so this starts from an empty one.")
  Snapshot {}
}

fn print_plan(steps: [Step]) {
  print("Plan: {steps.size.with_noun("step", "steps")}")
  for index, step in steps { print("  {index + 1}. {step.describe()}") }
}

fn print(line: Str) {
  io.write_stdout("{line}\n") catch e {
    fail Stop { exit_code: 3, message: "stopped, because output was lost: {e}" }
  }
}
