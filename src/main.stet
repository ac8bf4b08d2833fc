// The `provision` command. README.md says how it's used.
import cli
import io
import smtp
import system
import ./accounts { Accounts }
import ./accounts_file
import ./delivery { Delivery }
import ./directory { Directory, Snapshot }
import ./journal
import ./mail_out { Mailer }
import ./planner { Step }
import ./runner

// Makes a directory match FILE, which lists the wanted accounts. It prints a plan, and asks before
// carrying it out.
data Options {
  file: cli.File,
  directory: cli.File,  // where the directory is kept
  dry_run: Bool,        // only print the plan
  yes: Bool,            // carry out the plan without asking
  from: Text?,          // the sender of welcome messages, needed unless it's a dry run
  outbox: cli.File?,    // write welcome messages to this folder, and not to the relay in $SMTP
}

Options is cli.Cli {
  file as "FILE"
  directory as "--directory FOLDER"
  from as "--from ADDRESS"
  outbox as "--outbox FOLDER"
}

// Ends the command early, with a message for the administrator.
data Stop { exit_code: u8, message: Text }

fn cannot_start(message: Str) -> Stop { Stop { exit_code: 2, message } }

// Only the mail-out step opens a password.
claim never uses mail_out.unsealed except [mail_out.send_welcome]

fn main() -> u8 {
  options = cli.read<Options>("provision") catch e { return cli.report(e) }
  reconcile(options) catch stop {
    return io.report(stop.exit_code, "provision: {system.unquoted_line(stop.message)}")
  }

  0
}

spec fn may_go_ahead(options: Options) -> Bool {
  not options.dry_run and (options.yes or confirm returned true)
}

fn reconcile(options: Options) {
  // Nothing is changed or mailed in a dry run, or before the plan has been confirmed.
  claim before open_unchanged(_, _) { may_go_ahead(options) }
  claim before carry_out(_, _) { may_go_ahead(options) }
  claim never uses files except [files.read, journal.read, open_unchanged, carry_out]
  claim never uses network except [carry_out]

  wanted = read_wanted(options.file.path())
  current = read_current(options.directory.path())
  steps = planner.plan(current, wanted)
  if steps.is_empty() {
    return print("Nothing to do: the directory matches the file.")
  }

  print_plan(steps)
  if options.dry_run { return print("This was a dry run, so nothing was changed.") }

  sender = read_sender(options)
  mailer = choose_mailer(options)
  if not options.yes and not confirm() {
    fail Stop { exit_code: 4, message: "the plan wasn't confirmed, so nothing was changed" }
  }

  with Directory = open_unchanged(options.directory.path(), current), Mailer = mailer {
    carry_out(steps, sender)
  }
}

fn read_wanted(file: Path) -> Accounts {
  text = io.read_text(file) catch e { fail cannot_start("{e}") }
  accounts_file.parse(text) catch mistake { fail cannot_start(mistake.describe()) }
}

fn read_current(folder: Path) -> Snapshot {
  found = journal.read(folder) catch e { fail cannot_start("can't read the directory: {e}") }
  if found is some(snapshot) { return snapshot }

  // The folder's name may have been mistyped, and then everyone would be welcomed again.
  print("There's no directory in that folder yet, so this starts from an empty one.")
  Snapshot {}
}

fn read_sender(options: Options) -> smtp.Address {
  from = options.from else fail cannot_start("--from is needed, except in a dry run")
  smtp.Address.parse_international(from) else fail cannot_start("--from isn't an email address")
}

fn choose_mailer(options: Options) -> Delivery {
  if options.outbox is some(folder) { return :outbox(folder.path()) }
  delivery.relay_from_settings() catch e { fail cannot_start("{e}") }
}

fn confirm() -> Bool {
  print("Type yes to carry out this plan.")
  answer = io.read_stdin_line(1024) catch e { fail cannot_start("can't read the answer: {e}") }
  answer is some(line) and line.trim().equals_no_case_ascii("yes")
}

// The directory isn't locked while the administrator reads the plan, so another run may have
// changed it. The plan that they confirmed would then be the wrong one.
fn open_unchanged(folder: Path, planned_from: Snapshot) -> journal.Journal {
  opened = journal.open(folder) catch e { fail cannot_start("can't open the directory: {e}") }
  if not opened.holds(planned_from) {
    fail cannot_start("the directory has changed since the plan was made, so run this again")
  }

  opened
}

fn carry_out(steps: [Step], sender: smtp.Address) {
  outcome = runner.run(steps, sender, index => {
    print("Done: {numbered(steps, index)}") catch stop {
      fail Stop { ..stop, message: "{stop.message}. The last step that ran was {index + 1}." }
    }
  })

  stopped = outcome else return print("The directory now matches the file.")
  print("Failed: {numbered(steps, stopped.index)}")
  for index in stopped.index + 1..steps.size { print("Not run: {numbered(steps, index)}") }

  fail Stop {
    exit_code: 1,
    message: "step {stopped.index + 1} failed: {stopped.reason}. Run this again to do the rest.",
  }
}

fn print_plan(steps: [Step]) {
  print("Plan: {steps.size.with_noun("step", "steps")}")
  for index in 0..steps.size { print("  {numbered(steps, index)}") }
}

fn numbered(steps: [Step], index: Int) -> Text { "{index + 1}. {steps[index].describe()}" }

// Each line is written at once, so that the report is up to date if the run is killed.
fn print(line: Str) {
  io.write_stdout("{line}\n") catch e {
    fail Stop { exit_code: 3, message: "stopped, because output was lost: {e}" }
  }
}
