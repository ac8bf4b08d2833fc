// What the tests that run the whole command share. src/main.tests gives them their machine.
import io
import server/scenarios { CommandResult, HostProcess, run_command, start_command, write_file }

// Command lines

pub const usual_options = "--directory ldap --from it@example.com --outbox outbox"
pub const command = "accounts {usual_options}"
pub const relay_command = "accounts --directory ldap --from it@example.com --yes"

// Files

pub const just_ann = "user ann ann@example.com\n"
pub const ann_in_ops = "user ann ann@example.com Ann Lee\ngroup ops\nmember ann of ops\n"

pub const three_joiners = """
  user ann ann@example.com Ann Lee
  user bob bob@example.com
  user cy cy@example.com
  group ops
  role admin
  member ann of ops
  member bob of ops
  grant admin on db to ops
  """

const old_accounts = """
  user ann ann@example.com
  group ops
  role admin
  member ann of ops
  grant admin on db to ops
  """

const new_accounts = """
  user ann ann@example.com
  user bob bob@example.com
  group dev
  member bob of dev
  """

// Fills the directory with the old accounts, and leaves the new ones in the file.
pub fn prepare_reorganization() {
  write_file("accounts", old_accounts)
  expect run_command(relay_command).exit_code == 0
  write_file("accounts", new_accounts)
}

pub fn make_empty_directory() { write_file("ldap/journal.jsonl", "") }

pub fn names_in(folder: Path) -> List<Text> {
  io.list_names(folder) catch e { panic("{e}") }
}

// Answers

pub const starts_empty =
  "There's no directory in that folder yet, so this starts from an empty one.\n"

pub const question = "Type yes to carry out this plan.\n"
pub const nothing_to_do = "Nothing to do: the directory matches the file.\n"

// A numbered line for each step, which starts with `label`.
pub fn listed(label: Str, steps: [Str]) -> Text {
  List.filled_by(steps.size, index => "{label}{index + 1}. {steps[index]}\n").join("")
}

// What a run with --yes prints when all of these steps succeed. `only` is the user that it's
// limited to.
pub fn carried_out(
  steps: [Str],
  heading: Str = "",
  only: Str? = none,
  left_out: Int = 0,
) -> CommandResult {
  count = if steps.size == 1 { "1 step" } else { "{steps.size} steps" }
  (title, ending) = if only is some(user) {
    ("Plan for {user}: {count} ({left_out} left out)", "The steps for {user} are done.")
  } else {
    ("Plan: {count}", "The directory now matches the file.")
  }

  CommandResult {
    stdout: "{heading}{title}\n{listed("  ", steps)}{listed("Done: ", steps)}{ending}\n",
  }
}

pub fn refused(message: Str) -> CommandResult {
  CommandResult { exit_code: 2, stderr: "provision: {message}\n" }
}

pub fn missing_directory(folder: Str) -> CommandResult {
  refused("there's no directory in \"{folder}\", and only a full run creates one")
}

pub fn deletion_refused(count: Str, first: Str) -> Text {
  "provision: the plan would delete {count}, starting with {first}, so nothing was changed. "
    + "Suspend them first, or pass --delete-active.\n"
}

// The steps that the output lists on lines that start with `label`, without their numbers.
pub fn steps_in(output: Str, label: Str) -> List<Text> {
  output.lines().filter_map(line => {
    (_, step) = (try line.strip_prefix(label)).cut_text(". ")
    copy try step
  })
}

// Runs that wait

// A run waits for a busy one before it plans, for the answer, and then for a run that's reading.
pub type Wait = to_read | at_prompt | to_change

// Starts a run and holds it back in this wait, so that others can go first.
pub fn start_waiting(wait: Wait, arguments: Str) -> HostProcess {
  _other_run: io.Lock? = if wait is :at_prompt {
    none
  } else {
    io.lock("ldap/", shared: wait is :to_change) catch e { panic("{e}") }
  }

  waiting = start_command(if wait is :at_prompt { arguments } else { "{arguments} --yes" })
  expect waiting.wait_for_exit(1s) is none
  expect waiting.stdout().contains("Plan") == (wait is not :to_read)
  expect waiting.stdout().ends_with(question) == (wait is :at_prompt)
  waiting.signal(:stop)
  waiting
}

// Lets it go on, and returns its exit code.
pub fn finish(waiting: HostProcess) -> Int? {
  waiting.type_text("yes\n")
  waiting.signal(:cont)
  waiting.wait_for_exit(1m)
}
