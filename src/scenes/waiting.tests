// Runs that wait, at the prompt or for each other, and what can overtake their plans.
import io
import tasks
import time
import server/scenarios {
  CommandResult, checkpoint, count_files_containing, move_clock, read_file, read_file_bytes,
  remove_file, run_command, write_file,
}
import /src/main { with_machine, with_relay }
import ./helpers {
  Wait, ann_in_ops, carried_out, command, finish, just_ann, make_empty_directory, missing_directory,
  names_in, nothing_to_do, prepare_reorganization, question, relay_command, start_waiting, steps_in,
  three_joiners, usual_options,
}

const file_lost =
  "provision: the file can't be read any more (\"accounts\": no such file or folder), "
    + "so run this again\n"

fn overtaken(what: Str) -> Text {
  "provision: {what} has changed since the plan was made, so run this again\n"
}

// What may be saved, or given to another run, while a run waits. The directory has just Ann, so
// `unchanged` has no steps. The generated tests leave a run waiting with `planned`.
table Draft   | text: Str {
  planned     | "user ann ann@example.com\ngroup ops\n"
  same_size   | "user ann ann@example.com\ngroup dev\n"
  commented   | "user ann ann@example.com\ngroup ops\n# a comment\n"
  unchanged   | "user ann ann@example.com\n"
  locked_out  | "user ann ann@example.com\nsuspend ann\n"
  moved       | "user ann ann@example.org\n"
  with_role   | "user ann ann@example.com\nrole admin\n"
  with_joiner | "user ann ann@example.com\nuser cy cy@example.com\nsuspend cy\n"
  empty       | ""
  mistaken    | "nonsense"
}

// What can happen while a run waits.
type Event = save(Draft) | save_other_encoding | remove | half_a_day

// How another run is started, which decides whether it may carry out its plan.
table OtherMode   | options: Str {
  confirmed       | "--yes --delete-active"
  unless_deleting | "--yes"
  declined        | ""
  dry             | "--dry-run"
}

test "a file that's edited or removed at the prompt stops the plan" with scenarios {
  is_removed = each(false, true)
  with_machine(() => {
    write_file("accounts", ann_in_ops)
    waiting = start_waiting(:at_prompt, command)
    if is_removed { remove_file("accounts") } else { write_file("accounts", "group dev\n") }

    expect finish(waiting) == 2
    expect waiting.stdout().ends_with(question)
    expect waiting.stderr() == if is_removed { file_lost } else { overtaken("the file") }
    expect read_file("ldap/journal.jsonl") is none
  })
}

test "today is the date in UTC, and a plan doesn't outlast it" with scenarios {
  is_past_midnight = each(false, true)
  with_machine(() => {
    tomorrow = time.date(Clock.now() + 24h)
    write_file("accounts", "user ann ann@example.com\nsuspend ann until {tomorrow}\n")
    move_clock(tomorrow.start_of_day() - 1m - Clock.now())
    waiting = start_waiting(:at_prompt, command)
    expect steps_in(waiting.stdout(), "  ") == ["create suspended user ann as <ann@example.com>"]

    if is_past_midnight {
      move_clock(tomorrow.start_of_day() - Clock.now())
      expect finish(waiting) == 2
      expect waiting.stderr() == overtaken("the date in UTC")
      expect read_file("ldap/journal.jsonl") is none
    } else {
      expect finish(waiting) == 0
      move_clock(1m)
      expect steps_in(run_command("{command} --yes").stdout, "Done: ")
        == ["restore user ann", "mail ann a temporary password at ann@example.com"]
    }
  })
}

test "a run that was waiting doesn't undo an urgent one that went first" with scenarios {
  (draft, options) = each(
    (Draft.locked_out, "--only ann"),
    (Draft.with_joiner, "--only cy"),
    (Draft.empty, "--only ann --delete-active"),
  )
  with_machine(() => {
    write_file("accounts", just_ann)
    expect run_command("{command} --yes").exit_code == 0
    waiting = start_waiting(:to_read, command)

    write_file("accounts", draft.text)
    expect run_command("{command} --yes {options}").exit_code == 0
    exit_code = finish(waiting)
    expect steps_in(waiting.stdout(), "Done: ") == []
    expect exit_code == 2 and waiting.stderr() == overtaken("the file")
    expect run_command(command) == CommandResult { stdout: nothing_to_do }
    expect count_files_containing("Temporary password") == 1
  })
}

test "however a run waits, its plan runs just if nothing has overtaken it" (
  wait: Wait,
  has_today: Bool,
  events: List<Event>,
) with scenarios {
  with_machine(() => {
    write_file("accounts", just_ann)
    expect run_command("{command} --yes").exit_code == 0
    move_clock(time.date(Clock.now() + 24h).start_of_day() + 1h - Clock.now())
    write_file("accounts", Draft.planned.text)
    waiting = start_waiting(wait, if has_today { "{command} --today 2027-01-07" } else { command })

    var hour = 1
    for event in events {
      match event {
        :save(draft) => write_file("accounts", draft.text)
        :save_other_encoding => write_file("accounts", [0xff, 0xfe])
        :remove => remove_file("accounts")
        :half_a_day => {
          move_clock(12h)
          hour += 12
        }
      }
    }

    is_overtaken =
      read_file_bytes("accounts") != Draft.planned.text.bytes or (hour >= 24 and not has_today)
    saved = read_file("ldap/journal.jsonl")
    if is_overtaken {
      expect finish(waiting) == 2 and waiting.stderr().ends_with("run this again\n")
      expect read_file("ldap/journal.jsonl") == saved
    } else {
      expect finish(waiting) == 0
      expect run_command(command) == CommandResult { stdout: nothing_to_do }
    }
  })
}

test "a plan that has gone stale at the prompt isn't carried out" with scenarios {
  with_machine(() => {
    write_file("accounts", ann_in_ops)
    waiting = start_waiting(:at_prompt, command)
    expect run_command("{command} --yes").exit_code == 0

    expect finish(waiting) == 2
    expect waiting.stderr() == overtaken("the directory")
    expect count_files_containing("Temporary password") == 1
  })
}

test "a user whom another run restores at the same time isn't deleted" with scenarios {
  with_machine(() => {
    // She has been welcomed, so being suspended is all that the other run changes.
    for text in [just_ann, "{just_ann}suspend ann\n"] {
      write_file("accounts", text)
      expect run_command("{command} --yes").exit_code == 0
    }

    write_file("accounts", "")
    waiting = start_waiting(:at_prompt, command)
    expect steps_in(waiting.stdout(), "  ") == ["delete user ann"]

    // The other run has its own file, so only the directory can overtake the waiting plan.
    write_file("other", just_ann)
    other_run = "other {usual_options} --yes"
    expect run_command(other_run) == carried_out(["restore user ann"])

    expect finish(waiting) == 2 and waiting.stderr() == overtaken("the directory")
    expect run_command(other_run) == CommandResult { stdout: nothing_to_do }
  })
}

test "a plan at the prompt doesn't undo a lockout that put everything back as it was"
    with scenarios {
  with_machine(() => {
    locked_out = Draft.locked_out.text
    for text in [just_ann, locked_out] {
      write_file("accounts", text)
      expect run_command("{command} --yes").exit_code == 0
    }

    write_file("accounts", just_ann)
    waiting = start_waiting(:at_prompt, command)
    expect steps_in(run_command("{command} --yes").stdout, "Done: ") == ["restore user ann"]
    write_file("urgent", locked_out)
    expect run_command("urgent {usual_options} --yes --only ann").exit_code == 0

    exit_code = finish(waiting)
    expect steps_in(waiting.stdout(), "Done: ") == []
    expect exit_code == 2
    expect waiting.stderr() == overtaken("the directory")
  })
}

test "a waiting plan runs just if no other run has carried out a step" (
  is_at_prompt: Bool,
  others: List<(Draft, OtherMode)>,
  is_put_back: Bool,
  is_line_torn: Bool,
) with scenarios {
  with_machine(() => {
    write_file("accounts", just_ann)
    expect run_command("{command} --yes").exit_code == 0
    write_file("accounts", Draft.planned.text)
    waiting = start_waiting(if is_at_prompt { :at_prompt } else { :to_change }, command)

    var steps_run = 0
    last_run: List<(Draft, OtherMode)> = if is_put_back { [(:unchanged, :confirmed)] } else { [] }

    for (draft, mode) in others + last_run {
      write_file("other", draft.text)
      result = run_command("other {usual_options} {mode.options}")
      steps_run += steps_in(result.stdout, "Done: ").size
    }

    // This stands for a run that was killed before its first step was saved.
    saved = read_file("ldap/journal.jsonl") else panic("it was made above")
    if is_line_torn { write_file("ldap/journal.jsonl", saved + `{"suspend_us`) }

    if steps_run > 0 {
      expect finish(waiting) == 2 and waiting.stderr().ends_with("run this again\n")
      expect read_file("ldap/journal.jsonl")?.trim_suffix(`{"suspend_us`) == saved
    } else {
      expect finish(waiting) == 0
      expect run_command(command) == CommandResult { stdout: nothing_to_do }
    }
  })
}

test "a journal that's damaged while a run waits is refused as damaged" with scenarios {
  arguments = each(command, "{command} --only ann")
  is_file_edited = each(false, true)
  with_machine(() => {
    make_empty_directory()
    write_file("accounts", just_ann)
    waiting = start_waiting(:at_prompt, arguments)
    write_file("ldap/journal.jsonl", "nonsense\n")
    if is_file_edited { write_file("accounts", "") }
    expect finish(waiting) == 2
    expect waiting.stderr()
      == "provision: can't open the directory: line 1 of journal.jsonl is damaged\n"
  })
}

test "--only doesn't bring back a directory that goes away while it waits" with scenarios {
  wait = each(Wait.all)
  saved = each("", `{"create_group":"ops"}` + "\n")
  removed: Path = if each(false, true) { "ldap" } else { "ldap/journal.jsonl" }
  with_machine(() => {
    write_file("accounts", ann_in_ops)
    write_file("ldap/journal.jsonl", saved)
    waiting = start_waiting(wait, "{command} --only ann")
    io.remove_tree(removed) catch e { panic("{e}") }
    left = names_in(".")

    expect finish(waiting) == 2 and waiting.stderr() == missing_directory("ldap").stderr
    expect names_in(".") == left and read_file("ldap/journal.jsonl") is none
  })
}

test "two administrators who run at once don't repeat each other's steps" with scenarios {
  with_relay(() => {
    prepare_reorganization()
    since = checkpoint()
    results = simulate(only: [], () => tasks.map_index(2, _ => run_command(relay_command)))

    expect results.map(result => steps_in(result.stdout, "Done: ").size).sorted() == [0, 8]
    for result in results {
      expect result.exit_code == 0 or result.stderr.contains("has changed since the plan was made")
    }

    expect since.outgoing_calls("MAIL").size == 1
    expect run_command(relay_command) == CommandResult { stdout: nothing_to_do }
  })
}

test "a run for one user and a full run at once welcome nobody twice" with scenarios {
  has_directory = each(false, true)
  with_relay(() => {
    if has_directory { make_empty_directory() }
    write_file("accounts", three_joiners)
    since = checkpoint()
    commands = [relay_command, "{relay_command} --only ann"]
    results = simulate(only: [], () => tasks.map_index(2, index => run_command(commands[index])))
    for index, result in results {
      expect result.exit_code == 0
        or result.stderr.contains("has changed since the plan was made")
        or (index == 1 and not has_directory and result == missing_directory("ldap"))
    }

    expect run_command(relay_command).exit_code == 0
    for user in ["ann", "bob", "cy"] {
      expect since.outgoing_calls("MAIL {user}@example.com").size == 1
    }
  })
}
