// These tests run the real main on a simulated machine.
import tasks
import time
import server/scenarios {
  CommandResult, count_files_containing, read_file, remove_file, run_command, start_command,
  write_file, checkpoint, power_loss, mail_relay_address, set_peer, move_clock, read_file_bytes,
}
import ./fakes { hash_of, password_in }
import ./scenes/helpers {
  Wait, ann_in_ops, carried_out, command, deletion_refused, finish, just_ann, listed,
  make_empty_directory, missing_directory, names_in, nothing_to_do, question, refused,
  relay_command, start_waiting, starts_empty, steps_in, three_joiners, usual_options,
}

fn with_machine(scene: fn()) { scenarios.run(main, autostart: false, scene) }

fn with_relay(scene: fn()) {
  settings: [Str] = ["SMTP={mail_relay_address("smtp")}"]
  scenarios.run(main, autostart: false, settings: settings, scene)
}

fn overtaken(what: Str) -> Text {
  "provision: {what} has changed since the plan was made, so run this again\n"
}

const file_lost =
  "provision: the file can't be read any more (\"accounts\": no such file or folder), "
    + "so run this again\n"

fn unknown_user(name: Str) -> CommandResult {
  refused("there's no user '{name}' in the file or the directory")
}

test "a file that's missing or has a mistake is refused" with scenarios {
  with_machine(() => {
    expect run_command(command) == refused(`"accounts": no such file or folder`)

    write_file("accounts", "group ops\nmember ann of ops\n")
    expect run_command(command) == refused("line 2: user ann isn't declared")

    write_file(
      "accounts",
      "user ann ann@example.com\nsuspend ann from 2027-03-01 until 2027-03-01\n",
    )
    expect run_command("accounts --directory ldap --dry-run --today 2027-01-07")
      == refused("line 2: the 'until' date has to be later than the 'from' date")
  })
}

test "a damaged directory isn't taken for an empty one" with scenarios {
  with_machine(() => {
    write_file("accounts", "group ops\n")
    write_file("ldap/journal.jsonl", "nonsense\n")
    expect run_command(command)
      == refused("can't read the directory: line 1 of journal.jsonl is damaged")
  })
}

test "a directory whose last block is zeroed is refused, and resets no password" with scenarios {
  with_machine(() => {
    write_file("accounts", List.filled_by(12, n => "user u{n} u{n}@example.com\n").join(""))
    expect run_command("{command} --yes").exit_code == 0

    saved = read_file("ldap/journal.jsonl") else panic("it was just made")
    damaged = saved[..saved.size - 1024] + "\u{0}".repeat(1024)
    write_file("ldap/journal.jsonl", damaged)
    expect run_command("{command} --yes")
      == refused("can't read the directory: line 14 of journal.jsonl is damaged")
    expect read_file("ldap/journal.jsonl") == damaged
    expect count_files_containing("Temporary password") == 12
  })
}

test "a dry run prints the plan, and touches nothing" with scenarios {
  with_machine(() => {
    write_file("accounts", "group ops\n")
    expect run_command("accounts --directory ldap --dry-run").stdout == """
      There's no directory in that folder yet, so this starts from an empty one.
      Plan: 1 step
        1. create group ops
      This was a dry run, so nothing was changed.

      """
    expect read_file("ldap/journal.jsonl") is none

    journal_text = `{"create_group":"dev"}` + "\n"
    write_file("ldap/journal.jsonl", journal_text)
    write_file("accounts", "user ann ann@example.com\n")
    expect run_command("{command} --dry-run --yes") == CommandResult {
      stdout: """
        Plan: 3 steps
          1. remove group dev
          2. create user ann as <ann@example.com>
          3. mail ann a temporary password at ann@example.com
        This was a dry run, so nothing was changed.

        """,
    }

    expect read_file("ldap/journal.jsonl") == journal_text
    expect count_files_containing("Temporary password") == 0

    write_file("accounts", "group dev\n")
    expect run_command(command) == CommandResult { stdout: nothing_to_do }
  })
}

test "what the directory holds can't erase or forge a line of the plan" with scenarios {
  with_machine(() => {
    write_file("accounts", "group ops\nrole admin\n")
    saved = [
      `{"create_group":"ops"}`,
      `{"create_role":"admin"}`,
      `{"grant":{"role":"admin","resource":{"outside":"db\u001b[2K\r\n\u202e"},"group":"ops"}}`,
    ]

    write_file("ldap/journal.jsonl", saved.join("\n") + "\n")
    expect run_command("{command} --yes")
      == carried_out(["revoke admin on db\u{fffd}[2K\u{fffd}\u{fffd}\u{fffd} from ops"])
  })
}

test "a confirmed plan is carried out, and then there's nothing to do" with scenarios {
  with_machine(() => {
    write_file("accounts", ann_in_ops)
    expect run_command(command, input: "yes\n") == CommandResult {
      stdout: """
        There's no directory in that folder yet, so this starts from an empty one.
        Plan: 4 steps
          1. create user ann as Ann Lee <ann@example.com>
          2. create group ops
          3. add ann to ops
          4. mail ann a temporary password at ann@example.com
        Type yes to carry out this plan.
        Done: 1. create user ann as Ann Lee <ann@example.com>
        Done: 2. create group ops
        Done: 3. add ann to ops
        Done: 4. mail ann a temporary password at ann@example.com
        The directory now matches the file.

        """,
    }

    expect run_command(command) == CommandResult { stdout: nothing_to_do }
    expect count_files_containing("Temporary password") == 1
  })
}

test "any answer but yes changes nothing" with scenarios {
  answer = each("", "\n", "no\n", "yes please\n")
  with_machine(() => {
    write_file("accounts", ann_in_ops)
    result = run_command(command, input: answer)
    expect result.exit_code == 4
    expect result.stderr == "provision: the plan wasn't confirmed, so nothing was changed\n"
    expect read_file("ldap/journal.jsonl") is none
    expect count_files_containing("Temporary password") == 0
  })
}

test "a missing or bad sender is refused before any step runs" with scenarios {
  with_machine(() => {
    write_file("accounts", ann_in_ops)
    start = "accounts --directory ldap --outbox outbox --yes"
    expect run_command(start).stderr == "provision: --from is needed, except in a dry run\n"
    expect run_command("{start} --from it").stderr == "provision: --from isn't an email address\n"
    expect read_file("ldap/journal.jsonl") is none
  })
}

test "a failure reports every step, and the rerun picks up there" with scenarios {
  with_machine(() => {
    write_file("accounts", "user ann ann@example.com\nuser bob bob@example.com\n")
    write_file("outbox", "This file is in the folder's way.")
    failed = run_command("{command} --yes")
    expect failed.exit_code == 1
    expect failed.stdout.ends_with("""
      Done: 1. create user ann as <ann@example.com>
      Done: 2. create user bob as <bob@example.com>
      Failed: 3. mail ann a temporary password at ann@example.com
      Not run: 4. mail bob a temporary password at bob@example.com

      """)
    expect failed.stderr.starts_with("provision: step 3 failed: the message wasn't sent: ")

    remove_file("outbox")
    expect run_command("{command} --yes") == carried_out([
      "mail ann a temporary password at ann@example.com",
      "mail bob a temporary password at bob@example.com",
    ])

    expect count_files_containing("Temporary password") == 2
  })
}

test "a plan that has gone stale at the prompt isn't carried out" with scenarios {
  with_machine(() => {
    write_file("accounts", ann_in_ops)
    waiting = start_waiting(:at_prompt, command)
    expect run_command("{command} --yes").exit_code == 0

    expect finish(waiting) == 2
    expect waiting.stderr() == overtaken("the directory")
    expect count_files_containing("Temporary password") == 1
  })
}

test "a file that's edited or removed at the prompt stops the plan" with scenarios {
  is_removed = each(false, true)
  with_machine(() => {
    write_file("accounts", ann_in_ops)
    waiting = start_waiting(:at_prompt, command)
    if is_removed { remove_file("accounts") } else { write_file("accounts", "group dev\n") }

    expect finish(waiting) == 2
    expect waiting.stdout().ends_with(question)
    expect waiting.stderr() == if is_removed { file_lost } else { overtaken("the file") }
    expect read_file("ldap/journal.jsonl") is none
  })
}

test "a bad --today is refused" with scenarios {
  day = each("2027-02-29", "2027-3-1", "2027-03-01T00:00:00Z", "monday")
  with_machine(() => {
    write_file("accounts", ann_in_ops)
    result = run_command("{command} --today {day} {each("--yes", "--dry-run")}")
    expect result.exit_code == 2 and result.stdout == "" and result.stderr.contains("--today")
  })
}

test "today is the date in UTC, and a plan doesn't outlast it" with scenarios {
  is_past_midnight = each(false, true)
  with_machine(() => {
    tomorrow = time.date(Clock.now() + 24h)
    write_file("accounts", "user ann ann@example.com\nsuspend ann until {tomorrow}\n")
    move_clock(tomorrow.start_of_day() - 1m - Clock.now())
    waiting = start_waiting(:at_prompt, command)
    expect steps_in(waiting.stdout(), "  ") == ["create suspended user ann as <ann@example.com>"]

    if is_past_midnight {
      move_clock(tomorrow.start_of_day() - Clock.now())
      expect finish(waiting) == 2
      expect waiting.stderr() == overtaken("the date in UTC")
      expect read_file("ldap/journal.jsonl") is none
    } else {
      expect finish(waiting) == 0
      move_clock(1m)
      expect steps_in(run_command("{command} --yes").stdout, "Done: ")
        == ["restore user ann", "mail ann a temporary password at ann@example.com"]
    }
  })
}

test "in a directory from before there were suspensions, everyone is active" with scenarios {
  with_machine(() => {
    saved = [
      `{"create_user":["ann",{"email":"ann@example.com","full_name":""}]}`,
      `{"create_user":["bob",{"email":"bob@example.com","full_name":""}]}`,
      `{"create_user":["cy",{"email":"cy@example.com","full_name":""}]}`,
      `{"set_password":["ann","sha256:5d5d5d5d5d5d5d5d5d5d5d5d5d5d5d5d5d5d5d5d5d5d5d5d5d5d5d5d5d5d5d5d"]}`,
    ]

    write_file("ldap/journal.jsonl", saved.join("\n") + "\n")
    write_file(
      "accounts",
      """
        suspend ann
        suspend bob from 2028-02-29
        suspend cy until 2028-02-29
        user bob bob@example.com
        user ann ann@example.com
        user cy cy@example.com
        """,
    )

    expect run_command("accounts --directory ldap --dry-run --today 2028-02-29") == CommandResult {
      stdout: """
        Plan: 3 steps
          1. suspend user bob
          2. suspend user ann
          3. mail cy a temporary password at cy@example.com
        This was a dry run, so nothing was changed.

        """,
    }
  })
}

test "a joiner, a leaver and someone on leave" with scenarios {
  with_machine(() => {
    write_file(
      "accounts",
      """
        group ops
        role admin
        grant admin on db to ops
        user ann ann@example.com Ann Lee
        member ann of ops
        user cy cy@exmaple.com Cy Young
        member cy of ops
        suspend cy until 2027-02-01
        user bob bob@example.com
        member bob of ops
        suspend bob from 2027-02-01
        """,
    )

    expect run_command("{command} --yes --today 2027-01-07") == carried_out(
      [
        "create user ann as Ann Lee <ann@example.com>",
        "create suspended user cy as Cy Young <cy@exmaple.com>",
        "create user bob as <bob@example.com>",
        "create group ops",
        "create role admin",
        "add ann to ops",
        "add cy to ops",
        "add bob to ops",
        "grant admin on db to ops",
        "mail ann a temporary password at ann@example.com",
        "mail bob a temporary password at bob@example.com",
      ],
      starts_empty,
    )

    expect run_command("{command} --yes --today 2027-01-31")
      == CommandResult { stdout: nothing_to_do }

    write_file(
      "accounts",
      """
        group ops
        role admin
        grant admin on db to ops
        user ann ann@example.com Ann Lee
        member ann of ops
        user cy cy@example.com Cy Young
        group dev
        member cy of dev
        suspend cy until 2027-02-01
        user bob bob@example.com
        member bob of ops
        suspend bob from 2027-02-01
        """,
    )

    expect run_command("{command} --yes --today 2027-02-01") == carried_out([
      "suspend user bob",
      "remove cy from ops",
      "update user cy to Cy Young <cy@example.com>",
      "create group dev",
      "add cy to dev",
      "restore user cy",
      "mail cy a temporary password at cy@example.com",
    ])

    write_file(
      "accounts",
      """
        group ops
        role admin
        grant admin on db to ops
        user cy cy@example.com Cy Young
        group dev
        member cy of dev
        suspend cy until 2027-02-01
        """,
    )

    expect run_command("{command} --yes --today 2027-02-02") == CommandResult {
      exit_code: 5,
      stdout: """
        Plan: 4 steps
          1. remove ann from ops
          2. remove bob from ops
          3. delete user ann
          4. delete user bob

        """,
      stderr: deletion_refused("1 active user", "ann"),
    }

    write_file(
      "accounts",
      """
        group ops
        role admin
        grant admin on db to ops
        user ann ann@example.com Ann Lee
        member ann of ops
        user cy cy@example.com Cy Young
        group dev
        member cy of dev
        suspend cy until 2027-02-01
        suspend ann from 2027-03-01 until 2027-06-01
        suspend ann from 2027-05-01 until 2027-09-01
        """,
    )

    expect run_command("{command} --yes --today 2027-06-01")
      == carried_out(["suspend user ann", "remove bob from ops", "delete user bob"])

    write_file(
      "accounts",
      """
        group ops
        role admin
        grant admin on db to ops
        user ann ann@example.com Ann Lee
        member ann of ops
        suspend ann from 2027-03-01 until 2027-06-01
        suspend ann from 2027-05-01 until 2027-09-01
        """,
    )

    expect run_command("{command} --yes --delete-active --today 2027-09-01") == carried_out([
      "remove cy from dev",
      "remove group dev",
      "delete user cy",
      "restore user ann",
    ])

    expect count_files_containing("Temporary password") == 3
  })
}

// Leaves a file that has lost ann, who is suspended, and cy and bob, who are active.
fn prepare_short_file() {
  users = ["ann", "cy", "bob", "di"].map(name => "user {name} {name}@example.com\n")
  write_file("accounts", users.join("") + "suspend ann\n")
  expect run_command("{command} --yes").exit_code == 0
  write_file("accounts", "user di di@example.com\nsuspend di\n")
}

const short_file_plan = """
  Plan: 4 steps
    1. suspend user di
    2. delete user ann
    3. delete user cy
    4. delete user bob

  """

test "a plan that deletes an active user is printed, and then nothing else happens" with scenarios {
  arguments = each(command, "{command} --yes", "{command} --dry-run", "accounts --directory ldap")
  with_machine(() => {
    prepare_short_file()
    saved = read_file("ldap/journal.jsonl")
    expect run_command(arguments, input: "yes\n") == CommandResult {
      exit_code: 5,
      stdout: short_file_plan,
      stderr: deletion_refused("2 active users", "cy"),
    }

    expect read_file("ldap/journal.jsonl") == saved
  })
}

test "--delete-active lifts that refusal alone" with scenarios {
  with_machine(() => {
    prepare_short_file()
    saved = read_file("ldap/journal.jsonl")
    expect run_command("{command} --delete-active", input: "no\n").exit_code == 4
    expect run_command("{command} --delete-active --dry-run")
      == CommandResult { stdout: short_file_plan + "This was a dry run, so nothing was changed.\n" }
    expect read_file("ldap/journal.jsonl") == saved

    expect run_command("{command} --delete-active", input: "yes\n").exit_code == 0
    expect run_command(command) == CommandResult { stdout: nothing_to_do }
  })
}

test "a user whom another run restores at the same time isn't deleted" with scenarios {
  with_machine(() => {
    // She has been welcomed, so being suspended is all that the other run changes.
    for text in [just_ann, "{just_ann}suspend ann\n"] {
      write_file("accounts", text)
      expect run_command("{command} --yes").exit_code == 0
    }

    write_file("accounts", "")
    waiting = start_waiting(:at_prompt, command)
    expect steps_in(waiting.stdout(), "  ") == ["delete user ann"]

    // The other run has its own file, so only the directory can overtake the waiting plan.
    write_file("other", just_ann)
    other_run = "other {usual_options} --yes"
    expect run_command(other_run) == carried_out(["restore user ann"])

    expect finish(waiting) == 2 and waiting.stderr() == overtaken("the directory")
    expect run_command(other_run) == CommandResult { stdout: nothing_to_do }
  })
}

test "one user is let in, and later one is locked out, while the rest waits" with scenarios {
  with_machine(() => {
    write_file("accounts", three_joiners)
    expect run_command("{command} --yes --only ann") == missing_directory("ldap")

    make_empty_directory()
    expect run_command("{command} --yes --only ann") == carried_out(
      [
        "create user ann as Ann Lee <ann@example.com>",
        "create group ops",
        "add ann to ops",
        "mail ann a temporary password at ann@example.com",
      ],
      only: "ann",
      left_out: 7,
    )

    expect run_command("{command} --yes --only ann")
      == CommandResult { stdout: "Nothing to do for ann, who is active.\n" }
    expect run_command("{command} --yes") == carried_out([
      "create user bob as <bob@example.com>",
      "create user cy as <cy@example.com>",
      "create role admin",
      "add bob to ops",
      "grant admin on db to ops",
      "mail bob a temporary password at bob@example.com",
      "mail cy a temporary password at cy@example.com",
    ])

    write_file(
      "accounts",
      """
        user ann ann.lee@example.com Ann Lee
        user bob bob@example.com
        suspend bob
        group ops
        role admin
        member ann of ops
        """,
    )

    expect run_command("{command} --only bob", input: "yes\n") == CommandResult {
      stdout: """
        Plan for bob: 2 steps (3 left out)
          1. suspend user bob
          2. remove bob from ops
        Type yes to carry out this plan.
        Done: 1. suspend user bob
        Done: 2. remove bob from ops
        The steps for bob are done.

        """,
    }

    expect run_command("{command} --yes --only cy") == CommandResult {
      exit_code: 5,
      stdout: "Plan for cy: 1 step (2 left out)\n  1. delete user cy\n",
      stderr: deletion_refused("1 active user", "cy"),
    }

    bob_is_back = """
      user ann ann.lee@example.com Ann Lee
      user bob bob.hart@example.com Bob Hart
      group ops
      group dev
      group hr
      role admin
      member ann of ops
      member ann of dev
      member bob of dev
      grant admin on db to ops
      grant admin on ci to dev
      """

    write_file("accounts", bob_is_back)
    expect run_command("accounts --directory ldap --dry-run --only bob") == CommandResult {
      stdout: """
        Plan for bob: 4 steps (5 left out)
          1. update user bob to Bob Hart <bob.hart@example.com>
          2. create group dev
          3. add bob to dev
          4. restore user bob
        This was a dry run, so nothing was changed.

        """,
    }

    expect run_command("{command} --yes --only ops") == unknown_user("ops")

    write_file("accounts", bob_is_back + "\nmember ann of sales\n")
    expect run_command("{command} --yes --only bob")
      == refused("line 12: group sales isn't declared")
    expect count_files_containing("Temporary password") == 3
  })
}

test "a lockout that's lost in a comment shows, and is then carried out" with scenarios {
  flags = each("--yes", "--dry-run")
  with_machine(() => {
    text = "user ann ann@example.com Ann Lee\n# end of list"
    write_file("accounts", text)
    expect run_command("{command} --yes").exit_code == 0

    write_file("accounts", "{text}suspend ann\n")
    expect run_command("{command} {flags} --only ann")
      == CommandResult { stdout: "Nothing to do for ann, who is active.\n" }

    write_file("accounts", "{text}\nsuspend ann\n")
    expect run_command("{command} --yes --only ann")
      == carried_out(["suspend user ann"], only: "ann", left_out: 0)

    joiner = "user bob bob@example.com\ngroup ops\nrole admin\nmember bob of ops\n"
    write_file("accounts", "{text}\nsuspend ann\n{joiner}grant admin on db to ops\n")
    expect run_command("{command} {flags} --only ann")
      == CommandResult { stdout: "Nothing to do for ann, who is suspended.\n" }
    expect run_command("{command} --yes --only bob") == carried_out(
      [
        "create user bob as <bob@example.com>",
        "create group ops",
        "add bob to ops",
        "mail bob a temporary password at bob@example.com",
      ],
      only: "bob",
      left_out: 2,
    )
  })
}

test "--only takes one user, spelled as in the file or the directory" with scenarios {
  with_machine(() => {
    write_file("accounts", ann_in_ops)
    expect run_command("{command} --yes").exit_code == 0
    write_file("accounts", "user bob bob@example.com\n")
    saved = read_file("ldap/journal.jsonl")

    for name in ["Ann", "an", "ann,bob", ""] {
      expect run_command("{command} --yes --only={name}") == unknown_user(name)
    }

    for twice in ["--only bob --only ann", "--only bob --only=bob", "--only=ann --yes --only=bob"] {
      expect run_command("{command} --yes {twice}") == refused("--only was given twice")
    }

    // Another option may still be repeated, and a file's name isn't an option.
    write_file("--only", "user bob bob@example.com\n")
    expect run_command("--directory other --directory ldap --only bob --dry-run -- --only").stdout
      .starts_with("Plan for bob: 2 steps (3 left out)\n")

    expect run_command("{command} --only bob", input: "no\n").exit_code == 4
    expect read_file("ldap/journal.jsonl") == saved

    expect steps_in(run_command("{command} --yes --delete-active --only ann").stdout, "Done: ")
      == ["remove ann from ops", "delete user ann"]
    expect run_command("{command} --yes --only ann") == unknown_user("ann")
  })
}

test "--only is refused in a folder that has no directory, and creates nothing" with scenarios {
  folder = each("lpad", "new/ldap", "other")
  user = each("ann", "nobody")
  flags = each("", "--yes", "--dry-run")
  with_machine(() => {
    write_file("accounts", "{ann_in_ops}suspend ann\n")
    write_file("other/notes.txt", "This folder is for something else.")
    names = names_in(".")
    arguments = "{command} --directory {folder} --only {user} {flags}"
    expect run_command(arguments, input: "yes\n") == missing_directory(folder)
    expect names_in(".") == names and names_in("other") == ["notes.txt"]
  })
}

test "a full run still starts from an empty directory where --only was refused" with scenarios {
  with_machine(() => {
    write_file("accounts", "user ann ann@example.com Ann Lee\nsuspend ann\n")
    expect run_command("{command} --yes --only ann") == missing_directory("ldap")
    expect run_command("{command} --dry-run") == CommandResult {
      stdout: starts_empty + """
        Plan: 1 step
          1. create suspended user ann as Ann Lee <ann@example.com>
        This was a dry run, so nothing was changed.

        """,
    }

    write_file("accounts", three_joiners)
    expect run_command("{command} --yes") == carried_out(
      [
        "create user ann as Ann Lee <ann@example.com>",
        "create user bob as <bob@example.com>",
        "create user cy as <cy@example.com>",
        "create group ops",
        "create role admin",
        "add ann to ops",
        "add bob to ops",
        "grant admin on db to ops",
        "mail ann a temporary password at ann@example.com",
        "mail bob a temporary password at bob@example.com",
        "mail cy a temporary password at cy@example.com",
      ],
      starts_empty,
    )
  })
}

test "--only doesn't bring back a directory that goes away while it waits" with scenarios {
  wait = each(Wait.all)
  saved = each("", `{"create_group":"ops"}` + "\n")
  removed: Path = if each(false, true) { "ldap" } else { "ldap/journal.jsonl" }
  with_machine(() => {
    write_file("accounts", ann_in_ops)
    write_file("ldap/journal.jsonl", saved)
    waiting = start_waiting(wait, "{command} --only ann")
    io.remove_tree(removed) catch e { panic("{e}") }
    left = names_in(".")

    expect finish(waiting) == 2 and waiting.stderr() == missing_directory("ldap").stderr
    expect names_in(".") == left and read_file("ldap/journal.jsonl") is none
  })
}

test "after a failure, a rerun with the same --only does the rest of those steps" with scenarios {
  with_machine(() => {
    make_empty_directory()
    write_file("accounts", ann_in_ops)
    write_file("outbox", "This file is in the folder's way.")
    failed = run_command("{command} --yes --only ann")
    expect failed.exit_code == 1
    expect failed.stdout.ends_with("Failed: 4. mail ann a temporary password at ann@example.com\n")

    remove_file("outbox")
    expect run_command("{command} --yes --only ann")
      == carried_out(["mail ann a temporary password at ann@example.com"], only: "ann", left_out: 0)
  })
}

test "--only gives nobody a role that the file has dropped, and still locks them out"
    with scenarios {
  flags = each("", "--yes", "--dry-run", "--yes --delete-active")
  with_machine(() => {
    staff = "user ann ann@example.com\nuser bob bob@example.com\ngroup ops\nrole admin\n"
    grant = "grant admin on db to ops\n"
    write_file("accounts", "{staff}{grant}member bob of ops\n")
    expect run_command("{command} --yes").exit_code == 0
    saved = read_file("ldap/journal.jsonl")

    write_file("accounts", "{staff}member ann of ops\nmember bob of ops\nsuspend bob\n")
    expect run_command("{command} --only ann {flags}", input: "yes\n") == CommandResult {
      exit_code: 2,
      stdout: "Plan for ann: 1 step (2 left out)\n  1. add ann to ops\n",
      stderr: "provision: the plan would give ann a role that the file doesn't, since it leaves out "
        + "'revoke admin on db from ops', so nothing was changed. "
        + "Run without --only, or keep that grant in the file for now.\n",
    }

    expect read_file("ldap/journal.jsonl") == saved
    expect steps_in(run_command("{command} --yes --only bob").stdout, "Done: ")
      == ["suspend user bob"]

    write_file("accounts", "{staff}member bob of ops\n")
    expect run_command("{command} --yes --only bob").exit_code == 2

    write_file("accounts", "{staff}{grant}member bob of ops\n")
    expect steps_in(run_command("{command} --yes --only bob").stdout, "Done: ")
      == ["restore user bob"]
  })
}

// What may be saved, or given to another run, while a run waits. The directory has just Ann, so
// `unchanged` has no steps. The generated tests leave a run waiting with `planned`.
table Draft   | text: Str {
  planned     | "user ann ann@example.com\ngroup ops\n"
  same_size   | "user ann ann@example.com\ngroup dev\n"
  commented   | "user ann ann@example.com\ngroup ops\n# a comment\n"
  unchanged   | "user ann ann@example.com\n"
  locked_out  | "user ann ann@example.com\nsuspend ann\n"
  moved       | "user ann ann@example.org\n"
  with_role   | "user ann ann@example.com\nrole admin\n"
  with_joiner | "user ann ann@example.com\nuser cy cy@example.com\nsuspend cy\n"
  empty       | ""
  mistaken    | "nonsense"
}

test "a run that was waiting doesn't undo an urgent one that went first" with scenarios {
  (draft, options) = each(
    (Draft.locked_out, "--only ann"),
    (Draft.with_joiner, "--only cy"),
    (Draft.empty, "--only ann --delete-active"),
  )
  with_machine(() => {
    write_file("accounts", just_ann)
    expect run_command("{command} --yes").exit_code == 0
    waiting = start_waiting(:to_read, command)

    write_file("accounts", draft.text)
    expect run_command("{command} --yes {options}").exit_code == 0
    exit_code = finish(waiting)
    expect steps_in(waiting.stdout(), "Done: ") == []
    expect exit_code == 2 and waiting.stderr() == overtaken("the file")
    expect run_command(command) == CommandResult { stdout: nothing_to_do }
    expect count_files_containing("Temporary password") == 1
  })
}

test "a plan at the prompt doesn't undo a lockout that put everything back as it was"
    with scenarios {
  with_machine(() => {
    locked_out = Draft.locked_out.text
    for text in [just_ann, locked_out] {
      write_file("accounts", text)
      expect run_command("{command} --yes").exit_code == 0
    }

    write_file("accounts", just_ann)
    waiting = start_waiting(:at_prompt, command)
    expect steps_in(run_command("{command} --yes").stdout, "Done: ") == ["restore user ann"]
    write_file("urgent", locked_out)
    expect run_command("urgent {usual_options} --yes --only ann").exit_code == 0

    exit_code = finish(waiting)
    expect steps_in(waiting.stdout(), "Done: ") == []
    expect exit_code == 2
    expect waiting.stderr() == overtaken("the directory")
  })
}

// What can happen while a run waits.
type Event = save(Draft) | save_other_encoding | remove | half_a_day

test "however a run waits, its plan runs just if nothing has overtaken it" (
  wait: Wait,
  has_today: Bool,
  events: List<Event>,
) with scenarios {
  with_machine(() => {
    write_file("accounts", just_ann)
    expect run_command("{command} --yes").exit_code == 0
    move_clock(time.date(Clock.now() + 24h).start_of_day() + 1h - Clock.now())
    write_file("accounts", Draft.planned.text)
    waiting = start_waiting(wait, if has_today { "{command} --today 2027-01-07" } else { command })

    var hour = 1
    for event in events {
      match event {
        :save(draft) => write_file("accounts", draft.text)
        :save_other_encoding => write_file("accounts", [0xff, 0xfe])
        :remove => remove_file("accounts")
        :half_a_day => {
          move_clock(12h)
          hour += 12
        }
      }
    }

    is_overtaken =
      read_file_bytes("accounts") != Draft.planned.text.bytes or (hour >= 24 and not has_today)
    saved = read_file("ldap/journal.jsonl")
    if is_overtaken {
      expect finish(waiting) == 2 and waiting.stderr().ends_with("run this again\n")
      expect read_file("ldap/journal.jsonl") == saved
    } else {
      expect finish(waiting) == 0
      expect run_command(command) == CommandResult { stdout: nothing_to_do }
    }
  })
}

// How another run is started, which decides whether it may carry out its plan.
table OtherMode   | options: Str {
  confirmed       | "--yes --delete-active"
  unless_deleting | "--yes"
  declined        | ""
  dry             | "--dry-run"
}

test "a waiting plan runs just if no other run has carried out a step" (
  is_at_prompt: Bool,
  others: List<(Draft, OtherMode)>,
  is_put_back: Bool,
  is_line_torn: Bool,
) with scenarios {
  with_machine(() => {
    write_file("accounts", just_ann)
    expect run_command("{command} --yes").exit_code == 0
    write_file("accounts", Draft.planned.text)
    waiting = start_waiting(if is_at_prompt { :at_prompt } else { :to_change }, command)

    var steps_run = 0
    last_run: List<(Draft, OtherMode)> = if is_put_back { [(:unchanged, :confirmed)] } else { [] }

    for (draft, mode) in others + last_run {
      write_file("other", draft.text)
      result = run_command("other {usual_options} {mode.options}")
      steps_run += steps_in(result.stdout, "Done: ").size
    }

    // This stands for a run that was killed before its first step was saved.
    saved = read_file("ldap/journal.jsonl") else panic("it was made above")
    if is_line_torn { write_file("ldap/journal.jsonl", saved + `{"suspend_us`) }

    if steps_run > 0 {
      expect finish(waiting) == 2 and waiting.stderr().ends_with("run this again\n")
      expect read_file("ldap/journal.jsonl")?.trim_suffix(`{"suspend_us`) == saved
    } else {
      expect finish(waiting) == 0
      expect run_command(command) == CommandResult { stdout: nothing_to_do }
    }
  })
}

test "the password reaches its user through the relay, and nowhere else" with scenarios {
  with_relay(() => {
    write_file("accounts", ann_in_ops)
    set_peer("smtp", :down)
    failed = run_command(relay_command)
    expect failed.exit_code == 1
    expect failed.stderr.contains("step 4 failed: the message wasn't sent: can't connect")

    set_peer("smtp", :ok)
    since = checkpoint()
    result = run_command(relay_command)
    expect result.exit_code == 0

    [message] = since.outgoing_calls("MAIL ann@example.com") else panic("expected one message")
    password = password_in(message.body)
    expect since.places_reached(password) == [:mail("ann@example.com")]
    expect not result.stdout.contains(password) and result.stderr == ""
    expect count_files_containing(password) == 0 and count_files_containing(hash_of(password)) == 1
  })
}

table BadRelay | settings: [Str]                            | message: Str {
  unset        | []                                         | "set SMTP to a relay's HOST:PORT, or use --outbox"
  log          | ["SMTP=log"]                               | "SMTP=log would put passwords in the log"
  no_port      | ["SMTP=relay"]                             | "SMTP has to be in the form HOST:PORT"
  bad_tls      | ["SMTP=localhost:25", "SMTP_TLS=Required"] | "SMTP_TLS has to be 'required', or not set"
  bad_login    | ["SMTP=relay:587", "SMTP_LOGIN=it:secret"] | "mail: SMTP_LOGIN has to be in the form user:password@HOST"
}

test "a relay that's badly set or would log passwords is refused before any step" with scenarios {
  relay = each(BadRelay.all)
  scenarios.run(main, autostart: false, settings: relay.settings, () => {
    write_file("accounts", ann_in_ops)
    result = run_command(relay_command)
    expect result.exit_code == 2 and result.stderr == "provision: {relay.message}\n"
    expect read_file("ldap/journal.jsonl") is none
  })
}

const old_accounts = """
  user ann ann@example.com
  group ops
  role admin
  member ann of ops
  grant admin on db to ops
  """

const new_accounts = """
  user ann ann@example.com
  user bob bob@example.com
  group dev
  member bob of dev
  """

// Fills the directory with the old accounts, and leaves the new ones in the file.
fn prepare_reorganization() {
  write_file("accounts", old_accounts)
  expect run_command(relay_command).exit_code == 0
  write_file("accounts", new_accounts)
}

test "whatever fails, a rerun finishes the job and repeats no step that ran" with scenarios {
  with_relay(() => {
    prepare_reorganization()
    since = checkpoint()
    first = simulate(() => run_command(relay_command))
    power_loss()
    second = run_command(relay_command)
    expect second.exit_code == 0
    expect run_command(relay_command) == CommandResult { stdout: nothing_to_do }

    repeated = steps_in(second.stdout, "Done: ")
    expect not steps_in(first.stdout, "Done: ").any(step => repeated.has(step))
    expect steps_in(first.stdout, "Not run: ").all(step => repeated.has(step))

    expect since.outgoing_calls("MAIL ann@example.com").is_empty()
    passwords = since.outgoing_calls("MAIL bob@example.com").map(mail => password_in(mail.body))
    expect 1 <= passwords.size <= 2 and Set.of(passwords).size == passwords.size
    expect count_files_containing(hash_of(passwords[passwords.size - 1])) == 1
    printed = [first.stdout, first.stderr, second.stdout, second.stderr].join("")
    for password in passwords {
      expect since.places_reached(password) == [:mail("bob@example.com")]
      expect not printed.contains(password) and count_files_containing(password) == 0
    }
  })
}

test "whatever fails, only the joiner whose day has come is welcomed" with scenarios {
  with_relay(() => {
    staff = "user ann ann@example.com\nuser bob bob@example.com\n"
    write_file("accounts", staff)
    expect run_command(relay_command).exit_code == 0
    write_file("accounts", staff + "suspend bob\nuser di di@example.com\nsuspend di")
    expect run_command(relay_command).exit_code == 0

    // Ann goes on leave, Bob comes back, Di starts, and Eve's account is prepared.
    joiners = "user di di@example.com\nuser eve eve@example.com\n"
    write_file("accounts", staff + joiners + "suspend ann\nsuspend eve")
    since = checkpoint()
    _ = simulate(() => run_command(relay_command))
    power_loss()
    expect not run_command("{relay_command} --dry-run").stdout.contains("suspend user eve")

    expect run_command(relay_command).exit_code == 0
    expect run_command(relay_command) == CommandResult { stdout: nothing_to_do }
    welcomes = since.outgoing_calls("MAIL di@example.com").size
    expect 1 <= welcomes <= 2 and since.outgoing_calls("MAIL").size == welcomes
  })
}

test "whatever fails, a password only works if its message is safe in the outbox" with scenarios {
  with_machine(() => {
    write_file("accounts", "user ann ann@example.com\n")
    first = simulate(() => run_command("{command} --yes"))
    expect not (first.stdout + first.stderr).contains("Temporary password")

    power_loss()
    saved = read_file("ldap/journal.jsonl") else ""
    if saved.contains("set_password") { expect count_files_containing("Temporary password") == 1 }

    expect run_command("{command} --yes").exit_code == 0
    expect run_command(command) == CommandResult { stdout: nothing_to_do }
    expect count_files_containing("Temporary password") >= 1
  })
}

// Each of these is a plan of one step.
table Edit | before: Str                                       | after: Str {
  create   | "group ops"                                       | "group ops\nrole admin"
  revoke   | "group ops\nrole admin\ngrant admin on db to ops" | "group ops\nrole admin"
}

test "whatever fails, a power cut undoes nothing after a run has exited with 0" with scenarios {
  change = each(Edit.all)
  with_machine(() => {
    write_file("accounts", change.before)
    expect run_command("{command} --yes").exit_code == 0

    write_file("accounts", change.after)
    scenarios.check_all_or_nothing("{command} --yes", reads: ["{command} --dry-run"])
  })
}

test "two administrators who run at once don't repeat each other's steps" with scenarios {
  with_relay(() => {
    prepare_reorganization()
    since = checkpoint()
    results = simulate(only: [], () => tasks.map_index(2, _ => run_command(relay_command)))

    expect results.map(result => steps_in(result.stdout, "Done: ").size).sorted() == [0, 8]
    for result in results {
      expect result.exit_code == 0 or result.stderr.contains("has changed since the plan was made")
    }

    expect since.outgoing_calls("MAIL").size == 1
    expect run_command(relay_command) == CommandResult { stdout: nothing_to_do }
  })
}

test "a run for one user and a full run at once welcome nobody twice" with scenarios {
  has_directory = each(false, true)
  with_relay(() => {
    if has_directory { make_empty_directory() }
    write_file("accounts", three_joiners)
    since = checkpoint()
    commands = [relay_command, "{relay_command} --only ann"]
    results = simulate(only: [], () => tasks.map_index(2, index => run_command(commands[index])))
    for index, result in results {
      expect result.exit_code == 0
        or result.stderr.contains("has changed since the plan was made")
        or (index == 1 and not has_directory and result == missing_directory("ldap"))
    }

    expect run_command(relay_command).exit_code == 0
    for user in ["ann", "bob", "cy"] {
      expect since.outgoing_calls("MAIL {user}@example.com").size == 1
    }
  })
}

test "a plan that can't be shown isn't carried out" with scenarios {
  with_machine(() => {
    write_file("accounts", ann_in_ops)
    process = start_command("{command} --yes")
    process.close_output()
    expect process.wait_for_exit(1m) == 3
    expect read_file("ldap/journal.jsonl") is none
  })
}

test "a run whose output is lost midway stops, and says how far it got" with scenarios {
  with_machine(() => {
    write_file("accounts", ann_in_ops)
    process = start_waiting(:at_prompt, command)
    process.close_output()
    expect finish(process) == 3
    expect process.stderr().ends_with("The last step that ran was 1.\n")
    expect run_command("{command} --dry-run").stdout.starts_with("Plan: 3 steps\n  1. create group")
  })
}

test "a step's failure is told even if its report can't be printed" with scenarios {
  with_machine(() => {
    write_file("accounts", "user ann ann@example.com\n")
    write_file("outbox", "This file is in the folder's way.")
    expect run_command("{command} --yes").exit_code == 1

    process = start_waiting(:at_prompt, command)
    process.close_output()
    expect finish(process) == 1
    expect process.stderr().starts_with("provision: step 1 failed: the message wasn't sent: ")
  })
}

const two_teams = """
  user ann ann@example.com Ann Lee
  user bob bob@example.com
  group ops
  group staff
  role admin
  member ann of staff
  member bob of ops
  grant admin on group:ops to staff

  """

test "a plan is declined, fails at its welcomes, is finished, and is then undone" with scenarios {
  with_machine(() => {
    changes: [Str] = [
      "create user ann as Ann Lee <ann@example.com>",
      "create user bob as <bob@example.com>",
      "create group ops",
      "create group staff",
      "create role admin",
      "add ann to staff",
      "add bob to ops",
      "grant admin on db to ops",
      "grant admin on group:ops to staff",
    ]

    welcomes: [Str] = [
      "mail ann a temporary password at ann@example.com",
      "mail bob a temporary password at bob@example.com",
    ]

    plan = "{starts_empty}Plan: 11 steps\n{listed("  ", changes + welcomes)}"
    write_file("accounts", "grant admin on db to ops\n{two_teams}")
    expect run_command(command, input: "y\n") == CommandResult {
      exit_code: 4,
      stdout: plan + question,
      stderr: "provision: the plan wasn't confirmed, so nothing was changed\n",
    }

    write_file("blocked", "This is a file, not a folder.\n")
    failed = run_command("{command} --outbox blocked --yes")
    expect failed.exit_code == 1 and failed.stderr.starts_with("provision: step 10 failed: ")
    expect failed.stdout
      == "{plan}{listed("Done: ", changes)}Failed: 10. {welcomes[0]}\nNot run: 11. {welcomes[1]}\n"

    expect run_command(command, input: "yes\n") == CommandResult {
      stdout: "Plan: 2 steps\n{listed("  ", welcomes)}{question}{listed("Done: ", welcomes)}"
        + "The directory now matches the file.\n",
    }

    expect names_in("outbox").size == 2
    for user in ["ann", "bob"] { expect count_files_containing("User name: {user}") == 1 }

    write_file("accounts", "{two_teams}member ann of ops\n")
    limited = run_command("{command} --yes --only ann")
    expect limited.exit_code == 2 and limited.stderr.contains("'revoke admin on db from ops'")
    expect limited.stdout == "Plan for ann: 1 step (1 left out)\n  1. add ann to ops\n"

    // The file is as an editor on Windows would save it.
    write_file(
      "accounts",
      "\u{feff}user ann ann@example.com Ann Lee\r\nuser bob bob@example.com\r\n"
        + "group staff\r\nrole admin\r\nmember ann of staff\r\n",
    )
    expect run_command("{command} --yes") == carried_out([
      "revoke admin on db from ops",
      "revoke admin on group:ops from staff",
      "remove bob from ops",
      "remove group ops",
    ])
  })
}

test "a journal's torn end is left out, but damage before its end is refused" with scenarios {
  with_machine(() => {
    dry_run = "accounts --directory ldap --dry-run"
    ops = `{"create_group":"ops"}`
    write_file("accounts", "group ops\ngroup dev\n")
    write_file("ldap/journal.jsonl", [ops, `{"create_group":"de`].join("\n"))
    expect run_command(dry_run) == CommandResult {
      stdout: "Plan: 1 step\n  1. create group dev\nThis was a dry run, so nothing was changed.\n",
    }

    write_file("ldap/journal.jsonl", [ops, "nonsense", `{"create_group":"dev"}`, ""].join("\n"))
    expect run_command(dry_run)
      == refused("can't read the directory: line 2 of journal.jsonl is damaged")
  })
}

test "a journal that's damaged while a run waits is refused as damaged" with scenarios {
  arguments = each(command, "{command} --only ann")
  is_file_edited = each(false, true)
  with_machine(() => {
    make_empty_directory()
    write_file("accounts", just_ann)
    waiting = start_waiting(:at_prompt, arguments)
    write_file("ldap/journal.jsonl", "nonsense\n")
    if is_file_edited { write_file("accounts", "") }
    expect finish(waiting) == 2
    expect waiting.stderr()
      == "provision: can't open the directory: line 1 of journal.jsonl is damaged\n"
  })
}
