// These tests run the real main on a simulated machine, and try its main job. Those in src/scenes/
// try the rest, a subject to a file.
import server/scenarios {
  CommandResult, count_files_containing, mail_relay_address, read_file, remove_file, run_command,
  write_file,
}
import ./scenes/helpers {
  ann_in_ops, carried_out, command, listed, names_in, nothing_to_do, question, refused,
  starts_empty,
}

pub fn with_settings(settings: [Str], scene: fn()) {
  scenarios.run(main, autostart: false, settings: settings, scene)
}

pub fn with_machine(scene: fn()) { with_settings([], scene) }

pub fn with_relay(scene: fn()) { with_settings(["SMTP={mail_relay_address("smtp")}"], scene) }

const two_teams = """
  user ann ann@example.com Ann Lee
  user bob bob@example.com
  group ops
  group staff
  role admin
  member ann of staff
  member bob of ops
  grant admin on group:ops to staff

  """

test "a confirmed plan is carried out, and then there's nothing to do" with scenarios {
  with_machine(() => {
    write_file("accounts", ann_in_ops)
    expect run_command(command, input: "yes\n") == CommandResult {
      stdout: """
        There's no directory in that folder yet, so this starts from an empty one.
        Plan: 4 steps
          1. create user ann as Ann Lee <ann@example.com>
          2. create group ops
          3. add ann to ops
          4. mail ann a temporary password at ann@example.com
        Type yes to carry out this plan.
        Done: 1. create user ann as Ann Lee <ann@example.com>
        Done: 2. create group ops
        Done: 3. add ann to ops
        Done: 4. mail ann a temporary password at ann@example.com
        The directory now matches the file.

        """,
    }

    expect run_command(command) == CommandResult { stdout: nothing_to_do }
    expect count_files_containing("Temporary password") == 1
  })
}

test "a dry run prints the plan, and touches nothing" with scenarios {
  with_machine(() => {
    write_file("accounts", "group ops\n")
    expect run_command("accounts --directory ldap --dry-run").stdout == """
      There's no directory in that folder yet, so this starts from an empty one.
      Plan: 1 step
        1. create group ops
      This was a dry run, so nothing was changed.

      """
    expect read_file("ldap/journal.jsonl") is none

    journal_text = `{"create_group":"dev"}` + "\n"
    write_file("ldap/journal.jsonl", journal_text)
    write_file("accounts", "user ann ann@example.com\n")
    expect run_command("{command} --dry-run --yes") == CommandResult {
      stdout: """
        Plan: 3 steps
          1. remove group dev
          2. create user ann as <ann@example.com>
          3. mail ann a temporary password at ann@example.com
        This was a dry run, so nothing was changed.

        """,
    }

    expect read_file("ldap/journal.jsonl") == journal_text
    expect count_files_containing("Temporary password") == 0

    write_file("accounts", "group dev\n")
    expect run_command(command) == CommandResult { stdout: nothing_to_do }
  })
}

test "any answer but yes changes nothing" with scenarios {
  answer = each("", "\n", "no\n", "yes please\n")
  with_machine(() => {
    write_file("accounts", ann_in_ops)
    result = run_command(command, input: answer)
    expect result.exit_code == 4
    expect result.stderr == "provision: the plan wasn't confirmed, so nothing was changed\n"
    expect read_file("ldap/journal.jsonl") is none
    expect count_files_containing("Temporary password") == 0
  })
}

test "a file that's missing or has a mistake is refused" with scenarios {
  with_machine(() => {
    expect run_command(command) == refused(`"accounts": no such file or folder`)

    write_file("accounts", "group ops\nmember ann of ops\n")
    expect run_command(command) == refused("line 2: user ann isn't declared")

    write_file(
      "accounts",
      "user ann ann@example.com\nsuspend ann from 2027-03-01 until 2027-03-01\n",
    )
    expect run_command("accounts --directory ldap --dry-run --today 2027-01-07")
      == refused("line 2: the 'until' date has to be later than the 'from' date")
  })
}

test "a missing or bad sender is refused before any step runs" with scenarios {
  with_machine(() => {
    write_file("accounts", ann_in_ops)
    start = "accounts --directory ldap --outbox outbox --yes"
    expect run_command(start).stderr == "provision: --from is needed, except in a dry run\n"
    expect run_command("{start} --from it").stderr == "provision: --from isn't an email address\n"
    expect read_file("ldap/journal.jsonl") is none
  })
}

test "a failure reports every step, and the rerun picks up there" with scenarios {
  with_machine(() => {
    write_file("accounts", "user ann ann@example.com\nuser bob bob@example.com\n")
    write_file("outbox", "This file is in the folder's way.")
    failed = run_command("{command} --yes")
    expect failed.exit_code == 1
    expect failed.stdout.ends_with("""
      Done: 1. create user ann as <ann@example.com>
      Done: 2. create user bob as <bob@example.com>
      Failed: 3. mail ann a temporary password at ann@example.com
      Not run: 4. mail bob a temporary password at bob@example.com

      """)
    expect failed.stderr.starts_with("provision: step 3 failed: the message wasn't sent: ")

    remove_file("outbox")
    expect run_command("{command} --yes") == carried_out([
      "mail ann a temporary password at ann@example.com",
      "mail bob a temporary password at bob@example.com",
    ])

    expect count_files_containing("Temporary password") == 2
  })
}

test "a plan is declined, fails at its welcomes, is finished, and is then undone" with scenarios {
  with_machine(() => {
    changes: [Str] = [
      "create user ann as Ann Lee <ann@example.com>",
      "create user bob as <bob@example.com>",
      "create group ops",
      "create group staff",
      "create role admin",
      "add ann to staff",
      "add bob to ops",
      "grant admin on db to ops",
      "grant admin on group:ops to staff",
    ]

    welcomes: [Str] = [
      "mail ann a temporary password at ann@example.com",
      "mail bob a temporary password at bob@example.com",
    ]

    plan = "{starts_empty}Plan: 11 steps\n{listed("  ", changes + welcomes)}"
    write_file("accounts", "grant admin on db to ops\n{two_teams}")
    expect run_command(command, input: "y\n") == CommandResult {
      exit_code: 4,
      stdout: plan + question,
      stderr: "provision: the plan wasn't confirmed, so nothing was changed\n",
    }

    write_file("blocked", "This is a file, not a folder.\n")
    failed = run_command("{command} --outbox blocked --yes")
    expect failed.exit_code == 1 and failed.stderr.starts_with("provision: step 10 failed: ")
    expect failed.stdout
      == "{plan}{listed("Done: ", changes)}Failed: 10. {welcomes[0]}\nNot run: 11. {welcomes[1]}\n"

    expect run_command(command, input: "yes\n") == CommandResult {
      stdout: "Plan: 2 steps\n{listed("  ", welcomes)}{question}{listed("Done: ", welcomes)}"
        + "The directory now matches the file.\n",
    }

    expect names_in("outbox").size == 2
    for user in ["ann", "bob"] { expect count_files_containing("User name: {user}") == 1 }

    write_file("accounts", "{two_teams}member ann of ops\n")
    limited = run_command("{command} --yes --only ann")
    expect limited.exit_code == 2 and limited.stderr.contains("'revoke admin on db from ops'")
    expect limited.stdout == "Plan for ann: 1 step (1 left out)\n  1. add ann to ops\n"

    // The file is as an editor on Windows would save it.
    write_file(
      "accounts",
      "\u{feff}user ann ann@example.com Ann Lee\r\nuser bob bob@example.com\r\n"
        + "group staff\r\nrole admin\r\nmember ann of staff\r\n",
    )
    expect run_command("{command} --yes") == carried_out([
      "revoke admin on db from ops",
      "revoke admin on group:ops from staff",
      "remove bob from ops",
      "remove group ops",
    ])
  })
}
