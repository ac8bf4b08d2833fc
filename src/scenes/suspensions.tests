// Suspending by date, and deleting only suspended users.
import server/scenarios {
  CommandResult, count_files_containing, read_file, run_command, write_file,
}
import /src/main { with_machine }
import ./helpers { ann_in_ops, carried_out, command, deletion_refused, nothing_to_do, starts_empty }

test "a joiner, a leaver and someone on leave" with scenarios {
  with_machine(() => {
    write_file(
      "accounts",
      """
        group ops
        role admin
        grant admin on db to ops
        user ann ann@example.com Ann Lee
        member ann of ops
        user cy cy@exmaple.com Cy Young
        member cy of ops
        suspend cy until 2027-02-01
        user bob bob@example.com
        member bob of ops
        suspend bob from 2027-02-01
        """,
    )

    expect run_command("{command} --yes --today 2027-01-07") == carried_out(
      [
        "create user ann as Ann Lee <ann@example.com>",
        "create suspended user cy as Cy Young <cy@exmaple.com>",
        "create user bob as <bob@example.com>",
        "create group ops",
        "create role admin",
        "add ann to ops",
        "add cy to ops",
        "add bob to ops",
        "grant admin on db to ops",
        "mail ann a temporary password at ann@example.com",
        "mail bob a temporary password at bob@example.com",
      ],
      starts_empty,
    )

    expect run_command("{command} --yes --today 2027-01-31")
      == CommandResult { stdout: nothing_to_do }

    write_file(
      "accounts",
      """
        group ops
        role admin
        grant admin on db to ops
        user ann ann@example.com Ann Lee
        member ann of ops
        user cy cy@example.com Cy Young
        group dev
        member cy of dev
        suspend cy until 2027-02-01
        user bob bob@example.com
        member bob of ops
        suspend bob from 2027-02-01
        """,
    )

    expect run_command("{command} --yes --today 2027-02-01") == carried_out([
      "suspend user bob",
      "remove cy from ops",
      "update user cy to Cy Young <cy@example.com>",
      "create group dev",
      "add cy to dev",
      "restore user cy",
      "mail cy a temporary password at cy@example.com",
    ])

    write_file(
      "accounts",
      """
        group ops
        role admin
        grant admin on db to ops
        user cy cy@example.com Cy Young
        group dev
        member cy of dev
        suspend cy until 2027-02-01
        """,
    )

    expect run_command("{command} --yes --today 2027-02-02") == CommandResult {
      exit_code: 5,
      stdout: """
        Plan: 4 steps
          1. remove ann from ops
          2. remove bob from ops
          3. delete user ann
          4. delete user bob

        """,
      stderr: deletion_refused("1 active user", "ann"),
    }

    write_file(
      "accounts",
      """
        group ops
        role admin
        grant admin on db to ops
        user ann ann@example.com Ann Lee
        member ann of ops
        user cy cy@example.com Cy Young
        group dev
        member cy of dev
        suspend cy until 2027-02-01
        suspend ann from 2027-03-01 until 2027-06-01
        suspend ann from 2027-05-01 until 2027-09-01
        """,
    )

    expect run_command("{command} --yes --today 2027-06-01")
      == carried_out(["suspend user ann", "remove bob from ops", "delete user bob"])

    write_file(
      "accounts",
      """
        group ops
        role admin
        grant admin on db to ops
        user ann ann@example.com Ann Lee
        member ann of ops
        suspend ann from 2027-03-01 until 2027-06-01
        suspend ann from 2027-05-01 until 2027-09-01
        """,
    )

    expect run_command("{command} --yes --delete-active --today 2027-09-01") == carried_out([
      "remove cy from dev",
      "remove group dev",
      "delete user cy",
      "restore user ann",
    ])

    expect count_files_containing("Temporary password") == 3
  })
}

test "a bad --today is refused" with scenarios {
  day = each("2027-02-29", "2027-3-1", "2027-03-01T00:00:00Z", "monday")
  with_machine(() => {
    write_file("accounts", ann_in_ops)
    result = run_command("{command} --today {day} {each("--yes", "--dry-run")}")
    expect result.exit_code == 2 and result.stdout == "" and result.stderr.contains("--today")
  })
}

// Leaves a file that has lost ann, who is suspended, and cy and bob, who are active.
fn prepare_short_file() {
  users = ["ann", "cy", "bob", "di"].map(name => "user {name} {name}@example.com\n")
  write_file("accounts", users.join("") + "suspend ann\n")
  expect run_command("{command} --yes").exit_code == 0
  write_file("accounts", "user di di@example.com\nsuspend di\n")
}

const short_file_plan = """
  Plan: 4 steps
    1. suspend user di
    2. delete user ann
    3. delete user cy
    4. delete user bob

  """

test "a plan that deletes an active user is printed, and then nothing else happens" with scenarios {
  arguments = each(command, "{command} --yes", "{command} --dry-run", "accounts --directory ldap")
  with_machine(() => {
    prepare_short_file()
    saved = read_file("ldap/journal.jsonl")
    expect run_command(arguments, input: "yes\n") == CommandResult {
      exit_code: 5,
      stdout: short_file_plan,
      stderr: deletion_refused("2 active users", "cy"),
    }

    expect read_file("ldap/journal.jsonl") == saved
  })
}

test "--delete-active lifts that refusal alone" with scenarios {
  with_machine(() => {
    prepare_short_file()
    saved = read_file("ldap/journal.jsonl")
    expect run_command("{command} --delete-active", input: "no\n").exit_code == 4
    expect run_command("{command} --delete-active --dry-run")
      == CommandResult { stdout: short_file_plan + "This was a dry run, so nothing was changed.\n" }
    expect read_file("ldap/journal.jsonl") == saved

    expect run_command("{command} --delete-active", input: "yes\n").exit_code == 0
    expect run_command(command) == CommandResult { stdout: nothing_to_do }
  })
}
