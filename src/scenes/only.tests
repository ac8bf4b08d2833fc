// Runs that --only limits to one user.
import server/scenarios {
  CommandResult, count_files_containing, read_file, remove_file, run_command, write_file,
}
import /src/main { with_machine }
import ./helpers {
  ann_in_ops, carried_out, command, deletion_refused, make_empty_directory, missing_directory,
  names_in, refused, starts_empty, steps_in, three_joiners,
}

fn unknown_user(name: Str) -> CommandResult {
  refused("there's no user '{name}' in the file or the directory")
}

test "one user is let in, and later one is locked out, while the rest waits" with scenarios {
  with_machine(() => {
    write_file("accounts", three_joiners)
    expect run_command("{command} --yes --only ann") == missing_directory("ldap")

    make_empty_directory()
    expect run_command("{command} --yes --only ann") == carried_out(
      [
        "create user ann as Ann Lee <ann@example.com>",
        "create group ops",
        "add ann to ops",
        "mail ann a temporary password at ann@example.com",
      ],
      only: "ann",
      left_out: 7,
    )

    expect run_command("{command} --yes --only ann")
      == CommandResult { stdout: "Nothing to do for ann, who is active.\n" }
    expect run_command("{command} --yes") == carried_out([
      "create user bob as <bob@example.com>",
      "create user cy as <cy@example.com>",
      "create role admin",
      "add bob to ops",
      "grant admin on db to ops",
      "mail bob a temporary password at bob@example.com",
      "mail cy a temporary password at cy@example.com",
    ])

    write_file(
      "accounts",
      """
        user ann ann.lee@example.com Ann Lee
        user bob bob@example.com
        suspend bob
        group ops
        role admin
        member ann of ops
        """,
    )

    expect run_command("{command} --only bob", input: "yes\n") == CommandResult {
      stdout: """
        Plan for bob: 2 steps (3 left out)
          1. suspend user bob
          2. remove bob from ops
        Type yes to carry out this plan.
        Done: 1. suspend user bob
        Done: 2. remove bob from ops
        The steps for bob are done.

        """,
    }

    expect run_command("{command} --yes --only cy") == CommandResult {
      exit_code: 5,
      stdout: "Plan for cy: 1 step (2 left out)\n  1. delete user cy\n",
      stderr: deletion_refused("1 active user", "cy"),
    }

    bob_is_back = """
      user ann ann.lee@example.com Ann Lee
      user bob bob.hart@example.com Bob Hart
      group ops
      group dev
      group hr
      role admin
      member ann of ops
      member ann of dev
      member bob of dev
      grant admin on db to ops
      grant admin on ci to dev
      """

    write_file("accounts", bob_is_back)
    expect run_command("accounts --directory ldap --dry-run --only bob") == CommandResult {
      stdout: """
        Plan for bob: 4 steps (5 left out)
          1. update user bob to Bob Hart <bob.hart@example.com>
          2. create group dev
          3. add bob to dev
          4. restore user bob
        This was a dry run, so nothing was changed.

        """,
    }

    expect run_command("{command} --yes --only ops") == unknown_user("ops")

    write_file("accounts", bob_is_back + "\nmember ann of sales\n")
    expect run_command("{command} --yes --only bob")
      == refused("line 12: group sales isn't declared")
    expect count_files_containing("Temporary password") == 3
  })
}

test "a lockout that's lost in a comment shows, and is then carried out" with scenarios {
  flags = each("--yes", "--dry-run")
  with_machine(() => {
    text = "user ann ann@example.com Ann Lee\n# end of list"
    write_file("accounts", text)
    expect run_command("{command} --yes").exit_code == 0

    write_file("accounts", "{text}suspend ann\n")
    expect run_command("{command} {flags} --only ann")
      == CommandResult { stdout: "Nothing to do for ann, who is active.\n" }

    write_file("accounts", "{text}\nsuspend ann\n")
    expect run_command("{command} --yes --only ann")
      == carried_out(["suspend user ann"], only: "ann", left_out: 0)

    joiner = "user bob bob@example.com\ngroup ops\nrole admin\nmember bob of ops\n"
    write_file("accounts", "{text}\nsuspend ann\n{joiner}grant admin on db to ops\n")
    expect run_command("{command} {flags} --only ann")
      == CommandResult { stdout: "Nothing to do for ann, who is suspended.\n" }
    expect run_command("{command} --yes --only bob") == carried_out(
      [
        "create user bob as <bob@example.com>",
        "create group ops",
        "add bob to ops",
        "mail bob a temporary password at bob@example.com",
      ],
      only: "bob",
      left_out: 2,
    )
  })
}

test "after a failure, a rerun with the same --only does the rest of those steps" with scenarios {
  with_machine(() => {
    make_empty_directory()
    write_file("accounts", ann_in_ops)
    write_file("outbox", "This file is in the folder's way.")
    failed = run_command("{command} --yes --only ann")
    expect failed.exit_code == 1
    expect failed.stdout.ends_with("Failed: 4. mail ann a temporary password at ann@example.com\n")

    remove_file("outbox")
    expect run_command("{command} --yes --only ann")
      == carried_out(["mail ann a temporary password at ann@example.com"], only: "ann", left_out: 0)
  })
}

test "--only takes one user, spelled as in the file or the directory" with scenarios {
  with_machine(() => {
    write_file("accounts", ann_in_ops)
    expect run_command("{command} --yes").exit_code == 0
    write_file("accounts", "user bob bob@example.com\n")
    saved = read_file("ldap/journal.jsonl")

    for name in ["Ann", "an", "ann,bob", ""] {
      expect run_command("{command} --yes --only={name}") == unknown_user(name)
    }

    for twice in ["--only bob --only ann", "--only bob --only=bob", "--only=ann --yes --only=bob"] {
      expect run_command("{command} --yes {twice}") == refused("--only was given twice")
    }

    // Another option may still be repeated, and a file's name isn't an option.
    write_file("--only", "user bob bob@example.com\n")
    expect run_command("--directory other --directory ldap --only bob --dry-run -- --only").stdout
      .starts_with("Plan for bob: 2 steps (3 left out)\n")

    expect run_command("{command} --only bob", input: "no\n").exit_code == 4
    expect read_file("ldap/journal.jsonl") == saved

    expect steps_in(run_command("{command} --yes --delete-active --only ann").stdout, "Done: ")
      == ["remove ann from ops", "delete user ann"]
    expect run_command("{command} --yes --only ann") == unknown_user("ann")
  })
}

test "--only is refused in a folder that has no directory, and creates nothing" with scenarios {
  folder = each("lpad", "new/ldap", "other")
  user = each("ann", "nobody")
  flags = each("", "--yes", "--dry-run")
  with_machine(() => {
    write_file("accounts", "{ann_in_ops}suspend ann\n")
    write_file("other/notes.txt", "This folder is for something else.")
    names = names_in(".")
    arguments = "{command} --directory {folder} --only {user} {flags}"
    expect run_command(arguments, input: "yes\n") == missing_directory(folder)
    expect names_in(".") == names and names_in("other") == ["notes.txt"]
  })
}

test "a full run still starts from an empty directory where --only was refused" with scenarios {
  with_machine(() => {
    write_file("accounts", "user ann ann@example.com Ann Lee\nsuspend ann\n")
    expect run_command("{command} --yes --only ann") == missing_directory("ldap")
    expect run_command("{command} --dry-run") == CommandResult {
      stdout: starts_empty + """
        Plan: 1 step
          1. create suspended user ann as Ann Lee <ann@example.com>
        This was a dry run, so nothing was changed.

        """,
    }

    write_file("accounts", three_joiners)
    expect run_command("{command} --yes") == carried_out(
      [
        "create user ann as Ann Lee <ann@example.com>",
        "create user bob as <bob@example.com>",
        "create user cy as <cy@example.com>",
        "create group ops",
        "create role admin",
        "add ann to ops",
        "add bob to ops",
        "grant admin on db to ops",
        "mail ann a temporary password at ann@example.com",
        "mail bob a temporary password at bob@example.com",
        "mail cy a temporary password at cy@example.com",
      ],
      starts_empty,
    )
  })
}

test "--only gives nobody a role that the file has dropped, and still locks them out"
    with scenarios {
  flags = each("", "--yes", "--dry-run", "--yes --delete-active")
  with_machine(() => {
    staff = "user ann ann@example.com\nuser bob bob@example.com\ngroup ops\nrole admin\n"
    grant = "grant admin on db to ops\n"
    write_file("accounts", "{staff}{grant}member bob of ops\n")
    expect run_command("{command} --yes").exit_code == 0
    saved = read_file("ldap/journal.jsonl")

    write_file("accounts", "{staff}member ann of ops\nmember bob of ops\nsuspend bob\n")
    expect run_command("{command} --only ann {flags}", input: "yes\n") == CommandResult {
      exit_code: 2,
      stdout: "Plan for ann: 1 step (2 left out)\n  1. add ann to ops\n",
      stderr: "provision: the plan would give ann a role that the file doesn't, since it leaves out "
        + "'revoke admin on db from ops', so nothing was changed. "
        + "Run without --only, or keep that grant in the file for now.\n",
    }

    expect read_file("ldap/journal.jsonl") == saved
    expect steps_in(run_command("{command} --yes --only bob").stdout, "Done: ")
      == ["suspend user bob"]

    write_file("accounts", "{staff}member bob of ops\n")
    expect run_command("{command} --yes --only bob").exit_code == 2

    write_file("accounts", "{staff}{grant}member bob of ops\n")
    expect steps_in(run_command("{command} --yes --only bob").stdout, "Done: ")
      == ["restore user bob"]
  })
}
