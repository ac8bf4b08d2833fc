// How the command treats a directory that's damaged, odd or old.
import server/scenarios {
  CommandResult, count_files_containing, read_file, run_command, write_file,
}
import /src/main { with_machine }
import ./helpers { carried_out, command, refused }

test "a damaged directory isn't taken for an empty one" with scenarios {
  with_machine(() => {
    write_file("accounts", "group ops\n")
    write_file("ldap/journal.jsonl", "nonsense\n")
    expect run_command(command)
      == refused("can't read the directory: line 1 of journal.jsonl is damaged")
  })
}

test "a journal's torn end is left out, but damage before its end is refused" with scenarios {
  with_machine(() => {
    dry_run = "accounts --directory ldap --dry-run"
    ops = `{"create_group":"ops"}`
    write_file("accounts", "group ops\ngroup dev\n")
    write_file("ldap/journal.jsonl", [ops, `{"create_group":"de`].join("\n"))
    expect run_command(dry_run) == CommandResult {
      stdout: "Plan: 1 step\n  1. create group dev\nThis was a dry run, so nothing was changed.\n",
    }

    write_file("ldap/journal.jsonl", [ops, "nonsense", `{"create_group":"dev"}`, ""].join("\n"))
    expect run_command(dry_run)
      == refused("can't read the directory: line 2 of journal.jsonl is damaged")
  })
}

test "a directory whose last block is zeroed is refused, and resets no password" with scenarios {
  with_machine(() => {
    write_file("accounts", List.filled_by(12, n => "user u{n} u{n}@example.com\n").join(""))
    expect run_command("{command} --yes").exit_code == 0

    saved = read_file("ldap/journal.jsonl") else panic("it was just made")
    damaged = saved[..saved.size - 1024] + "\u{0}".repeat(1024)
    write_file("ldap/journal.jsonl", damaged)
    expect run_command("{command} --yes")
      == refused("can't read the directory: line 14 of journal.jsonl is damaged")
    expect read_file("ldap/journal.jsonl") == damaged
    expect count_files_containing("Temporary password") == 12
  })
}

test "what the directory holds can't erase or forge a line of the plan" with scenarios {
  with_machine(() => {
    write_file("accounts", "group ops\nrole admin\n")
    saved = [
      `{"create_group":"ops"}`,
      `{"create_role":"admin"}`,
      `{"grant":{"role":"admin","resource":{"outside":"db\u001b[2K\r\n\u202e"},"group":"ops"}}`,
    ]

    write_file("ldap/journal.jsonl", saved.join("\n") + "\n")
    expect run_command("{command} --yes")
      == carried_out(["revoke admin on db\u{fffd}[2K\u{fffd}\u{fffd}\u{fffd} from ops"])
  })
}

test "in a directory from before there were suspensions, everyone is active" with scenarios {
  with_machine(() => {
    saved = [
      `{"create_user":["ann",{"email":"ann@example.com","full_name":""}]}`,
      `{"create_user":["bob",{"email":"bob@example.com","full_name":""}]}`,
      `{"create_user":["cy",{"email":"cy@example.com","full_name":""}]}`,
      `{"set_password":["ann","sha256:5d5d5d5d5d5d5d5d5d5d5d5d5d5d5d5d5d5d5d5d5d5d5d5d5d5d5d5d5d5d5d5d"]}`,
    ]

    write_file("ldap/journal.jsonl", saved.join("\n") + "\n")
    write_file(
      "accounts",
      """
        suspend ann
        suspend bob from 2028-02-29
        suspend cy until 2028-02-29
        user bob bob@example.com
        user ann ann@example.com
        user cy cy@example.com
        """,
    )

    expect run_command("accounts --directory ldap --dry-run --today 2028-02-29") == CommandResult {
      stdout: """
        Plan: 3 steps
          1. suspend user bob
          2. suspend user ann
          3. mail cy a temporary password at cy@example.com
        This was a dry run, so nothing was changed.

        """,
    }
  })
}
