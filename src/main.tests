// These tests run the real main on a simulated machine.
import server/scenarios { CommandResult, run_command, write_file }

const command = "accounts --directory ldap"

fn with_machine(scene: fn()) { scenarios.run(main, autostart: false, scene) }

fn refused(message: Str) -> CommandResult {
  CommandResult { exit_code: 2, stderr: "provision: {message}\n" }
}

test "a file that's missing or has a mistake is refused" with scenarios {
  with_machine(() => {
    expect run_command(command) == refused(`"accounts": no such file or folder`)

    write_file("accounts", "group ops\nmember ann of ops\n")
    expect run_command(command) == refused("line 2: user ann isn't declared")
  })
}

test "a damaged directory isn't taken for an empty one" with scenarios {
  with_machine(() => {
    write_file("accounts", "group ops\n")
    write_file("ldap/journal.jsonl", "nonsense\n")
    expect run_command(command)
      == refused("can't read the directory: line 1 of journal.jsonl is damaged")
  })
}

test "the plan is the difference between the directory and the file" with scenarios {
  with_machine(() => {
    write_file("accounts", "group ops\n")
    expect run_command(command).stdout == """
      There's no directory in that folder yet, so this starts from an empty one.
      Plan: 1 step
        1. create group ops

      """

    write_file("ldap/journal.jsonl", `{"create_group":"dev"}` + "\n")
    expect run_command(command)
      == CommandResult { stdout: "Plan: 2 steps\n  1. remove group dev\n  2. create group ops\n" }

    write_file("accounts", "group dev\n")
    expect run_command(command)
      == CommandResult { stdout: "Nothing to do: the directory matches the file.\n" }
  })
}
