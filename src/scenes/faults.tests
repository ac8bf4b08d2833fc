// Runs that are cut short by a kill, a power cut, a failing disk or network, or lost output.
import server/scenarios {
  CommandResult, checkpoint, count_files_containing, power_loss, read_file, run_command,
  start_command, write_file,
}
import /src/fakes { hash_of, password_in }
import /src/main { with_machine, with_relay }
import ./helpers {
  ann_in_ops, command, finish, nothing_to_do, prepare_reorganization, relay_command, start_waiting,
  steps_in,
}

// Each of these is a plan of one step.
table Edit | before: Str                                       | after: Str {
  create   | "group ops"                                       | "group ops\nrole admin"
  revoke   | "group ops\nrole admin\ngrant admin on db to ops" | "group ops\nrole admin"
}

test "whatever fails, a rerun finishes the job and repeats no step that ran" with scenarios {
  with_relay(() => {
    prepare_reorganization()
    since = checkpoint()
    first = simulate(() => run_command(relay_command))
    power_loss()
    second = run_command(relay_command)
    expect second.exit_code == 0
    expect run_command(relay_command) == CommandResult { stdout: nothing_to_do }

    repeated = steps_in(second.stdout, "Done: ")
    expect not steps_in(first.stdout, "Done: ").any(step => repeated.has(step))
    expect steps_in(first.stdout, "Not run: ").all(step => repeated.has(step))

    expect since.outgoing_calls("MAIL ann@example.com").is_empty()
    passwords = since.outgoing_calls("MAIL bob@example.com").map(mail => password_in(mail.body))
    expect 1 <= passwords.size <= 2 and Set.of(passwords).size == passwords.size
    expect count_files_containing(hash_of(passwords[passwords.size - 1])) == 1
    printed = [first.stdout, first.stderr, second.stdout, second.stderr].join("")
    for password in passwords {
      expect since.places_reached(password) == [:mail("bob@example.com")]
      expect not printed.contains(password) and count_files_containing(password) == 0
    }
  })
}

test "whatever fails, only the joiner whose day has come is welcomed" with scenarios {
  with_relay(() => {
    staff = "user ann ann@example.com\nuser bob bob@example.com\n"
    write_file("accounts", staff)
    expect run_command(relay_command).exit_code == 0
    write_file("accounts", staff + "suspend bob\nuser di di@example.com\nsuspend di")
    expect run_command(relay_command).exit_code == 0

    // Ann goes on leave, Bob comes back, Di starts, and Eve's account is prepared.
    joiners = "user di di@example.com\nuser eve eve@example.com\n"
    write_file("accounts", staff + joiners + "suspend ann\nsuspend eve")
    since = checkpoint()
    _ = simulate(() => run_command(relay_command))
    power_loss()
    expect not run_command("{relay_command} --dry-run").stdout.contains("suspend user eve")

    expect run_command(relay_command).exit_code == 0
    expect run_command(relay_command) == CommandResult { stdout: nothing_to_do }
    welcomes = since.outgoing_calls("MAIL di@example.com").size
    expect 1 <= welcomes <= 2 and since.outgoing_calls("MAIL").size == welcomes
  })
}

test "whatever fails, a password only works if its message is safe in the outbox" with scenarios {
  with_machine(() => {
    write_file("accounts", "user ann ann@example.com\n")
    first = simulate(() => run_command("{command} --yes"))
    expect not (first.stdout + first.stderr).contains("Temporary password")

    power_loss()
    saved = read_file("ldap/journal.jsonl") else ""
    if saved.contains("set_password") { expect count_files_containing("Temporary password") == 1 }

    expect run_command("{command} --yes").exit_code == 0
    expect run_command(command) == CommandResult { stdout: nothing_to_do }
    expect count_files_containing("Temporary password") >= 1
  })
}

test "whatever fails, a power cut undoes nothing after a run has exited with 0" with scenarios {
  change = each(Edit.all)
  with_machine(() => {
    write_file("accounts", change.before)
    expect run_command("{command} --yes").exit_code == 0

    write_file("accounts", change.after)
    scenarios.check_all_or_nothing("{command} --yes", reads: ["{command} --dry-run"])
  })
}

test "a plan that can't be shown isn't carried out" with scenarios {
  with_machine(() => {
    write_file("accounts", ann_in_ops)
    process = start_command("{command} --yes")
    process.close_output()
    expect process.wait_for_exit(1m) == 3
    expect read_file("ldap/journal.jsonl") is none
  })
}

test "a run whose output is lost midway stops, and says how far it got" with scenarios {
  with_machine(() => {
    write_file("accounts", ann_in_ops)
    process = start_waiting(:at_prompt, command)
    process.close_output()
    expect finish(process) == 3
    expect process.stderr().ends_with("The last step that ran was 1.\n")
    expect run_command("{command} --dry-run").stdout.starts_with("Plan: 3 steps\n  1. create group")
  })
}

test "a step's failure is told even if its report can't be printed" with scenarios {
  with_machine(() => {
    write_file("accounts", "user ann ann@example.com\n")
    write_file("outbox", "This file is in the folder's way.")
    expect run_command("{command} --yes").exit_code == 1

    process = start_waiting(:at_prompt, command)
    process.close_output()
    expect finish(process) == 1
    expect process.stderr().starts_with("provision: step 1 failed: the message wasn't sent: ")
  })
}
