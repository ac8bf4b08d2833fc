// These tests run the real main on a simulated machine.
import server/scenarios { CommandResult, run_command, write_file }

fn with_machine(scene: fn()) { scenarios.run(main, autostart: false, scene) }

test "a file that's missing or has a mistake is refused" with scenarios {
  with_machine(() => {
    expect run_command("accounts")
      == CommandResult { exit_code: 2, stderr: "provision: \"accounts\": no such file or folder\n" }

    write_file("accounts", "group ops\nmember ann of ops\n")
    expect run_command("accounts")
      == CommandResult { exit_code: 2, stderr: "provision: line 2: user ann isn't declared\n" }
  })
}
