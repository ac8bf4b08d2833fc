import ./fake_directory { FakeDirectory }
import ./fakes { FakeMailer, it_desk }

test "wherever output is lost, the error says how far the run got"
    with Directory = FakeDirectory.new(), Mailer = FakeMailer {} {
  names: List<Name> = ["a", "b", "c"]
  failing = each(0..=names.size)  // No step fails if this is past the end.
  steps: List<Step> = List.filled_by(names.size, index => {
    :change(
      if index == failing { :remove_group(names[index]) } else { :create_group(names[index]) }
    )
  })

  // The report has a line for each step, and one more if they all ran.
  lines_printed = each(0..names.size + Int(failing == names.size))
  for _ in 0..lines_printed { Stdout.write_unbuffered.answer_next(:done) }
  Stdout.write_unbuffered.answer_next(:failed(:full))

  carry_out(steps, :everyone, it_desk()) catch stop {
    ran = Directory.snapshot.accounts.groups.size
    expect stop.message.contains("output was lost")
    if Directory.apply.calls.size > ran {
      expect stop.cause.exit_code == 1
      expect stop.message.starts_with(
        "step {ran + 1} failed: the directory refused: it isn't there."
      )
    } else {
      expect stop.cause.exit_code == 3
      expect stop.message.ends_with("The last step that ran was {ran}.")
    }

    return
  }

  panic("the run should have stopped")
}
