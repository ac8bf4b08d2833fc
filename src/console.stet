// What a run says on standard output: the plan, the question, and what became of each step.
import io
import smtp
import ./accounts { Accounts, Name }
import ./directory { Directory }
import ./mail_out { Mailer }
import ./planner { Scope, Step }
import ./runner
import ./stopping { Stop, cannot_start }

// The only line that was printed says truly what the directory holds of this user.
pub spec fn has_told_standing(user: Name, held: Accounts) -> Bool {
  print.calls.size == 1
    and if held.is_active(user) {
      print("Nothing to do for {user}, who is active.") returned _
    } else {
      held.users.has(user) and print("Nothing to do for {user}, who is suspended.") returned _
    }
}

// "Nothing to do" alone could be taken to mean that a lockout is already in effect.
pub fn print_nothing_to_do(scope: Scope, held: Accounts) {
  claim if succeeds and scope is :only(user) and held.users.has(user) {
    has_told_standing(user, held)
  }

  print(match scope {
    :everyone => "Nothing to do: the directory matches the file."
    :only(user) if held.is_active(user) => "Nothing to do for {user}, who is active."
    :only(user) => "Nothing to do for {user}, who is suspended."
  })
}

pub fn print_plan(steps: [Step], scope: Scope, left_out: Int) {
  // After its heading, it has a line for each step, in order.
  claim before print(line) {
    number = print.calls.size
    number == 0 or (steps.get(number - 1) is some(step) and line == "  {number}. {step.describe()}")
  }

  claim if succeeds { print.calls.size == steps.size + 1 and print never failed }

  count = steps.size.with_noun("step", "steps")
  print(match scope {
    :everyone => "Plan: {count}"
    :only(user) => "Plan for {user}: {count} ({left_out.with_commas()} left out)"
  })

  for index, step in steps { print("  {numbered(index, step)}") }
}

pub fn confirm() -> Bool {
  claim if succeeds { io.read_stdin_line.calls.size == 1 }
  claim if succeeds {
    result == any io.read_stdin_line(_) returned answer {
      answer is some(line) and line.trim().equals_no_case_ascii("yes")
    }
  }

  print("Type yes to carry out this plan.")
  answer = io.read_stdin_line(1024) catch e { fail cannot_start("can't read the answer: {e}") }

  answer is some(line) and line.trim().equals_no_case_ascii("yes")
}

table Status | label: Str {
  done       | "Done"
  failed     | "Failed"
  not_run    | "Not run"
}

// Whether this has become of the step at `index`. Only the last one that was tried can have failed.
spec fn has_status(index: Int, status: Status) -> Bool {
  tried = runner.run_step.calls.size
  match status {
    :done => index < tried and runner.run_step never failed
    :failed => index == tried - 1 and runner.run_step failed
    :not_run => index >= tried and runner.run_step failed
  }
}

pub fn carry_out(steps: [Step], scope: Scope, sender: smtp.Address) {
  // It runs these steps and no others, in order, and succeeds only if they all ran.
  claim before runner.run_step(step, _) {
    steps.get(runner.run_step.calls.size) == step and runner.run_step never failed
  }

  claim if succeeds {
    runner.run_step.calls.size == steps.size and runner.run_step never failed
  }

  claim never uses Directory.apply except [runner.run_step]
  claim never uses Mailer.send except [runner.run_step]
  claim never uses files except [runner.run_step]
  claim never uses network except [runner.run_step]

  // The report has a line for each step, in order, which says what became of it.
  claim before report(status, index, step) {
    index == report.calls.size and steps.get(index) == step and has_status(index, status)
  }

  // Each step is reported before the next one starts, and only lost output cuts the report short.
  claim before runner.run_step(_, _) {
    report.calls.size == runner.run_step.calls.size and report never failed
  }

  claim report failed or report.calls.size == steps.size

  outcome = runner.run(steps, sender, index => {
    report(:done, index, steps[index]) catch stop { fail stop.after_step(index + 1) }
  })

  stopped = outcome else {
    ending = match scope {
      :everyone => "The directory now matches the file."
      :only(user) => "The steps for {user} are done."
    }

    return print(ending) catch stop { fail stop.after_step(steps.size) }
  }

  failure = "step {stopped.index + 1} failed: {stopped.reason}. Run this again to do the rest."
  {
    report(:failed, stopped.index, steps[stopped.index])
    for index in stopped.index + 1..steps.size { report(:not_run, index, steps[index]) }
  } catch stop {
    fail Stop { cause: :step_failed, message: "{failure} The report {stop.message}" }
  }

  fail Stop { cause: :step_failed, message: failure }
}

fn report(status: Status, index: Int, step: Step) {
  claim if succeeds {
    io.printed() == "{status.label}: {index + 1}. {step.describe()}\n"
  }

  print("{status.label}: {numbered(index, step)}")
}

fn numbered(index: Int, step: Step) -> Text { "{index + 1}. {step.describe()}" }

// Each line is written at once, so that the report is up to date if the run is killed.
pub fn print(line: Str) {
  claim if succeeds { io.printed() == "{line}\n" }

  io.write_stdout("{line}\n") catch e {
    fail Stop { cause: :output_lost, message: "stopped, because output was lost: {e}" }
  }
}
