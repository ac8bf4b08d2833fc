// Carries out a plan's steps against the directory and the mail sender.
import smtp
import ./accounts { Contact, Name }
import ./directory { Change, Directory }
import ./mail_out { Mailer }
import ./planner { Step }

// The step at `index` failed. All of those before it ran, and none after it was tried.
pub data Stopped { index: Size, reason: Text }

// Calls `on_done` with each step's index as soon as the step has run. Returns none if they all did.
pub fn run<E>(steps: [Step], sender: smtp.Address, on_done: fn(Size) fails E) -> Stopped? {
  // The steps are tried in the plan's order, and none is tried after a failure.
  claim before run_step(step, _) {
    steps.get(run_step.calls.size) == step and run_step never failed
  }

  // The result says where the run stopped.
  claim if succeeds {
    if result is some(stopped) {
      run_step.calls.size == stopped.index + 1 and run_step failed
    } else {
      run_step.calls.size == steps.size and run_step never failed
    }
  }

  for index, step in steps {
    run_step(step, sender) catch failure { return Stopped { index, reason: failure.reason } }
    on_done(index)
  }

  none
}

data StepFailure { reason: Text }

fn step_failure(reason: Str) -> StepFailure { StepFailure { reason } }

fn run_step(step: Step, sender: smtp.Address) {
  // A step acts only through the directory and the mail sender.
  claim never uses files except [Directory.apply, Mailer.send]
  claim never uses network except [Mailer.send]

  // A step only counts as run if the directory made its change.
  claim succeeds == Directory.apply returned :done
  claim if step is :change(change) {
    Mailer.send never called and Directory.apply.calls.size == 1 and Directory.apply(change) called
  }

  // A welcome mails one new password, and only then touches the directory.
  claim if step is :welcome(_, _) {
    mail_out.generate_password.calls.size == 1 and Mailer.send.calls.size == 1
  }

  claim before Directory.apply(_) { step is :change(_) or Mailer.send returned :sent }

  // The password goes to the step's user alone.
  claim before Mailer.send(message) {
    step is :welcome(user, contact)
      and message.sender.address == sender
      and any mail_out.generate_password() returned password {
        mail_out.is_welcome(message, user, contact, password)
      }
  }

  // The only change that a welcome makes is to give that user the hash of that password.
  claim Directory.apply.calls.size <= 1
  claim not Mailer.send returned :sent or Directory.apply called
  claim before Directory.apply(change) {
    if step is :welcome(user, _) {
      any mail_out.generate_password() returned password {
        change == :set_password(user, password.hash)
      }
    }
  }

  match step {
    :change(change) => change_directory(change)
    :welcome(user, contact) => welcome(user, contact, sender)
  }
}

fn change_directory(change: Change) {
  match Directory.apply(change) {
    :done => {}
    :refused(refusal) => fail step_failure("the directory refused: {refusal.describe()}")
    :unavailable(reason) => fail step_failure("the directory may not have the change: {reason}")
    :timed_out | :canceled | :malformed | :cut_short(_) =>
      fail step_failure("the directory may not have the change: it didn't answer")
  }
}

// The message goes first. So a password only starts to work once it has been mailed, and a rerun
// never resets one that someone has signed in with.
fn welcome(user: Name, contact: Contact, sender: smtp.Address) {
  password = mail_out.generate_password()
  hash = copy password.hash
  match mail_out.send_welcome(sender, user, contact, take password) {
    :sent => {}
    :not_sent(reason) => fail step_failure("the message wasn't sent: {reason}")
    :unsure(reason) => fail step_failure("the message may not have been sent: {reason}")
    :timed_out | :canceled | :malformed | :cut_short(_) =>
      fail step_failure("the message may not have been sent: there was no answer")
  }

  change_directory(:set_password(user, hash)) catch failure {
    fail step_failure("the message was sent, but {failure.reason}")
  }
}
