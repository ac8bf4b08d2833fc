// How a run ends early. README.md lists the exit codes.

type FailureCode = u8 where it != 0

pub table Cause  | exit_code: FailureCode {
  step_failed    | 1
  cannot_start   | 2
  output_lost    | 3
  not_confirmed  | 4
  deletes_active | 5
}

// Ends the command, with a message for the administrator.
pub data Stop { cause: Cause, message: Text }

pub fn cannot_start(message: Str) -> Stop { Stop { cause: :cannot_start, message } }

// Once output is lost, only the error can say how far the run got.
pub fn Stop.after_step(self, number: Int) -> Stop {
  Stop { ..self, message: "{@message}. The last step that ran was {number}." }
}
