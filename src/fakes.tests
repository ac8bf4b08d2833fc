// The fake mail sender, helpers for reading what it was given, and the day on which tests plan.
import codec
import sha256
import smtp
import time { Date }
import ./mail_out { Mailer }

pub const today = Date { year: 2027, month: 1, day: 7 }

pub data FakeMailer { sent: List<smtp.Mail> = [] }

pub FakeMailer is Mailer {
  fn send(edit self, message: smtp.Mail) -> Mailer.send {
    @sent.push(message)
    :sent
  }
}

pub fn it_desk() -> smtp.Address {
  smtp.Address.parse("it@example.com") else panic("it's valid")
}

// Returns the rest of the message's line that starts with the label.
pub fn field_in(message: Str, label: Str) -> Text {
  line = message.lines().first_where(line => line.starts_with(label)) else panic("no {label}")
  line.trim_prefix(label)
}

pub fn password_in(message: Str) -> Text { field_in(message, "Temporary password: ") }

pub fn hash_of(password: Str) -> Text { "sha256:{codec.hex(sha256.sha256(password))}" }
