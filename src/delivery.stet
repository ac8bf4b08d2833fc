// The two mail senders that the command can use.
import error
import io
import settings
import smtp
import uuid
import server/mail
import ./mail_out { Mailer }

pub type Delivery = outbox(folder: Path) | relay(mail.Relay, has_tls: Bool)

pub Delivery is Mailer {
  fn send(self, message: smtp.Mail) -> Mailer.send {
    // The message is handed on once, as it is, and only counts as sent if that worked.
    claim mail.send.calls.size + io.save_private.calls.size <= 1
    claim before mail.send(_, handed_on, _) { identical(handed_on, message) }
    claim before io.save_private(_, saved) {
      any smtp.Mail.write(written, _, _, text) returned _ {
        identical(written, message) and saved == text
      }
    }

    claim (result is :sent) == (mail.send returned :accepted(_) or io.save_private returned _)

    // No copy of it is written or sent any other way.
    claim never uses files except [io.make_private_folders, io.save_private]
    claim never uses network except [mail.send]

    // It's always tried, unless it can't be written or the outbox can't be made.
    claim if self is :relay(_, _) {
      mail.send called
    } else {
      io.save_private called or smtp.Mail.write failed or io.make_private_folders failed
    }

    match self {
      :outbox(folder) => save_in_outbox(folder, message)
      :relay(relay, has_tls) => send_to_relay(relay, has_tls, message)
    }
  }
}

// Leaves the message in a file that only its owner can read.
fn save_in_outbox(folder: Path, message: smtp.Mail) -> Mailer.send {
  now = Clock.now()
  id = "{uuid.v4(Random.bytes(16))}"
  var text = ""
  message.write(now, id, edit text) catch e { return :not_sent("{e}") }
  io.make_private_folders(folder) catch e { return :not_sent("{e}") }

  // The names sort by time, so that someone's newest message is easy to find.
  name = "{now.ms()}-{id}.eml"
  io.save_private("{folder}/{name}", text) catch e { return :unsure("{e}") }
  :sent
}

// A relay on this port expects TLS from the start, so it never greets a client that has none.
const tls_only_port = 465

pub fn relay_from_settings() -> Delivery {
  address =
    Env.get("SMTP") else fail error.other("set SMTP to a relay's HOST:PORT, or use --outbox")

  // The library takes this to mean that each message should be printed to the log.
  if address == "log" { fail error.other("SMTP=log would put passwords in the log") }

  // The library's own message for this would suggest SMTP=log.
  (relay, peer) = (mail.relay("SMTP"), settings.peer("SMTP")) catch _ {
    fail error.other("SMTP has to be in the form HOST:PORT")
  }

  is_tls_required = read_tls_setting()
  has_login = settings.has("SMTP_LOGIN")

  // TLS is always used, except for a relay on this machine when none of these calls for it.
  calls_for_tls = is_tls_required or has_login or peer?.port == tls_only_port
  if not calls_for_tls and plain_relay_on_this_machine() is some(plain) {
    return :relay(plain, has_tls: false)
  }

  :relay(if has_login { relay.with_login_from_env("SMTP_LOGIN") } else { relay }, has_tls: true)
}

// Whether SMTP_TLS demands TLS.
fn read_tls_setting() -> Bool {
  value = Env.get("SMTP_TLS") else return false
  if value != "required" {
    fail error.other("SMTP_TLS has to be 'required', or not set")
  }

  true
}

// Returns none if the relay is on another machine.
fn plain_relay_on_this_machine() -> mail.Relay? {
  mail.relay_plain("SMTP") catch _ { return none }
}

fn send_to_relay(relay: mail.Relay, has_tls: Bool, message: smtp.Mail) -> Mailer.send {
  match mail.send(relay, message, mail.Options {}) {
    :accepted(_) => :sent
    :rejected(receipt) | :retry(receipt) => :not_sent(describe(receipt, has_tls))
    :outcome_unknown(receipt) | :partly_accepted(receipt) => :unsure(describe(receipt, has_tls))
  }
}

// This leaves out the words of the relay's reply, since they may quote the message.
fn describe(receipt: mail.Receipt, has_tls: Bool) -> Text {
  if receipt.connect_error is some(reason) { return "can't connect to the relay: {reason}" }

  // The relay answered that all was well, but its list of features lacked one.
  if receipt.stage is :hello and 200 <= receipt.code <= 299 {
    if receipt.is_server_fault {
      return "the relay doesn't offer STARTTLS, or AUTH for the login"
    }

    return "the relay doesn't offer SMTPUTF8, which an address that isn't ASCII needs"
  }

  answer = if receipt.code == 0 { "no usable answer" } else { "code {receipt.code}" }
  hint = if receipt.code == 530 and not has_tls { ", so it may need SMTP_TLS=required" } else { "" }
  "the relay gave {answer} at the stage '{receipt.stage.name}'{hint}"
}
