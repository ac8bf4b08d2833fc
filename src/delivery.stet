// The two mail senders that the command can use.
import error
import io
import settings
import smtp
import uuid
import server/mail
import ./mail_out { Mailer }

pub type Delivery = outbox(folder: Path) | relay(mail.Relay, has_tls: Bool)

pub Delivery is Mailer {
  fn send(self, message: smtp.Mail) -> Mailer.send {
    // The message is handed on once, as it is, and only counts as sent if that worked.
    claim mail.send.calls.size + io.save_private.calls.size <= 1
    claim before mail.send(_, handed_on, _) { identical(handed_on, message) }
    claim before io.save_private(_, saved) {
      any smtp.Mail.write(written, _, _, text) returned _ {
        identical(written, message) and saved == text
      }
    }

    claim (result is :sent) == (mail.send returned :accepted(_) or io.save_private returned _)

    // No copy of it is written or sent any other way.
    claim never uses files except [io.make_private_folders, io.save_private]
    claim never uses network except [mail.send]

    // It's always tried, unless it can't be written or the outbox can't be made.
    claim if self is :relay(_, _) {
      mail.send called
    } else {
      io.save_private called or smtp.Mail.write failed or io.make_private_folders failed
    }

    match self {
      :outbox(folder) => save_in_outbox(folder, message)
      :relay(relay, has_tls) => send_to_relay(relay, has_tls, message)
    }
  }
}

// Leaves the message in a file that only its owner can read.
fn save_in_outbox(folder: Path, message: smtp.Mail) -> Mailer.send {
  now = Clock.now()
  id = "{uuid.v4(Random.bytes(16))}"
  var text = ""
  message.write(now, id, edit text) catch e { return :not_sent("{e}") }
  io.make_private_folders(folder) catch e { return :not_sent("{e}") }

  // The names sort by time, so that someone's newest message is easy to find.
  name = "{now.ms()}-{id}.eml"
  io.save_private("{folder}/{name}", text) catch e { return :unsure("{e}") }
  :sent
}

// A relay on this port expects TLS from the start, so it never greets a client that has none.
const tls_port = 465

// TLS is only left out for a relay on this machine, and only if no setting calls for it.
pub fn relay_from_settings() -> Delivery {
  address =
    Env.get("SMTP") else fail error.other("set SMTP to a relay's HOST:PORT, or use --outbox")

  // The library takes this to mean that each message should be printed to the log.
  if address == "log" { fail error.other("SMTP=log would put passwords in the log") }

  // The library's own message for this would suggest SMTP=log.
  (with_tls, peer) = (mail.relay("SMTP"), settings.peer("SMTP")) catch _ {
    fail error.other("SMTP has to be in the form HOST:PORT")
  }

  tls = Env.get("SMTP_TLS")
  if tls is some(value) and value != "required" {
    fail error.other("SMTP_TLS has to be 'required', or not set")
  }

  if settings.has("SMTP_LOGIN") {
    return :relay(with_tls.with_login_from_env("SMTP_LOGIN"), has_tls: true)
  }

  if tls is not none or peer?.port == tls_port { return :relay(with_tls, has_tls: true) }

  // This fails for a relay on another machine.
  plain = mail.relay_plain("SMTP") catch _ { return :relay(with_tls, has_tls: true) }
  :relay(plain, has_tls: false)
}

fn send_to_relay(relay: mail.Relay, has_tls: Bool, message: smtp.Mail) -> Mailer.send {
  match mail.send(relay, message, mail.Options {}) {
    :accepted(_) => :sent
    :rejected(receipt) | :retry(receipt) => :not_sent(describe(receipt, has_tls))
    :outcome_unknown(receipt) | :partly_accepted(receipt) => :unsure(describe(receipt, has_tls))
  }
}

// This leaves out the words of the relay's reply, since they may quote the message.
fn describe(receipt: mail.Receipt, has_tls: Bool) -> Text {
  if receipt.connect_error is some(reason) { return "can't connect to the relay: {reason}" }

  // The relay answered that all was well, but its list of features lacked one.
  if receipt.stage is :hello and 200 <= receipt.code <= 299 {
    if receipt.is_server_fault {
      return "the relay doesn't offer STARTTLS, or AUTH for the login"
    }

    return "the relay doesn't offer SMTPUTF8, which an address that isn't ASCII needs"
  }

  answer = if receipt.code == 0 { "no usable answer" } else { "code {receipt.code}" }
  hint = if receipt.code == 530 and not has_tls { ", so it may need SMTP_TLS=required" } else { "" }
  "the relay gave {answer} at the stage '{receipt.stage.name}'{hint}"
}
