// A mail sender that leaves each message in a folder, as a file that only its owner can read.
import io
import smtp
import uuid
import ./mail_out { Mailer }

pub data Outbox { folder: Path }

pub Outbox is Mailer {
  fn send(self, message: smtp.Mail) -> Mailer.send {
    now = Clock.now()
    id = "{uuid.v4(Random.bytes(16))}"
    var text = ""
    message.write(now, id, edit text) catch e { return :not_sent("{e}") }
    io.make_private_folders(@folder) catch e { return :not_sent("{e}") }

    // The names sort by time, so that someone's newest message is easy to find.
    name = "{now.ms()}-{id}.eml"
    io.save_private("{@folder}/{name}", text) catch e { return :unsure("{e}") }
    :sent
  }
}
