// The command's options, and the sender and the mail settings that they choose.
import cli
import smtp
import time { Date }
import ./delivery { Delivery }
import ./stopping { cannot_start }

// Makes a directory match FILE, which lists the wanted accounts. It prints a plan, and asks before
// carrying it out.
pub data Options {
  file: cli.File,
  directory: cli.File,  // where the directory is kept
  dry_run: Bool,        // only print the plan
  yes: Bool,            // carry out the plan without asking
  from: Text?,          // the sender of welcome messages, needed unless it's a dry run
  outbox: cli.File?,    // write welcome messages to this folder, and not to the relay in $SMTP
  today: Date?,         // plan for this day, written as YYYY-MM-DD, and not for today's date in UTC
  delete_active: Bool,  // allow a plan that deletes users who aren't suspended
  only: Text?,          // plan only this user's steps, and leave the others for a later run
}

pub Options is cli.Cli {
  file as "FILE"
  directory as "--directory FOLDER"
  from as "--from ADDRESS"
  outbox as "--outbox FOLDER"
  today as "--today DATE"
  only as "--only NAME"
}

// cli would keep the last name and drop the first unseen. It can only reject repeats of every
// option, and its help would say that a List can be repeated.
pub fn refuse_repeated_only() {
  args = Env.args()
  options_end = args.find_where(arg => arg == "--") else args.size
  if args[..options_end].count(arg => arg == "--only" or arg.starts_with("--only=")) > 1 {
    fail cannot_start("--only was given twice")
  }
}

pub fn read_sender(from: Text?) -> smtp.Address {
  address = from else fail cannot_start("--from is needed, except in a dry run")
  smtp.Address.parse_international(address) else fail cannot_start("--from isn't an email address")
}

pub fn choose_mailer(outbox: cli.File?) -> Delivery {
  // With --outbox, no real mail is sent.
  claim if outbox is some(folder) {
    succeeds and result is :outbox(chosen) and chosen == folder.path()
  }

  if outbox is some(folder) { return :outbox(folder.path()) }
  delivery.relay_from_settings() catch e { fail cannot_start("{e}") }
}
