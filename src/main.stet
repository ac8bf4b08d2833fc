// The `provision` command. README.md says how it's used.
import cli
import io
import system
import ./accounts { Accounts }
import ./accounts_file

// Checks FILE, which lists the wanted accounts.
data Options { file: cli.File }

Options is cli.Cli { file as "FILE" }

// Ends the command early, with a message for the administrator.
data Stop { exit_code: u8, message: Text }

fn cannot_start(message: Str) -> Stop { Stop { exit_code: 2, message } }

fn read_wanted(file: cli.File) -> Accounts {
  text = io.read_text(file.path()) catch e { fail cannot_start("{e}") }
  accounts_file.parse(text) catch mistake { fail cannot_start(mistake.describe()) }
}

fn main() -> u8 {
  options = cli.read<Options>("provision") catch e { return cli.report(e) }
  _ = read_wanted(options.file) catch stop {
    return io.report(stop.exit_code, "provision: {system.unquoted_line(stop.message)}")
  }

  0
}
