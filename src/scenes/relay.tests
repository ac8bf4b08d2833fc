// Sending welcomes through a relay. The scripts in test/ try real sockets and TLS.
import server/scenarios {
  checkpoint, count_files_containing, read_file, run_command, set_peer, write_file,
}
import /src/fakes { hash_of, password_in }
import /src/main { with_relay, with_settings }
import ./helpers { ann_in_ops, relay_command }

table BadRelay | settings: [Str]                            | message: Str {
  unset        | []                                         | "set SMTP to a relay's HOST:PORT, or use --outbox"
  log          | ["SMTP=log"]                               | "SMTP=log would put passwords in the log"
  no_port      | ["SMTP=relay"]                             | "SMTP has to be in the form HOST:PORT"
  bad_tls      | ["SMTP=localhost:25", "SMTP_TLS=Required"] | "SMTP_TLS has to be 'required', or not set"
  bad_login    | ["SMTP=relay:587", "SMTP_LOGIN=it:secret"] | "mail: SMTP_LOGIN has to be in the form user:password@HOST"
}

test "the password reaches its user through the relay, and nowhere else" with scenarios {
  with_relay(() => {
    write_file("accounts", ann_in_ops)
    set_peer("smtp", :down)
    failed = run_command(relay_command)
    expect failed.exit_code == 1
    expect failed.stderr.contains("step 4 failed: the message wasn't sent: can't connect")

    set_peer("smtp", :ok)
    since = checkpoint()
    result = run_command(relay_command)
    expect result.exit_code == 0

    [message] = since.outgoing_calls("MAIL ann@example.com") else panic("expected one message")
    password = password_in(message.body)
    expect since.places_reached(password) == [:mail("ann@example.com")]
    expect not result.stdout.contains(password) and result.stderr == ""
    expect count_files_containing(password) == 0 and count_files_containing(hash_of(password)) == 1
  })
}

test "a relay that's badly set or would log passwords is refused before any step" with scenarios {
  relay = each(BadRelay.all)
  with_settings(relay.settings, () => {
    write_file("accounts", ann_in_ops)
    result = run_command(relay_command)
    expect result.exit_code == 2 and result.stderr == "provision: {relay.message}\n"
    expect read_file("ldap/journal.jsonl") is none
  })
}
