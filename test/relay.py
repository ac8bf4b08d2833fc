#!/usr/bin/env python3
"""Runs the built program against a real socket, whose relay quotes the password in a refusal."""
import email
import email.policy
import hashlib
import os
import re
import socket
import subprocess
from pathlib import Path

listener = socket.create_server(("127.0.0.1", int(os.environ["PORT"])))
listener.settimeout(30)


def receive_message(final_reply):
    """Takes one message, answers it with `final_reply`, and returns it with its password."""
    connection, _ = listener.accept()
    connection.settimeout(30)
    with connection, connection.makefile("rb") as lines:
        connection.sendall(b"220 relay\r\n")
        while lines.readline() not in (b"DATA\r\n", b""):
            connection.sendall(b"250 ok\r\n")
        connection.sendall(b"354 go on\r\n")

        data = b""
        for line in lines:
            if line == b".\r\n":
                break
            data += line
        message = email.message_from_bytes(data, policy=email.policy.default)
        password = re.search(r"Temporary password: (\w+)", message.get_content()).group(1)
        connection.sendall(final_reply.format(password=password).encode() + b"\r\n")
        return message, password


def provision(final_reply):
    process = subprocess.Popen(
        [os.environ["PROGRAM"], "accounts", "--directory", "ldap", "--from", "it@example.com", "--yes"],
        env={"SMTP": "127.0.0.1:" + os.environ["PORT"]},
        stdout=subprocess.PIPE,
        stderr=subprocess.STDOUT,
        encoding="utf-8",
    )
    try:
        message, password = receive_message(final_reply)
        output, _ = process.communicate(timeout=30)
    finally:
        process.kill()

    assert message["To"] == "Zoë Lee <zoe@example.com>", message["To"]
    journal = Path("ldap/journal.jsonl").read_text(encoding="utf-8")
    assert password not in output + journal, output
    is_set = hashlib.sha256(password.encode()).hexdigest() in journal
    return process.returncode, is_set, output


Path("accounts").write_text("user zoe zoe@example.com Zoë Lee\n", encoding="utf-8")

code, is_set, output = provision("554 this looks like spam: {password}")
assert (code, is_set) == (1, False) and "wasn't sent: the relay gave code 554" in output, output

code, is_set, output = provision("{password} isn't a reply")
assert (code, is_set) == (1, False) and "may not have been sent" in output, output

code, is_set, output = provision("250 queued {password}")
assert (code, is_set) == (0, True), output
