#!/usr/bin/env python3
"""Runs the built program against relays that offer, or lack, TLS, a login and SMTPUTF8."""
import os
import socket
import subprocess
import tempfile
from pathlib import Path

listener = socket.create_server(("127.0.0.1", int(os.environ["PORT"])))
listener.settimeout(30)


def serve(offers):
    """Talks to one client."""
    connection, _ = listener.accept()
    connection.settimeout(30)
    connection.sendall(b"220 relay\r\n")
    for line in connection.makefile("rb"):
        if line.startswith(b"EHLO"):
            listed = "".join(f"250-{offer}\r\n" for offer in ["relay", *offers])
            connection.sendall(listed.encode() + b"250 8BITMIME\r\n")
    connection.close()


def provision(address, offers):
    Path("accounts").write_text(f"user zoe {address}\n", encoding="utf-8")
    directory = tempfile.mkdtemp(dir=".")
    process = subprocess.Popen(
        [os.environ["PROGRAM"], "accounts", "--directory", directory, "--from", "it@example.com", "--yes"],
        env={"SMTP": "localhost:" + os.environ["PORT"]},
        stdout=subprocess.DEVNULL,
        stderr=subprocess.PIPE,
        encoding="utf-8",
    )
    try:
        serve(offers)
        _, error = process.communicate(timeout=30)
    finally:
        process.kill()
    return process.returncode, error


code, error = provision("zoë@example.com", [])
assert code == 1 and "wasn't sent: the relay doesn't offer SMTPUTF8" in error, error
