#!/usr/bin/env python3
"""Runs the built program against relays that offer, or lack, TLS, a login and SMTPUTF8."""
import base64
import itertools
import os
import shutil
import socket
import ssl
import subprocess
import sys
import tempfile
from pathlib import Path

if not shutil.which("openssl"):
    Path(os.environ["SKIP_FILE"]).write_text("it needs openssl, to make a certificate")
    sys.exit(0)

for arguments in [
    "-subj /CN=root -keyout root.key -out root.pem",
    "-subj /CN=localhost -keyout relay.key -out relay.pem -CA root.pem -CAkey root.key"
    " -addext subjectAltName=DNS:localhost -addext basicConstraints=CA:FALSE",
]:
    command = f"openssl req -x509 -newkey rsa:2048 -nodes {arguments}"
    subprocess.run(command.split(), check=True, capture_output=True)

tls = ssl.SSLContext(ssl.PROTOCOL_TLS_SERVER)
tls.load_cert_chain("relay.pem", "relay.key")
listener = socket.create_server(("127.0.0.1", int(os.environ["PORT"])))
listener.settimeout(30)


def serve(listener, offers, demands_tls_at):
    """Talks to one client, and returns what it sent in the clear and what it sent over TLS."""
    connection, _ = listener.accept()
    connection.settimeout(30)
    heard = [b""]
    if listener.getsockname()[1] == 465:
        connection = tls.wrap_socket(connection, server_side=True)
        heard.append(b"")

    connection.sendall(b"220 relay\r\n")
    lines, is_in_message = connection.makefile("rb"), False
    while (line := lines.readline()) not in (b"", b"QUIT\r\n"):
        heard[-1] += line
        if is_in_message and line != b".\r\n":
            continue
        if demands_tls_at and line.startswith(demands_tls_at) and len(heard) == 1:
            connection.sendall(b"530 issue STARTTLS first\r\n")
            is_in_message = False
            continue
        is_in_message = line == b"DATA\r\n"

        if line.startswith(b"EHLO"):
            listed = "".join(f"250-{offer}\r\n" for offer in ["relay", *offers])
            connection.sendall(listed.encode() + b"250 8BITMIME\r\n")
        elif line == b"STARTTLS\r\n":
            connection.sendall(b"220 go on\r\n")
            try:
                connection = tls.wrap_socket(connection, server_side=True)
            except OSError:
                break
            lines = connection.makefile("rb")
            heard.append(b"")
        else:
            code = {b"AUTH": b"235", b"DATA": b"354"}.get(line[:4], b"250")
            if b"<stranger@" in line:
                code = b"530"
            connection.sendall(code + b" ok\r\n")

    connection.close()
    return heard[0], b"".join(heard[1:])


def provision(address, offers, settings, listener=listener, demands_tls_at=()):
    Path("accounts").write_text(f"user zoe {address}\n", encoding="utf-8")
    directory = tempfile.mkdtemp(dir=".")
    process = subprocess.Popen(
        [os.environ["PROGRAM"], "accounts", "--directory", directory, "--from", "it@example.com", "--yes"],
        env={"SMTP": f"localhost:{listener.getsockname()[1]}", **settings},
        stdout=subprocess.DEVNULL,
        stderr=subprocess.PIPE,
        encoding="utf-8",
    )
    try:
        clear, private = serve(listener, offers, demands_tls_at)
        _, error = process.communicate(timeout=30)
    finally:
        process.kill()
    return process.returncode, error, clear, private


login = {"SMTP_LOGIN": "it:secret@localhost"}
trust = {"SSL_CERT_FILE": os.path.abspath("root.pem")}
features = ["STARTTLS", "AUTH PLAIN", "SMTPUTF8"]

# A message is sent if the relay has all that it needs. Otherwise the error names something it lacks.
for has_login, is_ascii, *is_offered in itertools.product([False, True], repeat=5):
    offers = list(itertools.compress(features, is_offered))
    needs = itertools.compress(features, [has_login, has_login, not is_ascii])
    lacking = [need.split()[0] for need in needs if need not in offers]

    address = "zoe@example.com" if is_ascii else "zoë@example.com"
    code, error, clear, private = provision(address, offers, {**login, **trust} if has_login else {})
    case = (has_login, address, offers, error)
    if lacking:
        assert code == 1 and "wasn't sent: the relay doesn't offer" in error, case
        assert any(feature in error for feature in lacking), case
        assert b"Temporary password" not in clear + private, case
    elif has_login:
        assert code == 0 and clear.endswith(b"STARTTLS\r\n"), case
        assert base64.b64encode(b"\0it\0secret") in private and b"Temporary password" in private, case
    else:
        assert code == 0 and b"Temporary password" in clear, case
    assert b"AUTH" not in clear, case

# A relay whose certificate isn't trusted gets neither the login nor the message.
code, error, clear, private = provision("zoe@example.com", features, login)
assert code == 1 and "certificate isn't trusted" in error, error
assert clear.endswith(b"STARTTLS\r\n") and private == b"", (clear, private)

required = {"SMTP_TLS": "required"}
choices = [{}, required, login, {**required, **login}]

# A relay may demand TLS at any point. If TLS was asked for, the message goes over it. Otherwise the
# error says how to ask.
demands = [(), (b"EHLO", b"HELO"), (b"MAIL", b"RCPT", b"DATA"), (b"RCPT", b"DATA"), (b"DATA",), (b".\r\n",)]
for settings, demand in itertools.product(choices, demands):
    if settings and b"EHLO" in demand:
        continue  # No client can ask for TLS before EHLO.
    code, error, clear, private = provision("zoe@example.com", features, {**settings, **trust}, listener, demand)
    case = (settings, demand, error)
    if settings:
        assert code == 0 and clear.endswith(b"STARTTLS\r\n") and b"Temporary password" in private, case
    elif demand:
        assert code == 1 and "code 530" in error and "SMTP_TLS=required" in error, case
    else:
        assert code == 0 and b"Temporary password" in clear, case

# Over TLS, a 530 has some other cause.
code, error, _, _ = provision("stranger@example.com", features, {**required, **trust})
assert code == 1 and "code 530" in error and "SMTP_TLS" not in error, error

# TLS that's required is never done without.
for offers, settings in [([], {**required, **trust}), (features, required)]:
    code, error, clear, private = provision("zoe@example.com", offers, settings)
    assert code == 1 and b"MAIL" not in clear + private, (offers, error)

try:
    tls_listener = socket.create_server(("127.0.0.1", 465))
except OSError as reason:
    Path(os.environ["SKIP_FILE"]).write_text(f"the rest passed, but it can't listen on port 465: {reason}")
    sys.exit(0)

# Port 465 has TLS from the start, whatever the settings and however it's spelled.
tls_listener.settimeout(30)
for settings in [*choices, {"SMTP": "localhost:0465"}]:
    code, error, _, private = provision("zoe@example.com", ["AUTH PLAIN"], {**settings, **trust}, tls_listener)
    assert code == 0 and b"Temporary password" in private, (settings, error)
