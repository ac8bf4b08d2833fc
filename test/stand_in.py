"""A stand-in for a mail relay, on a real socket, for the scripts beside this file."""
import email
import email.policy
import os
import re
import shutil
import socket
import ssl
import subprocess
import sys
import tempfile
from pathlib import Path

from command import provision

FEATURES = ["STARTTLS", "AUTH PLAIN", "SMTPUTF8", "8BITMIME"]

# Settings for the program. `make_tls` writes the certificate that TRUST names.
LOGIN = {"SMTP_LOGIN": "it:secret@localhost"}
REQUIRED = {"SMTP_TLS": "required"}
TRUST = {"SSL_CERT_FILE": os.path.abspath("root.pem")}
TLS_CHOICES = [{}, REQUIRED, LOGIN, {**REQUIRED, **LOGIN}]


def skip(reason):
    Path(os.environ["SKIP_FILE"]).write_text(reason)
    sys.exit(0)


def make_tls():
    """Makes a certificate for localhost, or skips the script if it can't."""
    if not shutil.which("openssl"):
        skip("it needs openssl, to make a certificate")

    for arguments in [
        "-subj /CN=root -keyout root.key -out root.pem",
        "-subj /CN=localhost -keyout relay.key -out relay.pem -CA root.pem -CAkey root.key"
        " -addext subjectAltName=DNS:localhost -addext basicConstraints=CA:FALSE",
    ]:
        command = f"openssl req -x509 -newkey rsa:2048 -nodes {arguments}"
        subprocess.run(command.split(), check=True, capture_output=True)

    tls = ssl.SSLContext(ssl.PROTOCOL_TLS_SERVER)
    tls.load_cert_chain("relay.pem", "relay.key")
    return tls


class Heard:
    """What one client sent in the clear and over TLS, and the text of its message."""

    def __init__(self):
        self.clear = self.private = self.data = b""

    def message(self):
        return email.message_from_bytes(self.data, policy=email.policy.default)

    def password(self):
        return re.search(r"Temporary password: (\w+)", self.message().get_content()).group(1)


class Relay:
    def __init__(self, tls=None, port=None):
        self.tls = tls
        self.port = port or int(os.environ["PORT"])
        self.listener = socket.create_server(("127.0.0.1", self.port))
        self.listener.settimeout(30)

    def welcome(self, contact="zoe@example.com", settings=None, directory=None, **behavior):
        """Has the program welcome Zoe, by default in a new directory, and returns its Run and what
        the relay heard. `behavior` is for `serve`."""
        Path("accounts").write_text(f"user zoe {contact}\n", encoding="utf-8")
        heard = Heard()
        run = provision(
            "accounts",
            "--yes",
            directory=directory or tempfile.mkdtemp(dir="."),
            settings={"SMTP": f"localhost:{self.port}", **(settings or {})},
            meanwhile=lambda _: self.serve(heard, **behavior),
        )
        return run, heard

    def serve(self, heard, offers=FEATURES, demands_tls_at=(), last_words=None):
        """Talks to one client. It answers 530 to a stranger's address, and to a line in the clear
        that starts with one of `demands_tls_at`. With `last_words`, it answers the message with
        those, which may quote its {password}, and hangs up."""
        connection, _ = self.listener.accept()
        connection.settimeout(30)
        has_tls = self.port == 465
        if has_tls:
            connection = self.tls.wrap_socket(connection, server_side=True)

        def reply(text):
            connection.sendall(text.encode() + b"\r\n")

        reply("220 relay")
        lines, is_in_message = connection.makefile("rb"), False
        while (line := lines.readline()) not in (b"", b"QUIT\r\n"):
            if has_tls:
                heard.private += line
            else:
                heard.clear += line

            if is_in_message and line != b".\r\n":
                heard.data += line
                continue
            is_in_message = False

            if b"<stranger@" in line:
                reply("530 no strangers")
            elif line.startswith(demands_tls_at) and not has_tls:
                reply("530 issue STARTTLS first")
            elif line.startswith(b"EHLO"):
                *others, last = ["relay", *offers]
                reply("".join(f"250-{other}\r\n" for other in others) + f"250 {last}")
            elif line == b"STARTTLS\r\n":
                reply("220 go on")
                try:
                    connection = self.tls.wrap_socket(connection, server_side=True)
                except OSError:
                    break
                lines, has_tls = connection.makefile("rb"), True
            elif line.startswith(b"AUTH"):
                reply("235 ok")
            elif line == b"DATA\r\n":
                reply("354 go on")
                is_in_message = True
            elif line == b".\r\n" and last_words:
                reply(last_words.format(password=heard.password()))
                break
            else:
                reply("250 ok")

        lines.close()
        connection.close()
