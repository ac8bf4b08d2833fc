#!/usr/bin/env python3
"""Runs the built program against a relay on port 465, which not every user may listen on."""
from stand_in import TLS_CHOICES, TRUST, Relay, make_tls, skip

tls = make_tls()
try:
    relay = Relay(tls, port=465)
except OSError as reason:
    skip(f"it can't listen on port 465: {reason}")

# Port 465 has TLS from the start, whatever the settings and however it's spelled.
for settings in [*TLS_CHOICES, {"SMTP": "localhost:0465"}]:
    run, heard = relay.welcome(settings={**settings, **TRUST}, offers=["AUTH PLAIN", "8BITMIME"])
    assert run.code == 0 and b"Temporary password" in heard.private, (settings, run)
