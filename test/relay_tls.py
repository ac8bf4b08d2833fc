#!/usr/bin/env python3
"""Runs the built program against relays that offer, lack or demand STARTTLS."""
import itertools

from stand_in import FEATURES, LOGIN, REQUIRED, TLS_CHOICES, TRUST, Relay, make_tls

relay = Relay(make_tls())

# A relay whose certificate isn't trusted gets neither the login nor the message.
run, heard = relay.welcome(settings=LOGIN)
assert run.code == 1 and "certificate isn't trusted" in run.error, run
assert heard.clear.endswith(b"STARTTLS\r\n") and heard.private == b"", vars(heard)

# A relay may demand TLS at any point. If TLS was asked for, the message goes over it. Otherwise the
# error says how to ask.
demands = [(), (b"EHLO", b"HELO"), (b"MAIL", b"RCPT", b"DATA"), (b"RCPT", b"DATA"), (b"DATA",), (b".\r\n",)]
for settings, demand in itertools.product(TLS_CHOICES, demands):
    if settings and b"EHLO" in demand:
        continue  # No client can ask for TLS before EHLO.
    run, heard = relay.welcome(settings={**settings, **TRUST}, demands_tls_at=demand)
    case = (settings, demand, run)
    if settings:
        assert run.code == 0 and heard.clear.endswith(b"STARTTLS\r\n"), case
        assert b"Temporary password" in heard.private, case
    elif demand:
        assert run.code == 1 and "code 530" in run.error and "SMTP_TLS=required" in run.error, case
    else:
        assert run.code == 0 and b"Temporary password" in heard.clear, case

# Over TLS, a 530 has some other cause.
run, _ = relay.welcome("stranger@example.com", {**REQUIRED, **TRUST})
assert run.code == 1 and "code 530" in run.error and "SMTP_TLS" not in run.error, run

# TLS that's required is never done without.
for offers, settings in [(["8BITMIME"], {**REQUIRED, **TRUST}), (FEATURES, REQUIRED)]:
    run, heard = relay.welcome(settings=settings, offers=offers)
    assert run.code == 1 and b"MAIL" not in heard.clear + heard.private, (offers, run)
