#!/usr/bin/env python3
"""Runs the built program against relays that offer, or lack, what a login or an address needs."""
import base64
import itertools

from stand_in import LOGIN, TRUST, Relay, make_tls

relay = Relay(make_tls())
features = ["STARTTLS", "AUTH PLAIN", "SMTPUTF8"]

# A message is sent if the relay has all that it needs. Otherwise the error names something it lacks.
for has_login, is_ascii, *is_offered in itertools.product([False, True], repeat=5):
    offers = [*itertools.compress(features, is_offered), "8BITMIME"]
    needs = itertools.compress(features, [has_login, has_login, not is_ascii])
    lacking = [need.split()[0] for need in needs if need not in offers]

    address = "zoe@example.com" if is_ascii else "zoë@example.com"
    run, heard = relay.welcome(address, {**LOGIN, **TRUST} if has_login else {}, offers=offers)
    case = (has_login, address, offers, run)
    if lacking:
        assert run.code == 1 and "wasn't sent: the relay doesn't offer" in run.error, case
        assert any(feature in run.error for feature in lacking), case
        assert b"Temporary password" not in heard.clear + heard.private, case
    elif has_login:
        assert run.code == 0 and heard.clear.endswith(b"STARTTLS\r\n"), case
        assert base64.b64encode(b"\0it\0secret") in heard.private, case
        assert b"Temporary password" in heard.private, case
    else:
        assert run.code == 0 and b"Temporary password" in heard.clear, case
    assert b"AUTH" not in heard.clear, case
