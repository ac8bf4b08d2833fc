#!/usr/bin/env python3
"""Runs the built program against a relay that quotes the password in its reply."""
import hashlib
from pathlib import Path

from stand_in import Relay

relay = Relay()


def welcome_zoe(last_words):
    """Returns the run, and whether the directory got the password. No run may show or save that."""
    settings = {"SMTP": f"127.0.0.1:{relay.port}"}
    run, heard = relay.welcome("zoe@example.com Zoë Lee", settings, "ldap", offers=[], last_words=last_words)
    assert heard.message()["To"] == "Zoë Lee <zoe@example.com>", heard.message()["To"]

    journal = Path("ldap/journal.jsonl").read_text(encoding="utf-8")
    assert heard.password() not in run.output + run.error + journal, run
    return run, hashlib.sha256(heard.password().encode()).hexdigest() in journal


run, is_set = welcome_zoe("554 this looks like spam: {password}")
assert (run.code, is_set) == (1, False) and "wasn't sent: the relay gave code 554" in run.error, run

run, is_set = welcome_zoe("{password} isn't a reply")
assert (run.code, is_set) == (1, False) and "may not have been sent" in run.error, run

run, is_set = welcome_zoe("250 queued {password}")
assert (run.code, is_set) == (0, True), run
