#!/usr/bin/env python3
"""Runs the built program on files that are piped in, and on ones that change at the prompt."""
import os
from pathlib import Path

from command import provision


def confirm(file, while_starting=lambda: None, at_prompt=lambda: None):
    """Confirms the plan after `at_prompt`. The Run has only what's printed from then on."""

    def wait_for_prompt(process):
        while_starting()
        assert any(line.startswith("Type yes") for line in process.stdout)
        at_prompt()

    return provision(file, "--outbox", "outbox", meanwhile=wait_for_prompt, input="yes\n")


def from_standard_input(**source):
    return provision("/dev/stdin", "--outbox", "outbox", "--yes", **source)


def expect_done(step, run):
    assert run.code == 0 and f"Done: 1. {step}\n" in run.output, run


# Standard input works whether it's a pipe or a file.
expect_done("create group a", from_standard_input(input="group a\n"))
Path("accounts").write_text("group a\ngroup b\n")
with open("accounts") as redirected:
    expect_done("create group b", from_standard_input(stdin=redirected))

# A named pipe is read once.
os.mkfifo("pipe")
run = confirm("pipe", while_starting=lambda: Path("pipe").write_text("group a\n"))
assert (run.code, run.error) == (0, "") and run.output.startswith("Done: 1. remove group b\n"), run

# A file is read again by its name, even if that's a link. A pipe in its place isn't waited for.
changed = (2, "", "provision: the file has changed since the plan was made, so run this again\n")
os.symlink("accounts", "link")
Path("edited").write_text("group a\ngroup c\n")
assert confirm("link", at_prompt=lambda: os.rename("edited", "accounts")) == changed
assert confirm("accounts", at_prompt=lambda: os.rename("pipe", "accounts")) == changed

# The whole answer for a piped file is as for any other.
staff = "user ann ann@example.com Ann Lee\nuser bob bob@example.com\ngroup staff\nrole admin\nmember ann of staff\n"
expect_done("remove group a", from_standard_input(input=staff))
report = "Plan: 1 step\n  1. add bob to staff\nDone: 1. add bob to staff\nThe directory now matches the file.\n"
run = from_standard_input(input=staff + "member bob of staff\n")
assert run == (0, report, ""), run
