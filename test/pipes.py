#!/usr/bin/env python3
"""Runs the built program on files that are piped in, and on ones that change at the prompt."""
import os
import subprocess
from pathlib import Path


def command(file):
    options = "--directory ldap --from it@example.com --outbox outbox"
    return [os.environ["PROGRAM"], file, *options.split()]


def provision(file, while_starting=lambda: None, at_prompt=lambda: None):
    """Confirms the plan after `at_prompt`, and returns the exit code and what's printed then."""
    process = subprocess.Popen(
        command(file),
        stdin=subprocess.PIPE,
        stdout=subprocess.PIPE,
        stderr=subprocess.STDOUT,
        encoding="utf-8",
    )
    try:
        while_starting()
        assert any(line.startswith("Type yes") for line in process.stdout)
        at_prompt()
        output, _ = process.communicate("yes\n", timeout=30)
    finally:
        process.kill()
    return process.returncode, output


def expect_done(step, **standard_input):
    result = subprocess.run(
        command("/dev/stdin") + ["--yes"], capture_output=True, timeout=30, **standard_input
    )
    assert result.returncode == 0 and f"Done: 1. {step}\n".encode() in result.stdout, result


# Standard input works whether it's a pipe or a file.
expect_done("create group a", input=b"group a\n")
Path("accounts").write_text("group a\ngroup b\n")
with open("accounts") as redirected:
    expect_done("create group b", stdin=redirected)

# A named pipe is read once.
os.mkfifo("pipe")
code, output = provision("pipe", while_starting=lambda: Path("pipe").write_text("group a\n"))
assert code == 0 and output.startswith("Done: 1. remove group b\n"), output

# A file is read again by its name, even if that's a link. A pipe in its place isn't waited for.
changed = (2, "provision: the file has changed since the plan was made, so run this again\n")
os.symlink("accounts", "link")
Path("edited").write_text("group a\ngroup c\n")
assert provision("link", at_prompt=lambda: os.rename("edited", "accounts")) == changed
assert provision("accounts", at_prompt=lambda: os.rename("pipe", "accounts")) == changed

# The whole answer for a piped file is as for any other.
staff = "user ann ann@example.com Ann Lee\nuser bob bob@example.com\ngroup staff\nrole admin\nmember ann of staff\n"
expect_done("remove group a", input=staff.encode())
result = subprocess.run(
    command("/dev/stdin") + ["--yes"], capture_output=True, timeout=30, encoding="utf-8", input=staff + "member bob of staff\n"
)
report = "Plan: 1 step\n  1. add bob to staff\nDone: 1. add bob to staff\nThe directory now matches the file.\n"
assert (result.returncode, result.stdout) == (0, report), result
