"""Runs the built program for the scripts beside this file."""
import os
import subprocess
from typing import NamedTuple


class Run(NamedTuple):
    code: int
    output: str
    error: str


def provision(file, *options, directory="ldap", settings=None, meanwhile=None, stdin=subprocess.PIPE, input=None):
    """Starts a run, passes its process to `meanwhile`, types `input`, and waits for it to end."""
    process = subprocess.Popen(
        [os.environ["PROGRAM"], file, "--directory", directory, "--from", "it@example.com", *options],
        env=settings or {},
        stdin=stdin,
        stdout=subprocess.PIPE,
        stderr=subprocess.PIPE,
        encoding="utf-8",
    )
    try:
        if meanwhile:
            meanwhile(process)
        output, error = process.communicate(input, timeout=30)
    finally:
        process.kill()
    return Run(process.returncode, output, error)
