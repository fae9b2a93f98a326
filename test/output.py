#!/usr/bin/env python3
"""Runs the example night with each kind of broken standard output, and compares the logs."""
import os
import subprocess
from pathlib import Path

from town import EXAMPLE


def night(name, stdout):
    arguments = [EXAMPLE / "town.net", EXAMPLE / "forecast.csv", f"{name}.log", "--rehearse"]
    ran = subprocess.run([os.environ["PROGRAM"], *arguments, "--from", "2027-01-07T22:00:00Z", "--hours", "3"],
                         stdout=stdout, timeout=120)
    return ran.returncode, Path(f"{name}.log").read_text()


def closed_pipe():
    reader, writer = os.pipe()
    os.close(reader)
    return writer


def full_disk():
    return os.open("/dev/full", os.O_WRONLY)


def unread_pipe():
    _, writer = os.pipe()
    os.set_blocking(writer, False)
    try:
        while True:
            os.write(writer, b"x" * 4096)
    except BlockingIOError:
        os.set_blocking(writer, True)
        return writer


calm = night("calm", subprocess.DEVNULL)
assert calm[0] == 0 and calm[1].count("  balanced, ") == 3, calm
for broken in closed_pipe, full_disk, unread_pipe:
    outcome = night(broken.__name__, broken())
    assert outcome == calm, (broken.__name__, outcome)
