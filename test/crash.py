#!/usr/bin/env python3
"""Crashes the real solver under the built program, and compares the night with a calm one."""
import os
import re
import signal
import subprocess
import time
from pathlib import Path

from town import HARD_TOWN, TOWN, forecast, rehearsal

signal.alarm(300)


def start(name, hours, *options):
    return subprocess.Popen(rehearsal([f"{name}.net", f"{name}.csv", f"{name}.log"], hours, *options),
                            stdout=subprocess.DEVNULL, stderr=open(f"{name}.err", "w"))


def entries(name):
    return re.split(r"^(?=2027-)", Path(f"{name}.log").read_text(), flags=re.M)[1:]


def run(name, network, scales, exit_code, *options):
    Path(f"{name}.net").write_text(network)
    Path(f"{name}.csv").write_text(forecast(scales))
    assert start(name, len(scales), *options).wait() == exit_code, Path(f"{name}.err").read_text()[-2000:]
    return entries(name)


def descendants(pid):
    lists = Path(f"/proc/{pid}/task").glob("*/children")
    children = [int(child) for path in lists for child in path.read_text().split()]
    return children + [below for child in children for below in descendants(child)]


def hard_hour():
    """The solver aborts on the hour with no demand, and the others are as on a calm night."""
    scales = [1.5, 1.5, 0, 1.5]
    calm = run("calm", TOWN, scales, 1)
    hard = run("hard", HARD_TOWN, scales, 1)
    assert "Recovered" not in "".join(calm)
    assert "UNBALANCED" in hard[2] and "replaying 2 changes" in hard[2], hard[2]
    assert "valve north  30% -> " in calm[3], calm[3]
    assert hard[:2] + hard[3:] == calm[:2] + calm[3:], hard


def hard_hour_ahead():
    """The crashes come while it looks ahead, and the hour is balanced all the same."""
    hard = run("ahead", HARD_TOWN, [1.5, 1.5, 0], 1, "--look-ahead", "1")
    assert "balanced, 2 valves moved" in hard[1] and "valve north  25% -> 30%" in hard[1], hard[1]
    assert "\n  Ahead: 02:00 at risk\n  Tried 187 settings.\n  Recovered from " in hard[1], hard[1]
    assert "replaying 1 change." in hard[1] and "Passed over" not in hard[1], hard[1]
    assert "replaying 2 changes." in hard[2], hard[2]


def killed_while_idle():
    """The solver is killed between hours, after its file has been overwritten."""
    scales = [1.5, 1.5, 1.5]
    calm = run("steady", TOWN, scales, 0)
    Path("killed.net").write_text(TOWN)

    # With a pipe for a forecast, the program waits for this script each time that it reads it:
    # once as it starts, and then once an hour. Each read gets a pipe of its own.
    os.mkfifo("killed.csv")
    program = start("killed", len(scales))
    try:
        for read in range(1 + len(scales)):
            with open("killed.csv", "w") as pipe:
                os.mkfifo("next.csv")
                os.replace("next.csv", "killed.csv")
                if read == len(scales):
                    Path("killed.net").write_text("not a network\n")
                    solver = descendants(program.pid)[-1]
                    os.kill(solver, signal.SIGKILL)
                    time.sleep(0.5)
                pipe.write(forecast(scales))
        assert program.wait() == 0, Path("killed.err").read_text()
    finally:
        program.kill()

    recovery = "  Recovered from 1 crash of the solver by reloading and replaying 2 changes.\n"
    killed = entries("killed")
    assert recovery in killed[2], killed[2]
    assert [entry.replace(recovery, "") for entry in killed] == calm, killed


hard_hour()
hard_hour_ahead()
killed_while_idle()
