#!/usr/bin/env python3
"""Resumes the built program: after real crashes, and from a long log, a rotated one and a stream."""
import os
import subprocess
import sys
from datetime import datetime, timedelta, timezone
from pathlib import Path

from town import HARD_TOWN, TOWN, forecast, rehearsal, timestamp

LAST_NIGHT = "Balancing town.net from 2027-01-06 22:00 +0000\n  Resumed: north 27%, east 36%\n"
LOGGED_HOURS = int(sys.argv[1]) if len(sys.argv) > 1 else 300


def rehearse(network, log, hours, *options, csv="town.csv", stdout=subprocess.PIPE):
    Path("town.net").write_text(network)
    return subprocess.run(rehearsal(["town.net", csv, log], hours, *options),
                          stdout=stdout, stderr=subprocess.PIPE, text=True, timeout=300)


def crash_after_resuming():
    """The solver aborts all through the first hour, and the second is as if the file had the openings."""
    edited = HARD_TOWN.replace("5     20\n", "5     27\n").replace("8     25\n", "8     36\n")
    Path("resumed.log").write_text(LAST_NIGHT)
    assert rehearse(HARD_TOWN, "resumed.log", 2, "--resume").returncode == 1
    assert rehearse(edited, "edited.log", 2).returncode == 1
    (first, second), (_, expected) = [Path(log).read_text().split("2027-01-07 01:00")
                                      for log in ("resumed.log", "edited.log")]
    assert "replaying 1 change." in first and "valve north  27% -> " in second, (first, second)
    assert second == expected, (second, expected)


def crash_on_every_setting():
    """The resumed opening is replayed after each crash, and the hour isn't blamed on the network."""
    network = ("reservoir works 10\nreservoir hill 92\nnode town 12 50 60\npump lift works town 40 50 75\n"
               "valve feed hill town 100 8 5 80 5 20\niterations 1\n")
    Path("hillside.csv").write_text("hour,node,demand\n2027-01-07T00:00:00Z,town,45\n")
    Path("hillside.log").write_text("Balancing a.net from 2027-01-06 22:00 +0000\n"
                                    "2027-01-06 22:00 +0000  balanced, 1 valve moved, 23.928 kWh\n"
                                    "  valve feed  20% -> 25%\n")
    ran = rehearse(network, "hillside.log", 1, "--resume", csv="hillside.csv")
    assert ran.returncode == 1 and ran.stdout.splitlines()[1:] == [
        "  Resumed: feed 25%",
        "2027-01-07 00:00 +0000  UNBALANCED, no valve moved: the solver crashed on every setting tried"], ran.stdout
    assert "22 crashes of the solver by reloading and replaying 1 change." in Path("hillside.log").read_text()


def long_log():
    """One real run, with the pressures of 10,000 nodes for each hour."""
    pressures = "".join(f"  node n{node:<5}  45.00 m  (30 to 60)\n" for node in range(10_000))
    with open("long.log", "w") as log:
        log.write(LAST_NIGHT)
        for at in range(LOGGED_HOURS):
            hour = datetime(2027, 1, 6, 22) + timedelta(hours=at)
            log.write(f"{hour:%Y-%m-%d %H:%M} +0000  balanced, 1 valve moved, 1.000 kWh\n"
                      f"  valve north  {27 + at % 2}% -> {28 - at % 2}%\n{pressures}")
    ran = rehearse(TOWN, "long.log", 1, "--resume")
    assert ran.stdout.splitlines()[1] == f"  Resumed: north {27 + LOGGED_HOURS % 2}%, east 36%", ran
    os.remove("long.log")


def rotated_log(rotate):
    """A real run's log is rotated before its hour, and a rehearsal is the first to write to the new one."""
    Path("live.log").write_text(LAST_NIGHT)
    now = datetime.now(timezone.utc)
    busy_hour = forecast([1.5], now)
    Path("live.net").write_text(TOWN.replace("8     25\n", "0     25\n"))  # The east valve can't move.

    # With a pipe for a forecast, the run waits for this script once it has written its heading.
    os.mkfifo("live.csv")
    run = subprocess.Popen([os.environ["PROGRAM"], "live.net", "live.csv", "live.log", "--resume",
                            "--from", timestamp(now), "--hours", "1"], stdout=subprocess.DEVNULL)
    try:
        with open("live.csv", "w") as pipe:
            rotate("live.log")
            rehearse(TOWN, "live.log", 2)
            Path("next.csv").write_text(busy_hour)
            os.replace("next.csv", "live.csv")
            pipe.write(busy_hour)
        assert run.wait(120) == 0
    finally:
        run.kill()
    os.remove("live.csv")
    resumed = rehearse(TOWN, "live.log", 1, "--resume").stdout
    assert "\n  Resumed: north 32%, east 36%\n" in resumed, Path("live.log").read_text()


def stream_for_a_log():
    """It can be written as before, even if it leads to a file, but can't be resumed from."""
    piped = rehearse(TOWN, "/dev/stdout", 2).stdout
    with open("printed", "w") as printed:
        rehearse(TOWN, "/dev/stdout", 2, stdout=printed)
    assert piped.count("  Tried ") == 2 and "Still" not in piped and Path("printed").read_text() == piped
    for log in "/dev/stdout", "/dev/null":
        ran = rehearse(TOWN, log, 1, "--resume")
        assert (ran.returncode, ran.stdout) == (2, "") and "can't resume" in ran.stderr, ran


Path("town.csv").write_text(forecast([0, 1.5]))
crash_after_resuming()
crash_on_every_setting()
long_log()
rotated_log(lambda log: os.rename(log, "old.log"))
rotated_log(lambda log: os.truncate(log, 0))
stream_for_a_log()
