#!/usr/bin/env python3
"""Looks 12 hours ahead on the largest network whose choice is exact, where every setting is swept."""
import os
import subprocess
from pathlib import Path

# The ranges allow 100 * 100 * 2 settings, and the steps 49 * 51 * 2 in an hour.
Path("wide.net").write_text("""reservoir hill 92
node town 20 0 99
valve one hill town 100 8 1 100 24 50
valve two hill town 100 8 1 100 25 50
valve three hill town 100 8 1 2 1 1
""")

# Any setting works at 1 L/s, and none at 900.
demands = [1] * 7 + [900] * 5 + [1]
rows = [f"2027-01-07T{hour:02}:00:00Z,town,{demand}\n" for hour, demand in enumerate(demands)]
Path("wide.csv").write_text("hour,node,demand\n" + "".join(rows))

subprocess.run([os.environ["PROGRAM"], "wide.net", "wide.csv", "wide.log", "--rehearse", "--hours", "1",
                "--from", "2027-01-07T00:00:00Z", "--look-ahead", "12"],
               check=True, timeout=600, env={**os.environ, "TZ": "UTC"})

outlooks = [f"{hour:02}:00 {'ok' if demands[hour] == 1 else 'at risk'}" for hour in range(1, 13)]
log = Path("wide.log").read_text()
assert log.splitlines()[2:4] == ["  Ahead: " + ", ".join(outlooks), "  Tried 4,998 settings."], log
