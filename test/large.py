#!/usr/bin/env python3
"""Rebalances a city of 2,500 nodes and 8 valves, and checks the log against the network file."""
import os
import random
import re
import subprocess
import sys
from pathlib import Path

SIDE = int(sys.argv[1]) if len(sys.argv) > 1 else 50
VALVES = int(sys.argv[2]) if len(sys.argv) > 2 else 8
HOURS = ["2027-01-07T22:00:00Z", "2027-01-07T23:00:00Z"]
LOW, HIGH, STEP = 30, 60, 5

rng = random.Random(1)
nodes = [f"n{x}_{y}" for x in range(SIDE) for y in range(SIDE)]
lines = ["reservoir works 10", "reservoir hill 95", "pump lift works n0_0 200 50 75"]
lines += [f"node {node} {rng.uniform(8, 15):.1f} {LOW} {HIGH}" for node in nodes]
for x in range(SIDE):
    for y in range(SIDE):
        for to_x, to_y in (x + 1, y), (x, y + 1):
            if max(to_x, to_y) < SIDE:
                lines.append(f"pipe p{len(lines)} n{x}_{y} n{to_x}_{to_y} 100 {rng.choice([200, 300])} 110")
for valve, node in enumerate(rng.sample(nodes, VALVES)):
    lines.append(f"valve v{valve} hill {node} 100 {VALVES ** 2 / 8} 5 80 {STEP} 20")
rng.shuffle(lines)
Path("city.net").write_text("\n".join(lines))
rows = [f"{hour},{node},{rng.uniform(0, 500 / len(nodes)):.4f}\n" for hour in HOURS for node in nodes]
Path("city.csv").write_text("hour,node,demand\n" + "".join(rows))

subprocess.run([os.environ["PROGRAM"], "city.net", "city.csv", "city.log", "--rehearse", "--from", HOURS[0],
                "--hours", str(len(HOURS))], check=True, timeout=600)

log = Path("city.log").read_text()
pressures = [float(pressure) for pressure in re.findall(r"^  node \S+ +(\S+) m", log, re.M)]
assert len(pressures) == len(HOURS) * len(nodes)
assert all(LOW <= pressure <= HIGH for pressure in pressures)

openings = {}
for valve, before, after in re.findall(r"^  valve (\S+) +(\d+)% -> (\d+)%", log, re.M):
    assert int(before) == openings.get(valve, 20) and abs(int(after) - int(before)) <= STEP
    openings[valve] = int(after)
assert openings and all(5 <= opening <= 80 for opening in openings.values())

subprocess.run([os.environ["PROGRAM"], "city.net", "city.csv", "ahead.log", "--rehearse", "--from", HOURS[0],
                "--hours", "1", "--look-ahead", "1"], check=True, timeout=600, env={**os.environ, "TZ": "UTC"})
assert "\n  Ahead: 23:00 ok\n" in Path("ahead.log").read_text()
