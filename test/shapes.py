#!/usr/bin/env python3
"""Times an hour of a city of 10,000 nodes in several shapes, each against a plain grid."""
import os
import random
import subprocess
import time
from pathlib import Path

SIDE = 100
NODES = SIDE * SIDE
HOUR = "2027-01-07T22:00:00Z"

GRID = [(node, node + 1) for node in range(NODES) if node % SIDE < SIDE - 1]
GRID += [(node, node + SIDE) for node in range(NODES - SIDE)]

rng = random.Random(1)


def tree(reach):
    """Each node hangs on one of the `reach` before it."""
    return [(rng.randrange(max(node - reach, 0), node), node) for node in range(1, NODES)]


def mains(count, sources):
    return [(rng.choice(sources), end) for end in rng.sample(range(SIDE, NODES), count)]


def renumbered(pipes):
    """The pump stays at n0."""
    numbers = [0] + rng.sample(range(1, NODES), NODES - 1)
    return [(numbers[start], numbers[end]) for start, end in rng.sample(pipes, len(pipes))]


SHAPES = {
    "tree": [((node - 1) // 2, node) for node in range(1, NODES)],
    "grid with trunk mains": GRID + [(0, node) for node in range(399, NODES, 400)],
    "bushy tree": renumbered(tree(NODES)),
    "long tree": renumbered(tree(300)),
    "tree with loops": renumbered(tree(NODES) + mains(100, range(SIDE))),
    "star": [(0, node) for node in range(1, NODES)],
    "grid with many mains": renumbered(GRID + mains(200, [0])),
    "grid with mains from three works": renumbered(GRID + mains(25, [0, 50, 99])),
}


def seconds_for(pipes):
    lines = ["reservoir works 10", "reservoir hill 95", "pump lift works n0 200 50 75",
             "valve feed hill n0 300 8 5 80 5 20"]
    lines += [f"node n{node} 10 0 90" for node in range(NODES)]
    lines += [f"pipe p{at} n{start} n{end} 100 500 110" for at, (start, end) in enumerate(pipes)]
    Path("city.net").write_text("\n".join(lines))
    began = time.monotonic()
    subprocess.run([os.environ["PROGRAM"], "city.net", "city.csv", "/dev/null", "--rehearse", "--from", HOUR,
                    "--hours", "1"], check=True, timeout=600, stdout=subprocess.DEVNULL)
    return time.monotonic() - began


def keeps_up_with_the_grid(pipes):
    """A busy machine can hold up any one run, so there are three tries."""
    return any(seconds_for(pipes) <= 2 * seconds_for(GRID) for _ in range(3))


Path("city.csv").write_text("hour,node,demand\n" + "".join(f"{HOUR},n{node},0.03\n" for node in range(NODES)))
slow = [name for name, pipes in SHAPES.items() if not keeps_up_with_the_grid(pipes)]
assert not slow, slow
