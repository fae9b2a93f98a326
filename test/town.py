"""The example town, and how the scripts rehearse it with the built program."""
import os
from datetime import datetime, timedelta
from pathlib import Path

EXAMPLE = Path(__file__).parent.parent / "example"
TOWN = (EXAMPLE / "town.net").read_text()
EVENING = {"station": 2, "market": 12, "harbour": 8, "school": 6, "heights": 4}
MIDNIGHT = datetime(2027, 1, 7)

# With so few iterations allowed, the solver aborts on an hour with no demand.
HARD_TOWN = TOWN + "iterations 9\n"

# The program logs its hours in local time.
os.environ["TZ"] = "UTC"


def timestamp(hour):
    return f"{hour:%Y-%m-%dT%H:%M:%SZ}"


def forecast(scales, first=MIDNIGHT):
    """Has an hour for each of `scales`, with that many times the evening's demands."""
    rows = [f"{timestamp(first + timedelta(hours=at))},{node},{demand * scale}\n"
            for at, scale in enumerate(scales) for node, demand in EVENING.items()]
    return "hour,node,demand\n" + "".join(rows)


def rehearsal(files, hours, *options):
    """The command line that rehearses from midnight. `files` are the network, the forecast and the log."""
    return [os.environ["PROGRAM"], *files, "--rehearse", "--from", timestamp(MIDNIGHT), "--hours", str(hours),
            *options]
