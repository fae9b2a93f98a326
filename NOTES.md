# Notes

## Rules that must always hold
1. After the solver crashes and recovers, its valves are set just as they were before the crash.
2. A valve change is recorded for replay only once the solver has accepted it.
3. No valve is ever set below its minimum opening or above its maximum.
4. No valve moves by more than its step in one hour. So a resumed real run moves nothing in an hour
   for which the log has any real run's move, whatever the order of the runs.
5. Outside a rehearsal, no valve moves after the first 30 minutes of its hour, so two hours' steps
   never come close together. At 30 minutes exactly it's too late. A replay isn't a move, and nor is
   resuming.
6. A setting that leaves any node below its minimum pressure, under that hour's forecast demands, is
   never applied. A node that's cut off counts as below it, unless its minimum and its demand that
   hour are both 0.
7. No pressure comes from water passing a shut valve or going backwards through a pump, unless a
   cut-off node draws it.
8. Of the settings tried that hold every node in its band, the one with the lowest energy is kept.
   With `--look-ahead`, it's the lowest of those from which the best plan starts.
9. If no setting works, no valve moves, and the log says that the hour is unbalanced.
10. A later hour is shown as `ok` only if the solver found it in band, for its own demands, at a
    setting that the plan reaches within every valve's limits and hourly steps.
11. Looking ahead never costs the present hour: if a setting tried for it works, one that works is
    applied, unless it's too late or the solver stays down.
12. Trying a setting, for this hour or a later one, moves no valve and isn't recorded for replay.
13. A resumed valve starts exactly where the log's last real run left it. A rehearsal never changes
    that, and nor does rotating the log, once the real run has added an entry to the new one.
    README.md's limits say where the program falls short of this.

## Other rules
### Searching
- A node above its maximum pressure rules a setting out, even one that would bring the pressures
  closer.
- Energy is compared in whole watt-hours.
- A search stops after 15 minutes, once the solver has answered, and the best setting so far is
  applied. A descent may try a setting more than once, and the log counts each time.
- Looking ahead settles the later hours in order, so those left `unknown` are the furthest.
- On a larger network, looking ahead may try more settings for the present hour. They count towards
  "the cheapest" in the headline.

### Late hours
- An hour that's over before it can be run, as after a suspend, is unbalanced, and isn't caught up.
  So is one that ends during its search or a recovery, since the setting found is for demands that
  have passed. A `--from` whose hour is over is refused, except in a rehearsal.
- An hour that's late but not over gets its whole search. If the best setting needs a move and it's
  too late, the hour is unbalanced, even if the setting held works too. There's then no time left to
  plan, so each later hour that has a forecast is `unknown`.

### Crashes
- A reload uses the network file as it was when the command started, even if it has since been
  edited or removed.
- An hour's moves are one change, which the solver accepts whole or not at all. Resumed openings that
  differ from the network file's are the first change, and count among those that the log says were
  replayed.
- If five attempts at recovery fail, two seconds apart, in the search or while looking ahead, the hour
  is unbalanced. So is one whose change the solver twice fails to accept. The next hour tries again.
- A crash while looking ahead counts in the log's recoveries, but not in its settings tried or
  passed over.
- The solver is restarted by a helper process. If that is killed, the command ends with 101.

### The network and the forecast
- A network is refused if a node has no path to a reservoir, or if a number is beyond 100,000.
- Pumps always run, at one speed. One that delivers nothing still draws two thirds of its design
  power. Reservoirs keep their level.
- A district with no demand has the pressure that it approaches as its demand falls to 0. If only
  pumps feed it, that's the most that any of them gives at no flow.
- A node gets all of its demand, so one whose supply is too weak shows a negative pressure. The
  solver even draws a cut-off node's demand through the shut valve, so in an hour that's unbalanced
  for that reason, the other nodes' pressures are logged as if it were still taken.
- An hour is unbalanced if its forecast can't be read, leaves out a node, repeats one, names an
  unknown one, or has a demand outside 0 to 100,000 L/s. Trouble with the first hour's forecast is
  also a warning at the start. Empty lines, and rows whose cells are all blank, are ignored.
- If the forecast's last row has all of its cells but no line break, that row's hour is unbalanced,
  and there's a warning at the start.

### Writing the log
- The log can't be the network file or the forecast.
- An entry that can't be written to the log is printed on standard error, and goes into the log with
  the next. Any that are left after the last of `--hours` are printed again. A signal ends the
  command at once, without another try at the log.
- A line that standard output won't take within two seconds is dropped, and the night goes on.
- A log counts as replaced if any of the bytes that the run last saw there have changed, or if the
  run's last write failed. Restated openings mend any damage to that run's own record before them.

### Reading the log
- A log that isn't a file, such as standard output, can't be resumed from.
- A `Resumed:` line that leaves out a valve counts as cut short if it has no line break, or if it's
  the run's last and a rehearsal without `--resume` follows.
- A run's record is garbled or cut short if its heading, a line of its openings, a headline or a move
  can't be read, an hour is missing or repeated, an hour has more or fewer moves than its headline
  says, or a move doesn't start where the run had that valve. Other damage, as to the pressures,
  doesn't matter, and nor does a note that follows an entry, begins with a letter from A to Z, and
  can't be a damaged heading.
- A line may be a damaged heading if it begins or ends as a heading does, has a NUL byte, or is
  unindented and begins with neither such a letter nor an hour. So may any note but a `# ` one, if
  the next entry isn't for its run's next hour. Of several such lines, the nearest is named.
- An entry that's out of turn for the rehearsal above it has lost its heading, as a real run's may
  have in a log from before the `Still` lines. An entry that has lost its heading uses up its hour if
  it has a move, as a real run's does.
- A replaced log doesn't show which of its runs began first. A run that restates its openings there
  overlaps the real run above it, unless that one's hours were over by its own first hour.
- Of two real runs with the same heading, the earlier writes an `Overlap:` line with its next entry.
  A `Still` line straight after the later one's own lines shows an overlap too. But if the log was
  replaced meanwhile, the earlier just restates its openings, and is resumed.
- If a resumed run can't read the log at the start of an hour, it goes by the moves that it knows of.
