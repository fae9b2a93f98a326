# Notes

## Open questions about the spec
- **Should a real run stop moving valves once it finds that another is going?** A resumed run reads
  the log at the start of each hour, and leaves the hour alone if any run has moved a valve in it. But
  two runs that search at the same moment can't see each other's move, so both make theirs,
  despite rule 17. That's one and the same step if they hold the same openings and options. Nor does a
  run take up the other's moves, so its next may be over a step from where the valve really is. For now
  both go on, and the next `--resume` is refused.

## Rules that must always hold
1. After the solver crashes and recovers, its valves are set just as they were before the crash.
2. No valve is ever set below its minimum opening or above its maximum.
3. No valve moves by more than its step in one hour. With `--resume`, that counts the moves of the
   real runs in the log.
4. A setting that leaves any node below its minimum pressure, under that hour's forecast demands, is
   never applied.
5. Of the settings tried that hold every node in its band, the one with the lowest energy is kept.
   With `--look-ahead`, it's the lowest of those from which the best plan starts.
6. If no setting works, the valves stay as they were, and the log says that the hour is unbalanced.
7. A valve change is recorded for replay only once the solver has accepted it.
8. A setting that cuts off a node is never applied, unless that node's minimum pressure and its
   demand that hour are both 0.
9. Outside a rehearsal, no valve moves after the first 30 minutes of its hour, so two hours' steps
   never come close together. At 30 minutes exactly it's too late. A replay isn't a move, and nor is
   resuming.
10. A later hour is shown as `ok` only if the solver found it in band, for its own demands, at a
    setting that the plan reaches within every valve's limits and hourly steps.
11. Looking ahead never costs the present hour: if a setting tried for it works, one that works is
    applied, unless it's too late or the solver stays down.
12. Nothing that's tried for a later hour moves a valve or is recorded for replay.
13. A resumed valve starts exactly where the log's last real run left it.
14. A rehearsal never changes where a later run resumes.
15. No pressure comes from water passing a shut valve or going backwards through a pump, unless a
    cut-off node draws it.
16. A rotated log, once the real run has added an entry, resumes exactly.
17. A resumed real run takes no second step in an hour. That counts every real run's moves in the
    log, whatever their order.

## Other rules
- A node above its maximum pressure rules a setting out, even one that would bring the pressures
  closer. A network that needs more than one hourly step to get into its bands stays unbalanced.
- If the valves allow more than 5,000 settings in an hour, the search is a descent, which tries only
  some. Three valves with a step of 10 already allow 9,261.
- A reload uses the network file as it was when the command started, even if it has since been
  edited or removed.
- Resumed openings that differ from the network file's are the first recorded change, and count
  among those that the log says were replayed.
- A run isn't resumed if it left a valve outside the limits that the network file now gives. Valves
  are matched by name, and the file's name isn't compared with the one in the heading.
- A run's record is garbled or cut short if its heading, a line of its openings, a headline or a move
  can't be read, an hour is missing or repeated, an hour has more or fewer moves than its headline
  says, or a move doesn't start where the run had that valve. Other damage, as to the pressures,
  doesn't matter, and nor does a note that follows an entry, begins with a letter from A to Z, and
  can't be a damaged heading.
- A line may be a damaged heading if it begins or ends as a heading does, has a NUL byte, or is
  unindented and begins with neither such a letter nor an hour. So may any note but a `# ` one, if
  the next entry isn't for its run's next hour. Of several such lines, the nearest is named.
- A valve that a `Resumed:` line leaves out is taken to be new. But the line counts as cut short if
  it has no line break, or if it's the run's last and a rehearsal without `--resume` follows.
- An entry that's out of turn for the rehearsal above it has lost its heading, as a real run's may
  have in a log from before the `Still` lines.
- A log counts as replaced if any of the bytes that the run last saw there have changed, or if the
  run's last write failed. Restated openings mend any damage to that run's own record before them.
- A replaced log doesn't show which of its runs began first. A run that restates its openings there
  overlaps the real run above it, unless that one's hours were over by its own first hour.
- Of two real runs with the same heading, the earlier writes an `Overlap:` line with its next entry.
  A `Still` line straight after the later one's own lines shows an overlap too. But if the log was
  replaced meanwhile, the earlier just restates its openings, and is resumed.
- An entry that has lost its heading uses up its hour if it has a move, as a real run's does.
- If a resumed run can't read the log at the start of an hour, it goes by the moves that it knows of.
- A log that isn't a file, such as standard output, can't be resumed from.
- An hour's moves are one change, which the solver accepts whole or not at all. Trying a setting
  moves nothing, and isn't recorded.
- Energy is compared in whole watt-hours. At equal energy, the setting that moves the valves least
  wins, adding up their moves in percent.
- A setting that crashes the solver twice is passed over, and the search goes on.
- If five attempts at recovery fail, two seconds apart, the hour is unbalanced. So is one whose
  change the solver twice fails to accept. The next hour tries again.
- A search stops after 15 minutes, once the solver has answered, and the best setting so far is
  applied. A descent may try a setting more than once, and the log counts each time.
- Looking ahead follows the hour's own search, and shares its 15 minutes. Outside a rehearsal, it
  also stops 25 minutes into the hour. It settles the later hours in order, so those left `unknown`
  are the furthest.
- A crash while looking ahead counts in the log's recoveries, but not in its settings tried or
  passed over. If recovery fails five times there, the hour is unbalanced, as it is in the search.
- An hour that's too late for its move has no time left to plan from the valves as they stand, so
  each later hour that has a forecast is `unknown`.
- On a larger network, looking ahead may try more settings for the present hour. They count towards
  "the cheapest" in the headline.
- Hours, and their first 30 minutes, go by the machine's clock, even if it's set forward.
- The solver is restarted by a helper process. If that is killed, the command ends with 101.
- An hour is unbalanced if its forecast can't be read, leaves out a node, repeats one, names an
  unknown one, or has a demand outside 0 to 100,000 L/s. Trouble with the first hour's forecast is
  also a warning at the start. Blank rows are ignored.
- The forecast's last row needs its line break. Without one, that row's hour is unbalanced, and
  there's a warning at the start.
- An hour that's over before it can be run, as after a suspend, is unbalanced, and isn't caught up.
  So is one that ends during its search or a recovery, since the setting found is for demands that
  have passed. A `--from` whose hour is over is refused, except in a rehearsal.
- An hour that's late but not over is still searched, and the search isn't cut short to fit the first
  30 minutes. If the best setting needs a move and it's too late, the hour is unbalanced, even if the
  setting held works too.
- An entry that can't be written to the log is printed on standard error, and goes into the log with
  the next. Any that are left after the last of `--hours` are printed again. A signal ends the
  command at once, without another try at the log.
- A line that standard output won't take within two seconds is dropped, and the night goes on.
- The log can't be the network file or the forecast.
- Pumps always run, at one speed, and never pass water backwards. One that delivers nothing still
  draws two thirds of its design power. Reservoirs keep their level.
- A district with no demand has the pressure that it approaches as its demand falls to 0. If only
  pumps feed it, that's the most that any of them gives at no flow.
- A node gets all of its demand, so one whose supply is too weak shows a negative pressure. The
  solver even draws a cut-off node's demand through the shut valve, so in an hour that's unbalanced
  for that reason, the other nodes' pressures are logged as if it were still taken.
- A network is refused if a node has no path to a reservoir, or if a number is beyond 100,000.
