# Notes

## Open questions about the spec
- **What if the network file is edited or removed during the night?** A reload uses the file as it
  was when the command started. Changes replayed onto another network could move the wrong valves.
- **Does a setting work if a node is above its maximum pressure?** No. Every node has to be inside
  its band, so an hour is unbalanced even if a move would have brought the pressures closer. A
  network that needs more than one hourly step to get into its bands stays unbalanced.
- **Should an hour look ahead?** It doesn't. Opening the valves for one hour's lowest energy can leave
  them more than a step from any setting that works when demand then falls quickly.
- **Where do the valves start if the command itself is restarted?** At the network file's openings.
  The recorded changes last only as long as the command, so update the file from the log first.
- **Is the hourly step for each hour of the schedule, or for any 60 minutes?** For each hour of the
  schedule. After a late `--from` or a suspend, a valve can move two steps within seconds. The
  alternative is to wait 60 minutes between moves, so that one late hour delays those after it.
- **Should more than 5,000 settings be tried in full?** They aren't, and three valves with a step of
  10 already allow 9,261. On a five-node town with those, the descent missed the lowest energy in 52
  of 344 drawn hours, by up to 6.5%. Trying all would be quick there, but not in a city.
- **May shut valves cut off a node that has no demand?** They may, if their minimum opening is 0. Its
  pressure then comes from a small leak that the solver gives each shut valve, so it can be logged
  as in its band while it has no supply. The alternative is to count such a node as low, which would
  leave a network with a part that's shut off on purpose always unbalanced.
- **What if the solver hangs, and doesn't crash?** The command waits for it, and logs nothing. The
  C code always ends within its `iterations`, but a process that's been stopped doesn't. A time
  limit could log those hours as unbalanced, though it couldn't restart the solver.
- **Can the forecast's last row go without a line break?** No, though CSV allows it: 16.8 that's cut
  off as the file is written would read as 1. That row's hour is unbalanced, and there's a warning at
  the start. If the forecast is always replaced whole, the row could be accepted.

## Rules that must always hold
1. After the solver crashes and recovers, its valves are set just as they were before the crash.
2. No valve is ever set below its minimum opening or above its maximum.
3. No valve moves by more than its step in one hour.
4. A setting that leaves any node below its minimum pressure, under that hour's forecast demands, is
   never applied.
5. Of the settings tried that hold every node in its band, the one with the lowest energy is kept.
6. If no setting works, the valves stay as they were, and the log says that the hour is unbalanced.
7. A valve change is recorded for replay only once the solver has accepted it.

## Other rules
- An hour's moves are one change, which the solver accepts whole or not at all. Trying a setting
  moves nothing, and isn't recorded.
- Energy is compared in whole watt-hours. At equal energy, the setting that moves the valves least
  wins, adding up their moves in percent.
- A setting that crashes the solver twice is passed over, and the search goes on.
- If five attempts at recovery fail, two seconds apart, the hour is unbalanced. So is one whose
  change the solver twice fails to accept. The next hour tries again.
- A search stops after 15 minutes, once the solver has answered, and the best setting so far is
  applied. A descent may try a setting more than once, and the log counts each time.
- The solver is restarted by a helper process. If that is killed, the command ends with 101.
- An hour is unbalanced if its forecast can't be read, leaves out a node, repeats one, names an
  unknown one, or has a demand outside 0 to 100,000 L/s. Trouble with the first hour's forecast is
  also a warning at the start. Blank rows are ignored.
- An hour that's over before it can be run, as after a suspend, is unbalanced, and isn't caught up.
  So is one that ends during its search or a recovery, since the setting found is for demands that
  have passed. A `--from` whose hour is over is refused, except in a rehearsal.
- An entry that can't be written to the log is printed on standard error, and goes into the log with
  the next. Any that are left after the last of `--hours` are printed again. A signal ends the
  command at once, without another try at the log.
- A line that standard output won't take within two seconds is dropped, and the night goes on.
- The log can't be the network file or the forecast.
- Pumps always run, at one speed, and never pass water backwards. One that delivers nothing still
  draws two thirds of its design power. Reservoirs keep their level.
- A node gets all of its demand, so one that can't be supplied shows a negative pressure.
- A network is refused if a node has no path to a reservoir, or if a number is beyond 100,000.
