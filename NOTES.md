# Notes

## Open questions about the spec
- **What if the network file is edited or removed during the night?** A reload uses the file as it
  was when the command started. Changes replayed onto another network could move the wrong valves.
- **Does a setting work if a node is above its maximum pressure?** No. Every node has to be inside
  its band, so an hour is unbalanced even if a move would have brought the pressures closer. A
  network that needs more than one hourly step to get into its bands stays unbalanced.
- **Is the hourly step for each hour of the schedule, or for any 60 minutes?** For each hour of the
  schedule. An hour that runs late can be followed by the next in less than 60 minutes.

## Rules that must always hold
1. After the solver crashes and recovers, its valves are set just as they were before the crash.
2. No valve is ever set below its minimum opening or above its maximum.
3. No valve moves by more than its step in one hour.
4. A setting that leaves any node below its minimum pressure is never applied.
5. Of the settings tried that hold every node in its band, the one with the lowest energy is kept.
6. If no setting works, the valves stay as they were, and the log says that the hour is unbalanced.
7. A valve change is recorded for replay only once the solver has accepted it.
