# Reviews
The bugs below have since been fixed, but for the first review's 5 and 6, and the notes in its 3 that
give exit 2. A note that begins with `# ` never does.

## 2027-01-07, after `--resume`
**Tried** on the built program: real runs and rehearsals that share a log, restarts within an hour,
and logs that are rotated, cut, garbled, annotated, linked, unable to grow or also standard output.
Also odd names, time zones and forecasts. These showed nothing wrong:
- 25 kills of the solver after resuming, on 2,500 nodes. The log matched a calm run's, apart from
  the `Recovered` lines.
- Looking ahead on 250 small networks, against a separate exhaustive search.
- A city of 10,000 nodes and 8 valves, in about the time that README.md gives.

The cases below use this a.net, with 45 L/s at `town` each hour, so a first hour moves `feed` from
20% to 25%:

    reservoir works 10
    reservoir hill 92
    node town 12 50 60
    pump lift works town 40 50 75
    valve feed hill town 100 8 5 80 5 20

In a log, `MOVE 06 22 20 25` is short for this entry:

    2027-01-06 22:00 +0000  balanced, 1 valve moved, 23.928 kWh
      Tried 11 settings.
      valve feed  20% -> 25%
      node town  55.44 m  (50 to 60)

### Bugs, worst first
1. **After the log is rotated during a night, `--resume` silently drops the moves that it holds.**
   - Input: start a real run. After its heading, and before its hour, rename or empty night.log.
     The run then logs `feed 20% -> 25%` in the new night.log. Run again with `--resume`.
   - Right: `Resumed: feed 25%` (rule 13), or at least exit 2, since the record is cut short.
     README.md also says that a run which finds the log changed first writes `Still balancing`.
   - Seen: no `Still` line. The next run starts at 20%, with no warning, and exits with 0. With
     `--from` in the same hour, it moves the valve again. If a rehearsal writes to the new log first,
     the `Still balancing` line is there, but the next run still starts at 20%.

2. **After a rehearsal, a real run with a garbled heading is skipped, and an older one is resumed.**
   - Input: `--resume` on this log, or with NUL bytes in place of the garbled line.

         Balancing a.net from 2027-01-06 22:00 +0000
         MOVE 06 22 20 25
         Rehearsing a.net from 2027-01-07 22:00 +0000
           Resumed: feed 25%
         MOVE 07 22 25 30
         Balxncing a.net from 2027-01-07 22:00 +0000
           Resumed: feed 25%
         MOVE 07 22 25 30
         MOVE 07 23 30 35

   - Right: exit 2, as it does without the rehearsal's lines. NOTES.md calls a record garbled if its
     heading can't be read, and by rule 14 a rehearsal changes nothing.
   - Seen: `Resumed: feed 25%` and exit 0, though the valve was left at 35%. If the garbled heading
     is the log's only one, it starts at 20%, also with no warning. So does a log saved as UTF-16.

3. **A note in the log can hide the moves after it, or stop `--resume`.**
   - Input: `--resume` on this log, whose note was added after the night.

         Balancing a.net from 2027-01-06 22:00 +0000
         MOVE 06 22 20 25
         Rehearsing this gave the same. AB
         MOVE 06 23 25 30

   - Right: `Resumed: feed 30%`, as with the note `Seen, AB`. NOTES.md says that a note which begins
     with a letter and follows an entry doesn't matter.
   - Seen: `Resumed: feed 25%` and exit 0. It's the same for the initial `R` or `S` on a line alone.
     These notes give exit 2, even at the log's end: `Überprüft, AB`, `Проверено`,
     `Still balancing fine at midnight` and `Checked by AB 2027-01-07 06:00 +0000`.

4. **A resumed run takes a second step in an hour, if two real runs overlapped.**
   - Input: start real run A for hour H. Before H, start real run B from H + 1, and stop it. A then
     logs `feed 20% -> 25%` under `Still balancing`, and ends. Change H's demand to 30, and run
     `--resume --from H` within the first 30 minutes of H.
   - Right: the hour is unbalanced. README.md says so if an earlier run has moved a valve in it, and
     rule 3 counts the moves of the real runs in the log.
   - Seen: `balanced`, with `feed 20% -> 16%`. That's 9 from where A had just put it, with a step of 5.

5. **A rehearsal turns a refusal into a wrong start.**
   - Input: a night that leaves `feed` at 25%, and then the next real run's heading, cut off just
     before its line break. Rehearse without `--resume`, and then run with it.
   - Right: exit 2, as it does before the rehearsal (rule 14).
   - Seen: `Resumed: feed 20%` and exit 0.

6. **A forecast line that holds only spaces or a tab makes the whole forecast unusable.**
   - Input: a valid forecast, with such a line at its end.
   - Right: it's ignored, as an empty line is. NOTES.md says that blank rows are ignored.
   - Seen: a warning, and `UNBALANCED … a row has a different number of cells than the header`.

### Gaps for the owner to decide
Each was tried, and is either documented or allowed by the spec, but could hurt.
- **A second real run, started by mistake and stopped at once, hides the rest of the night.** In
  bug 4, `--resume` goes by B, as the ticket says, and starts at 20% though the log shows 25%. And if
  the same command runs twice for the same hours, the next `--resume` is refused as garbled.
- **A move that never reached the log is forgotten.** After a run that couldn't write its last entry
  and exited with 3, the next `--resume` started at 20%, not 25%, with no warning.
- **An empty or missing log means the file's openings, with no warning.** So rotating the log by day
  undoes `--resume`.
- **Another network's run is resumed** if its valves have the same names. A valve that's missing from
  the `Resumed:` line starts at the file's opening, with no warning.
- **A rehearsal can turn a resume into a refusal,** despite rule 14. It does if a power cut leaves NUL
  bytes in place of its heading, or if a valve was added after a real run that has no entries.
- **Sending standard output to the log** (`>> night.log`) repeats the headlines, so the next
  `--resume` is refused.
- **A solver that hangs stops the night silently.** Nothing was logged until it was let go on.
- **Valves more than a step from any setting that works never move,** even with `--look-ahead`.
  With `feed` at 5%, every hour was unbalanced.
- **The descent can miss every setting that works.** It did on 3 of 400 variants of the example town,
  with three valves, steps of 10 and bands of half a metre.
- **Two unlike pumps can crash the solver on a tiny network,** even with `iterations 100000`. Take
  a.net with the hill at 80, the town at `13 20 60`, and pumps of `200 31 75` and `10 38 75`. At 15,
  20 or 40 L/s, one or two of the 11 settings are passed over.

## 2027-01-07, second review
This looked where the review above didn't, and the program hasn't changed since. **Tried** on the
built program: networks of other shapes than a grid, idle and shut districts, odd forecasts, signals
and stalled output. Real runs of several hours were tried by shifting the clock that the process
sees. These showed nothing wrong:
- Summer time starting (rehearsed) and ending (real, and resumed in the repeated hour), zones offset
  by half an hour, and a clock set back or forward while one run goes on.
- 2,100 random networks with up to three pumps, a booster or a shut district. One setting in all was
  passed over. Shut districts of up to 1,000 nodes didn't crash the solver.
- 800 nights of the descent with `--look-ahead 1`. No hour shown as `ok` was then unbalanced.
- 14,688 crashes in one run, with no growth in memory or open files.
- `nohup`, a stop and continue, and kills, which left no process behind.
- A forecast of 120 MB with `--look-ahead 12` (6 seconds), and 40 valves on 2,500 nodes (44 seconds).

### Bugs, worst first
1. **A city with branches or trunk mains takes minutes where README.md says seconds, and can be left
   unbalanced though a setting works.**
   - Input: rehearse one hour of this network of 10,000 nodes, with 0.03 L/s at each. `I` goes from
     0 to 9999, there's no `p0`, and `J` is `(I - 1) / 2`, rounded down.

         reservoir works 10
         reservoir hill 95
         pump lift works n0 200 50 75
         node nI 10 58 90
         pipe pI nJ nI 100 500 110
         valve a hill n0 100 8 5 80 5 20
         valve b hill n0 100 8 5 80 5 20
         valve c hill n0 300 8 5 80 5 20

   - Right: balanced. With all three valves at 25%, the program itself gives 59.31 m at the lowest
     node, and 115.479 kWh. With the same pipes laid as 100 lines from `n0`, it tries all 1,331
     settings in under 3 minutes, and applies that one.
   - Seen: 15 minutes, `Tried 294 settings`, `UNBALANCED`, and the nodes left `LOW`. One setting takes
     about 3 seconds.
   - With 8 valves, README.md gives 35 seconds for 10,000 nodes, and names no shape. A grid of 100 by
     100 took 33. With 25 mains added from the pump's corner to evenly spaced nodes, it was stopped
     after 15 minutes and 96 settings. A random tree took 11 minutes.

2. **A district with no demand, behind a pump and a shut valve, gets a pressure that the pump can't
   give.** It's as if water came through the valve and went backwards through the pump, which
   NOTES.md rules out.
   - Input: this network, with a demand of 0 at `town`.

         reservoir works 10
         reservoir hill 92
         node town 12 50 70
         pump lift works town 40 50 75
         valve feed hill town 100 8 0 80 5 5

   - Right: `feed 5% -> 0%` and 64.67 m, which is the pump's pressure at no flow. That's what the
     program says for a demand of 0.001.
   - Seen: `UNBALANCED`, with the town left at `80.00 m HIGH`. It takes the shut valve to give 72.33 m.
   - With a band of `70 75`, it shuts the valve and logs `balanced` at 72.33 m, though the pump
     can't hold the minimum (rule 4). With the hill at 200, it logs 126.33 m behind the shut valve.

3. **After the clock is set back, a resumed run moves a valve again in an hour that had a move.**
   - Input: a.net, as in the review above. A real run moves `feed` at 22:00 and at 23:00, and is
     stopped. Set the clock back to 22:05, and run with `--resume` and `--from` 22:00.
   - Right: 22:00 is unbalanced. README.md says so if an earlier run has moved a valve in the hour,
     and by rule 3 the log's moves count. A run that isn't restarted makes no such move.
   - Seen: `balanced`, with `feed 30% -> 35%`, seconds after the step to 30%. Only 23:00 is refused.

### Gaps for the owner to decide
Each was tried, and is either documented or allowed by the spec, but could hurt.
- **Swapping FORECAST and LOG spoils the forecast.** If the log exists, the command warns, goes on,
  and adds its entries to the forecast file. The right command then finds every hour unbalanced.
- **A network file that's cut short can be accepted, with no warning.** Without its last line, the
  example town is `balanced` with no `east` valve. An opening of `25` cut to `2` is taken as 2%, if
  the valve's limits allow that.
- **One bad row spoils every hour of the forecast.** It's so for an impossible date in another month,
  a repeated header, and a last row cut before its demand. NOTES.md's line on a missing line break
  reads as if only that row's hour were lost.
- **A forecast that's being rewritten on the hour costs that hour.** It was whole a second later, but
  isn't read again.
- **Some forecast trouble gives no warning at the start:** a misspelt node in a later hour, or a
  forecast that's piped in, which leaves every hour unbalanced. Rows for the half hour are ignored,
  even with twice the demand.
- **If standard error isn't being read, a log that's briefly locked stops the night.** On 2,500
  nodes, the next hour wasn't run until the entry had been read from standard error.
- **Looking ahead at an hour that crashes the solver is slow, and is repeated every hour.** On the
  example town with `iterations 9`, and no demand six hours ahead, each hour took 80 seconds and
  7,344 crashes, and printed 2.5 MB on standard error.
