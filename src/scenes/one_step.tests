// No restart gives an hour a second step.
import server/scenarios {
  HostProcess, move_clock, remove_file, run_command, start_command, wait, write_file,
}
import ../log_line
import ../samples { hillside }
import ./helpers {
  forecast_street, forecast_tonight, full_hour_from, label, log_text, moves_logged, start_evening,
  with_tool, write_forecast,
}

const already_moved = "an earlier run has already moved a valve in this hour\n"

type FewHours = Int where 0 <= it <= 2
type Sequel = left_running | stopped | clock_set_back
data Launch { resumes: Bool, waits: FewHours, is_left_for: FewHours, sequel: Sequel }

// The run in between moves nothing, so the last real run doesn't show the move.
test "a restart doesn't move a valve a second step in the same hour" with scenarios {
  with_tool(() => {
    first = forecast_tonight([20])
    expect start_command("net forecast log --hours 1").wait_for_exit(1h) == 0
    wait(10m)
    again = first + each(-5m, 0m, 10m)
    forecast_street(again, [22, 22, 22])
    for _ in 0..2 {
      ran = run_command("net forecast log --resume --from {again} --hours 1")
      expect ran.exit_code == 1
      expect ran.stdout.ends_with("an earlier run has already moved a valve in this hour\n")
    }

    process = start_command("net forecast log --resume --from {again} --hours 3")
    wait(49m)
    expect moves_logged() == ["50% -> 58%"]
    expect process.wait_for_exit(2h) == 1 and moves_logged() == ["50% -> 58%", "58% -> 64%"]
  })
}

test "a restart may move a valve in the very next hour" with scenarios {
  with_tool(() => {
    _ = forecast_tonight([20, 22])
    for _ in 0..2 {
      expect start_command("net forecast log --resume --hours 1").wait_for_exit(2h) == 0
      wait(1m)
    }

    expect moves_logged() == ["50% -> 58%", "58% -> 64%"]
  })
}

test "a rehearsal's move doesn't use up an hour, and a rehearsal may try one again" with scenarios {
  with_tool(() => {
    first = forecast_tonight([10])
    move_clock(30m)
    tonight = "net forecast log --resume --from {first} --hours 1"
    expect run_command(tonight).exit_code == 0 and moves_logged().is_empty()
    forecast_street(first, [20])
    for options in [" --rehearse", ""] { expect run_command("{tonight}{options}").exit_code == 0 }
    forecast_street(first, [22])
    expect run_command("{tonight} --rehearse").exit_code == 0
    expect moves_logged() == ["50% -> 58%", "50% -> 58%", "58% -> 64%"]
  })
}

test "after the clock is set back, a resumed run takes no second step in any hour" with scenarios {
  with_tool(() => {
    first = forecast_tonight([20, 22])
    expect start_command("net forecast log --hours 2").wait_for_exit(2h) == 0
    move_clock(first + 5m - Clock.now())
    forecast_street(first, [24, 24, 24])
    process = start_command("net forecast log --resume --from {first} --hours 3")
    expect process.wait_for_exit(3h) == 1 and process.stdout().count(already_moved) == 2
    expect moves_logged() == ["50% -> 58%", "58% -> 64%", "64% -> 69%"]
  })
}

test "a rotated log still shows the hours that have had their step" with scenarios {
  with_tool(() => {
    first = forecast_tonight([20, 20])
    var process = start_command("net forecast log --hours 2")
    wait(40m)
    if each(false, true) {
      process.signal(:term)
      process = start_command("net forecast log --hours 1 --resume")
      wait(1m)
    }

    remove_file("log")
    expect process.wait_for_exit(1h) == 0
    forecast_street(first + 50m, [22])
    expect run_command("net forecast log --resume --from {first + 50m} --hours 1").stdout
      .ends_with(already_moved)
  })
}

// Every hour wants a move. Each run's hours begin at a minute of their own, since two runs that
// search at the same moment can't see each other's move. The model reads the log in the plainest
// way.
test "of any real runs, a resumed one takes no second step, and just an overlap is refused" (
  launches: [Launch; 4],
) with scenarios {
  with_tool(() => {
    first = start_evening()
    move_clock(30m)
    firsts = [1m, 2m, 3m, 4m].map(minutes => first - 4h + minutes)
    write_forecast(firsts, List.filled(16, ["town,60"]))
    write_file("net", hillside.replace("50 60", "0 99"))
    var processes = List<HostProcess>(), resumed = Set<Text>()
    for at, launch in launches {
      from = full_hour_from(Clock.now() - 30m) + 1h * launch.waits + 1m * (at + 1)
      if launch.resumes { resumed.add(" net from {label(from)}") }
      options = "--from {from} --hours 3{if launch.resumes { " --resume" } else { "" }}"
      processes.push(start_command("net forecast log {options}"))
      wait(1h * launch.is_left_for + 5m + 10s, jumps: 300)  // Longer jumps would wake two together.
      if launch.sequel is :stopped { processes[at].signal(:term) }
      if launch.sequel is :clock_set_back { move_clock(-1h) }
    }

    for process in processes { process.signal(:term) }
    var last_run = "", writer = "", moved_in = List<Moment>(), overlaps = false
    log = log_text()
    for line in log.lines() {
      match log_line.parse(line) {
        :balancing(name, _) => (last_run, writer, overlaps) = (name, name, false)
        :still_balancing(name, _) => writer = name
        :headline(start, move_count) => {
          overlaps = overlaps or writer != last_run
          is_second = resumed.has(writer) and moved_in.any(other => other - 1h < start < other + 1h)
          expect move_count == if is_second { 0 } else { 1 }
          if move_count > 0 { moved_in.push(start) }
        }
        else => {}
      }
    }

    ran = run_command("net forecast log --rehearse --hours 1 --resume")
    expect (ran.exit_code == 2) == overlaps and ran.stderr.contains("overlap") == overlaps
  })
}
