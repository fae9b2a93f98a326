// A plain night, its forecast, and mistakes at the start. scenes/ has the command's other tests.
import sim
import server/scenarios {
  CommandResult, HostProcess, hour, move_clock, read_file, remove_file, run_command, set_disk_fault,
  start_command, wait, write_file,
}
import ./log_line
import ./samples { hillside, street }
import ./scenes/helpers {
  Demand, Rows, forecast_street, forecast_tonight, full_hour_from, log_text, moves_logged,
  resumed_at, start_evening, ten_at_night, with_tool, write_forecast,
}

const rehearsal = "net forecast log --rehearse --from 2027-01-07T23:00:00+01:00 --hours 3"

type Mishap =
  | removed
  | emptied
  | cut(keep: u16)
  | lost_start(size: u16)
  | overwritten_at_same_size
  | replaced_by_older_log
  | rehearsed(resumes: Bool)
  | disk_full

data TroubledHour { mishaps: [Mishap?; 2], demands: [Demand; 2] }

fn TroubledHour.rows(self) -> Rows { ["a,{@demands[0]}", "b,{@demands[1]}"] }

const two_streets: Text = "{street}node b 0 48 60\nvalve w r b 100 2 0 100 10 50\n"
const older_log = "Balancing net from 1999-01-06 22:00 +0000\n  Resumed: v 61%, w 55%\n"

fn Mishap.happen(self) {
  log = log_text()
  match self {
    :removed => if read_file("log") is not none { remove_file("log") }
    :emptied => write_file("log", "")
    :cut(keep) => write_file("log", log[..Int(keep) % (log.size + 1)])
    :lost_start(size) => write_file("log", log[Int(size) % (log.size + 1)..])
    :overwritten_at_same_size => write_file("log", "\n".repeat(log.size))
    :replaced_by_older_log => write_file("log", older_log.replace("55%", "54%"))
    :rehearsed(resumes) => {
      _ = run_command(
        "net forecast log --rehearse --hours 2{if resumes { " --resume" } else { "" }}"
      )
    }
    :disk_full => {}  // It has to last until the hour's entry.
  }
}

const already_moved = "an earlier run has already moved a valve in this hour\n"

type FewHours = Int where 0 <= it <= 2
type Sequel = left_running | stopped | clock_set_back
data Launch { resumes: Bool, waits: FewHours, is_left_for: FewHours, sequel: Sequel }

test "a night's log has each hour's moves and pressures" with scenarios {
  with_tool(() => {
    forecast_street(ten_at_night(), [20, 40])
    ran = run_command(rehearsal)
    expect ran.exit_code == 1 and ran.stderr == ""
    expect log_text() == """
      Rehearsing net from 2027-01-07 22:00 +0000
      2027-01-07 22:00 +0000  balanced, 1 valve moved, 0.000 kWh
        Tried 21 settings.
        valve v  50% -> 58%
        node a  48.04 m  (48 to 60)
      2027-01-07 23:00 +0000  UNBALANCED, no valve moved: no setting tried holds every node in its band
        Tried 21 settings.
        node a  42.14 m  (48 to 60) LOW
      2027-01-08 00:00 +0000  UNBALANCED, no valve moved: forecast: it has no demands for this hour

      """
    expect ran.stdout.lines() == log_text().lines().filter(line => not line.starts_with(" "))
  })
}

test "a forecast that's missing costs only that hour" with scenarios {
  with_tool(() => {
    first = forecast_tonight([20, 20])
    remove_file("forecast")
    process = start_command("net forecast log")
    wait(hour)
    expect process.stderr().contains("warning") and log_text().contains("no such file")

    forecast_street(first, [20, 20])
    wait(hour)
    expect moves_logged() == ["50% -> 58%"] and process.exit_code() is none
    process.signal(:term)
    expect process.wait_for_exit(1m) is not none
  })
}

test "a last row with no line break is a warning, and costs only its hour" with scenarios {
  with_tool(() => {
    forecast_street(ten_at_night(), [20, 40])
    write_file("forecast", (read_file("forecast") else "").trim_suffix("0\n"))
    expect run_command(rehearsal).stderr
      == "rebalancer: warning: forecast: its last row has no line break, so it won't be used\n"
    expect moves_logged() == ["50% -> 58%"]
    expect log_text().contains("23:00 +0000  UNBALANCED, no valve moved: forecast: its last row")
  })
}

test "two commands that share a log lose no entry" with scenarios {
  with_tool(() => {
    _ = forecast_tonight([20, 22])
    both = [
      start_command("net forecast log --hours 2"),
      start_command("net forecast log --hours 2"),
    ]
    for process in both { expect process.wait_for_exit(2h) == 0 }
    expect moves_logged() == ["50% -> 58%", "50% -> 58%", "58% -> 64%", "58% -> 64%"]
  })
}

test "a mistake at the start exits with 2" with scenarios {
  with_tool(() => {
    forecast_street(ten_at_night(), [20, 40])
    write_file("bad", "node a 0 20\n")
    for (arguments, message) in [
      ("bad forecast log", "bad: line 1: the maximum pressure is missing"),
      ("gone forecast log", "\"gone\": no such file or folder"),
      ("net forecast net", "the log can't be one of the inputs"),
      ("net forecast forecast", "the log can't be one of the inputs"),
      ("net forecast nowhere/log", "\"nowhere/log\": no such file or folder"),
      ("net forecast log --from 1969-01-01T00:00:00Z", "the hour at --from is over"),
    ] {
      expect run_command(arguments)
        == CommandResult { exit_code: 2, stderr: "rebalancer: {message}\n" }
    }

    expect run_command("net forecast log --rehearse").exit_code == 2
    expect run_command("net forecast log --hours 0").exit_code == 2
    expect read_file("log") is none and read_file("net") == street
  })
}

test "the log can't be a forecast that has yet to be written" with scenarios {
  with_tool(() => {
    ran = run_command("net forecast {each("forecast", "./forecast")} --rehearse --hours 1")
    expect ran.exit_code == 2 and ran.stderr == "rebalancer: the log can't be one of the inputs\n"
    expect read_file("forecast") == ""
  })
}

test "the night starts on a full hour of local time" {
  india = zone.parse_posix("IST-5:30") else panic("that's a zone")
  now = time.parse("2027-01-07T16:10:00Z") else panic("that's a time")
  expect label(next_full_hour(now, india), india) == "2027-01-07 22:00 +0530"
  expect next_full_hour(now + 20m, india) == now + 20m
}

// The rehearsal may stop at the very hour, and the very opening, that the real run has reached.
test "a rehearsal during the night doesn't change where the next run resumes" with scenarios {
  with_tool(() => {
    first = forecast_tonight([20, 22, 24])
    process = start_command("net forecast log --hours 2{each("", " --resume")}")
    wait(each(1m, 40m))
    _ = run_command(
      "net forecast log --rehearse --from {first} --hours {each(1..=3)}{each("", " --resume")}"
    )
    expect process.wait_for_exit(2h) == 0 and resumed_at() == "  Resumed: v 64%"
    expect log_text().count("\nStill balancing net from {helpers.label(first)}\n") == 1
  })
}

test "a rehearsal and a real run may write to the log in any order" with scenarios {
  with_tool(() => {
    first = forecast_tonight([20, 22, 24])
    move_clock(30m)
    simulate(only: [], () => {
      sim.set_max_delay(100ms)
      both = [
        start_command("net forecast log --from {first} --hours 3 --rehearse"),
        start_command("net forecast log --from {first} --hours 1"),
      ]
      for process in both { expect process.wait_for_exit(10m) == 0 }
    })

    expect resumed_at() == "  Resumed: v 58%"
  })
}

test "of two real runs that overlap, neither is resumed" with scenarios {
  with_tool(() => {
    first = forecast_tonight([20, 19, 22])
    earlier = start_command("net forecast log --hours 3")
    wait(1m)
    later = start_command("net forecast log --from {first + 1h} --hours 1")
    expect earlier.wait_for_exit(3h) == 0 and later.wait_for_exit(1m) == 0
    expect moves_logged().last() == "58% -> 64%"
    expect run_command("net forecast log --resume --hours 1").stderr.contains("runs overlap")
  })
}

test "a run starts on a new line after a cut, and in a log that's been removed" with scenarios {
  with_tool(() => {
    write_file("log", "  node a  4")
    _ = forecast_tonight([20, 22])
    process = start_command("net forecast log --hours 2")
    wait(40m)
    expect log_text().starts_with("  node a  4\nBalancing net from ")
    remove_file("log")
    expect process.wait_for_exit(1h) == 0 and log_text().lines().size == 7
    expect log_text().lines()[1] == "  Openings: v 58%."
  })
}

test "a run says who it is in a log that's been rotated, and is resumed from there" with scenarios {
  with_tool(() => {
    first = forecast_tonight([20])
    process = start_command("net forecast log --hours 1")
    wait(1m)
    if each(true, false) { remove_file("log") } else { write_file("log", "") }
    expect process.wait_for_exit(1h) == 0
    expect log_text().starts_with("Still balancing net from {helpers.label(first)}\n")
    expect resumed_at() == "  Resumed: v 58%"
  })
}

// The model is a rehearsal of the same night, in a log that's left alone.
test "whatever befalls the log, the run's next entry makes it resume exactly" (
  hours: [TroubledHour; 3],
  resumes: Bool,
) with scenarios {
  set_time_limit(120s)
  with_tool(() => {
    first = start_evening()
    write_forecast([first], hours.map(troubled => troubled.rows()))
    write_file("net", two_streets)
    for name in ["log", "calm"] { write_file(name, older_log) }
    options = "--from {first} --hours 3{if resumes { " --resume" } else { "" }}"
    _ = run_command("net forecast calm --rehearse {options}")
    var left: List<Text> = if resumes { ["v 61%", "w 55%"] } else { ["v 50%", "w 50%"] }
    calm = read_file("calm") else ""
    for line in calm.lines() {
      if line.words().list() is ["valve", valve, _, "->", to] {
        left[if valve == "v" { 0 } else { 1 }] = "{valve} {to}"
      }
    }

    process = start_command("net forecast log {options}")
    wait(1m)
    for at, troubled in hours {
      for mishap in troubled.mishaps.filter_map(mishap => mishap) { mishap.happen() }
      if at < 2 and troubled.mishaps.has(:disk_full) { set_disk_fault(:full) }
      wait(hour)
      set_disk_fault(:ok)
    }

    expect process.exit_code() is some(0 | 1)
    expect resumed_at() == "  Resumed: {left.join(", ")}"
  })
}

test "after the clock is set back, a resumed run takes no second step in any hour" with scenarios {
  with_tool(() => {
    first = forecast_tonight([20, 22])
    expect start_command("net forecast log --hours 2").wait_for_exit(2h) == 0
    move_clock(first + 5m - Clock.now())
    forecast_street(first, [24, 24, 24])
    process = start_command("net forecast log --resume --from {first} --hours 3")
    expect process.wait_for_exit(3h) == 1 and process.stdout().count(already_moved) == 2
    expect moves_logged() == ["50% -> 58%", "58% -> 64%", "64% -> 69%"]
  })
}

// Every hour wants a move. Each run's hours begin at a minute of their own, since two runs that
// search at the same moment can't see each other's move. The model reads the log in the plainest
// way.
test "of any real runs, a resumed one takes no second step, and just an overlap is refused" (
  launches: [Launch; 4],
) with scenarios {
  with_tool(() => {
    first = start_evening()
    move_clock(30m)
    firsts = [1m, 2m, 3m, 4m].map(minutes => first - 4h + minutes)
    write_forecast(firsts, List.filled(16, ["town,60"]))
    write_file("net", hillside.replace("50 60", "0 99"))
    var processes = List<HostProcess>(), resumed = Set<Text>()
    for at, launch in launches {
      from = full_hour_from(Clock.now() - 30m) + 1h * launch.waits + 1m * (at + 1)
      if launch.resumes { resumed.add(" net from {helpers.label(from)}") }
      options = "--from {from} --hours 3{if launch.resumes { " --resume" } else { "" }}"
      processes.push(start_command("net forecast log {options}"))
      wait(1h * launch.is_left_for + 5m + 10s, jumps: 300)  // Longer jumps would wake two together.
      if launch.sequel is :stopped { processes[at].signal(:term) }
      if launch.sequel is :clock_set_back { move_clock(-1h) }
    }

    for process in processes { process.signal(:term) }
    var last_run = "", writer = "", moved_in = List<Moment>(), overlaps = false
    log = log_text()
    for line in log.lines() {
      match log_line.parse(line) {
        :balancing(name, _) => (last_run, writer, overlaps) = (name, name, false)
        :still_balancing(name, _) => writer = name
        :headline(start, move_count) => {
          overlaps = overlaps or writer != last_run
          is_second = resumed.has(writer) and moved_in.any(other => other - 1h < start < other + 1h)
          expect move_count == if is_second { 0 } else { 1 }
          if move_count > 0 { moved_in.push(start) }
        }
        else => {}
      }
    }

    ran = run_command("net forecast log --rehearse --hours 1 --resume")
    expect (ran.exit_code == 2) == overlaps and ran.stderr.contains("overlap") == overlaps
  })
}

test "two resumed runs that search at the same moment make one and the same step" with scenarios {
  with_tool(() => {
    _ = forecast_tonight([20, 22])
    both = List.filled_by(2, _ => start_command("net forecast log --hours 2 --resume"))
    for process in both { expect process.wait_for_exit(2h) is not none }
    expect moves_logged() == ["50% -> 58%", "50% -> 58%", "58% -> 64%", "58% -> 64%"]
    expect run_command("net forecast log --resume --hours 1").stderr.contains("runs overlap")
  })
}

// Without the overlap it's a restart, which a rehearsal or a note mustn't spoil.
test "two real runs with the same heading overlap only if the earlier goes on" with scenarios {
  with_tool(() => {
    _ = forecast_tonight([20])
    earlier = start_command("net forecast log --hours 1")
    wait(1m)
    later = start_command("net forecast log --hours 1")
    wait(1m)
    overlaps = each(true, false)
    (if overlaps { later } else { earlier }).signal(:term)
    match each("nothing", "rehearsal", "note") {
      "rehearsal" => _ = run_command("net forecast log --rehearse --hours 1")
      "note" => write_file("log", "{log_text()}# Seen\n")
      else => {}
    }

    wait(hour)
    ran = run_command("net forecast log --rehearse --hours 1 --resume")
    expect if overlaps { ran.stderr.contains("overlap") } else { ran.stdout.contains(" v 58%\n") }
  })
}

test "a rotated log still shows the hours that have had their step" with scenarios {
  with_tool(() => {
    first = forecast_tonight([20, 20])
    var process = start_command("net forecast log --hours 2")
    wait(40m)
    if each(false, true) {
      process.signal(:term)
      process = start_command("net forecast log --hours 1 --resume")
      wait(1m)
    }

    remove_file("log")
    expect process.wait_for_exit(1h) == 0
    forecast_street(first + 50m, [22])
    expect run_command("net forecast log --resume --from {first + 50m} --hours 1").stdout
      .ends_with(already_moved)
  })
}

test "real runs that overlap in a rotated log are refused" with scenarios {
  with_tool(() => {
    first = forecast_tonight([20, 22])
    earlier = start_command("net forecast log --hours 1")
    wait(1m)
    remove_file("log")
    later = start_command("net forecast log --from {first + each(-5m, 1h)}")
    wait(1m)
    later.signal(:term)
    expect earlier.wait_for_exit(1h) == 0
    expect run_command("net forecast log --resume --rehearse --hours 1").stderr.contains("overlap")
  })
}

// The run in between moves nothing, so the last real run doesn't show the move.
test "a restart doesn't move a valve a second step in the same hour" with scenarios {
  with_tool(() => {
    first = forecast_tonight([20])
    expect start_command("net forecast log --hours 1").wait_for_exit(1h) == 0
    wait(10m)
    again = first + each(-5m, 0m, 10m)
    forecast_street(again, [22, 22, 22])
    for _ in 0..2 {
      ran = run_command("net forecast log --resume --from {again} --hours 1")
      expect ran.exit_code == 1
      expect ran.stdout.ends_with("an earlier run has already moved a valve in this hour\n")
    }

    process = start_command("net forecast log --resume --from {again} --hours 3")
    wait(49m)
    expect moves_logged() == ["50% -> 58%"]
    expect process.wait_for_exit(2h) == 1 and moves_logged() == ["50% -> 58%", "58% -> 64%"]
  })
}

test "a rehearsal's move doesn't use up an hour, and a rehearsal may try one again" with scenarios {
  with_tool(() => {
    first = forecast_tonight([10])
    move_clock(30m)
    tonight = "net forecast log --resume --from {first} --hours 1"
    expect run_command(tonight).exit_code == 0 and moves_logged().is_empty()
    forecast_street(first, [20])
    for options in [" --rehearse", ""] { expect run_command("{tonight}{options}").exit_code == 0 }
    forecast_street(first, [22])
    expect run_command("{tonight} --rehearse").exit_code == 0
    expect moves_logged() == ["50% -> 58%", "50% -> 58%", "58% -> 64%"]
  })
}

test "a restart may move a valve in the very next hour" with scenarios {
  with_tool(() => {
    _ = forecast_tonight([20, 22])
    for _ in 0..2 {
      expect start_command("net forecast log --resume --hours 1").wait_for_exit(2h) == 0
      wait(1m)
    }

    expect moves_logged() == ["50% -> 58%", "58% -> 64%"]
  })
}
