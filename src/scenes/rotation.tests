// A log that's removed, emptied or replaced during the night.
import server/scenarios {
  hour, read_file, remove_file, run_command, set_disk_fault, start_command, wait, write_file,
}
import ../samples { street }
import ./helpers {
  Demand, Rows, forecast_tonight, label, log_text, resumed_at, start_evening, with_tool,
  write_forecast,
}

type Mishap =
  | removed
  | emptied
  | cut(keep: u16)
  | lost_start(size: u16)
  | overwritten_at_same_size
  | replaced_by_older_log
  | rehearsed(resumes: Bool)
  | disk_full

data TroubledHour { mishaps: [Mishap?; 2], demands: [Demand; 2] }

fn TroubledHour.rows(self) -> Rows { ["a,{@demands[0]}", "b,{@demands[1]}"] }

const two_streets: Text = "{street}node b 0 48 60\nvalve w r b 100 2 0 100 10 50\n"
const older_log = "Balancing net from 1999-01-06 22:00 +0000\n  Resumed: v 61%, w 55%\n"

fn Mishap.happen(self) {
  log = log_text()
  match self {
    :removed => if read_file("log") is not none { remove_file("log") }
    :emptied => write_file("log", "")
    :cut(keep) => write_file("log", log[..Int(keep) % (log.size + 1)])
    :lost_start(size) => write_file("log", log[Int(size) % (log.size + 1)..])
    :overwritten_at_same_size => write_file("log", "\n".repeat(log.size))
    :replaced_by_older_log => write_file("log", older_log.replace("55%", "54%"))
    :rehearsed(resumes) => {
      _ = run_command(
        "net forecast log --rehearse --hours 2{if resumes { " --resume" } else { "" }}"
      )
    }
    :disk_full => {}  // It has to last until the hour's entry.
  }
}

test "a run starts on a new line after a cut, and in a log that's been removed" with scenarios {
  with_tool(() => {
    write_file("log", "  node a  4")
    _ = forecast_tonight([20, 22])
    process = start_command("net forecast log --hours 2")
    wait(40m)
    expect log_text().starts_with("  node a  4\nBalancing net from ")
    remove_file("log")
    expect process.wait_for_exit(1h) == 0 and log_text().lines().size == 7
    expect log_text().lines()[1] == "  Openings: v 58%."
  })
}

test "a run says who it is in a log that's been rotated, and is resumed from there" with scenarios {
  with_tool(() => {
    first = forecast_tonight([20])
    process = start_command("net forecast log --hours 1")
    wait(1m)
    if each(true, false) { remove_file("log") } else { write_file("log", "") }
    expect process.wait_for_exit(1h) == 0
    expect log_text().starts_with("Still balancing net from {label(first)}\n")
    expect resumed_at() == "  Resumed: v 58%"
  })
}

// The model is a rehearsal of the same night, in a log that's left alone.
test "whatever befalls the log, the run's next entry makes it resume exactly" (
  hours: [TroubledHour; 3],
  resumes: Bool,
) with scenarios {
  set_time_limit(120s)
  with_tool(() => {
    first = start_evening()
    write_forecast([first], hours.map(troubled => troubled.rows()))
    write_file("net", two_streets)
    for name in ["log", "calm"] { write_file(name, older_log) }
    options = "--from {first} --hours 3{if resumes { " --resume" } else { "" }}"
    _ = run_command("net forecast calm --rehearse {options}")
    var left: List<Text> = if resumes { ["v 61%", "w 55%"] } else { ["v 50%", "w 50%"] }
    calm = read_file("calm") else ""
    for line in calm.lines() {
      if line.words().list() is ["valve", valve, _, "->", to] {
        left[if valve == "v" { 0 } else { 1 }] = "{valve} {to}"
      }
    }

    process = start_command("net forecast log {options}")
    wait(1m)
    for at, troubled in hours {
      for mishap in troubled.mishaps.filter_map(mishap => mishap) { mishap.happen() }
      if at < 2 and troubled.mishaps.has(:disk_full) { set_disk_fault(:full) }
      wait(hour)
      set_disk_fault(:ok)
    }

    expect process.exit_code() is some(0 | 1)
    expect resumed_at() == "  Resumed: {left.join(", ")}"
  })
}

test "real runs that overlap in a rotated log are refused" with scenarios {
  with_tool(() => {
    first = forecast_tonight([20, 22])
    earlier = start_command("net forecast log --hours 1")
    wait(1m)
    remove_file("log")
    later = start_command("net forecast log --from {first + each(-5m, 1h)}")
    wait(1m)
    later.signal(:term)
    expect earlier.wait_for_exit(1h) == 0
    expect run_command("net forecast log --resume --rehearse --hours 1").stderr.contains("overlap")
  })
}
