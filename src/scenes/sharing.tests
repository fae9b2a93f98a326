// Runs that write to one log at the same time.
import sim
import server/scenarios { hour, move_clock, run_command, start_command, wait, write_file }
import ./helpers { forecast_tonight, label, log_text, moves_logged, resumed_at, with_tool }

test "two commands that share a log lose no entry" with scenarios {
  with_tool(() => {
    _ = forecast_tonight([20, 22])
    both = [
      start_command("net forecast log --hours 2"),
      start_command("net forecast log --hours 2"),
    ]
    for process in both { expect process.wait_for_exit(2h) == 0 }
    expect moves_logged() == ["50% -> 58%", "50% -> 58%", "58% -> 64%", "58% -> 64%"]
  })
}

// The rehearsal may stop at the very hour, and the very opening, that the real run has reached.
test "a rehearsal during the night doesn't change where the next run resumes" with scenarios {
  with_tool(() => {
    first = forecast_tonight([20, 22, 24])
    process = start_command("net forecast log --hours 2{each("", " --resume")}")
    wait(each(1m, 40m))
    _ = run_command(
      "net forecast log --rehearse --from {first} --hours {each(1..=3)}{each("", " --resume")}"
    )
    expect process.wait_for_exit(2h) == 0 and resumed_at() == "  Resumed: v 64%"
    expect log_text().count("\nStill balancing net from {label(first)}\n") == 1
  })
}

test "a rehearsal and a real run may write to the log in any order" with scenarios {
  with_tool(() => {
    first = forecast_tonight([20, 22, 24])
    move_clock(30m)
    simulate(only: [], () => {
      sim.set_max_delay(100ms)
      both = [
        start_command("net forecast log --from {first} --hours 3 --rehearse"),
        start_command("net forecast log --from {first} --hours 1"),
      ]
      for process in both { expect process.wait_for_exit(10m) == 0 }
    })

    expect resumed_at() == "  Resumed: v 58%"
  })
}

test "of two real runs that overlap, neither is resumed" with scenarios {
  with_tool(() => {
    first = forecast_tonight([20, 19, 22])
    earlier = start_command("net forecast log --hours 3")
    wait(1m)
    later = start_command("net forecast log --from {first + 1h} --hours 1")
    expect earlier.wait_for_exit(3h) == 0 and later.wait_for_exit(1m) == 0
    expect moves_logged().last() == "58% -> 64%"
    expect run_command("net forecast log --resume --hours 1").stderr.contains("runs overlap")
  })
}

test "two resumed runs that search at the same moment make one and the same step" with scenarios {
  with_tool(() => {
    _ = forecast_tonight([20, 22])
    both = List.filled_by(2, _ => start_command("net forecast log --hours 2 --resume"))
    for process in both { expect process.wait_for_exit(2h) is not none }
    expect moves_logged() == ["50% -> 58%", "50% -> 58%", "58% -> 64%", "58% -> 64%"]
    expect run_command("net forecast log --resume --hours 1").stderr.contains("runs overlap")
  })
}

// Without the overlap it's a restart, which a rehearsal or a note mustn't spoil.
test "two real runs with the same heading overlap only if the earlier goes on" with scenarios {
  with_tool(() => {
    _ = forecast_tonight([20])
    earlier = start_command("net forecast log --hours 1")
    wait(1m)
    later = start_command("net forecast log --hours 1")
    wait(1m)
    overlaps = each(true, false)
    (if overlaps { later } else { earlier }).signal(:term)
    match each("nothing", "rehearsal", "note") {
      "rehearsal" => _ = run_command("net forecast log --rehearse --hours 1")
      "note" => write_file("log", "{log_text()}# Seen\n")
      else => {}
    }

    wait(hour)
    ran = run_command("net forecast log --rehearse --hours 1 --resume")
    expect if overlaps { ran.stderr.contains("overlap") } else { ran.stdout.contains(" v 58%\n") }
  })
}
