// When an hour is run, and when it's too late to move a valve.
import sim
import server/scenarios { move_clock, run_command, start_command, wait, write_file }
import ../flaky { SlowSolver }
import ../network { Move }
import ../samples { town }
import ../solver { Model, Solution, Solver }
import ./helpers {
  forecast_street, forecast_tonight, log_text, moves_logged, start_evening, town_rows, with_tool,
  write_forecast,
}

const too_late = "UNBALANCED, no valve moved: it was too late in the hour to move a valve"

type SecondInHour = Int where 0 <= it < 3600
type SolveSeconds = Int where 0 <= it <= 60
data Suspend { after: SecondInHour, lasts: SecondInHour }

shared type MoveTimes { times: List<Moment> = [] }
shared port Moves = MoveTimes { note, noted }

fn MoveTimes.note(edit self, now: Moment) { @times.push(now) }

fn MoveTimes.noted(self) -> List<Moment> { @times }

// Notes when the valves move.
data WatchedSolver { seconds: SolveSeconds }

WatchedSolver is Solver {
  forward load, network, openings, change_count

  fn solve(self, model: Model, change_count: Size, moves: [Move], demands: [F64]) -> Solution {
    Sim.delay(@seconds * 1000)
    model.solve(change_count, moves, demands)
  }

  fn set_valves(self, model: Model, change_count: Size, moves: [Move]) {
    Moves.note(Clock.now())
    model.set_valves(change_count, moves)
  }
}

test "it waits for each hour, and reads the forecast again" with scenarios {
  with_tool(() => {
    first = forecast_tonight([20, 20])
    process = start_command("net forecast log --hours 2")
    wait(29m)
    expect moves_logged().is_empty()
    wait(2m)
    expect moves_logged() == ["50% -> 58%"]

    forecast_street(first, [20, 22])
    wait(58m)
    expect moves_logged().size == 1
    expect process.wait_for_exit(2m) == 0
    expect moves_logged() == ["50% -> 58%", "58% -> 64%"]
  })
}

test "hours that pass in a suspend are logged, and not caught up" with scenarios {
  with_tool(() => {
    _ = forecast_tonight([20, 22, 20])
    process = start_command("net forecast log --hours 3")
    wait(1m)
    move_clock(2h + 45m)
    expect process.wait_for_exit(5m) == 1
    expect log_text().count("the hour was over") == 2 and moves_logged() == ["50% -> 58%"]
  })
}

// The street's 21 settings take over ten minutes.
test "a setting that's found after its hour isn't applied" with scenarios, Solver = SlowSolver {} {
  with_tool(() => {
    first = forecast_tonight([20, 18])
    move_clock(first + 55m - Clock.now())
    process = start_command("net forecast log --from {first} --hours 2")
    expect process.wait_for_exit(1h) == 1
    expect log_text().count("UNBALANCED, no valve moved: the hour was over before its setting") == 1
    expect moves_logged() == ["50% -> 52%"]
  })
}

test "after a late --from, a valve doesn't move two steps within seconds" with scenarios {
  with_tool(() => {
    first = start_evening()
    move_clock(first + 59m + 56s - Clock.now())
    write_forecast([first], List.filled(2, town_rows(160)))
    write_file("town", town)
    expect start_command("town forecast log --from {first} --hours 2").wait_for_exit(1m) == 1
    expect log_text().lines().filter(line => line.contains("valve east"))
      == ["  valve east   25% -> 33%"]
    expect log_text().lines()[1].ends_with(too_late)
  })
}

test "an hour that's too late for its move logs the pressures as they stand" with scenarios {
  with_tool(() => {
    first = forecast_tonight([20])
    process = start_command("net forecast log --hours 1")
    wait(1m)
    move_clock(first + each(30m, 58m) - Clock.now())
    expect process.wait_for_exit(2m) == 1
    expect log_text()
      .ends_with("{too_late}\n  Tried 21 settings.\n  node a  47.36 m  (48 to 60) LOW\n")
  })
}

test "a late hour that needs no move is balanced" with scenarios {
  with_tool(() => {
    first = forecast_tonight([10])
    move_clock(first + 59m - Clock.now())
    expect run_command("net forecast log --from {first} --hours 1").exit_code == 0
    expect log_text().contains("balanced, 0 valves moved, 0.000 kWh\n  Tried 21 settings.\n")
  })
}

// The search takes ten and a half minutes.
test "a search has to end in its hour's first half" with scenarios, Solver = SlowSolver {} {
  with_tool(() => {
    first = forecast_tonight([20])
    late = each(19m, 20m)
    move_clock(first + late - Clock.now())
    exit_code = start_command("net forecast log --from {first} --hours 1").wait_for_exit(1h)
    if late == 19m {
      expect exit_code == 0 and moves_logged() == ["50% -> 58%"]
    } else {
      expect exit_code == 1 and moves_logged().is_empty() and log_text().contains(too_late)
    }
  })
}

test "however time is lost, two steps are over half an hour apart" (
  late: SecondInHour,
  seconds: SolveSeconds,
  suspends: [Suspend; 2],
) with scenarios, Moves = MoveTimes {}, Solver = WatchedSolver { seconds } {
  with_tool(() => {
    // Each of these hours needs a move.
    first = forecast_tonight([18, 19, 20])
    move_clock(first + 1s * late - Clock.now())
    process = start_command("net forecast log --from {first} --hours 3")
    for suspend in suspends {
      wait(1s * suspend.after)
      move_clock(1s * suspend.lasts)
    }

    expect process.wait_for_exit(4h) is not none
    times = Moves.noted()
    expect times.size == moves_logged().size
    for at in 1..times.size { expect times[at] - times[at - 1] > 30m }
    for moved in times { expect (moved - first).micros() % 1h.micros() < 30m.micros() }
  })
}

test "a rehearsal moves valves however late it is" with scenarios {
  with_tool(() => {
    first = forecast_tonight([20])
    move_clock(first + each(45m, 2h) - Clock.now())
    expect run_command("net forecast log --rehearse --from {first} --hours 1").exit_code == 0
    expect moves_logged() == ["50% -> 58%"]
  })
}

test "setting the clock back doesn't repeat an hour" with scenarios {
  with_tool(() => {
    _ = forecast_tonight([20, 22])
    process = start_command("net forecast log --hours 2")
    wait(31m)
    move_clock(-1h)
    wait(100m)
    expect moves_logged() == ["50% -> 58%"]
    expect process.wait_for_exit(1h) == 0
  })
}
