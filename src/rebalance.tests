import clock { FakeClock }
import sim
import ./flaky { Fault, FlakySolver, Process, SolverProcess }
import ./samples { evening, town }
import ./solver { Solver }

with Process = SolverProcess {}, Solver = FlakySolver {}

test "the valves open a step an hour, as long as that saves energy" {
  var session = Session.load(town)
  busy = evening.map(demand => demand * 1.5)
  expect rebalance(edit session, busy).outcome is :balanced(_)
  expect session.journal.openings == [25, 33]
  expect rebalance(edit session, busy).before == [25, 33]
  expect session.journal.openings == [30, 41]
}

test "if no setting works, the valves stay as they were" {
  var session = Session.load(town)
  expect rebalance(edit session, [90.0; 5]).outcome is :no_setting_works(some(held))
    and held.setting == [20, 25]
  expect session.journal.openings == [20, 25] and Process.accepted().is_empty()
}

test "if the solver stays down, the valves stay as they were" {
  sim.allow_panics(100)
  var session = Session.load(town)
  Process.set_down(true)
  expect rebalance(edit session, evening).outcome is :solver_down
  expect session.journal.openings == [20, 25]
}

type Load = Int where 0 <= it <= 30
data Hour { tenths_of_evening: Load, faults: List<Fault> }

// This judges each hour by what the solver holds, and by the numbers in the town's file.
test "no night of demands and crashes breaks a rule" (hours: [Hour; 3]) {
  sim.allow_panics(1000)
  var session = Session.load(town), held: List<Opening> = [20, 25]
  for hour in hours {
    demands = evening.map(demand => demand * F64(hour.tenths_of_evening) / 10.0)
    Process.plan(hour.faults)
    round = rebalance(edit session, demands)
    Process.plan([])

    // Any call restores a solver that was down.
    trial = session.solve(session.journal.openings, demands) else panic("the solver is up")
    var now: List<Opening> = [20, 25]
    for change in Process.accepted() {
      for move in change { now[move.valve] = move.to }
    }

    expect 5 <= now[0] <= 80 and (now[0] - held[0]).abs() <= 5
    expect 10 <= now[1] <= 90 and (now[1] - held[1]).abs() <= 8
    if round.outcome is :balanced(chosen) {
      expect chosen.setting == now and chosen.solution == trial.solution
      for at, least in [30.0, 30.0, 30.0, 30.0, 25.0] {
        expect trial.solution.pressures[at] >= least
      }
    } else {
      expect now == held
    }

    held = now
  }
}

test "a recovery that outlasts the hour doesn't carry its change into the next"
    with Clock = FakeClock.new() {
  sim.allow_panics(2)
  var session = Session.load(town)

  // The solver answers for all 187 settings. Then it crashes on the change, and stays down for 2 s.
  Process.plan(List.filled(187, Fault.nothing) + [:crashes_before, :crashes_before])
  Clock.jump_after(1s, 1h)  // The machine is suspended meanwhile.
  round = rebalance(edit session, evening, Clock.now())
  expect round.outcome is :hour_over and round.recoveries == 1
  expect session.journal.openings == [20, 25] and Process.accepted().is_empty()
}

test "a recovery that outlasts the first 30 minutes replays the old change, and makes no new one" {
  sim.allow_panics(2)
  var session = Session.load(town)
  busy = evening.map(demand => demand * 1.5)
  expect rebalance(edit session, busy).outcome is :balanced(_)

  crash = each(Fault.crashes_before, Fault.crashes_after)
  Process.plan(List.filled(187, Fault.nothing) + [crash, :crashes_before])
  round = rebalance(edit session, busy, Clock.now() + 1s - 30m)
  expect round.outcome is :too_late_to_move(some(held)) and held.setting == [25, 33]
  expect round.recoveries == 1 and session.journal.openings == [25, 33]
  expect Process.accepted() == session.journal.changes and Process.accepted().size == 1
}

test "a move is too late from 30 minutes exactly" with Clock = FakeClock { frozen: true } {
  late = each(0s, 30m - 1us, 30m, 1h - 1us, 1h)
  var session = Session.load(town)
  outcome = rebalance(edit session, evening, Clock.now() - late).outcome
  expect (outcome is :balanced(_)) == (late < 30m) and (outcome is :hour_over) == (late == 1h)
  expect (outcome is :too_late_to_move(_)) == (30m <= late < 1h)
  expect Process.accepted().is_empty() == (late >= 30m)
}

test "the setting held is kept until its hour is over" with Clock = FakeClock { frozen: true } {
  late = each(30m, 1h - 1us, 1h)
  var session = Session.load("reservoir r 50\nnode a 0 20 60\nvalve v r a 100 2 0 100 10 50")
  outcome = rebalance(edit session, [1.0], Clock.now() - late).outcome
  expect if late < 1h { outcome is :balanced(_) } else { outcome is :hour_over }
}
