import clock { FakeClock }
import sim
import ./flaky { FlakySolver, Process, SolverProcess }
import ./samples { street }
import ./solver { Solver }

with Process = SolverProcess {}, Solver = FlakySolver {}

fn scout_for(session: Session, time_limit: Duration = 15m, hour_start: Moment? = none) -> Scout {
  Scout.new(Search.new(session, [20.0], time_limit), [[20.0], [22.0]], hour_start)
}

test "a setting is judged by its own hour's demands, and counts only for that hour" {
  var session = Session.load(street)
  var scout = scout_for(session)
  expect not scout.score(edit session, 1, [58]).is_in_band()
  expect scout.score(edit session, 1, [58]).is_solved()
  expect scout.score(edit session, 1, [64]).is_in_band() and scout.choice.best is none
  expect scout.score(edit session, 0, [58]).is_in_band()
  expect scout.choice.best?.setting == [58] and Process.accepted().is_empty()
}

test "a setting that crashes the solver twice isn't asked about again" {
  sim.allow_panics(2)
  var session = Session.load(street)
  var scout = scout_for(session)
  Process.make_hard([64])
  for _ in 0..2 { expect scout.score(edit session, 1, [64]) == score.no_answer }
  expect session.recoveries == 2
}

test "once it's out of room, it remembers only the settings that crash the solver" {
  sim.allow_panics(2)
  var session = Session.load(street)
  var scout = Scout { ..scout_for(session), room: 3 }
  Process.make_hard([64])
  for opening in 64..=70 { _ = scout.score(edit session, 1, [opening]) }
  expect scout.scores.keys() == [(1, [64]), (1, [69]), (1, [70])]
}

test "it stops with the search's time, or 25 minutes into the hour"
    with Clock = FakeClock { frozen: true } {
  (time_limit, late) = (each(0s, 1us), each(25m - 1us, 25m))
  var session = Session.load(street)
  var scout = scout_for(session, time_limit, Clock.now() - late)
  if time_limit > 0s and late < 25m {
    expect scout.solve(edit session, 1, [64]) is not none
  } else {
    expect scout.solve(edit session, 1, [64]) fails OutOfTime {}
  }
}
