import sim
import ./flaky { FlakySolver, Process, SlowSolver, SolverProcess }
import ./rebalance { rebalance }
import ./session { Session }
import ./solver { Solver }

with Process = SolverProcess {}, Solver = FlakySolver {}

const two_streets = """
  reservoir r 50
  node high 0 48 60
  node low -10 20 59
  valve v r high 100 2 0 100 10 50
  valve fixed r low 100 2 0 100 0 50
  """

fn entry_for(demands: [F64], file: Str = two_streets) -> Text {
  var session = Session.load(file)
  round = rebalance(edit session, demands)
  entry = describe(session.network, round)
  "{entry.headline}\n{entry.details.trim_end()}"
}

test "a balanced hour lists the valves that moved, and every pressure" {
  expect entry_for([20.0, 20.0]) == """
    balanced, 1 valve moved, 0.000 kWh
      Tried 21 settings.
      valve v  50% -> 58%
      node high  48.04 m  (48 to 60)
      node low   57.36 m  (20 to 59)
    """
}

test "an unbalanced hour marks the nodes that are outside their bands" {
  expect entry_for([40.0, 0.0]) == """
    UNBALANCED, no valve moved: no setting tried holds every node in its band
      Tried 21 settings.
      node high  39.42 m  (48 to 60) LOW
      node low   60.00 m  (20 to 59) HIGH
    """
}

test "crashes are counted" {
  sim.allow_panics(2)
  Process.make_hard([50, 50])
  expect entry_for([40.0, 0.0]) == """
    UNBALANCED, no valve moved: the solver crashed on part of the search, and no setting that it solved works
      Tried 21 settings.
      Recovered from 2 crashes of the solver by reloading and replaying 0 changes.
      Passed over 1 setting that kept crashing it.
      There are no pressures, since the solver crashes on the valves as they are.
    """
}

test "the headline gives the pumps' energy in kWh" {
  expect entry_for([40.0], "reservoir r 0\nnode a 0 0 99\npump p r a 40 50 75") == """
    balanced, 0 valves moved, 26.160 kWh
      Tried 1 setting.
      node a  50.00 m  (0 to 99)
    """
}

test "an hour in which the solver won't take the change is unbalanced" {
  Process.refuse_changes()
  expect entry_for([20.0, 20.0]).lines().first_items(2)
    == ["UNBALANCED, no valve moved: the solver isn't working", "  Tried 21 settings."]
}

test "a search stops after 15 minutes, and applies the best so far" with Solver = SlowSolver {} {
  // After the opening that it holds, it gets through those from 30% to 58%.
  expect entry_for([20.0], "reservoir r 50\nnode a 0 48 48.5\nvalve v r a 100 2 30 100 50 80")
    == """
      balanced, 1 valve moved, 0.000 kWh
        Tried 30 settings.
        The search was stopped after 900s.
        valve v  80% -> 58%
        node a  48.04 m  (48 to 48.5)
      """
}

test "an hour that the solver can't solve isn't blamed on the network" {
  sim.allow_panics(42)
  for opening in 40..=60 { Process.make_hard([opening, 50]) }
  expect entry_for([20.0, 20.0]).lines()[0]
    == "UNBALANCED, no valve moved: the solver crashed on every setting tried"
}

// Of the openings from 40% to 60%, those from 58% work.
test "whichever settings crash the solver, the headline is true" (is_hard: [Bool; 21]) {
  sim.allow_panics(42)
  for at in 0..21 {
    if is_hard[at] { Process.make_hard([40 + at, 50]) }
  }

  headline = copy entry_for([20.0, 20.0]).lines()[0]
  if is_hard[18..].has(false) {
    expect headline.starts_with("balanced")
  } else {
    expect headline.contains("the solver crashed") and not headline.contains("no setting tried")
    expect headline.contains("every setting") == not is_hard.has(false)
  }
}
