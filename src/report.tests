import sim
import ./flaky { FlakySolver, Process, SolverProcess }
import ./rebalance { rebalance }
import ./session { Session }
import ./solver { Solver }

with Process = SolverProcess {}, Solver = FlakySolver {}

const two_streets = """
  reservoir r 50
  node high 0 48 60
  node low -10 20 59
  valve v r high 100 2 0 100 10 50
  valve fixed r low 100 2 0 100 0 50
  """

fn entry_for(demands: [F64]) -> Text {
  var session = Session.load(two_streets)
  round = rebalance(edit session, demands)
  entry = describe(session.network, round)
  "{entry.headline}\n{entry.details.trim_end()}"
}

test "a balanced hour lists the valves that moved, and every pressure" {
  expect entry_for([20.0, 20.0]) == """
    balanced, 1 valve moved, 0.000 kWh
      Tried 21 settings.
      valve v  50% -> 58%
      node high  48.04 m  (48 to 60)
      node low   57.36 m  (20 to 59)
    """
}

test "an unbalanced hour marks the nodes that are outside their bands" {
  expect entry_for([40.0, 0.0]) == """
    UNBALANCED, no valve moved: no setting tried holds every node in its band
      Tried 21 settings.
      node high  39.42 m  (48 to 60) LOW
      node low   60.00 m  (20 to 59) HIGH
    """
}

test "crashes are counted" {
  sim.allow_panics(2)
  Process.make_hard([50, 50])
  expect entry_for([40.0, 0.0]) == """
    UNBALANCED, no valve moved: no setting tried holds every node in its band
      Tried 21 settings.
      Recovered from 2 crashes of the solver by reloading and replaying 0 changes.
      Passed over 1 setting that kept crashing it.
      There are no pressures, since the solver crashes on the valves as they are.
    """
}
