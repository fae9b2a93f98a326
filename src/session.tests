import sim
import ./flaky { Fault, FlakySolver, Process, SolverProcess }
import ./samples { evening, town }

with Process = SolverProcess {}, Solver = FlakySolver {}

// Returns false if the solver couldn't try the setting.
fn Session.move_to(edit self, setting: [Opening]) -> Bool {
  trial = @solve(setting, evening) else return false
  @apply(trial, none)
  true
}

// The town after two changes.
fn started() -> Session {
  sim.allow_panics(1000)
  var session = Session.load(town)
  expect session.move_to([18, 25]) and session.move_to([16, 27])
  session
}

const two_changes: List<List<Move>> = [
  [Move { valve: 0, to: 18 }],
  [Move { valve: 0, to: 16 }, Move { valve: 1, to: 27 }],
]

test "after a crash, the changes are replayed in order and the answer is the same" {
  var session = started()
  expected = session.solve([17, 27], evening)?.solution

  Process.plan([each(:died_idle, :crashes_before, :crashes_after)])
  expect session.solve([17, 27], evening)?.solution == expected and expected is not none
  expect Process.accepted() == two_changes and session.model.openings() == [16, 27]
  expect session.recoveries == 1
}

test "a crash at any point of a replay starts it again" {
  var session = started()
  calm = List.filled(each(0..4), Fault.nothing)
  Process.plan([Fault.crashes_before] + calm + [each(Fault.died_idle, Fault.crashes_after)])
  expect session.solve([17, 27], evening) is not none
  expect Process.accepted() == two_changes
}

test "a setting that always crashes the solver is given up, with the valves restored" {
  var session = started()
  Process.make_hard([17, 27])
  expect session.solve([17, 27], evening) is none
  expect Process.accepted() == two_changes
}

test "a change that's lost in a crash is sent again, and recorded once" {
  var session = started()
  Process.plan([:nothing, each(:died_idle, :crashes_before, :crashes_after)])
  expect session.move_to([16, 28])
  expect session.journal.changes == two_changes + [[Move { valve: 1, to: 28 }]]
  expect Process.accepted() == session.journal.changes
}

test "a change that the solver refuses isn't recorded" {
  var session = started()
  Process.refuse_changes()
  expect session.move_to([16, 28]) fails SolverDown {}
  expect session.journal.changes == two_changes and session.model.openings() == [16, 27]
}

test "a solver that stays down is restored when it does come back" {
  var session = started()
  Process.set_down(true)
  expect session.move_to([16, 28]) fails SolverDown {}

  Process.set_down(false)
  expect session.solve([16, 28], evening) is not none
  expect Process.accepted() == two_changes
}

test "recovery is tried five times, two seconds apart" {
  var session = started()
  crashes = each(0..=5)
  Process.plan(List.filled(crashes, Fault.crashes_before))
  began = Clock.monotonic()
  if crashes < 5 { session.recover() } else { expect session.recover() fails SolverDown {} }
  expect Clock.monotonic() - began == 2s * min(crashes, 4)
}

test "a solver that comes back with other openings isn't used" {
  var session = started()
  Process.restart()
  for _ in 0..2 { Process.accept([Move { valve: 0, to: 70 }]) }
  expect session.recover() fails SolverDown {}
  expect session.solve([16, 28], evening) fails SolverDown {}
}

test "resumed openings may be many steps from the file's, and are replayed after a crash" {
  sim.allow_panics(1000)
  var session = Session.load(town)
  Process.plan([each(:nothing, :died_idle, :crashes_before, :crashes_after)])
  session.resume([70, 25])
  expect session.journal.changes == [[Move { valve: 0, to: 70 }]]
  expect session.move_to([70, 27])

  Process.plan([:crashes_before])
  expect session.solve([70, 28], evening) is not none
  expect session.model.openings() == [70, 27] and Process.accepted() == session.journal.changes
}

test "resuming at the file's openings records nothing" {
  var session = Session.load(town)
  session.resume([20, 25])
  expect session.journal.changes.is_empty() and Process.accepted().is_empty()
}

test "resumed openings that the solver refuses aren't recorded" {
  sim.allow_panics(1000)
  var session = Session.load(town)
  Process.refuse_changes()
  expect session.resume([70, 25]) fails SolverDown {}
  expect session.journal.openings == [20, 25] and session.journal.changes.is_empty()
}

type Small = Int where 16 <= it <= 20

test "whatever crashes, the solver holds just what was applied" (
  faults: List<Fault>,
  targets: List<Small>,
) {
  var session = started(), applied: List<Opening> = [16, 27]
  Process.plan(faults)
  for target in targets {
    if (session.move_to([target, 27]) catch _ { false }) { applied = [target, 27] }
    expect session.journal.openings == applied
  }

  Process.plan([])
  expect session.solve(applied, evening) is not none
  expect session.model.openings() == applied and Process.accepted() == session.journal.changes
}
