// A solver that crashes on cue. A real crash fails a test, so test/crash.py covers those. This one
// holds the valve settings itself, loses them as the real one does, and has the real one solve.
import sim
import ./network { Move, Network, Opening }
import ./solver { Model, Refusal, Solution, Solver }

// What befalls one call. A solver that died while it was idle comes back without any call failing.
pub type Fault = nothing | died_idle | crashes_before | crashes_after

pub shared type SolverProcess {
  pub faults: List<Fault> = [],  // For the next calls, in order.
  pub is_down: Bool = false,
  pub is_refusing: Bool = false,
  pub hard_settings: List<List<Opening>> = [],
  pub changes: List<List<Move>> = [],  // Accepted since the last crash.
}

pub shared port Process = SolverProcess {
  next_fault,
  plan,
  set_down,
  refuse_changes,
  make_hard,
  is_hard,
  restart,
  accept,
  accepted,
}

pub fn SolverProcess.next_fault(edit self) -> Fault {
  if @is_down { :crashes_before } else if @faults.is_empty() { :nothing } else { @faults.remove(0) }
}

pub fn SolverProcess.plan(edit self, faults: [Fault]) { @faults = copy faults }

pub fn SolverProcess.set_down(edit self, is_down: Bool) { @is_down = is_down }

pub fn SolverProcess.refuse_changes(edit self) { @is_refusing = true }

pub fn SolverProcess.make_hard(edit self, setting: [Opening]) { @hard_settings.push(setting) }

pub fn SolverProcess.is_hard(self, setting: [Opening]) -> Bool {
  @hard_settings.any(hard => hard == setting)
}

pub fn SolverProcess.restart(edit self) { @changes.clear() }

pub fn SolverProcess.accept(edit self, moves: [Move]) fails Refusal {
  if @is_refusing { fail Refusal.past_limit }
  @changes.push(moves)
}

pub fn SolverProcess.accepted(self) -> List<List<Move>> { @changes }

fn crash() {
  Process.restart()
  panic("the solver crashed")
}

fn with_fault<R, E>(call: fn() -> R fails E) -> R fails E {
  fault = Process.next_fault()
  if fault is :died_idle { Process.restart() }
  if fault is :crashes_before { crash() }
  answer = call()
  if fault is :crashes_after { crash() }
  answer
}

fn held_after(model: Model, moves: [Move]) -> List<Opening> {
  var openings = model.openings()
  for change in Process.accepted() {
    for move in change { openings[move.valve] = move.to }
  }

  for move in moves { openings[move.valve] = move.to }
  openings
}

pub data FlakySolver {}

pub FlakySolver is Solver {
  fn load(self, file: Str) -> Model { Model.load(file) }

  fn network(self, model: Model) -> Network { model.network() }

  fn openings(self, model: Model) -> List<Opening> { with_fault(() => held_after(model, [])) }

  fn change_count(self, _model: Model) -> Size { with_fault(() => Process.accepted().size) }

  fn set_valves(self, _model: Model, change_count: Size, moves: [Move]) {
    with_fault(() => {
      if change_count != Process.accepted().size { fail Refusal.out_of_step }
      Process.accept(moves)
    })
  }

  fn solve(self, model: Model, change_count: Size, moves: [Move], demands: [F64]) -> Solution {
    with_fault(() => {
      if change_count != Process.accepted().size { fail Refusal.out_of_step }
      setting = held_after(model, moves)
      if Process.is_hard(setting) { crash() }
      model.solve(
        0,
        List.filled_by(setting.size, at => Move { valve: at, to: setting[at] }),
        demands,
      )
    })
  }
}

// Takes 30 seconds for each setting.
pub data SlowSolver {}

pub SlowSolver is Solver {
  forward load, network, openings, change_count, set_valves

  fn solve(self, model: Model, change_count: Size, moves: [Move], demands: [F64]) -> Solution {
    Sim.delay(30_000)
    model.solve(change_count, moves, demands)
  }
}
