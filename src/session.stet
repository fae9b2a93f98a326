// The night's dealings with the solver: trying settings, applying one, and recovering from crashes.
// Each call is isolated, since a crash of the solver is a panic in its caller.

import reopen
import tasks
import ./journal { Journal, leads_to }
import ./network { Move, Network, Opening, within_bands, within_limits, within_step }
import ./solver { Model, Solution, Solver }
import ./supply { is_cut_off }

// A call that crashes twice is taken to be too hard for the solver, and not just unlucky.
const call_attempts = 2
const recovery_attempts = 5
const recovery_pause = 2s

// Valves move only this early in their hour, so two hours' steps never come close together.
const move_window = 30m

pub type Session {
  model: Model,
  pub readonly network: Network,
  pub readonly journal: Journal,
  pub readonly recoveries: Int = 0,
  needs_recovery: Bool = false,
}
  // No valve is ever outside its limits.
  claim within_limits(@network.valves, @journal.openings)

// The solver's answer for a setting under some demands. Only this module can make one.
pub type Trial {
  pub readonly setting: List<Opening>,
  pub readonly demands: ProofOnly<List<F64>>,
  pub readonly solution: Solution,
}

// Whether no valve has moved, and nothing has been recorded.
pub spec fn is_unchanged(now: Session, before: Session) -> Bool {
  identical(now.network, before.network) and now.journal == before.journal
}

pub type SolverDown {}
pub type Lateness = hour_over | too_late_to_move

// A reload repeats this load with the same text, so an edit to the file can't change the network
// under the recorded changes.
pub fn Session.load(file: Str) -> Session {
  // The limits, bands and openings that the other claims go by are the solver's own.
  claim if succeeds {
    any Solver.network returned reported { identical(reported, result.network) }
      and any Solver.openings returned held { held == result.journal.openings }
  }

  model = reopen.after_crash(() => Model.load(file))
  network = model.network()
  loaded = model.openings()
  if not network.allows(loaded, loaded) { panic("the solver checks a file's openings") }
  Session { model, network, journal: Journal.new(loaded) }
}

// Tells the solver where an earlier run left the valves. They're there already, so this isn't a
// move, and no step limits it. It's recorded, since a reload goes back to the file's openings.
pub fn Session.resume(edit self, openings: [Opening]) {
  proved require within_limits(@network.valves, openings)
  claim identical(@network, old @network)
  claim if succeeds { @journal.openings == openings } else { @journal == old @journal }

  // As with a move, it's offered only after any recovery, and recorded only once it's accepted.
  claim before offer(_, change_count, moves) {
    change_count == old @journal.changes.size
      and leads_to(old @journal.openings, moves, openings)
      and has_recovered_from_offers(old @needs_recovery)
  }

  claim @needs_recovery or has_recovered_from_offers(old @needs_recovery)
  claim before Journal.record(_, change) { last offer(moves: change.moves) returned true }
  claim after offer returned true { Journal.record called }

  if openings == @journal.openings { return }
  @recover_if_needed()
  for _ in 0..call_attempts {
    if @try_change(openings) { return }
  }

  fail SolverDown {}
}

spec fn has_recovered_from_asks(was_owed: Bool) -> Bool {
  (not was_owed or Session.recover returned _)
    and after ask returned none { Session.recover returned _ }
}

spec fn has_recovered_from_offers(was_owed: Bool) -> Bool {
  (not was_owed or Session.recover returned _)
    and after offer returned false { Session.recover returned _ }
}

// Returns none if the solver keeps crashing on this setting.
pub fn Session.solve(edit self, setting: [Opening], demands: [F64]) -> Trial? {
  require setting.size == @journal.openings.size, demands.size == @network.nodes.size
  claim is_unchanged(self, old self)
  claim if succeeds and result is some(trial) {
    trial.setting == setting and identical(trial.demands, demands)
  }

  // The solver is asked about this setting and these demands, and the trial holds its answer.
  claim before Solver.solve(_, change_count, asked_moves, asked_demands) {
    change_count == old @journal.changes.size
      and leads_to(old @journal.openings, asked_moves, setting)
      and identical(asked_demands, demands)
  }

  claim if succeeds and result is some(trial) {
    any Solver.solve(_, _, _, _) returned answer { identical(answer, trial.solution) }
  }

  // After a crash, it recovers before it goes on, or else leaves that to the next call.
  claim before ask(_, _, _, _) { has_recovered_from_asks(old @needs_recovery) }
  claim @needs_recovery or has_recovered_from_asks(old @needs_recovery)

  // It gives up only after asking twice, and getting no answer.
  claim if succeeds and result is none {
    ask.calls.size == 2 and every ask returned answer { answer is none }
  }

  moves = @journal.moves_to(setting)
  @recover_if_needed()
  for _ in 0..call_attempts {
    if ask(@model, @journal.changes.size, moves, demands) is some(solution) {
      return Trial { setting, demands: proof_only(demands), solution }
    }

    @recover()
  }

  none
}

// Returns none if the solver crashed, or had lost its changes.
fn ask(model: Model, change_count: Size, moves: [Move], demands: [F64]) -> Solution? {
  tasks.isolated(() => model.solve(change_count, moves, demands)) catch _ { return none }
}

fn check_in_time(hour: Moment?, is_move: Bool) {
  start = hour else return
  now = Clock.now()
  if now >= start + 1h { fail Lateness.hour_over }
  if is_move and now >= start + move_window { fail Lateness.too_late_to_move }
}

// The only way that a valve moves. `hour` is when the trial's hour starts, or none in a rehearsal.
pub fn Session.apply(edit self, trial: Trial, hour: Moment?) {
  proved require within_limits(@network.valves, trial.setting)
  proved require within_step(@network.valves, @journal.openings, trial.setting)
  proved require within_bands(@network, trial.setting, trial.demands, trial.solution.pressures)

  // Whatever the solver says of its pressure, no node that needs water is left without it.
  proved require trial.demands.size == @network.nodes.size and every at, node in @network.nodes {
    if is_cut_off(@network, trial.setting, at) {
      node.min_pressure == 0.0 and trial.demands[at] == 0.0
    }
  }

  claim identical(@network, old @network)
  claim if succeeds { @journal.openings == trial.setting } else { @journal == old @journal }

  // It goes by the clock as it last read it, and only a move can be too late.
  claim before Journal.record(_, _) {
    hour is not some(start)
      or ((last Clock.now returned now and now < start + 30m)
        and after Session.recover returned _ { Clock.now called })
  }

  claim if succeeds and hour is some(start) { last Clock.now returned now and now < start + 1h }
  claim if fails Lateness.hour_over {
    hour is some(start) and last Clock.now returned now and now >= start + 1h
  }

  claim if fails Lateness.too_late_to_move {
    trial.setting != old @journal.openings
      and hour is some(start)
      and last Clock.now returned now
      and start + 30m <= now < start + 1h
  }

  // A change is recorded only once the solver has accepted it.
  claim before Journal.record(_, change) { last offer(moves: change.moves) returned true }
  claim after offer returned true { Journal.record called }

  // The solver is offered just this setting, and only once it has recovered from any crash.
  claim before offer(_, change_count, moves) {
    change_count == old @journal.changes.size
      and leads_to(old @journal.openings, moves, trial.setting)
      and has_recovered_from_offers(old @needs_recovery)
  }

  claim @needs_recovery or has_recovered_from_offers(old @needs_recovery)

  is_move = trial.setting != @journal.openings
  check_in_time(hour, is_move)
  if not is_move { return }
  @recover_if_needed()
  for _ in 0..call_attempts {
    check_in_time(hour, is_move)  // A recovery takes time.
    if @try_change(trial.setting) { return }
  }

  fail SolverDown {}
}

// Records the change if the solver accepts it. Otherwise it recovers, and returns false.
fn Session.try_change(edit self, setting: [Opening]) -> Bool {
  proved require within_limits(@network.valves, setting)

  pending = @journal.propose(setting)
  if offer(@model, @journal.changes.size, pending.moves) {
    @journal.record(take pending)
    return true
  }

  pending.roll_back()
  @recover()
  false
}

// Returns whether the solver accepted the moves.
fn offer(model: Model, change_count: Size, moves: [Move]) -> Bool {
  claim before Solver.set_valves(_, count, sent) { count == change_count and sent == moves }
  claim if result { Solver.set_valves(_, change_count, moves) returned _ }

  tasks.isolated(() => model.set_valves(change_count, moves)) catch _ { return false }
  true
}

fn Session.recover_if_needed(edit self) {
  if @needs_recovery { @recover() }
}

fn Session.recover(edit self) {
  claim is_unchanged(self, old self)
  claim before replay(_, replayed) { replayed == old @journal }
  claim if succeeds { replay returned true } else { @needs_recovery }

  @needs_recovery = true
  for attempt in 0..recovery_attempts {
    if attempt > 0 { _ = tasks.sleep(recovery_pause) }
    is_restored = tasks.isolated(() => replay(@model, @journal)) catch _ { false }
    if is_restored {
      @needs_recovery = false
      @recoveries += 1
      return
    }
  }

  fail SolverDown {}
}

// The first call after a crash reloads the network. Sends the changes that the solver then lacks,
// in order, and returns whether it ends up with the journal's openings.
fn replay(model: Model, journal: Journal) -> Bool {
  claim before Solver.set_valves(_, at, moves) {
    at < journal.changes.size and moves == journal.changes[at]
  }

  claim if succeeds and result {
    last Solver.openings returned held and held == journal.openings
  }

  for at in model.change_count()..journal.changes.size { model.set_valves(at, journal.changes[at]) }

  model.openings() == journal.openings
}
