// Proposes the settings to try in an hour.

import ./choice { Choice, Cost, cost, is_same_hour }
import ./descent { Nudge }
import ./network { Opening, is_allowed, within_limits }
import ./odometer { precedes, setting_count }
import ./score { Score }
import ./session { Session, Trial, is_unchanged }
import ./solver { Solver }

// If the valves allow more settings than this, only some are tried.
const most_to_try_all = 5000

pub data OutOfTime {}

pub type Search {
  pub readonly choice: Choice,
  pub readonly tried: Int = 0,
  pub readonly unsolved: Int = 0,  // The settings that kept crashing the solver.
  pub readonly passed_over: ProofOnly<List<List<Opening>>> = proof_only([]),
  pub readonly ran_out_of_time: Bool = false,

  // The answer for the valves as they are.
  pub readonly unchanged: Trial? = none,

  // If it set out to try every setting, those that were solved, each with its cost.
  pub readonly costs: List<(Cost, List<Opening>)> = [],
  pub readonly deadline: MonotonicTime,
}
  claim within_limits(@choice.network.valves, @choice.held)
  claim @unsolved == @passed_over.size and @tried == @choice.trials.size + @unsolved

pub spec fn was_tried(trials: [Trial], passed_over: [List<Opening>], setting: [Opening]) -> Bool {
  trials.any(trial => trial.setting == setting) or passed_over.any(hard => hard == setting)
}

spec fn Search.has_tried(self, setting: [Opening]) -> Bool {
  was_tried(@choice.trials, @passed_over, setting)
}

spec fn Search.has_tried_all(self) -> Bool {
  every setting: List<Opening> {
    if is_allowed(@choice.network.valves, @choice.held, setting) { @has_tried(setting) }
  }
}

pub fn Search.new(session: Session, demands: [F64], time_limit: Duration) -> Search {
  choice = Choice.new(session.network, session.journal.openings, demands)
  Search { choice, deadline: Clock.monotonic() + time_limit }
}

pub fn Search.run(edit self, edit session: Session) {
  claim is_unchanged(session, old session)
  claim is_same_hour(@choice, old @choice)
  claim never uses Solver except [Search.attempt]
  claim if succeeds and @unchanged is some(trial) {
    trial.setting == @choice.held and identical(trial.demands, @choice.demands)
  }

  claim if succeeds and not @ran_out_of_time {
    valves = @choice.network.valves
    if setting_count(valves, @choice.held, valves.size) <= 5000 { @has_tried_all() }
  }

  @unchanged = @attempt(edit session, @choice.held)
  if @can_try_all() { @try_all(edit session) } else { @descend(edit session) }
}

pub fn Search.can_try_all(self) -> Bool {
  odometer.has_at_most(@choice.network.valves, @choice.held, most_to_try_all)
}

fn Search.attempt(edit self, edit session: Session, setting: [Opening]) -> Trial? {
  // No answer is overlooked.
  claim if succeeds and result is some(trial) {
    last Choice.consider(_, seen) returned _ and identical(seen, trial)
  }

  // A setting is passed over only if the solver gave no answer for it.
  claim Session.solve.calls.size == 1
  claim if succeeds {
    last Session.solve(_, asked, _) returned answer
      and asked == setting
      and identical(answer, result)
  }

  claim if succeeds and result is none {
    @passed_over == old @passed_over + [setting]
  } else {
    @passed_over == old @passed_over
  }

  claim if succeeds { @has_tried(setting) }
  claim every other: List<Opening> {
    if (old self).has_tried(other) { @has_tried(other) }
  }

  answer = session.solve(setting, @choice.demands)
  @tried += 1
  if answer is some(trial) {
    @choice.consider(trial)
  } else {
    @unsolved += 1
    @passed_over = proof_only(@passed_over + [setting])
  }

  answer
}

fn Search.has_time(edit self) -> Bool {
  claim result == not @ran_out_of_time
  claim result or old @ran_out_of_time or (last Clock.monotonic returned now and now >= @deadline)

  if Clock.monotonic() >= @deadline { @ran_out_of_time = true }
  not @ran_out_of_time
}

fn Search.lowest(self, valve: Size) -> Opening {
  @choice.network.valves[valve].lowest_after(@choice.held[valve])
}

fn Search.highest(self, valve: Size) -> Opening {
  @choice.network.valves[valve].highest_after(@choice.held[valve])
}

fn Search.try_all(edit self, edit session: Session) {
  proved require @has_tried(@choice.held)
  claim if succeeds and not @ran_out_of_time { @has_tried_all() }

  var setting = odometer.first(@choice.network.valves, @choice.held)
  while @has_time() {
    invariant @has_tried(@choice.held)
    invariant every other: List<Opening> {
      if is_allowed(@choice.network.valves, @choice.held, other)
          and precedes(other, setting, setting.size) {
        @has_tried(other)
      }
    }

    answer = if setting == @choice.held { copy @unchanged } else { @attempt(edit session, setting) }
    if answer is some(trial) { @costs.push((cost(@choice.held, trial), copy setting)) }
    if not odometer.advance(@choice.network.valves, @choice.held, edit setting) { return }
  }
}

// A setting that a descent has reached.
type Point { setting: List<Opening>, score: Score }

fn Search.score(self, answer: Trial?) -> Score {
  Score.new(@choice.network, @choice.held, @choice.demands, answer)
}

// Starts from the valves as they are.
fn Search.descend(edit self, edit session: Session) {
  var point = Point { setting: @choice.held, score: @score(@unchanged) }
  descent.descend(copy @choice.network.valves, 1, (_, nudges) => {
    @move_if_better(edit session, edit point, nudges)
  }) catch OutOfTime(_) {}
}

fn Search.move_if_better(
  edit self,
  edit session: Session,
  edit point: Point,
  nudges: [Nudge],
) -> Bool {
  setting = @nudged(point.setting, nudges) else return false
  if not @has_time() { fail OutOfTime {} }
  answer = @attempt(edit session, setting)
  score = @score(answer)
  is_better = score < point.score
  if is_better { point = Point { setting, score } }
  is_better
}

// Moves each valve as far that way as this hour allows. Returns none if one can't move at all.
fn Search.nudged(self, setting: [Opening], nudges: [Nudge]) -> List<Opening>? {
  if nudges.any(nudge => @opening_after(setting, nudge) == setting[nudge.valve]) { return none }
  var moved = copy setting
  for nudge in nudges { moved[nudge.valve] = @opening_after(setting, nudge) }
  moved
}

fn Search.opening_after(self, setting: [Opening], nudge: Nudge) -> Opening {
  (setting[nudge.valve] + nudge.by).clamp(@lowest(nudge.valve), @highest(nudge.valve))
}
