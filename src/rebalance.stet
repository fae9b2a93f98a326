// One hour's work: search for a setting, look ahead, and apply the best that works.

import ./ahead { Prospect, look_ahead }
import ./choice { Choice, is_best, none_works }
import ./journal { Journal }
import ./network { Opening, is_allowed, within_bands, within_limits, within_step }
import ./odometer { setting_count }
import ./plan { Forecasts }
import ./scout { Scout, starts_with_hour }
import ./search { Search, was_tried }
import ./session { Lateness, Session, Trial }

// The moves have to come while most of their hour is still ahead.
pub const search_time = 15m

pub type Outcome =
  | balanced(Trial)
  | no_setting_works(unchanged: Trial?)
  | too_late_to_move(unchanged: Trial?)
  | hour_over
  | solver_down

// What an hour's log entry is made from.
pub data Round {
  outcome: Outcome,
  prospect: Prospect?,  // There's none if the hour is over, or the solver is down.
  demands: List<F64>,
  before: List<Opening>,
  tried: Int,
  unsolved: Int,
  ran_out_of_time: Bool,
  recoveries: Int,
  changes_replayed: Size,  // In each recovery.
  trials: ProofOnly<List<Trial>>,
  passed_over: ProofOnly<List<List<Opening>>>,
}

// Whether the clock was before `end` when it was read after the latest trial and recovery.
pub spec fn is_still_before(end: Moment) -> Bool {
  (last Clock.now returned now and now < end)
    and (after Session.solve returned _ { Clock.now called })
    and (after Session.recover returned _ { Clock.now called })
}

// `hour` is when the demands' hour starts, or none in a rehearsal. `later` has the demands of each
// hour to look ahead to.
pub fn rebalance(
  edit session: Session,
  demands: [F64],
  hour: Moment? = none,
  later: [List<F64>?] = [],
) -> Round {
  require demands.size == session.network.nodes.size
  claim identical(session.network, old session.network)
  claim within_limits(session.network.valves, session.journal.openings)
  claim within_step(session.network.valves, old session.journal.openings, session.journal.openings)
  claim result.before == old session.journal.openings
  claim if result.outcome is :balanced(trial) {
    session.journal.openings == trial.setting
      and identical(trial.demands, demands)
      and within_bands(session.network, trial.setting, demands, trial.solution.pressures)
  } else {
    session.journal == old session.journal
  }

  // Unless it looks ahead, the best trial is the one applied. The log says that none works only if
  // that's so.
  claim every trial in result.trials { identical(trial.demands, demands) }
  claim if result.outcome is :balanced(trial) {
    not later.is_empty() or is_best(session.network, result.before, result.trials, trial)
  }

  claim if result.outcome is :no_setting_works(_) {
    none_works(session.network, result.before, result.trials)
  }

  // Nothing else keeps a setting that works from being applied, but the clock or the solver.
  claim if result.outcome is :too_late_to_move(_) {
    hour is some(start) and last Clock.now returned now and start + 30m <= now < start + 1h
  }

  claim if result.outcome is :hour_over {
    hour is some(start) and last Clock.now returned now and now >= start + 1h
  }

  claim if result.outcome is :solver_down { settle failed _ }

  // A setting is applied only if the clock, as it was last read, allows that.
  claim before Journal.record(_, _) { hour is not some(start) or is_still_before(start + 30m) }
  claim if result.outcome is :balanced(_) and hour is some(start) {
    last Clock.now returned now and now < start + 1h
  }

  // It's only too late if the best setting needs a move.
  claim if result.outcome is :too_late_to_move(_) {
    any Session.apply(_, best, _) failed _ {
      best.setting != result.before
        and (not later.is_empty() or is_best(session.network, result.before, result.trials, best))
    }
  }

  // Without a move, the log's pressures are for the valves as they stand.
  claim if result.outcome is :no_setting_works(some(trial)) | :too_late_to_move(some(trial)) {
    trial.setting == result.before and identical(trial.demands, demands)
  }

  // The plan is for these forecasts, and goes on from the valves as this hour leaves them.
  claim if result.prospect?.plan is some(plan) {
    identical(plan.network, session.network)
      and plan.held == result.before
      and identical(plan.forecasts[1..], later)
      and session.journal.openings == (plan.present()?.setting else plan.held)
  }

  // Every answer from the solver for this hour goes to its one Choice.
  claim never uses Session.solve except [Search.attempt, Scout.solve]
  claim Choice.new.calls.size == 1

  // With up to 5,000 settings, the trials leave out only as many as the log says were passed over.
  claim result.unsolved == result.passed_over.size
    and result.tried == result.trials.size + result.unsolved
  claim if result.outcome is not :solver_down and not result.ran_out_of_time {
    valves = session.network.valves
    if setting_count(valves, result.before, valves.size) <= 5000 {
      every setting: List<Opening> {
        if is_allowed(valves, result.before, setting) {
          was_tried(result.trials, result.passed_over, setting)
        }
      }
    }
  }

  // Nothing is applied on the strength of an answer for other demands.
  claim before Session.apply(_, trial, _) { identical(trial.demands, demands) }
  claim Session.apply.calls.size <= 1
  claim (result.outcome is :balanced(_)) == (Session.apply returned _)

  before = copy session.journal.openings
  earlier_recoveries = session.recoveries
  changes_replayed = session.journal.changes.size
  var search = Search.new(session, demands, search_time)
  var forecasts: Forecasts = [copy demands]
  forecasts.extend(later)
  (outcome, prospect) = settle(edit session, edit search, forecasts, hour) catch _ {
    (Outcome.solver_down, none)
  }

  Round {
    outcome,
    prospect,
    demands,
    before,
    tried: search.tried,
    unsolved: search.unsolved,
    ran_out_of_time: search.ran_out_of_time,
    recoveries: session.recoveries - earlier_recoveries,
    changes_replayed,
    trials: search.choice.trials,
    passed_over: search.passed_over,
  }
}

fn settle(
  edit session: Session,
  edit search: Search,
  forecasts: Forecasts,
  hour: Moment?,
) -> (Outcome, Prospect?) {
  proved require identical(search.choice.network, session.network)
  proved require search.choice.held == session.journal.openings
  proved require starts_with_hour(forecasts, search.choice)

  search.run(edit session)
  prospect = look_ahead(edit session, search, forecasts, hour)
  best = prospect.plan.present() else {
    is_over = hour is some(start) and Clock.now() >= start + 1h
    return (:no_setting_works(search.unchanged), if is_over { none } else { prospect })
  }

  session.apply(best, hour) catch Lateness(lateness) {
    return match lateness {
      :hour_over => (:hour_over, none)

      // The plan needed the move, and there's no time left to make another.
      :too_late_to_move =>
        (:too_late_to_move(search.unchanged), Prospect.new(search.choice, forecasts))
    }
  }

  (:balanced(best), prospect)
}
