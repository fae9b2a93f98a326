// One hour's work: search for a setting, and apply the best that works.

import ./choice { is_best, none_works }
import ./network { Opening, within_bands, within_limits, within_step }
import ./search { Search }
import ./session { Session, Trial }

// The moves have to come while most of their hour is still ahead.
pub const search_time = 15m

pub type Outcome = balanced(Trial) | no_setting_works(unchanged: Trial?) | solver_down

// What an hour's log entry is made from.
pub data Round {
  outcome: Outcome,
  before: List<Opening>,
  tried: Int,
  unsolved: Int,
  ran_out_of_time: Bool,
  recoveries: Int,
  changes_replayed: Size,  // In each recovery.
  trials: ProofOnly<List<Trial>>,
}

pub fn rebalance(edit session: Session, demands: [F64]) -> Round {
  require demands.size == session.network.nodes.size
  claim identical(session.network, old session.network)
  claim within_limits(session.network.valves, session.journal.openings)
  claim within_step(session.network.valves, old session.journal.openings, session.journal.openings)
  claim result.before == old session.journal.openings
  claim if result.outcome is :balanced(trial) {
    session.journal.openings == trial.setting
      and identical(trial.demands, demands)
      and within_bands(session.network.nodes, trial.solution.pressures)
  } else {
    session.journal == old session.journal
  }

  // The best trial is the one applied, and the log says that none works only if that's so.
  claim every trial in result.trials { identical(trial.demands, demands) }
  claim match result.outcome {
    :balanced(trial) => is_best(session.network, result.before, result.trials, trial)
    :no_setting_works(_) => none_works(session.network, result.before, result.trials)
    :solver_down => settle failed _
  }

  // Nothing is applied on the strength of an answer for other demands.
  claim before Session.apply(_, trial) { identical(trial.demands, demands) }

  before = copy session.journal.openings
  earlier_recoveries = session.recoveries
  changes_replayed = session.journal.changes.size
  var search = Search.new(session, demands, search_time)
  outcome = settle(edit session, edit search) catch _ { Outcome.solver_down }
  Round {
    outcome,
    before,
    tried: search.tried,
    unsolved: search.unsolved,
    ran_out_of_time: search.ran_out_of_time,
    recoveries: session.recoveries - earlier_recoveries,
    changes_replayed,
    trials: search.choice.trials,
  }
}

fn settle(edit session: Session, edit search: Search) -> Outcome {
  proved require identical(search.choice.network, session.network)
  proved require search.choice.held == session.journal.openings

  search.run(edit session)
  best = search.choice.best else return :no_setting_works(search.unchanged)
  session.apply(best)
  :balanced(best)
}
