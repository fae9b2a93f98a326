// Decides which of an hour's trials to keep. The search may propose anything.

import ./network { Network, Opening, is_allowed, within_bands }
import ./session { Trial }

pub type Choice {
  pub readonly network: Network,
  pub readonly held: List<Opening>,
  pub readonly demands: List<F64>,
  pub readonly best: Trial?,

  // Every trial that has been considered.
  pub readonly trials: ProofOnly<List<Trial>>,
}
  claim every trial in @trials { identical(trial.demands, @demands) }
  claim if @best is some(trial) {
    is_best(@network, @held, @trials, trial) and identical(trial.demands, @demands)
  } else {
    none_works(@network, @held, @trials)
  }

pub spec fn works(network: Network, held: [Opening], trial: Trial) -> Bool {
  is_allowed(network.valves, held, trial.setting)
    and within_bands(network, trial.setting, trial.demands, trial.solution.pressures)
}

pub spec fn none_works(network: Network, held: [Opening], trials: [Trial]) -> Bool {
  every trial in trials { not works(network, held, trial) }
}

// How far the valves move, all told.
pub spec fn travel(held: [Opening], setting: [Opening]) -> Int {
  range_list(0, min(held.size, setting.size)).sum(at => (setting[at] - held[at]).abs())
}

// It works, and no trial that works takes less energy, or as much with less travel.
pub spec fn is_best(network: Network, held: [Opening], trials: [Trial], best: Trial) -> Bool {
  works(network, held, best) and every other in trials {
    if works(network, held, other) {
      best.solution.watt_hours < other.solution.watt_hours
        or (best.solution.watt_hours == other.solution.watt_hours
          and travel(held, best.setting) <= travel(held, other.setting))
    }
  }
}

pub spec fn is_same_hour(a: Choice, b: Choice) -> Bool {
  identical(a.network, b.network) and a.held == b.held and identical(a.demands, b.demands)
}

pub fn Choice.new(network: Network, held: [Opening], demands: [F64]) -> Choice {
  Choice { network, held, demands, best: none, trials: proof_only([]) }
}

pub fn Choice.consider(edit self, trial: Trial) {
  proved require identical(trial.demands, @demands)
  claim is_same_hour(self, old self)
  claim identical(@trials, old @trials + [trial])
  claim works(@network, @held, trial) or identical(@best, old @best)

  @trials = proof_only(@trials + [trial])
  if not @network.allows(@held, trial.setting) { return }
  is_better = @best is not some(best) or cost(@held, trial) < cost(@held, best)
  if is_better and @network.is_balanced(trial.setting, @demands, trial.solution.pressures) {
    @best = trial
  }
}

// Lower is better. At equal energy, the setting that moves the valves least wins.
pub data Cost { watt_hours: Int, travel: Int }

Cost is Ordered

pub fn cost(held: [Opening], trial: Trial) -> Cost {
  claim result.watt_hours == trial.solution.watt_hours
    and result.travel == travel(held, trial.setting)

  var moved = 0
  for at, opening in trial.setting { moved += (opening - held[at]).abs() }
  Cost { watt_hours: trial.solution.watt_hours, travel: moved }
}
