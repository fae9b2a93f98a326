// Decides which of an hour's trials to keep. The search may propose anything.

import ./network { Network, Opening, within_bands, within_limits, within_step }
import ./session { Trial }

pub type Choice {
  pub readonly network: Network,
  pub readonly held: List<Opening>,
  pub readonly demands: List<F64>,
  pub readonly best: Trial?,

  // The energy of each trial so far that works.
  pub readonly energies: ProofOnly<List<Int>>,
}
  claim if @best is some(trial) {
    works(@network, @held, trial) and identical(trial.demands, @demands)
  }
  claim every energy in @energies { @best is some(trial) and trial.solution.watt_hours <= energy }

pub spec fn works(network: Network, held: [Opening], trial: Trial) -> Bool {
  within_limits(network.valves, trial.setting)
    and within_step(network.valves, held, trial.setting)
    and within_bands(network.nodes, trial.solution.pressures)
}

pub spec fn is_same_hour(a: Choice, b: Choice) -> Bool {
  identical(a.network, b.network) and a.held == b.held and identical(a.demands, b.demands)
}

pub fn Choice.new(network: Network, held: [Opening], demands: [F64]) -> Choice {
  Choice { network, held, demands, best: none, energies: proof_only([]) }
}

pub fn Choice.consider(edit self, trial: Trial) {
  proved require identical(trial.demands, @demands)
  claim is_same_hour(self, old self)
  claim if works(@network, @held, trial) {
    @energies == old @energies + [trial.solution.watt_hours]
  } else {
    identical(self, old self)
  }

  if not @network.allows(@held, trial.setting) { return }
  if not @network.is_balanced(trial.solution.pressures) { return }
  is_better = @best is not some(best) or cost(@held, trial) < cost(@held, best)
  if is_better { @best = trial }
  @energies = proof_only(@energies + [trial.solution.watt_hours])
}

// Lower is better. At equal energy, the setting that moves the valves least wins.
pub fn cost(held: [Opening], trial: Trial) -> (Int, Int) {
  claim result.0 == trial.solution.watt_hours

  var travel = 0
  for at, opening in trial.setting { travel += (opening - held[at]).abs() }
  (trial.solution.watt_hours, travel)
}
