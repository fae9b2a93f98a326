// How good a setting is. Each of these records is compared by its fields in order, and lower is
// better.

import ./choice { Cost, cost }
import ./network { Network, Opening }
import ./session { Trial }
import ./supply { find_cut_off }

// How far a setting is from working, or all of a route's settings are.
pub data Shortfall {
  unsolved: Int = 0,   // The settings that kept crashing the solver.
  dry_nodes: Int = 0,  // The nodes that are cut off.
  miss: F64 = 0.0,     // The metres by which the others miss their bands.
}

Shortfall is Ordered

pub fn Shortfall.is_zero(self) -> Bool { self == Shortfall {} }

pub fn Shortfall.add(edit self, other: Shortfall) {
  @unsolved += other.unsolved
  @dry_nodes += other.dry_nodes
  @miss += other.miss
}

pub data Score { shortfall: Shortfall, cost: Cost }

Score is Ordered

// For a setting that kept crashing the solver. It's worse than any that was solved, so its cost
// never decides.
pub const no_answer = Score {
  shortfall: Shortfall { unsolved: 1 },
  cost: Cost { watt_hours: 0, travel: 0 },
}

// `answer` is the solver's for these demands, if it gave one.
pub fn Score.new(network: Network, held: [Opening], demands: [F64], answer: Trial?) -> Score {
  trial = answer else return no_answer
  Score { shortfall: shortfall(network, demands, trial), cost: cost(held, trial) }
}

pub fn Score.is_solved(self) -> Bool { @shortfall.unsolved == 0 }

pub fn Score.is_in_band(self) -> Bool { @shortfall.is_zero() }

fn shortfall(network: Network, demands: [F64], trial: Trial) -> Shortfall {
  cut_off = find_cut_off(network, trial.setting)
  var miss = 0.0, lacks_water = false
  for at, node in network.nodes {
    if not cut_off[at] {
      miss += node.miss(trial.solution.pressures[at]).abs()
    } else if node.needs_water(demands[at]) {
      lacks_water = true
    }
  }

  // While a node lacks water, those that need none count too, since its way may lead through them.
  Shortfall { dry_nodes: if lacks_water { cut_off.count(is_dry => is_dry) } else { 0 }, miss }
}
