// What a network file says about its nodes, its valves and the links between them.

import ./supply { find_cut_off, is_cut_off }

// How far a valve is open, in percent.
pub type Opening = Int where 0 <= it <= 100

// Pressures are in metres of water.
pub data Node { name: Text, min_pressure: F64, max_pressure: F64 }

pub data Valve { name: Text, min_opening: Opening, max_opening: Opening, hourly_step: Opening }

// A valve is named by its position in the network.
pub type Part = pipe | pump | valve(Size)

// Joins two places. The nodes are numbered first, and then the reservoirs.
pub data Link { from: Size, to: Size, part: Part }

pub data Network {
  nodes: List<Node>,
  valves: List<Valve>,
  links: List<Link>,
  reservoir_count: Size,
}

// Sets one valve, which is named by its position in the network.
pub data Move { valve: Size, to: Opening }

// Settings that the valves go through in order, each within a step of the last.
pub type Route = List<List<Opening>>

pub fn Valve.lowest_after(self, held: Opening) -> Int { max(@min_opening, held - @hourly_step) }

pub fn Valve.highest_after(self, held: Opening) -> Int { min(@max_opening, held + @hourly_step) }

// The same valve, with as large a step as it can make in several hours.
pub fn Valve.over_hours(self, hours: Size) -> Valve {
  Valve { ..self, hourly_step: min(@hourly_step * hours, 100) }
}

pub spec fn within_limits(valves: [Valve], setting: [Opening]) -> Bool {
  setting.size == valves.size and every at in 0..valves.size {
    valves[at].min_opening <= setting[at] <= valves[at].max_opening
  }
}

pub spec fn within_step(valves: [Valve], held: [Opening], setting: [Opening]) -> Bool {
  held.size == valves.size and setting.size == valves.size and every at in 0..valves.size {
    -valves[at].hourly_step <= setting[at] - held[at] <= valves[at].hourly_step
  }
}

pub spec fn is_allowed(valves: [Valve], held: [Opening], setting: [Opening]) -> Bool {
  within_limits(valves, setting) and within_step(valves, held, setting)
}

pub spec fn within_bands(
  network: Network,
  setting: [Opening],
  demands: [F64],
  pressures: [F64],
) -> Bool {
  nodes = network.nodes
  demands.size == nodes.size and pressures.size == nodes.size and every at in 0..nodes.size {
    if is_cut_off(network, setting, at) {
      nodes[at].min_pressure == 0.0 and demands[at] == 0.0
    } else {
      nodes[at].min_pressure <= pressures[at] <= nodes[at].max_pressure
    }
  }
}

// Whether the valves may go from `held` to `setting` in one hour.
pub fn Network.allows(self, held: [Opening], setting: [Opening]) -> Bool {
  claim result == is_allowed(@valves, held, setting)

  if held.size != @valves.size or setting.size != @valves.size { return false }
  for at, valve in @valves {
    if not (valve.lowest_after(held[at]) <= setting[at] <= valve.highest_after(held[at])) {
      return false
    }
  }

  true
}

pub fn Network.is_balanced(self, setting: [Opening], demands: [F64], pressures: [F64]) -> Bool {
  claim result == within_bands(self, setting, demands, pressures)

  if demands.size != @nodes.size or pressures.size != @nodes.size { return false }
  cut_off = find_cut_off(self, setting)
  for at, node in @nodes {
    is_in_band = if cut_off[at] {
      not node.needs_water(demands[at])
    } else {
      node.min_pressure <= pressures[at] <= node.max_pressure
    }

    if not is_in_band { return false }
  }

  true
}

// A node that doesn't may be shut off on purpose.
pub fn Node.needs_water(self, demand: F64) -> Bool { @min_pressure != 0.0 or demand != 0.0 }

// How far a pressure is above this node's band, or below it if negative.
pub fn Node.miss(self, pressure: F64) -> F64 {
  if pressure < @min_pressure {
    pressure - @min_pressure
  } else if pressure > @max_pressure {
    pressure - @max_pressure
  } else {
    0.0
  }
}
