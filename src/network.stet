// What a network file says about its nodes and valves.

// How far a valve is open, in percent.
pub type Opening = Int where 0 <= it <= 100

// Pressures are in metres of water.
pub data Node { name: Text, min_pressure: F64, max_pressure: F64 }

pub data Valve { name: Text, min_opening: Opening, max_opening: Opening, hourly_step: Opening }

pub data Network { nodes: List<Node>, valves: List<Valve> }

// Sets one valve, which is named by its position in the network.
pub data Move { valve: Size, to: Opening }
