// The C hydraulic solver in hydraulic/. solver.c answers the port, in a process of its own.

import glue
import ./network { Move, Network, Opening }

// A network that the solver has loaded.
pub foreign type Model

// Each node's pressure in metres, each link's flow in litres a second, and the pumps' energy over
// an hour. That's in whole watt-hours, so that rounding noise doesn't count as a saving.
pub data Solution { pressures: List<F64>, flows: List<F64>, watt_hours: Int }

// A solver that dies between two calls comes back with the file's openings, and no call fails. So
// the caller says how many changes it expects the solver to hold, and is told if it's out of step.
pub type Refusal = out_of_step | past_limit

pub port Solver {
  // Takes the network file's text.
  Model.load(file: Str) -> Model fails glue.LibraryError

  Model.network(self) readonly -> Network

  // The opening that the solver holds for each valve.
  Model.openings(self) readonly -> List<Opening>

  // How many changes the solver has accepted since it loaded the file.
  Model.change_count(self) readonly -> Size

  // Makes all of the moves, as one change, or none of them.
  Model.set_valves(self, change_count: Size, moves: [Move]) fails Refusal

  // Solves as if `moves` had been made, and leaves the valves alone. Takes a demand for each node.
  // On a hard case, the solver crashes.
  Model.solve(self, change_count: Size, moves: [Move], demands: [F64]) readonly -> Solution
    fails Refusal
    guarded claim if succeeds { result.pressures.size == demands.size }
    guarded claim if succeeds { result.pressures.all(pressure => pressure.is_finite()) }
}
