// The C hydraulic solver in hydraulic/. solver.c answers the port, in a process of its own.

import glue
import ./network { Network, Opening }

// A network that the solver has loaded.
pub foreign type Model

pub port Solver {
  // Takes the network file's text.
  Model.load(file: Str) -> Model fails glue.LibraryError

  Model.network(self) readonly -> Network

  // The opening that the solver holds for each valve.
  Model.openings(self) readonly -> List<Opening>
}
