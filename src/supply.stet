// Which nodes water can't reach. Their pressures don't show it, since the solver gives each shut
// valve and each pump a small leak.

import ./network { Link, Network, Opening }

// Whether water can go through this link from one place to another.
pub spec fn carries(link: Link, setting: [Opening], from: Int, to: Int) -> Bool {
  is_forwards = from == link.from and to == link.to
  is_backwards = from == link.to and to == link.from
  match link.part {
    :pipe => is_forwards or is_backwards
    :pump => is_forwards
    :valve(valve) => valve < setting.size and setting[valve] >= 1 and (is_forwards or is_backwards)
  }
}

// A district has a flag for each node, and never holds a reservoir.
pub spec fn holds(district: [Bool], place: Int) -> Bool {
  0 <= place < district.size and district[place]
}

// Whether no link carries water into the district from outside it.
pub spec fn is_sealed(network: Network, setting: [Opening], district: [Bool]) -> Bool {
  district.size == network.nodes.size and every link in network.links {
    holds(district, link.from) == holds(district, link.to)
      or if holds(district, link.to) {
        not carries(link, setting, link.from, link.to)
      } else {
        not carries(link, setting, link.to, link.from)
      }
  }
}

pub spec fn is_cut_off(network: Network, setting: [Opening], node: Int) -> Bool {
  any district: List<Bool> {
    is_sealed(network, setting, district) and holds(district, node)
  }
}
