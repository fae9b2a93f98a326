// Which nodes water can't reach. Their pressures don't show it, since the solver lets water leak
// to them through a shut valve or a pump.

import graph { Graph }
import ./network { Link, Network, Opening }

// Whether water can go through this link from one place to another.
spec fn carries(link: Link, setting: [Opening], from: Int, to: Int) -> Bool {
  is_forwards = from == link.from and to == link.to
  is_backwards = from == link.to and to == link.from
  match link.part {
    :pipe => is_forwards or is_backwards
    :pump => is_forwards
    :valve(valve) => valve < setting.size and setting[valve] >= 1 and (is_forwards or is_backwards)
  }
}

// A district has a flag for each node, and never holds a reservoir.
spec fn holds(district: [Bool], place: Int) -> Bool {
  0 <= place < district.size and district[place]
}

// Whether no link carries water into the district from outside it.
spec fn is_sealed(network: Network, setting: [Opening], district: [Bool]) -> Bool {
  district.size == network.nodes.size and every link in network.links {
    holds(district, link.from) == holds(district, link.to)
      or if holds(district, link.to) {
        not carries(link, setting, link.from, link.to)
      } else {
        not carries(link, setting, link.to, link.from)
      }
  }
}

// Water can't reach a node if it's in a district that has no way in.
pub spec fn is_cut_off(network: Network, setting: [Opening], node: Int) -> Bool {
  any district: List<Bool> {
    is_sealed(network, setting, district) and holds(district, node)
  }
}

// Returns a flag for each node.
pub fn find_cut_off(network: Network, setting: [Opening]) -> List<Bool> {
  claim result.size == network.nodes.size
  claim every node in 0..result.size { result[node] == is_cut_off(network, setting, node) }

  ways = open_ways(network.links, setting)
  unreached(network.nodes.size, network.reservoir_count, ways)
}

// Each pair of places that water can go between, in that direction.
fn open_ways(links: [Link], setting: [Opening]) -> List<(Int, Int)> {
  claim every way in result { links.any(link => carries(link, setting, way.0, way.1)) }
  claim every link in links { is_listed(link, setting, result) }

  var ways = List<(Int, Int)>()
  for link in links {
    if link.part is :valve(valve) and setting[valve] == 0 { continue }
    ways.push((link.from, link.to))
    if link.part is not :pump { ways.push((link.to, link.from)) }
  }

  ways
}

spec fn is_listed(link: Link, setting: [Opening], ways: [(Int, Int)]) -> Bool {
  (not carries(link, setting, link.from, link.to) or ways.has((link.from, link.to)))
    and (not carries(link, setting, link.to, link.from) or ways.has((link.to, link.from)))
}

spec fn has_no_way_in(ways: [(Int, Int)], district: [Bool]) -> Bool {
  every way in ways { holds(district, way.0) or not holds(district, way.1) }
}

// Returns the largest district with no way in.
fn unreached(nodes: Size, reservoirs: Size, ways: [(Int, Int)]) -> List<Bool> {
  claim result.size == nodes and has_no_way_in(ways, result)
  claim every district: List<Bool> {
    if district.size == nodes and has_no_way_in(ways, district) {
      every node in 0..nodes { result[node] or not district[node] }
    }
  }

  flows = Graph.from_edges(nodes + reservoirs, ways) else panic("a link joins two places")
  sources = List.filled_by(reservoirs, at => nodes + at)
  reached = flows.reachable(sources)

  // Water reaches every reservoir, and goes on by every way from a place that it reaches.
  prove every place in nodes..nodes + reservoirs { reached.has(u32(place)) } by {
    prove sources[place - nodes] == place
  }

  prove every way in ways {
    if reached.has(u32(way.0)) { reached.has(u32(way.1)) }
  }

  var is_dry = List.filled(nodes, true)
  for at, place in reached {
    invariant every node in 0..nodes { is_dry[node] == not reached[..at].any(wet => wet == node) }
    invariant every district: List<Bool> {
      if district.size == nodes and has_no_way_in(ways, district) {
        every done in 0..at { not holds(district, reached[done]) }
      }
    }

    if place < nodes { is_dry[place] = false }
  }

  is_dry
}
