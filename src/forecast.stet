// Reads an hour's demands from the forecast, a CSV file with the columns hour, node and demand.

import csv
import time
import ./network { Node }

// The largest flow that a network file may give, in litres a second.
const max_demand = 100_000.0

data Row { hour: Text, node: Text, demand: Text? }

Row is csv.Csv

pub type BadForecast { pub readonly reason: Text }

fn bad(reason: Str) -> BadForecast { BadForecast { reason } }

// Returns a demand for each node. A node that's left out isn't taken to draw nothing, since a file
// that's cut short would then make an unsafe setting look safe.
pub fn demands_at(forecast: Str, hour: Moment, nodes: [Node]) -> List<F64> {
  claim if succeeds { result.size == nodes.size }

  var by_node = Map<Text, F64>()
  rows = csv.decode<Row>(forecast, ',') catch e { fail bad("{e}") }
  for row in rows {
    start = time.parse(row.hour.trim())
      else fail bad("\"{row.hour}\" isn't a time such as 2027-01-07T22:00:00+01:00")

    if start != hour { continue }
    name = row.node.trim()
    if by_node.has(name) { fail bad("{name} has two demands for this hour") }
    by_node[name] = parse_demand(row.demand else "")
      else fail bad("the demand at {name} has to be a number from 0 to {max_demand}")
  }

  if by_node.is_empty() { fail bad("it has no demands for this hour") }
  var demands = List<F64>()
  for node in nodes {
    demands.push(
      by_node.swap_remove(node.name) else fail bad("{node.name} has no demand for this hour")
    )
  }

  if by_node.keys().first() is some(name) { fail bad("the network has no node named {name}") }
  demands
}

fn parse_demand(text: Str) -> F64? {
  demand = try text.trim().to_float()
  if 0.0 <= demand <= max_demand { demand } else { none }
}
