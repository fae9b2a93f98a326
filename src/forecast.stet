// Reads an hour's demands from the forecast, a CSV file with the columns hour, node and demand.

import csv
import time
import ./network { Node }

// The largest flow that a network file may give, in litres a second.
const max_demand = 100_000.0

data Row { hour: Text, node: Text, demand: Text? }

Row is csv.Csv

// A spreadsheet saves an empty row as ",,".
fn Row.is_blank(self) -> Bool {
  @hour.is_blank() and @node.is_blank() and (@demand else "").is_blank()
}

pub type BadForecast { pub readonly reason: Text }

fn bad(reason: Str) -> BadForecast { BadForecast { reason } }

spec fn is_about(row: Row, hour: Moment, name: Str) -> Bool {
  time.parse(row.hour.trim()) == hour and row.node.trim() == name
}

// There's a row for this hour and node, and `demand` is the number in every such row.
spec fn states(rows: [Row], hour: Moment, name: Str, demand: F64) -> Bool {
  rows.any(row => is_about(row, hour, name)) and every row in rows {
    if is_about(row, hour, name) {
      row.demand is some(text) and identical(text.trim().to_float(), some(demand))
    }
  }
}

// Whether `demands` are just what the forecast says for this hour, in the order of `nodes`.
pub spec fn gives(forecast: Str, hour: Moment, nodes: [Node], demands: [F64]) -> Bool {
  demands.size == nodes.size
    and csv.decode<Row>(forecast, ',') returns rows
    and every at, node in nodes { states(rows, hour, node.name, demands[at]) }
}

// Without a line break after it, the last number could be the start of a larger one.
pub fn may_be_cut_short(forecast: Str) -> Bool {
  not forecast.ends_with("\n") and not forecast.ends_with("\r")
}

// Returns a demand for each node. A node that's left out isn't taken to draw nothing, since a file
// that's cut short would then make an unsafe setting look safe.
pub fn demands_at(forecast: Str, hour: Moment, nodes: [Node]) -> List<F64> {
  claim if succeeds { gives(forecast, hour, nodes, result) }
  claim if succeeds { result.all(demand => 0.0 <= demand <= 100_000.0) }

  var by_node = Map<Text, F64>()
  rows = csv.decode<Row>(forecast, ',') catch e { fail bad("{e}") }
  for at, row in rows {
    invariant every name, demand in by_node {
      states(rows[..at], hour, name, demand) and 0.0 <= demand <= 100_000.0
    }

    invariant every done in rows[..at] {
      if time.parse(done.hour.trim()) == hour { by_node.has(done.node.trim()) }
    }

    start = time.parse(row.hour.trim()) else {
      if row.is_blank() { continue }
      fail bad("\"{row.hour}\" isn't a time such as 2027-01-07T22:00:00+01:00")
    }

    if start != hour { continue }
    if at == rows.size - 1 and may_be_cut_short(forecast) {
      fail bad("its last row has no line break, so it may be cut short")
    }

    name = row.node.trim()
    if by_node.has(name) { fail bad("{name} has two demands for this hour") }
    by_node[name] = parse_demand(row.demand else "")
      else fail bad("the demand at {name} has to be a number from 0 to {max_demand}")
  }

  if by_node.is_empty() { fail bad("it has no demands for this hour") }
  var demands = List<F64>()
  for at, node in nodes {
    invariant every name, demand in by_node {
      states(rows, hour, name, demand) and 0.0 <= demand <= 100_000.0
    }

    invariant demands.size == at and every done, demand in demands {
      states(rows, hour, nodes[done].name, demand) and 0.0 <= demand <= 100_000.0
    }

    demands.push(
      by_node.swap_remove(node.name) else fail bad("{node.name} has no demand for this hour")
    )
  }

  if by_node.keys().first() is some(name) { fail bad("the network has no node named {name}") }
  demands
}

// Returns the demands for each of the `count` hours after `hour`, or none where they're unusable.
pub fn demands_after(forecast: Str, hour: Moment, count: Size, nodes: [Node]) -> List<List<F64>?> {
  claim result.size == count
  claim every at, usable in result {
    if usable is some(demands) { gives(forecast, hour + 1h * (at + 1), nodes, demands) }
  }

  var later = List<List<F64>?>()
  for ahead in 1..=count {
    later.push(demands_at(forecast, hour + 1h * ahead, nodes) catch _ { none })
  }

  later
}

fn parse_demand(text: Str) -> F64? {
  demand = try text.trim().to_float()
  if 0.0 <= demand <= max_demand { demand } else { none }
}
