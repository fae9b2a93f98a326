// The order in which a descent tries its moves, where there are too many settings to try them all.
// Its caller makes each move, and judges whether it helps.

import ./network { Valve }

// Opens a valve further, or closes it if `by` is negative.
pub data Nudge { valve: Size, by: Int }

// Follows any move that helps, with ever shorter strides. A move is one or two nudges to one of
// `legs` settings, and `move_if_better` returns whether it kept the move.
pub fn descend<E>(valves: [Valve], legs: Size, move_if_better: fn(Size, [Nudge]) -> Bool fails E) {
  var stride: Int = valves.map(valve => valve.hourly_step).max() else return
  while stride > 0 {
    has_moved = move_each(valves.size, legs, stride, move_if_better)
      or move_pairs(valves.size, legs, stride, move_if_better)
    if not has_moved { stride /= 2 }
  }
}

fn move_each<E>(
  valve_count: Size,
  legs: Size,
  stride: Int,
  move_if_better: fn(Size, [Nudge]) -> Bool fails E,
) -> Bool {
  var has_moved = false
  for leg in 0..legs {
    for valve in 0..valve_count {
      for by in [stride, -stride] {
        if move_if_better(leg, [Nudge { valve, by }]) { has_moved = true }
      }
    }
  }

  has_moved
}

// At the edge of a band, one valve can often open further only if another closes.
fn move_pairs<E>(
  valve_count: Size,
  legs: Size,
  stride: Int,
  move_if_better: fn(Size, [Nudge]) -> Bool fails E,
) -> Bool {
  var has_moved = false
  for leg in 0..legs {
    for opens in 0..valve_count {
      for closes in 0..valve_count {
        if opens == closes { continue }
        nudges = [Nudge { valve: opens, by: stride }, Nudge { valve: closes, by: -stride }]
        if move_if_better(leg, nudges) { has_moved = true }
      }
    }
  }

  has_moved
}
