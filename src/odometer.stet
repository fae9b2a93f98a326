// Counts through every setting that the valves allow in an hour, like an odometer whose first valve
// turns fastest.

import ./network { Opening, Valve, is_allowed, within_limits }

// How many settings the first `size` valves allow.
pub spec fn setting_count(valves: [Valve], held: [Opening], size: Int) -> Int {
  if not (0 < size <= min(valves.size, held.size)) { return 1 }
  valve = valves[size - 1]
  most_opened = min(valve.hourly_step, valve.max_opening - held[size - 1])
  most_closed = min(valve.hourly_step, held[size - 1] - valve.min_opening)
  setting_count(valves, held, size - 1) * (most_closed + 1 + most_opened)
}

// Whether the count reaches `a` before `b`, going by the first `size` valves.
pub spec fn precedes(a: [Opening], b: [Opening], size: Int) -> Bool {
  if not (0 < size <= min(a.size, b.size)) { return false }
  if a[size - 1] == b[size - 1] { precedes(a, b, size - 1) } else { a[size - 1] < b[size - 1] }
}

pub fn has_at_most(valves: [Valve], held: [Opening], most: u16) -> Bool {
  proved require within_limits(valves, held)
  claim result == (setting_count(valves, held, valves.size) <= most)

  var count = 1
  for at, valve in valves {
    invariant count == setting_count(valves, held, at) and count >= 1

    count *= valve.highest_after(held[at]) - valve.lowest_after(held[at]) + 1
    if count > most {
      proof count_only_grows(valves, held, at + 1, valves.size)
      return false
    }
  }

  count <= most
}

pub fn first(valves: [Valve], held: [Opening]) -> List<Opening> {
  proved require within_limits(valves, held)
  claim is_allowed(valves, held, result)
  claim every other: List<Opening> {
    if is_allowed(valves, held, other) { not precedes(other, result, valves.size) }
  }

  List.filled_by(valves.size, at => valves[at].lowest_after(held[at]))
}

// Goes on to the next setting, or returns false if this was the last.
pub fn advance(valves: [Valve], held: [Opening], edit setting: List<Opening>) -> Bool {
  proved require is_allowed(valves, held, setting)
  claim is_allowed(valves, held, setting)

  // No setting is skipped, and none comes twice.
  claim every other: List<Opening> {
    if is_allowed(valves, held, other) and (not result or precedes(other, setting, valves.size)) {
      other == old setting or precedes(other, old setting, valves.size)
    }
  }

  claim if result { precedes(old setting, setting, valves.size) }

  spec from = setting
  for at, valve in valves {
    invariant every turned in 0..at {
      from[turned] == valves[turned].highest_after(held[turned])
        and setting[turned] == valves[turned].lowest_after(held[turned])
    }

    if setting[at] < valve.highest_after(held[at]) {
      setting[at] += 1
      prove every other: List<Opening> {
        if is_allowed(valves, held, other) and precedes(other, setting, valves.size) {
          other == from or precedes(other, from, valves.size)
        }
      } by {
        none_lies_between(other, from, setting, at, valves.size)
      }

      return true
    }

    setting[at] = valve.lowest_after(held[at])
  }

  false
}

pub fn all_settings(valves: [Valve], held: [Opening]) -> List<List<Opening>> {
  proved require within_limits(valves, held)

  var setting = first(valves, held)
  var settings: List<List<Opening>> = [setting]
  while advance(valves, held, edit setting) { settings.push(setting) }
  settings
}

proof fn count_only_grows(valves: [Valve], held: [Opening], some_of: Int, size: Int) {
  require within_limits(valves, held), 0 <= some_of <= size <= valves.size
  claim 1 <= setting_count(valves, held, some_of) <= setting_count(valves, held, size)
}

// From `from` to `to`, the valve at `turned` opens by one, and those before it start again.
proof fn none_lies_between(
  other: [Opening],
  from: [Opening],
  to: [Opening],
  turned: Int,
  size: Int,
) {
  require 0 <= turned < size <= other.size, other.size == from.size, from.size == to.size
  require every at in 0..turned { to[at] <= other[at] <= from[at] }
  require to[turned] == from[turned] + 1, every at in turned + 1..size { to[at] == from[at] }
  claim if precedes(other, to, size) {
    precedes(other, from, size) or every at in 0..size { other[at] == from[at] }
  }

  if size > turned + 1 { none_lies_between(other, from, to, turned, size - 1) }
}
