import random
import ./choice { Cost }
import ./samples { plain_valve }

// For each leg, the lowest and highest opening of each valve that keep its own node in band.
type Windows = List<List<(Int, Int)>>

fn missing_by(metres: Int, watt_hours: Int = 0) -> Score {
  Score { shortfall: Shortfall { miss: F64(metres) }, cost: Cost { watt_hours, travel: 0 } }
}

// A wider valve takes less energy.
fn judged(windows: Windows, leg: Size, setting: [Opening]) -> Score {
  var miss = 0
  for at, (low, high) in windows[leg] {
    miss += max(low - setting[at], 0) + max(setting[at] - high, 0)
  }

  missing_by(miss, watt_hours: -setting.sum())
}

// The widest first opening from which one valve can keep to its windows.
fn widest_start(valve: Valve, held: Opening, windows: [(Int, Int)]) -> Int? {
  var low: Int = valve.min_opening, high: Int = valve.max_opening
  for window in reverse windows {
    low = max(max(low - valve.hourly_step, window.0), valve.min_opening)
    high = min(min(high + valve.hourly_step, window.1), valve.max_opening)
    if low > high { return none }
  }

  widest = min(high, held + valve.hourly_step)
  if widest >= max(low, held - valve.hourly_step) { widest } else { none }
}

test "valves that don't affect each other get their cheapest route, if they have one" (seed: u64) {
  var rng = random.new(seed)
  valves = List.filled_by(1 + rng.below(4), _ => {
    plain_valve(40 + rng.below(10), 50 + rng.below(20), rng.below(7))
  })

  held = List.filled(valves.size, Opening(50))
  windows: Windows = List.filled_by(1 + rng.below(5), leg => valves.map(valve => {
    middle = 50 + (rng.below(5) - 2) * valve.hourly_step * (leg + 2) / 6
    (middle - rng.below(5), middle + rng.below(5))
  }))

  starts =
    List.filled_by(valves.size, at => widest_start(valves[at], 50, windows.map(leg => leg[at])))
  found = mend(valves, held, List.filled(windows.size, held), (leg, to) => judged(windows, leg, to))
  expect (found is none) == starts.has(none)
  mended = found else return
  route = cheapen(valves, held, mended, (leg, to) => judged(windows, leg, to))
  for at, valve in valves {
    expect starts[at] == route[0][at]
    for leg, setting in route {
      expect valve.min_opening <= setting[at] <= valve.max_opening
      expect windows[leg][at].0 <= setting[at] <= windows[leg][at].1
      expect (setting[at] - if leg == 0 { 50 } else { route[leg - 1][at] }).abs()
        <= valve.hourly_step
    }
  }
}

const two_valves: List<Valve> = List.filled(2, plain_valve())

test "one valve opens as another closes, where either alone does harm" {
  route = mend(two_valves, [50, 50], [[50, 50], [50, 50]], (leg, to) => {
    miss = 9 * (to[0] + to[1] - 100).abs() + if leg == 1 { max(60 - to[0], 0) } else { 0 }
    missing_by(miss)
  })

  expect route == [[55, 45], [60, 40]]
}

test "the present hour's setting is kept if a later move will do" {
  route = find_route(two_valves, [50, 50], [[50, 50], [50, 50]], true, (leg, to) => {
    missing_by(max(110 * leg - to[0] - to[1], 0))
  })

  expect route == [[50, 50], [55, 55]]
}

test "a route leaves a setting that crashes the solver" {
  route = mend(two_valves, [50, 50], [[50, 50]], (_, to) => {
    if to[1] >= 50 { score.no_answer } else { missing_by(0) }
  })

  expect route == [[50, 45]]
}
