import random
import ./samples { plain_valve }

fn drawn_valve(edit rng: random.Rng) -> Valve {
  least = rng.below(3)
  plain_valve(least, least + rng.below(6), rng.below(3))
}

fn all_settings(valves: [Valve]) -> List<List<Opening>> {
  var settings: List<List<Opening>> = [[]]
  for each in valves {
    var longer = List<List<Opening>>()
    for to in each.min_opening..=each.max_opening {
      for setting in settings { longer.push(setting + [to]) }
    }

    settings = longer
  }

  settings
}

fn is_near(valves: [Valve], from: [Opening], to: [Opening]) -> Bool {
  every at, each in valves { (to[at] - from[at]).abs() <= each.hourly_step }
}

test "a route is found just when there is one, and from the earliest start" (seed: u64) {
  var rng = random.new(seed)
  valves = List.filled_by(rng.below(4), _ => drawn_valve(edit rng))
  settings = all_settings(valves)
  held = rng.choice(settings) else panic("there's a setting")
  var firsts = settings.filter(setting => is_near(valves, held, setting))
  rng.shuffle(edit firsts)
  odds = 2 + rng.below(6)
  working = List.filled_by(1 + rng.below(4), _ => settings.filter(_ => rng.below(odds) == 0))

  // Works back from the last leg.
  var starts = copy working[working.size - 1]
  for earlier in reverse working[..working.size - 1] {
    starts = earlier.filter(from => starts.any(to => is_near(valves, from, to)))
  }

  var asked = Set<(Size, List<Opening>)>()
  found = find_route(valves, held, firsts, working.size, (leg, setting) => {
    expect asked.add((leg, copy setting))
    working[leg].any(good => good == setting)
  })

  expect found.map(route => route[0]) == firsts.filter(first => starts.has(first)).first()
  if found is some(route) {
    expect route.size == working.size
    for leg, setting in route {
      expect working[leg].has(setting) and is_near(valves, route[max(leg - 1, 0)], setting)
    }
  }
}

test "where the valves can stand still, nothing else is asked about" {
  var asked = 0
  route = find_route(
    [plain_valve(0, 100, 10), plain_valve(0, 100, 10)],
    [50, 50],
    [[55, 45]],
    13,
    (_, _) => {
      asked += 1
      true
    },
  )

  expect route == List.filled(13, [55, 45]) and asked == 13
}
