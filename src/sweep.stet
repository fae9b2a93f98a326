// Finds a route whose settings all work, if there is one, by going through all that the valves can
// reach. It goes depth first, so where a route is easy to find, it asks about few settings.
//
// It turns one valve at a time, and comes to no place twice. Whole moves would cost much more, as
// each of 20,000 settings can lead to 5,000 others.

import ./network { Opening, Route, Valve }

// A valve that can move. Its opening is one digit of a setting's number, and is worth `weight`.
data Dial { valve: Size, lowest: Opening, count: Size, step: Opening, weight: Size }

// Numbers the settings that a route can reach.
type Grid { held: List<Opening>, dials: List<Dial>, size: Size }

// Where a route stands once its first `turned` dials have been set for this leg.
data Place { leg: Size, turned: Size, number: Size }

fn Grid.new(valves: [Valve], held: [Opening], legs: Size) -> Grid {
  var dials = List<Dial>(), size: Size = 1
  for at, valve in valves {
    reach = valve.over_hours(legs)
    lowest = reach.lowest_after(held[at])
    count = reach.highest_after(held[at]) - lowest + 1
    if count == 1 { continue }
    dials.push(Dial { valve: at, lowest, count, step: valve.hourly_step, weight: size })
    size *= count
  }

  Grid { held, dials, size }
}

fn Dial.digit(self, number: Size) -> Int { number / @weight % @count }

fn Grid.number(self, setting: [Opening]) -> Size {
  @dials.sum(dial => (setting[dial.valve] - dial.lowest) * dial.weight)
}

fn Grid.setting(self, number: Size) -> List<Opening> {
  var setting = copy @held
  for dial in @dials { setting[dial.valve] = dial.lowest + dial.digit(number) }
  setting
}

fn Grid.index(self, place: Place) -> Size {
  (place.leg * (@dials.size + 1) + place.turned) * @size + place.number
}

// Returns a route of `legs` settings, from the earliest of `firsts` that starts one. Those have to
// be within a step of `held`. `works` is asked about a leg and a setting once at most.
pub fn find_route<E>(
  valves: [Valve],
  held: [Opening],
  firsts: [List<Opening>],
  legs: Size,
  works: fn(Size, [Opening]) -> Bool fails E,
) -> Route? {
  require legs >= 1

  grid = Grid.new(valves, held, legs)
  all_turned = grid.dials.size
  var is_seen = List.filled(legs * (all_turned + 1) * grid.size, false)
  var route = List<List<Opening>>()
  var waiting =
    firsts.reversed().map(first => Place { leg: 0, turned: all_turned, number: grid.number(first) })
  while waiting.pop() is some(place) {
    if replace(edit is_seen[grid.index(place)], true) { continue }
    if grid.dials.get(place.turned) is some(dial) {
      push_turns(edit waiting, place, dial)
      continue
    }

    setting = grid.setting(place.number)
    if not works(place.leg, setting) { continue }
    route.truncate(place.leg)
    route.push(setting)
    if route.size == legs { return route }
    waiting.push(Place { leg: place.leg + 1, turned: 0, number: place.number })
  }

  none
}

// The shortest turns go on last, so that they're tried first.
fn push_turns(edit waiting: List<Place>, place: Place, dial: Dial) {
  digit = dial.digit(place.number)
  turned = Place { ..place, turned: place.turned + 1 }
  for by in reverse 1..=dial.step {
    shift = by * dial.weight
    if digit + by < dial.count {
      waiting.push(Place { ..turned, number: place.number + shift })
    }

    if digit - by >= 0 {
      waiting.push(Place { ..turned, number: place.number - shift })
    }
  }

  waiting.push(turned)
}
