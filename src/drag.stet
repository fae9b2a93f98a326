// Improves a route by a descent, where there are too many settings to sweep. It moves one or two
// valves in one leg, and drags the other legs along just enough to keep them a step apart.

import ./descent { Nudge, descend }
import ./network { Opening, Route, Valve }
import ./score { Score, Shortfall }

type Aim = in_band | cheaper_start

// The route's first setting stays within a step of `held`.
type Drag { valves: [Valve], held: [Opening], route: Route, aim: Aim }

// Returns a route like this one whose settings all work, if it finds one. If it starts with the
// present hour, that setting is changed only as a last resort, and is then made cheap again.
pub fn find_route<E>(
  valves: [Valve],
  held: [Opening],
  route: Route,
  starts_now: Bool,
  judge: fn(Size, [Opening]) -> Score fails E,
) -> Route? {
  if not starts_now { return mend(valves, held, route, judge) }
  rest = mend(valves, route[0], route[1..], (leg, setting) => judge(leg + 1, setting))
  if rest is some(found) { return route[..1] + found }
  cheapen(valves, held, try mend(valves, held, route, judge), judge)
}

fn mend<E>(
  valves: [Valve],
  held: [Opening],
  route: Route,
  judge: fn(Size, [Opening]) -> Score fails E,
) -> Route? {
  var drag = Drag { valves, held, route, aim: :in_band }
  drag.run(judge)
  if total_shortfall(drag.route, judge).is_zero() { drag.route } else { none }
}

// Takes a route whose settings all work, and lowers the first one's cost as far as that stays so.
fn cheapen<E>(
  valves: [Valve],
  held: [Opening],
  route: Route,
  judge: fn(Size, [Opening]) -> Score fails E,
) -> Route {
  var drag = Drag { valves, held, route, aim: :cheaper_start }
  drag.run(judge)
  drag.route
}

fn total_shortfall<E>(route: Route, judge: fn(Size, [Opening]) -> Score fails E) -> Shortfall {
  var total = Shortfall {}
  for leg, setting in route { total.add(judge(leg, setting).shortfall) }
  total
}

fn Drag.run<E>(edit self, judge: fn(Size, [Opening]) -> Score fails E) {
  descend(@valves, @route.size, (leg, nudges) => @move_if_better(leg, nudges, judge))
}

fn Drag.move_if_better<E>(
  edit self,
  leg: Size,
  nudges: [Nudge],
  judge: fn(Size, [Opening]) -> Score fails E,
) -> Bool {
  is_aimed_at = match @aim {
    :in_band => not judge(leg, @route[leg]).is_in_band()
    :cheaper_start => leg == 0
  }

  if not is_aimed_at { return false }
  route = @dragged(leg, nudges)

  // The leg that moved is judged first, which mostly spares solving those that it dragged.
  before = judge(leg, @route[leg])
  after = judge(leg, route[leg])
  is_better = match @aim {
    :in_band => after.shortfall < before.shortfall
      and total_shortfall(route, judge) < total_shortfall(@route, judge)
    :cheaper_start => before.is_solved()
      and after.is_in_band()
      and after.cost < before.cost
      and total_shortfall(route, judge).is_zero()
  }

  if is_better { @route = route }
  is_better
}

// Moves each valve in `nudges` as far that way as it can get by this leg.
fn Drag.dragged(self, leg: Size, nudges: [Nudge]) -> Route {
  var route = copy @route
  for nudge in nudges {
    at = nudge.valve
    reach = @valves[at].over_hours(leg + 1)
    to = (route[leg][at] + nudge.by).clamp(
      reach.lowest_after(@held[at]),
      reach.highest_after(@held[at]),
    )
    for other in 0..route.size {
      slack = @valves[at].hourly_step * (other - leg).abs()
      route[other][at] = route[other][at].clamp(to - slack, to + slack)
    }
  }

  route
}
