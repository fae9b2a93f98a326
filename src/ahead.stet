// Looks for the best plan, an hour at a time. Each later hour is added to the plan if there's a
// route that balances it as well as those before, so a nearer hour is never given up for it.

import ./choice { Choice }
import ./drag
import ./network { Opening, Route, within_limits }
import ./odometer
import ./plan { Forecasts, Leg, Outlook, Plan }
import ./scout { Scout, starts_with_hour }
import ./search { OutOfTime, Search }
import ./session { Session, is_unchanged }
import ./solver { Solver }
import ./sweep

// If a plan can reach more settings than this, it isn't found by a sweep.
const most_to_sweep = 20_000

pub data Prospect {
  plan: Plan,
  last_settled: Size = 0,
  least_watt_hours: Int?,  // Of the settings tried for this hour that work.
}

// Has the valves stand still, and settles nothing.
pub fn Prospect.new(choice: Choice, forecasts: Forecasts) -> Prospect {
  Prospect {
    plan: Plan.new(choice.network, choice.held, forecasts),
    least_watt_hours: choice.best?.solution.watt_hours,
  }
}

pub fn Prospect.outlooks(self) -> List<Outlook> { @plan.outlooks(@last_settled) }

// Follows the hour's own search. `hour_start` is none in a rehearsal.
pub fn look_ahead(
  edit session: Session,
  search: Search,
  forecasts: Forecasts,
  hour_start: Moment?,
) -> Prospect {
  proved require starts_with_hour(forecasts, search.choice)

  // Nothing that's tried moves a valve, or is recorded for replay.
  claim is_unchanged(session, old session)
  claim never uses Solver except [Scout.solve]
  claim if succeeds {
    result.plan.is_about(search.choice.network, search.choice.held, forecasts)
  }

  // It never costs the present hour, and with no later hours it keeps the search's choice.
  claim if succeeds {
    result.plan.balances_present() == (search.choice.best is not none)
  }

  claim if succeeds and forecasts.size == 1 and search.choice.best is some(best) {
    identical(result.plan.legs[0].trial, best)
  }

  var plan = Plan.new(search.choice.network, search.choice.held, forecasts)
  if search.choice.best is some(trial) { _ = plan.add(Leg { hour: 0, trial }) }

  var scout = Scout.new(search, forecasts, hour_start), last_settled: Size = 0
  for hour in 1..forecasts.size {
    if forecasts[hour] is not none {
      extend(edit plan, edit scout, edit session, search, hour) catch OutOfTime(_) { break }
    }

    last_settled = hour
  }

  Prospect { plan, last_settled, least_watt_hours: scout.choice.best?.solution.watt_hours }
}

spec fn is_sequel(next: Plan, plan: Plan) -> Bool {
  next.is_about(plan.network, plan.held, plan.forecasts)
    and next.balances_present() == plan.balances_present()
}

// Has the plan balance this hour too, if a way is found.
fn extend(edit plan: Plan, edit scout: Scout, edit session: Session, search: Search, hour: Size) {
  proved require hour > 0 and identical(scout.forecasts, plan.forecasts)
  proved require within_limits(plan.network.valves, plan.held)
  claim is_unchanged(session, old session) and identical(scout.forecasts, old scout.forecasts)
  claim is_sequel(plan, old plan)

  // A search that was cut short may leave no route to ask about, and that settles nothing.
  scout.check_time()
  hours = plan.legs.map(leg => leg.hour) + [hour]
  while find_route(plan, edit scout, edit session, search, hours) is some(route) {
    // The scout remembers a setting that has stopped working, so the next route goes round it.
    if follow(edit plan, edit scout, edit session, hours, route) { return }
  }
}

// Returns a setting that works for each of `hours`.
fn find_route(
  plan: Plan,
  edit scout: Scout,
  edit session: Session,
  search: Search,
  hours: [Size],
) -> Route? {
  proved require within_limits(plan.network.valves, plan.held)
  claim is_unchanged(session, old session) and identical(scout.forecasts, old scout.forecasts)

  valves = plan.network.valves
  reach = valves.map(valve => valve.over_hours(hours.size))
  if not search.can_try_all() or not odometer.has_at_most(reach, plan.held, most_to_sweep) {
    return drag_route(plan, edit scout, edit session, hours)
  }

  sweep.find_route(valves, plan.held, first_settings(plan, search), hours.size, (leg, setting) => {
    scout.score(edit session, hours[leg], setting).is_in_band()
  })
}

// Starts from the plan, with the valves standing still for the new hour.
fn drag_route(plan: Plan, edit scout: Scout, edit session: Session, hours: [Size]) -> Route? {
  claim is_unchanged(session, old session) and identical(scout.forecasts, old scout.forecasts)

  route = plan.legs.map(leg => copy leg.trial.setting) + [copy plan.last_setting()]
  drag.find_route(plan.network.valves, plan.held, route, hours[0] == 0, (leg, setting) => {
    scout.score(edit session, hours[leg], setting)
  })
}

// The settings that a longer plan could start with, cheapest first.
fn first_settings(plan: Plan, search: Search) -> List<List<Opening>> {
  proved require within_limits(plan.network.valves, plan.held)

  present = plan.present() else return odometer.all_settings(plan.network.valves, plan.held)

  // One that's cheaper than the plan's has already been ruled out.
  least = choice.cost(plan.held, present)
  search.costs
    .filter(((cost, _)) => cost >= least)
    .sorted_by(((cost, _)) => cost)
    .map(((_, setting)) => copy setting)
}

// Puts the plan on the route, with the solver's answer for each setting that's new to it. Returns
// false, and leaves the plan alone, if one no longer works.
fn follow(
  edit plan: Plan,
  edit scout: Scout,
  edit session: Session,
  hours: [Size],
  route: Route,
) -> Bool {
  proved require identical(scout.forecasts, plan.forecasts)
  proved require hours.size > 0 and (hours[0] == 0) == plan.balances_present()
  claim is_unchanged(session, old session) and identical(scout.forecasts, old scout.forecasts)
  claim is_sequel(plan, old plan)

  var next = Plan.new(plan.network, plan.held, plan.forecasts)
  for at, hour in hours {
    invariant next.legs.size == at and (at == 0 or next.legs[0].hour == hours[0])

    trial = if plan.legs.get(at) is some(leg)
        and leg.hour == hour
        and leg.trial.setting == route[at] {
      copy leg.trial
    } else {
      scout.confirm(edit session, hour, route[at]) else return false
    }

    if not next.add(Leg { hour, trial }) { panic("a route keeps to the valves' limits and steps") }
  }

  plan = next
  true
}
