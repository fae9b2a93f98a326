// A way through this hour and those after it. The searches may propose anything, and a plan takes
// only what the solver found in band.

import ./choice { works }
import ./network { Network, Opening }
import ./session { Trial }

// The demands for this hour, and then for each after it. An unusable forecast has none.
pub type Forecasts = List<List<F64>?>

// An hour that a plan balances, counting this one as 0. In the others, the valves stand still.
pub data Leg { hour: Size, trial: Trial }

pub type Plan {
  pub readonly network: Network,
  pub readonly held: List<Opening>,
  pub readonly forecasts: Forecasts,
  pub readonly legs: List<Leg> = [],
}
  claim every at, leg in @legs {
    is_for_hour(@forecasts, leg.hour, leg.trial)
      and (at == 0 or @legs[at - 1].hour < leg.hour)
      and works(@network, if at == 0 { @held } else { @legs[at - 1].trial.setting }, leg.trial)
  }

pub type Outlook = ok | no_forecast | unknown | at_risk

pub spec fn is_for_hour(forecasts: Forecasts, hour: Int, trial: Trial) -> Bool {
  0 <= hour < forecasts.size
    and forecasts[hour] is some(demands)
    and identical(trial.demands, demands)
}

pub fn Plan.new(network: Network, held: [Opening], forecasts: Forecasts) -> Plan {
  Plan { network, held, forecasts }
}

// Returns false if the leg doesn't work, or can't follow the last.
pub fn Plan.add(edit self, take leg: Leg) -> Bool {
  proved require is_for_hour(@forecasts, leg.hour, leg.trial)

  if @legs.last() is some(last) and last.hour >= leg.hour { return false }
  demands = @forecasts[leg.hour] else panic("a trial has demands")
  setting = leg.trial.setting
  can_follow = @network.allows(@last_setting(), setting)
    and @network.is_balanced(setting, demands, leg.trial.solution.pressures)
  if can_follow { @legs.push(leg) }
  can_follow
}

// The trial that it balances this hour with, if it does.
pub fn Plan.present(self) -> read Trial? {
  if @legs.first() is some(leg) and leg.hour == 0 { leg.trial } else { none }
}

pub fn Plan.last_setting(self) -> [Opening] {
  if @legs.last() is some(last) { last.trial.setting } else { @held }
}

// Has an item for each hour after this one. Time ran out for those after `last_settled`.
pub fn Plan.outlooks(self, last_settled: Size) -> List<Outlook> {
  var outlooks = List<Outlook>()
  for hour in 1..@forecasts.size {
    outlooks.push(
      if @legs.any(leg => leg.hour == hour) {
        :ok
      } else if @forecasts[hour] is none {
        :no_forecast
      } else if hour > last_settled {
        :unknown
      } else {
        :at_risk
      }
    )
  }

  outlooks
}
