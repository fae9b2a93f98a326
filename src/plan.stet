// A way through this hour and those after it. The searches may propose anything, and a plan takes
// only what the solver found in band.

import ./choice { works }
import ./network { Network, Opening }
import ./session { Trial }

// The demands for this hour, and then for each after it. An unusable forecast has none.
pub type Forecasts = List<List<F64>?>

// An hour that a plan balances, counting this one as 0. In the others, the valves stand still.
pub data Leg { hour: Size, trial: Trial }

pub type Plan {
  pub readonly network: Network,
  pub readonly held: List<Opening>,
  pub readonly forecasts: Forecasts,
  pub readonly legs: List<Leg> = [],
}
  claim is_sound(@network, @held, @forecasts, @legs)

// Each leg is for a later hour than the last, and works for that hour's own demands, within the
// valves' limits and a step of the setting before.
spec fn is_sound(network: Network, held: [Opening], forecasts: Forecasts, legs: [Leg]) -> Bool {
  opaque
  every at, leg in legs {
    is_for_hour(forecasts, leg.hour, leg.trial)
      and (at == 0 or legs[at - 1].hour < leg.hour)
      and works(network, if at == 0 { held } else { legs[at - 1].trial.setting }, leg.trial)
  }
}

pub type Outlook = ok | no_forecast | unknown | at_risk

pub spec fn is_for_hour(forecasts: Forecasts, hour: Int, trial: Trial) -> Bool {
  0 <= hour < forecasts.size
    and forecasts[hour] is some(demands)
    and identical(trial.demands, demands)
}

pub spec fn Plan.balances(self, hour: Int) -> Bool { @legs.any(leg => leg.hour == hour) }

pub spec fn Plan.balances_present(self) -> Bool { @legs.size > 0 and @legs[0].hour == 0 }

pub spec fn Plan.is_about(self, network: Network, held: [Opening], forecasts: Forecasts) -> Bool {
  identical(@network, network) and @held == held and identical(@forecasts, forecasts)
}

pub fn Plan.new(network: Network, held: [Opening], forecasts: Forecasts) -> Plan {
  Plan { network, held, forecasts }
}

// Returns false if the leg doesn't work, or can't follow the last.
pub fn Plan.add(edit self, take leg: Leg) -> Bool {
  proved require is_for_hour(@forecasts, leg.hour, leg.trial)
  claim @is_about(old @network, old @held, old @forecasts)
  claim identical(@legs, if result { old @legs + [old leg] } else { old @legs })
  claim if old @legs.is_empty() and works(@network, @held, old leg.trial) { result }

  if @legs.last() is some(last) and last.hour >= leg.hour { return false }
  demands = @forecasts[leg.hour] else panic("a trial has demands")
  setting = leg.trial.setting
  can_follow = @network.allows(@last_setting(), setting)
    and @network.is_balanced(setting, demands, leg.trial.solution.pressures)
  if can_follow { @legs.push(leg) }
  can_follow
}

// The trial that it balances this hour with, if it does.
pub fn Plan.present(self) -> read Trial? {
  claim (result is not none) == @balances_present()
  claim if result is some(trial) {
    identical(trial, @legs[0].trial)
      and is_for_hour(@forecasts, 0, trial)
      and works(@network, @held, trial)
  }

  if @legs.first() is some(leg) and leg.hour == 0 { leg.trial } else { none }
}

pub fn Plan.last_setting(self) -> [Opening] {
  if @legs.last() is some(last) { last.trial.setting } else { @held }
}

// Has an item for each hour after this one. Time ran out for those after `last_settled`.
pub fn Plan.outlooks(self, last_settled: Size) -> List<Outlook> {
  claim result.size == max(@forecasts.size - 1, 0)
  claim every at, outlook in result {
    (outlook is :ok) == @balances(at + 1)
      and (outlook is :no_forecast) == (@forecasts[at + 1] is none)
  }

  var outlooks = List<Outlook>()
  for hour in 1..@forecasts.size {
    outlooks.push(
      if @legs.any(leg => leg.hour == hour) {
        :ok
      } else if @forecasts[hour] is none {
        :no_forecast
      } else if hour > last_settled {
        :unknown
      } else {
        :at_risk
      }
    )
  }

  outlooks
}
