import ./samples { street }
import ./session { Session }

// Its valve opens to 70% at most.
const limited_street: Text = street.replace("0 100 10 50", "0 70 10 50")

fn plan_for(demands: [F64?]) -> Plan {
  forecasts = demands.map(demand => demand.map(litres => List.filled(1, litres)))
  Plan.new(Session.load(limited_street).network, [50], forecasts)
}

fn Plan.takes(edit self, hour: Size, opening: Opening) -> Bool {
  var session = Session.load(limited_street)
  demands = @forecasts[hour] else panic("the hour has a forecast")
  trial = session.solve([opening], demands) else panic("the solver is up")
  @add(Leg { hour, trial })
}

test "a plan takes a setting only if it's in band, and within a step and the limits" {
  var plan = plan_for([20.0, 22.0, 22.0])
  expect not plan.takes(0, 57) and not plan.takes(0, 61) and plan.takes(0, 58)
  expect not plan.takes(1, 63) and not plan.takes(1, 69) and plan.takes(1, 68)
  expect not plan.takes(2, 71) and plan.takes(2, 70)
}

test "the valves don't move in an hour that a plan leaves out" {
  var plan = plan_for([20.0, none, 22.0])
  expect not plan.takes(2, 64)
}

test "a plan goes through its hours in order, each once" {
  var plan = plan_for([20.0, 20.0, 20.0])
  expect plan.takes(1, 58) and not plan.takes(1, 59) and not plan.takes(0, 59)
}

test "each later hour has an outlook" {
  var plan = plan_for([20.0, 90.0, none, 22.0, 90.0, 22.0, none])
  expect plan.takes(0, 58) and plan.takes(3, 64)
  expect plan.outlooks(4) == [:at_risk, :no_forecast, :ok, :at_risk, :unknown, :no_forecast]
}
