import clock { FakeClock }
import random
import sim
import ./flaky { Fault, FlakySolver, Process, SlowSolver, SolverProcess }
import ./network { Move }
import ./rebalance { Round, rebalance }
import ./samples { evening, hillside, town }
import ./solver { Model, Solution, Solver }

with Process = SolverProcess {}, Solver = FlakySolver {}

fn run_hour(edit session: Session, now: F64, later: [F64?], hour: Moment? = none) -> Round {
  rebalance(edit session, [now], hour, later.map(demand => demand.map(it => List.filled(1, it))))
}

fn outlooks(round: Round) -> List<Outlook>? { round.prospect.map(prospect => prospect.outlooks()) }

test "the valves stay within reach of a fall in demand, and only this hour's move is made" {
  var session = Session.load(hillside)
  round = run_hour(edit session, 40.0, [30.0, 30.0])
  expect outlooks(round) == [:ok, :ok] and round.tried == 11
  expect Process.accepted() == [[Move { valve: 0, to: 21 }]]
  expect session.journal.changes == Process.accepted()
}

test "a nearer hour isn't given up for two later ones" {
  var session = Session.load(hillside)
  expect outlooks(run_hour(edit session, 40.0, [30.0, 55.0, 55.0])) == [:ok, :at_risk, :at_risk]
  expect session.journal.openings == [21]
}

test "an unbalanced hour plans from the valves as they stand" {
  var session = Session.load(hillside)
  round = run_hour(edit session, 200.0, [55.0, 40.0, 55.0])
  expect round.outcome is :no_setting_works(_) and outlooks(round) == [:at_risk, :ok, :ok]
  expect Process.accepted().is_empty()
}

test "a later setting that crashes the solver is passed over, and isn't counted as tried" {
  sim.allow_panics(2)
  var session = Session.load(hillside)
  expect run_hour(edit session, 40.0, []).outcome is :balanced(_)
  Process.make_hard([16])
  round = run_hour(edit session, 40.0, [30.0])
  expect outlooks(round) == [:ok] and session.journal.openings == [20]
  expect (round.recoveries, round.tried, round.unsolved) == (2, 11, 0)
  expect Process.accepted() == session.journal.changes
}

// The search takes 11 calls. The next two find a route, and the third solves its last leg again.
test "a setting that was in band and then crashes the solver is passed over too" {
  sim.allow_panics(2)
  var session = Session.load(hillside)
  Process.plan(
    List.filled(13, Fault.nothing) + [:crashes_before, :nothing, :nothing, :crashes_before]
  )
  round = run_hour(edit session, 40.0, [40.0])
  expect round.recoveries == 2 and outlooks(round) == [:ok]
  expect round.prospect?.plan.legs.map(leg => copy leg.trial.setting) == [[25], [24]]
}

// Gives its 14th answer for a flood of demand.
shared type FickleSolver { answers: Int = 0 }

FickleSolver is Solver {
  forward load, network, openings, change_count, set_valves

  fn solve(edit self, model: Model, change_count: Size, moves: [Move], demands: [F64]) -> Solution
      fails solver.Refusal {
    @answers += 1
    model.solve(change_count, moves, if @answers == 14 { [200.0] } else { demands })
  }
}

test "a setting that was in band and then isn't doesn't cost the hour"
    with Solver = FickleSolver {} {
  var session = Session.load(hillside)
  round = run_hour(edit session, 40.0, [40.0])
  expect round.prospect?.plan.legs.map(leg => copy leg.trial.setting) == [[25], [24]]
}

test "if the solver stays down while it looks ahead, the hour is unbalanced" {
  sim.allow_panics(6)
  var session = Session.load(hillside)
  Process.plan(List.filled(12, Fault.nothing) + List.filled(6, Fault.crashes_before))
  round = run_hour(edit session, 40.0, [40.0])
  expect round.outcome is :solver_down and round.prospect is none
}

// There's time for 30 answers. The first later hour is settled by 19, and the third isn't.
test "after 15 minutes in all, the best plan so far is used" with Solver = SlowSolver {} {
  var session = Session.load(hillside.replace("5 80 5 20", "5 80 3 17"))
  began = Clock.monotonic()
  round = run_hour(edit session, 40.0, [30.0, none, 200.0, 30.0])
  expect Clock.monotonic() - began == 15m and not round.ran_out_of_time
  expect outlooks(round) == [:ok, :no_forecast, :unknown, :unknown]
  expect session.journal.openings == [19]
}

test "a search that takes all the time leaves every later hour unknown" {
  var session = Session.load(hillside)
  var search = Search.new(session, [40.0], 0s)
  search.run(edit session)
  prospect = look_ahead(edit session, search, [[40.0], [40.0], [40.0]], none)
  expect prospect.plan.present()?.setting == [20] and prospect.outlooks() == [:unknown, :unknown]
}

test "from 25 minutes into the hour, it keeps the cheapest setting"
    with Clock = FakeClock { frozen: true } {
  late = each(25m - 1us, 25m, 30m, 1h)
  var session = Session.load(hillside)
  round = run_hour(edit session, 40.0, [30.0, none], Clock.now() - late)
  expect session.journal.openings
    == if late < 25m { [21] } else if late < 30m { [25] } else { [20] }
  if late == 1h {
    expect round.prospect is none
  } else {
    expect outlooks(round) == [if late < 25m { :ok } else { :unknown }, :no_forecast]
  }
}

test "an hour that ends with no setting that works has no plan"
    with Clock = FakeClock { frozen: true } {
  var session = Session.load(hillside)
  round = run_hour(edit session, 200.0, [40.0], Clock.now() - 1h)
  expect round.outcome is :no_setting_works(_) and round.prospect is none
}

test "a plan whose move comes too late isn't shown"
    with Clock = FakeClock.new(), Solver = SlowSolver {} {
  var session = Session.load(hillside)

  // The machine is suspended once the search is done, and the plan has its first later hour.
  Clock.jump_after(8m - 1s, 30m)
  round = run_hour(edit session, 40.0, [40.0, 40.0], Clock.now())
  expect round.outcome is :too_late_to_move(_) and outlooks(round) == [:unknown, :unknown]
}

// The hillside, with a second valve and a narrower band. Each valve has five or six openings.
data Night { steps: [Int; 2], held: List<Opening>, demands: List<F64?>, hard: List<List<Opening>> }

fn Night.drawn(edit rng: random.Rng) -> Night {
  var demands = List<F64?>(), demand = 38.0 + F64(rng.below(12))
  for hour in 0..2 + rng.below(4) {
    demands.push(if hour > 0 and rng.below(8) == 0 { none } else { demand })
    demand += F64(rng.below(15) - 7)
  }

  Night {
    steps: [rng.below(3), 1 + rng.below(2)],
    held: [3 + rng.below(5), 3 + rng.below(6)],
    demands,
    hard: List.filled_by(rng.below(3), _ => [3 + rng.below(5), 3 + rng.below(6)]),
  }
}

fn Night.file(self) -> Text {
  """
    reservoir works 10
    reservoir hill 92
    node town 12 56 59
    pump lift works town 40 50 75
    valve one hill town 150 8 3 7 {@steps[0]} {@held[0]}
    valve two hill town 200 8 3 8 {@steps[1]} {@held[1]}
    """
}

// Each setting within a step that works for this hour, with its watt-hours.
fn Night.working(self, model: Model, from: [Opening], hour: Int) -> List<(List<Opening>, Int)> {
  var working = List<(List<Opening>, Int)>()
  demand = @demands[hour] else return working
  for two in max(from[1] - @steps[1], 3)..=min(from[1] + @steps[1], 8) {
    for one in max(from[0] - @steps[0], 3)..=min(from[0] + @steps[0], 7) {
      if @hard.has([one, two]) { continue }
      solution = model.solve(0, [Move { valve: 0, to: one }, Move { valve: 1, to: two }], [demand])
      if 56.0 <= solution.pressures[0] <= 59.0 { working.push(([one, two], solution.watt_hours)) }
    }
  }

  working
}

// For each setting that this hour could leave, which later hours its best plan balances.
fn Night.best_plans(self, model: Model) -> Map<List<Opening>, List<Bool>> {
  var plans = Map<List<Opening>, List<Bool>>()
  for one in 3..=7 {
    for two in 3..=8 { plans[[one, two]] = [] }
  }

  for hour in reverse 1..@demands.size {
    plans = Map.of(plans.keys(), from => {
      balanced = @working(model, from, hour).map(((to, _)) => [true] + plans[to])
      (from, balanced.max() else ([false] + plans[from]))
    })
  }

  plans
}

test "the choice and the outlooks are those of the best of all plans" (seed: u64) {
  sim.allow_panics(100)
  var rng = random.new(seed)
  night = Night.drawn(edit rng)
  model = Model.load(night.file())
  plans = night.best_plans(model)
  working = night.working(model, night.held, 0)
  best_plan = working.map(((setting, _)) => copy plans[setting]).max() else copy plans[night.held]
  best = working
    .filter(((setting, _)) => plans[setting] == best_plan)
    .min_by(((to, watt_hours)) => {
      (watt_hours, (to[0] - night.held[0]).abs() + (to[1] - night.held[1]).abs())
    })

  for setting in night.hard { Process.make_hard(setting) }
  var session = Session.load(night.file())
  round = run_hour(edit session, night.demands[0] else panic("it's drawn"), night.demands[1..])
  expect session.journal.openings == (best.map(chosen => copy chosen.0) else copy night.held)
  expect (round.outcome is :balanced(_)) == (best is not none)
  expect round.prospect?.least_watt_hours == working.map(each => each.1).min()
  expect outlooks(round) == List.filled_by(best_plan.size, at => {
    if best_plan[at] {
      Outlook.ok
    } else if night.demands[at + 1] is none {
      :no_forecast
    } else {
      :at_risk
    }
  })

  expect Process.accepted() == session.journal.changes and Process.accepted().size <= 1
}

// With no demand, the yard is in its band only when it's shut off, and no smaller move comes
// closer.
test "20,000 settings are swept, even if a descent would miss the plan" {
  set_time_limit(120s)
  var session = Session.load("""
    reservoir hill 92
    node yard 20 0 60
    node street 20 0 99
    valve feed hill yard 100 8 0 49 10 25
    valve one hill street 100 8 1 20 7 10
    valve two hill street 100 8 1 20 7 10
    """)
  round = rebalance(edit session, [10.0, 1.0], none, [[6.0, 1.0], [0.0, 1.0]])
  expect outlooks(round) == [:ok, :ok] and session.journal.openings == [20, 10, 10]
}

type Load = Int where 0 <= it <= 20

// This solves each leg again, and judges it by the numbers in the town's file. Two small valves are
// added, which make it too large to sweep unless their step is 0.
test "whatever crashes, a plan keeps to the rules, and doesn't cost this hour" (
  tenths_of_evening: [Load; 4],
  is_large: Bool,
  calm_calls: u8,
  faults: List<Fault>,
) {
  sim.allow_panics(1000)
  step = if is_large { 40 } else { 0 }
  file = town.replace("5     20", "2 20").replace("8     25", "2 25")
    + "valve a hill market 20 8 0 99 {step} 0\nvalve b hill harbour 20 8 0 99 {step} 0\n"
  limits = [(5, 80, 2), (10, 90, 2), (0, 99, step), (0, 99, step)]
  bands = [(30.0, 70.0), (30.0, 60.0), (30.0, 69.0), (30.0, 55.0), (25.0, 55.0)]
  hours = tenths_of_evening.map(load => evening.map(demand => demand * F64(load) / 10.0))

  var session = Session.load(file)
  Process.plan(List.filled(calm_calls, Fault.nothing) + faults)
  round = rebalance(edit session, hours[0], none, hours[1..].map(demands => some(copy demands)))
  prospect = round.prospect else {
    expect round.outcome is :solver_down and session.journal.changes.is_empty()
    return
  }

  expect (round.outcome is :balanced(_)) == (prospect.least_watt_hours is not none)
  expect session.journal.changes.size <= 1

  Process.plan([])
  Process.restart()
  model = Model.load(file)
  var before: List<Opening> = [20, 25, 0, 0]
  for hour, demands in hours {
    leg = prospect.plan.legs.first_where(leg => leg.hour == hour)
    expect (leg is not none)
      == if hour == 0 {
        round.outcome is :balanced(_)
      } else {
        prospect.outlooks()[hour - 1] is :ok
      }

    if leg?.trial.setting is some(setting) {
      moves = List.filled_by(4, valve => Move { valve, to: setting[valve] })
      pressures = model.solve(0, moves, demands).pressures
      for at, (least, most) in bands { expect least <= pressures[at] <= most }
      for at, (least, most, most_moved) in limits {
        expect least <= setting[at] <= most and (setting[at] - before[at]).abs() <= most_moved
      }

      before = setting
    }

    if hour == 0 { expect session.journal.openings == before }
  }
}
