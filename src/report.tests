import random
import sim
import time
import ./flaky { FlakySolver, Process, SlowSolver, SolverProcess }
import ./network { Move }
import ./rebalance { rebalance }
import ./session { Session }
import ./solver { Model, Solver }

with Process = SolverProcess {}, Solver = FlakySolver {}

const two_streets = """
  reservoir r 50
  node high 0 48 60
  node low -10 20 59
  valve v r high 100 2 0 100 10 50
  valve fixed r low 100 2 0 100 0 50
  """

fn entry_for(demands: [F64], file: Str = two_streets) -> Text {
  var session = Session.load(file)
  round = rebalance(edit session, demands)
  entry = describe(session.network, round)
  "{entry.headline}\n{entry.details.trim_end()}"
}

test "a balanced hour lists the valves that moved, and every pressure" {
  expect entry_for([20.0, 20.0]) == """
    balanced, 1 valve moved, 0.000 kWh
      Tried 21 settings.
      valve v  50% -> 58%
      node high  48.04 m  (48 to 60)
      node low   57.36 m  (20 to 59)
    """
}

test "an unbalanced hour marks the nodes that are outside their bands" {
  expect entry_for([40.0, 0.0]) == """
    UNBALANCED, no valve moved: no setting tried holds every node in its band
      Tried 21 settings.
      node high  39.42 m  (48 to 60) LOW
      node low   60.00 m  (20 to 59) HIGH
    """
}

test "crashes are counted" {
  sim.allow_panics(2)
  Process.make_hard([50, 50])
  expect entry_for([40.0, 0.0]) == """
    UNBALANCED, no valve moved: the solver crashed on part of the search, and no setting that it solved works
      Tried 21 settings.
      Recovered from 2 crashes of the solver by reloading and replaying 0 changes.
      Passed over 1 setting that kept crashing it.
      There are no pressures, since the solver crashes on the valves as they are.
    """
}

test "the headline gives the pumps' energy in kWh" {
  expect entry_for([40.0], "reservoir r 0\nnode a 0 0 99\npump p r a 40 50 75") == """
    balanced, 0 valves moved, 26.160 kWh
      Tried 1 setting.
      node a  50.00 m  (0 to 99)
    """
}

test "an hour in which the solver won't take the change is unbalanced" {
  Process.refuse_changes()
  expect entry_for([20.0, 20.0]).lines().first_items(2)
    == ["UNBALANCED, no valve moved: the solver isn't working", "  Tried 21 settings."]
}

test "a search stops after 15 minutes, and applies the best so far" with Solver = SlowSolver {} {
  // After the opening that it holds, it gets through those from 30% to 58%.
  expect entry_for([20.0], "reservoir r 50\nnode a 0 48 48.5\nvalve v r a 100 2 30 100 50 80")
    == """
      balanced, 1 valve moved, 0.000 kWh
        Tried 30 settings.
        The search was stopped after 900s.
        valve v  80% -> 58%
        node a  48.04 m  (48 to 48.5)
      """
}

test "an hour that the solver can't solve isn't blamed on the network" {
  sim.allow_panics(42)
  for opening in 40..=60 { Process.make_hard([opening, 50]) }
  expect entry_for([20.0, 20.0]).lines()[0]
    == "UNBALANCED, no valve moved: the solver crashed on every setting tried"
}

test "the hours ahead are in local time, even as the clocks change" {
  paris = zone.parse_posix("CET-1CEST,M3.5.0,M10.5.0/3") else panic("that's a zone")
  hour = time.parse("2027-03-28T00:00:00+01:00") else panic("that's a time")
  entry = unbalanced("", [:ok, :at_risk, :no_forecast, :unknown], "")
  expect entry.ahead_line(hour, paris)
    == "  Ahead: 01:00 ok, 03:00 at risk, 04:00 no forecast, 05:00 unknown"
}

// Of the openings from 40% to 60%, those from 58% work.
test "whichever settings crash the solver, the headline is true" (is_hard: [Bool; 21]) {
  sim.allow_panics(42)
  for at in 0..21 {
    if is_hard[at] { Process.make_hard([40 + at, 50]) }
  }

  headline = copy entry_for([20.0, 20.0]).lines()[0]
  if is_hard[18..].has(false) {
    expect headline.starts_with("balanced")
  } else {
    expect headline.contains("the solver crashed") and not headline.contains("no setting tried")
    expect headline.contains("every setting") == not is_hard.has(false)
  }
}

type Part = pipe | pump | valve(Int)
data Joint { from: Int, to: Int, part: Part }
data Tap { least: F64, most: F64, demand: F64 }

// A small network. Its places are its taps, and then two reservoirs. Its valves open by up to 2%.
data Village { taps: List<Tap>, joints: List<Joint>, held: List<Opening> }

fn Village.drawn(edit rng: random.Rng) -> Village {
  size = 1 + rng.below(4)
  taps = List.filled_by(size, _ => Tap {
    least: [0.0, 0.0, 20.0][rng.below(3)],
    most: [60.0, 200.0, 200.0][rng.below(3)],
    demand: [0.0, 0.0, 0.0, 0.00001, 0.1][rng.below(5)],
  })

  // Each tap is joined to a later place, in either direction, and then there may be loops.
  var joints = List<Joint>(), held = List<Opening>()
  for at in 0..size + rng.below(3) {
    one = at % size
    other = one + 1 + rng.below(size + 1 - one)
    part: Part = match rng.below(4) {
      0 => :pump
      1 | 2 if held.size < 3 => :valve(held.size)
      else => :pipe
    }

    if part is :valve(_) { held.push(rng.below(3)) }
    (from, to) = if rng.below(2) == 0 { (one, other) } else { (other, one) }
    joints.push(Joint { from, to, part })
  }

  Village { taps, joints, held }
}

fn Village.file(self) -> Text {
  var file = "reservoir n{@taps.size} 50\nreservoir n{@taps.size + 1} 90\n"
  for at, tap in @taps { file.add("node n{at} 0 {tap.least} {tap.most}\n") }
  for at, joint in @joints {
    ends = "l{at} n{joint.from} n{joint.to}"
    file.add(match joint.part {
      :pipe => "pipe {ends} 300 100 110\n"
      :pump => "pump {ends} 10 30 80\n"
      :valve(number) => "valve {ends} 100 2 0 2 1 {@held[number]}\n"
    })
  }

  file
}

// Every setting within a step of the one held.
fn Village.settings(self) -> List<List<Opening>> {
  var settings: List<List<Opening>> = [[]]
  for held in @held {
    var longer = List<List<Opening>>()
    for to in max(held - 1, 0)..=min(held + 1, 2) {
      for setting in settings { longer.push(setting + [to]) }
    }

    settings = longer
  }

  settings
}

// Lets the water spread from the reservoirs, a joint at a time.
fn Village.has_water(self, setting: [Opening], tap: Int) -> Bool {
  var is_wet = List.filled(@taps.size, false) + [true, true]
  for _ in @taps {
    for joint in @joints {
      if joint.part is :valve(number) and setting[number] == 0 { continue }
      if is_wet[joint.from] { is_wet[joint.to] = true }
      if is_wet[joint.to] and joint.part is not :pump { is_wet[joint.from] = true }
    }
  }

  is_wet[tap]
}

// The watt-hours, and the words of each node's line in the log.
fn Village.judge(self, model: Model, setting: [Opening]) -> (Int, List<Text>) {
  moves = List.filled_by(setting.size, valve => Move { valve, to: setting[valve] })
  solution = model.solve(0, moves, @taps.map(tap => tap.demand))
  var lines = List<Text>()
  for at, tap in @taps {
    pressure = solution.pressures[at]
    band = "({tap.least} to {tap.most})"
    lines.push(
      if @has_water(setting, at) {
        warning = if pressure < tap.least {
          " LOW"
        } else if pressure > tap.most {
          " HIGH"
        } else {
          ""
        }

        "node n{at} {pressure.to_fixed(2)} m {band}{warning}"
      } else {
        "node n{at} cut off {band}{if tap.least == 0.0 and tap.demand == 0.0 { "" } else { " LOW" }}"
      }
    )
  }

  (solution.watt_hours, lines)
}

test "in any network, the setting that's kept and the log go by where water reaches" (seed: u64) {
  var rng = random.new(seed)
  village = Village.drawn(edit rng)
  model = Model.load(village.file())
  verdicts = Map.of(village.settings(), setting => (setting, village.judge(model, setting)))
  working = verdicts.values().filter(((_, lines)) => lines.all(line => line.ends_with(")")))

  var session = Session.load(village.file())
  round = rebalance(edit session, village.taps.map(tap => tap.demand))
  entry = describe(session.network, round)
  (watt_hours, lines) = verdicts[session.journal.openings]
  if working.map(verdict => verdict.0).min() is some(lowest) {
    expect entry.is_balanced and watt_hours == lowest and lines.all(line => line.ends_with(")"))
  } else {
    expect not entry.is_balanced and session.journal.openings == village.held
  }

  expect entry.details.lines().last_items(lines.size).map(line => line.words().list().join(" "))
    == lines
}
