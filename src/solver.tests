// These tests call the real C solver.
import math { pi }
import random
import sim
import tasks
import ./network { Node, Valve }
import ./samples { evening, town }
import ./supply { find_cut_off }

fn load_error(file: Str) -> Text {
  _ = Model.load(file) catch e { return e.message }
  "it loaded"
}

test "a file's nodes and valves are loaded in order" {
  model = Model.load(town)
  loaded = model.network()
  expect loaded.nodes.map(node => node.name).join(" ") == "station market harbour school heights"
  expect loaded.nodes[4] == Node { name: "heights", min_pressure: 25.0, max_pressure: 55.0 }
  expect loaded.valves == [
    Valve { name: "north", min_opening: 5, max_opening: 80, hourly_step: 5 },
    Valve { name: "east", min_opening: 10, max_opening: 90, hourly_step: 8 },
  ]
  expect model.openings() == [20, 25]
}

test "a link's ends are numbered with the reservoirs after the nodes" {
  loaded = Model.load(town).network()
  expect loaded.reservoir_count == 2 and loaded.links.size == 8
  expect loaded.links[0] == network.Link { from: 5, to: 0, part: :pump }
  expect loaded.links[1] == network.Link { from: 0, to: 1, part: :pipe }
  expect loaded.links[7] == network.Link { from: 6, to: 3, part: :valve(1) }
}

test "lines may come in any order, with comments, CR LF and a byte-order mark" {
  file = "\u{feff}pipe p r café 1 100 100 # main\r\n\r\n\tnode café 0 0 9\r\nreservoir r 5"
  expect Model.load(file).network().nodes[0].name == "café"
}

test "a mistake is reported with its line" {
  for (line, message) in [
    ("tank t 5", "tank isn't node, reservoir, pipe, pump, valve or iterations"),
    ("node b 0 20", "the maximum pressure is missing"),
    ("node b 0 20 60 70", "70 is one word too many"),
    ("node b 0 20 19", "the maximum pressure has to be a number from 20 to 100000"),
    ("node b nan 20 60", "the elevation has to be a number from -100000 to 100000"),
    ("node b\0 0 20 60", "it has a control character"),
    ("pipe q r a 10m 100 100", "the length has to be a number from 0.001 to 100000"),
    ("pipe q r b 10 100 100", "there's no node or reservoir named b"),
    ("pipe q a a 10 100 100", "q starts and ends at the same place"),
    ("pump q r a 10 50 0", "the efficiency has to be a number from 1 to 100"),
    ("valve v r a 100 2 10 90 5 95", "the opening has to be a number from 10 to 90"),
    ("valve v r a 100 2 60 40 5 50", "the maximum opening has to be a number from 60 to 100"),
    ("valve v r a 100 2 10 90 2.5 50", "the hourly step has to be a whole number"),
  ] {
    file = "reservoir r 50\nnode a 0 20 60\npipe p r a 10 100 100\n{line}\n"
    expect load_error(file) == "line 4: {message}"
  }
}

test "a network that's wrong as a whole is refused" {
  expect load_error("") == "it has no nodes"
  expect load_error("node a 0 0 9") == "a isn't connected to a reservoir"
  expect load_error("reservoir r 5\nnode a 0 0 9\nnode b 0 0 9\npipe p a b 1 9 9")
    == "a isn't connected to a reservoir"
  expect load_error("reservoir a 5\nnode a 0 0 9") == "the name a is used twice"
  expect load_error("reservoir r 5\nnode a 0 0 9\npipe p r a 1 9 9\npipe p r a 1 9 9")
    == "the name p is used twice"
}

test "a damaged file is loaded or refused, and never crashes the solver" (at: u16, byte: u8?) {
  var damaged = copy town.bytes
  index = Int(at) % damaged.size
  if byte is some(other) { damaged[index] = other } else { damaged.truncate(index) }
  expect not load_error(damaged.utf8_lossy()).is_empty()
}

fn is_near(a: F64, b: F64) -> Bool { (a - b).abs() < 0.001 }

test "one pipe loses the head that the Hazen-Williams formula gives" {
  model = Model.load("reservoir r 100\nnode a 20 0 99\npipe p r a 1000 300 100")
  solution = model.solve(0, [], [100.0])
  expect is_near(solution.pressures[0], 80.0 - 10.4467)
  expect is_near(solution.flows[0], 100.0) and solution.watt_hours == 0
}

test "a pump at its design point gives its design head and power" {
  solution = Model.load("reservoir r 0\nnode a 0 0 99\npump p r a 40 50 75").solve(0, [], [40.0])
  expect is_near(solution.pressures[0], 50.0) and solution.watt_hours == 26_160
}

test "a pump that can't lift the water passes none back, and still draws power" {
  file =
    "reservoir r 0\nreservoir hill 90\nnode a 0 0 99\npump p r a 40 50 75\npipe q hill a 10 300 100"
  solution = Model.load(file).solve(0, [], [1.0])
  expect is_near(solution.flows[0], 0.0) and solution.watt_hours == 26_160 * 2 / 3
}

test "halving a valve's opening quadruples its loss, and a trial moves nothing" {
  model = Model.load("reservoir r 50\nnode a 0 0 99\nvalve v r a 100 2 0 100 5 100")
  expect is_near(model.solve(0, [], [20.0]).pressures[0], 50.0 - 0.661)
  expect is_near(
    model.solve(0, [Move { valve: 0, to: 50 }], [20.0]).pressures[0],
    50.0 - 4.0 * 0.661,
  )
  expect model.solve(0, [Move { valve: 0, to: 0 }], [20.0]).pressures[0] < 0.0
  expect model.openings() == [100]
}

type Part = pipe(length: F64) | valve(opening: Int) | pump(flow: F64)
data Link { from: Int, to: Int, part: Part }

fn Link.line(self, name: Int) -> Text {
  ends = "l{name} n{@from} n{@to}"
  match @part {
    :pipe(length) => "pipe {ends} {length} 150 110\n"
    :valve(opening) => "valve {ends} 100 4 0 100 5 {opening}\n"
    :pump(flow) => "pump {ends} {flow} 30 80\n"
  }
}

// Whether a flow in litres a second and a drop in head fit the textbook law of this part.
fn Part.is_obeyed(self, flow: F64, drop: F64) -> Bool {
  rate = flow / 1000.0
  match self {
    :pipe(length) => {
      per_metre = 10.667 * (rate.abs() / 110.0).pow(1.852) / F64(0.15).pow(4.871)
      is_near(drop, length * if flow < 0.0 { -per_metre } else { per_metre })
    }
    :valve(0) => flow.abs() < 0.01
    :valve(opening) => {
      speed = rate / (pi * 0.05 * 0.05 * F64(opening) / 100.0)
      is_near(drop, 4.0 * speed * speed.abs() / (2.0 * 9.81))
    }
    :pump(_) if drop < -40.0 => flow.abs() < 0.01
    :pump(design) => flow > -0.01 and is_near(-drop, 40.0 - 10.0 * (flow / design).powi(2))
  }
}

// A pump draws two thirds of its design power at no flow, and the rest in proportion to its flow.
fn Part.watts(self, flow: F64) -> F64 {
  :pump(design) = self else return 0.0
  design_watts = 9.81 * design * 30.0 / 0.8
  design_watts * 2.0 / 3.0 + design_watts / 3.0 * max(flow, 0.0) / design
}

// Places 0 and 1 are reservoirs, and the nodes have these elevations.
fn network_file(elevations: [F64], links: [Link]) -> Text {
  var file = "reservoir n0 50\nreservoir n1 95\n"
  for at, elevation in elevations { file.add("node n{at + 2} {elevation} 0 99\n") }
  for name, link in links { file.add(link.line(name)) }
  file
}

// Pipes join each node to an earlier place, and then any parts add loops.
fn random_links(edit rng: random.Rng, places: Int) -> List<Link> {
  var links = List<Link>()
  for to in 2..places {
    links.push(Link { from: rng.below(to), to, part: :pipe(F64(1 + rng.below(900))) })
  }

  for _ in 0..rng.below(places) {
    from = rng.below(places)
    part: Part = match rng.below(4) {
      0 => :pipe(F64(1 + rng.below(900)))
      1 => :pump(F64(1 + rng.below(50)))
      else => :valve(rng.below(11) * 10)
    }

    links.push(Link { from, to: (from + 1 + rng.below(places - 1)) % places, part })
  }

  links
}

test "in any network, water is conserved and each link obeys its law" (seed: u64) {
  var rng = random.new(seed)
  places = 3 + rng.below(40)
  links = random_links(edit rng, places)
  demands = List.filled_by(places - 2, _ => F64(rng.below(4)))
  elevations = List.filled_by(places - 2, _ => F64(rng.below(40) - 10))
  solution = Model.load(network_file(elevations, links)).solve(0, [], demands)
  var heads: List<F64> = [50.0, 95.0], inflows = List.filled(places, 0.0), watts = 0.0
  for at, pressure in solution.pressures { heads.push(pressure + elevations[at]) }
  for at, link in links {
    expect link.part.is_obeyed(solution.flows[at], heads[link.from] - heads[link.to])
    inflows[link.from] -= solution.flows[at]
    inflows[link.to] += solution.flows[at]
    watts += link.part.watts(solution.flows[at])
  }

  for at, demand in demands { expect is_near(inflows[at + 2], demand) }
  expect (F64(solution.watt_hours) - watts).abs() < 0.501
}

// Any part joins each node to an earlier place, so that districts hang on pumps or are cut off.
fn random_districts(edit rng: random.Rng, places: Int) -> List<Link> {
  var links = List<Link>()
  for at in 2..places + rng.below(places) {
    to = if at < places { at } else { 2 + rng.below(places - 2) }
    from = rng.below(to)
    part: Part = match rng.below(6) {
      0 => :pipe(F64(1 + rng.below(900)))
      1 => :valve(10 + rng.below(10) * 10)
      2 => :valve(0)
      else => :pump(F64(1 + rng.below(50)))
    }

    is_reversed = rng.below(4) == 0
    links.push(
      if is_reversed { Link { from: to, to: from, part } } else { Link { from, to, part } }
    )
  }

  links
}

// Each list has an item for every place, but for the links and their flows.
data Districts {
  links: List<Link>,
  flows: List<F64>,
  demands: List<F64>,
  heads: List<F64>,
  is_cut_off: List<Bool>,
}

// Most nodes are idle or nearly so. Each that water reaches takes `extra` on top of its demand.
fn solve_districts(seed: u64, extra: F64 = 0.0) -> Districts {
  var rng = random.new(seed)
  nodes = 1 + rng.below(12)
  links = random_districts(edit rng, nodes + 2)
  model = Model.load(network_file(List.filled(nodes, 0.0), links))
  is_cut_off = find_cut_off(model.network(), model.openings())
  demands = is_cut_off.map(is_dry => {
    [0.0, 0.0, 0.0, 0.0, 0.00001, 2.0][rng.below(6)] + if is_dry { 0.0 } else { extra }
  })

  solution = model.solve(0, [], demands)
  Districts {
    links,
    flows: solution.flows,
    demands: [0.0, 0.0] + demands,
    heads: [50.0, 95.0] + solution.pressures,
    is_cut_off: [false, false] + is_cut_off,
  }
}

// In litres a second, the solver's tolerance for each node.
const negligible_flow = 0.000001

test "only what cut-off nodes draw passes a shut valve or goes backwards through a pump" (
  seed: u64,
) {
  solved = solve_districts(seed)
  var inflows = List.filled(solved.heads.size, 0.0)
  for at, link in solved.links {
    flow = solved.flows[at]
    inflows[link.from] -= flow
    inflows[link.to] += flow
    match (solved.is_cut_off[link.from], solved.is_cut_off[link.to]) {
      (false, true) => expect flow >= 0.0
      (true, false) => expect flow <= 0.0
      (true, true) => {}
      (false, false) => {
        expect link.part.is_obeyed(flow, solved.heads[link.from] - solved.heads[link.to])
        if link.part is :valve(0) { expect flow == 0.0 }
        if link.part is :pump(_) { expect flow >= 0.0 }
      }
    }
  }

  for at in 2..inflows.size {
    expect (inflows[at] - solved.demands[at]).abs() <= negligible_flow
  }
}

// The last step to no demand may change a pressure only about as much as the step before it.
test "an idle node has the pressure that it approaches as its demand falls to 0" (seed: u64) {
  idle = solve_districts(seed)
  (near, far) = (solve_districts(seed, 0.001), solve_districts(seed, 0.002))
  for at, head in idle.heads {
    if idle.is_cut_off[at] { continue }
    expect (head - near.heads[at]).abs() <= 2.0 * (near.heads[at] - far.heads[at]).abs() + 0.005
  }
}

test "an answer without one finite pressure for each node is stopped" {
  sim.allow_panics(1)
  model = Model.load("reservoir r 50\nnode a 0 0 99\npipe p r a 10 100 100")
  none_at_all = List<F64>()
  pressures = each(none_at_all, [1.0, 2.0], [F64.infinity()], [F64.infinity() * 0.0])
  Solver.solve.answer_next(Solution { pressures, flows: [1.0], watt_hours: 0 })
  expect tasks.isolated(() => model.solve(0, [], [1.0])) fails tasks.StopReport { .. }
}

// The time mustn't depend on the order of the file. test/shapes.py has other shapes.
test "a long main is solved quickly, however its nodes are listed" {
  size = 10_007
  var file = "reservoir n0 90\n"
  for at in 1..size {
    file.add("node n{at * 5003 % size} 0 0 99\npipe p{at} n{at - 1} n{at} 1 300 100\n")
  }

  solution = Model.load(file).solve(0, [], List.filled(size - 1, 0.01))
  expect is_near(solution.flows[0], 100.06) and is_near(solution.flows[size - 2], 0.01)
}

test "a change that's accepted is held, and solved as its trial was" {
  model = Model.load(town)
  moves = [Move { valve: 1, to: 30 }]
  trial = model.solve(0, moves, evening)
  expect trial != model.solve(0, [], evening)

  model.set_valves(0, moves)
  expect model.openings() == [20, 30] and model.change_count() == 1
  expect model.solve(1, [], evening) == trial
}

test "a valve can be set to either of its limits" {
  model = Model.load(town)
  (north, east) = (each(Opening(5), 80), each(Opening(10), 90))
  model.set_valves(0, [Move { valve: 0, to: north }, Move { valve: 1, to: east }])
  expect model.openings() == [north, east]
}

test "a change that's refused moves no valve" {
  model = Model.load(town)
  fine = Move { valve: 0, to: 22 }
  expect model.set_valves(0, [fine, Move { valve: 1, to: each(9, 91) }]) fails :past_limit
  expect model.set_valves(1, [fine]) fails :out_of_step
  expect model.solve(1, [], [0.0; 5]) fails :out_of_step
  expect model.openings() == [20, 25] and model.change_count() == 0
}
