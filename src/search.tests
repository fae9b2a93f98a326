import sim
import ./flaky { FlakySolver, Process, SlowSolver, SolverProcess }
import ./network { Move }
import ./samples { evening, town }
import ./solver { Model, Solver }

with Process = SolverProcess {}, Solver = FlakySolver {}

fn searched(file: Str, demands: [F64], time_limit: Duration = 1h) -> Search {
  var session = Session.load(file)
  var search = Search.new(session, demands, time_limit)
  search.run(edit session)
  search
}

// The town's lowest energy, by trying all that its file allows from the openings 20 and 25.
fn lowest_energy(demands: [F64]) -> Int? {
  model = Model.load(town)
  bands = [(30.0, 70.0), (30.0, 60.0), (30.0, 69.0), (30.0, 55.0), (25.0, 55.0)]
  var energies = List<Int>()
  for north in 15..=25 {
    for east in 17..=33 {
      solution =
        model.solve(0, [Move { valve: 0, to: north }, Move { valve: 1, to: east }], demands)
      in_band = List.filled_by(5, at => bands[at].0 <= solution.pressures[at] <= bands[at].1)
      if not in_band.has(false) { energies.push(solution.watt_hours) }
    }
  }

  energies.min()
}

test "the best setting has the lowest energy of all that work" {
  scale = each(0.0, 0.5, 0.8, 1.0, 1.5, 2.0, 2.5, 4.0)
  demands = evening.map(demand => demand * scale)
  search = searched(town, demands)
  expect search.choice.best?.solution.watt_hours == lowest_energy(demands)
  expect search.tried == 11 * 17
}

test "the town has a best setting in the evening, and none in a flood of demand" {
  expect lowest_energy(evening) is not none and lowest_energy([90.0; 5]) is none
}

// A node that's fed by gravity alone, so every setting takes the same energy.
fn gravity(min_pressure: F64) -> Text {
  "reservoir r 50\nnode a 0 {min_pressure} 60\nvalve v r a 100 2 0 100 20 50"
}

test "at equal energy, the valves move no more than they have to" {
  expect searched(gravity(40.0), [20.0]).choice.best?.setting == [50]
  expect searched(gravity(48.0), [20.0]).choice.best?.setting == [58]
}

test "at equal energy, the least travel is counted over all the valves" {
  // A step of the wide valve does as much as four of the narrow one, so [46, 48] works too.
  file = """
    reservoir r 50
    node a 0 48 60
    valve wide r a 100 2 0 100 10 40
    valve narrow r a 50 2 0 100 10 40
    """
  expect searched(file, [20.0]).choice.best?.setting == [48, 40]
}

test "a setting that crashes the solver is passed over" {
  sim.allow_panics(10)
  Process.make_hard([58])
  search = searched(gravity(48.0), [20.0])
  expect search.choice.best?.setting == [59] and search.unsolved == 1
}

test "a network with no valves is still checked" {
  search = searched("reservoir r 50\nnode a 0 20 60\npipe p r a 10 100 100", [1.0])
  expect search.choice.best is not none and search.tried == 1
}

// Two nodes, each with its own valve. At 20 L/s, only 58% and 43% hold them in their bands.
fn narrow_bands(first_limits: Str, second_limits: Str) -> Text {
  """
    reservoir r 50
    node a 0 48.0 48.05
    node b 0 46.4 46.5
    valve va r a 100 2 {first_limits} 100 30
    valve vb r b 100 2 {second_limits} 100 30
    """
}

test "all of 5,000 settings are tried, even if only the last works" {
  file = narrow_bands("9 58", "24 43") + "\nnode c 0 42.5 43\nvalve vc r c 100 2 26 30 5 28"
  search = searched(file, [20.0; 3])
  expect search.tried == 50 * 20 * 5 and search.choice.best?.setting == [58, 43, 30]
}

test "with more than 5,000 settings, the search is a descent" {
  search = searched(narrow_bands("1 82", "1 61"), [20.0; 2])
  expect search.tried < 100 and search.choice.best?.setting == [58, 43]
}

test "a search that's out of time keeps the best so far" {
  search = searched(gravity(40.0), [20.0], time_limit: 0s)
  expect search.ran_out_of_time and search.tried == 1 and search.choice.best?.setting == [50]
}

test "a descent stops as soon as it's out of time" with Solver = SlowSolver {} {
  search = searched(narrow_bands("1 82", "1 61"), [20.0; 2], time_limit: 1m)
  expect search.ran_out_of_time and search.tried == 2
}

// At these demands, moving one valve at a time stops at the edge of a band, 14 Wh short.
test "a descent opens one valve as it closes another" {
  demands = evening.map(demand => demand * 0.5)
  var session = Session.load(town)
  var search = Search.new(session, demands, 1h)
  search.descend(edit session)
  expect search.choice.best is some(best) and lowest_energy(demands) == best.solution.watt_hours
}

test "on the town, a descent comes within 1% of the lowest energy" {
  scale = each(0.0, 0.3, 0.5, 0.6, 0.7, 0.8, 1.0, 1.5, 1.8, 2.0, 4.0)
  demands = evening.map(demand => demand * scale)
  var session = Session.load(town)
  var search = Search.new(session, demands, 1h)
  search.descend(edit session)

  found = search.choice.best?.solution.watt_hours
  lowest = lowest_energy(demands)
  expect (found is none) == (lowest is none)
  if found is some(energy) and lowest is some(least) { expect energy * 100 <= least * 101 }
}

test "with many valves, each finds its own narrow band" {
  var file = "reservoir r 50\n"
  for at in 0..12 {
    // These bands hold only the openings 58 and 43.
    band = if at % 2 == 0 { "48.0 48.05" } else { "46.4 46.5" }
    file.add("node n{at} 0 {band}\nvalve v{at} r n{at} 100 2 0 100 10 50\n")
  }

  search = searched(file, [20.0; 12])
  expect search.choice.best?.setting == List.filled_by(12, at => if at % 2 == 0 { 58 } else { 43 })
  expect search.tried < 2000
}

test "a descent goes on when the solver crashes on the valves as they are" {
  sim.allow_panics(100)
  Process.make_hard([50])
  var session = Session.load(gravity(48.0))
  var search = Search.new(session, [20.0], 1h)
  search.descend(edit session)
  expect search.choice.best?.setting == [58]
}

fn descended(file: Str, demands: [F64]) -> List<Opening>? {
  var session = Session.load(file)
  var search = Search.new(session, demands, 1h)
  search.descend(edit session)
  search.choice.best?.setting
}

test "a descent isn't drawn to a setting that cuts a node off" {
  // Shutting `feed` would give the school 50 m by the leaks. With water, that takes both valves.
  file = """
    reservoir hill 90
    reservoir pond 10
    node school 0 25 65
    valve feed hill school 100 8 0 10 10 10
    valve link pond school 100 8 0 10 10 0
    """
  expect descended(file, [0.0]) is some(setting) and not setting.has(0)
}

test "a descent opens each shut valve on the way to a node, through one that needs no water" {
  file = """
    reservoir hill 90
    node chamber 0 0 99
    node school 0 25 99
    valve far chamber school 100 8 0 80 10 0
    valve near hill chamber 100 8 0 80 10 0
    """
  expect descended(file, [0.0, each(0.0, 0.1)]) == [1, 1]
}

test "a descent shuts off a node that needs no water, if that's the only way into its band" {
  file = "reservoir hill 90\nnode yard 0 0 10\nvalve v hill yard 100 8 0 80 10 10"
  expect descended(file, [0.0]) == [0]
}
