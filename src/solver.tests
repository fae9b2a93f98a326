// These tests call the real C solver.
import ./network { Node, Valve }

const town: Str = embed "../example/town.net"

fn load_error(file: Str) -> Text {
  _ = Model.load(file) catch e { return e.message }
  "it loaded"
}

test "a file's nodes and valves are loaded in order" {
  model = Model.load(town)
  loaded = model.network()
  expect loaded.nodes.map(node => node.name).join(" ") == "station market harbour school heights"
  expect loaded.nodes[4] == Node { name: "heights", min_pressure: 25.0, max_pressure: 55.0 }
  expect loaded.valves == [
    Valve { name: "north", min_opening: 5, max_opening: 80, hourly_step: 5 },
    Valve { name: "east", min_opening: 10, max_opening: 90, hourly_step: 8 },
  ]
  expect model.openings() == [20, 25]
}

test "lines may come in any order, with comments, CR LF and a byte-order mark" {
  file = "\u{feff}pipe p r café 1 100 100 # main\r\n\r\n\tnode café 0 0 9\r\nreservoir r 5"
  expect Model.load(file).network().nodes[0].name == "café"
}

test "a mistake is reported with its line" {
  for (line, message) in [
    ("tank t 5", "tank isn't node, reservoir, pipe, pump, valve or iterations"),
    ("node b 0 20", "the maximum pressure is missing"),
    ("node b 0 20 60 70", "70 is one word too many"),
    ("node b 0 20 19", "the maximum pressure has to be a number from 20 to 100000"),
    ("node b nan 20 60", "the elevation has to be a number from -100000 to 100000"),
    ("node b\0 0 20 60", "it has a control character"),
    ("pipe q r a 10m 100 100", "the length has to be a number from 0.001 to 100000"),
    ("pipe q r b 10 100 100", "there's no node or reservoir named b"),
    ("pipe q a a 10 100 100", "q starts and ends at the same place"),
    ("pump q r a 10 50 0", "the efficiency has to be a number from 1 to 100"),
    ("valve v r a 100 2 10 90 5 95", "the opening has to be a number from 10 to 90"),
    ("valve v r a 100 2 60 40 5 50", "the maximum opening has to be a number from 60 to 100"),
    ("valve v r a 100 2 10 90 2.5 50", "the hourly step has to be a whole number"),
  ] {
    file = "reservoir r 50\nnode a 0 20 60\npipe p r a 10 100 100\n{line}\n"
    expect load_error(file) == "line 4: {message}"
  }
}

test "a network that's wrong as a whole is refused" {
  expect load_error("") == "it has no nodes"
  expect load_error("node a 0 0 9") == "a isn't connected to a reservoir"
  expect load_error("reservoir r 5\nnode a 0 0 9\nnode b 0 0 9\npipe p a b 1 9 9")
    == "a isn't connected to a reservoir"
  expect load_error("reservoir a 5\nnode a 0 0 9") == "the name a is used twice"
  expect load_error("reservoir r 5\nnode a 0 0 9\npipe p r a 1 9 9\npipe p r a 1 9 9")
    == "the name p is used twice"
}

test "a damaged file is loaded or refused, and never crashes the solver" (at: u16, byte: u8?) {
  var damaged = copy town.bytes
  index = Int(at) % damaged.size
  if byte is some(other) { damaged[index] = other } else { damaged.truncate(index) }
  expect not load_error(damaged.utf8_lossy()).is_empty()
}
