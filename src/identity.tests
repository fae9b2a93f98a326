import time
import ./log_line { Line, parse }
import ./samples { plain_valve }

fn at(text: Str) -> Moment { time.parse(text) else panic("that's a time") }

const name = " a.net from 2027-01-08 03:30 +0530"

fn run(is_real: Bool = true) -> Identity {
  local = zone.parse_posix("IST-5:30") else panic("that's a zone")
  Identity { is_real, network_file: "a.net", first_hour: at("2027-01-07T22:00:00Z"), local }
}

fn no_valves(move_hours: [Moment]) -> Standing {
  Standing { valves: [], openings: [], move_hours: Set.of(move_hours) }
}

fn read_back(lines: Str) -> List<Line> { lines.lines().map(line => parse(line)) }

test "a run that goes on after another names itself by its heading" {
  expect run().heading() == "Balancing{name}" and run().continuation() == "Still balancing{name}"
  expect parse(run().continuation()) == :still_balancing(name, at("2027-01-07T22:00:00Z"))
  expect parse(run(is_real: false).continuation()) == :still_rehearsing
  expect read_back(run().overlap_notice()) == [parse(run().continuation()), :overlap]
}

test "any name that a network file allows is read back" (first: Opening, second: Opening) {
  odd = each("a,", "5%,", "->", "Resumed:", "valve", "é\u{a0}b", "a\u{200e}b", "a\u{85}b")
  standing = Standing {
    valves: [plain_valve(name: odd), plain_valve(name: "z")],
    openings: [first, second],
    move_hours: Set(),
  }

  openings = Map.of_pairs([(logged_name(standing.valves[0]), first), ("z", second)])
  expect read_back(run().first_lines(standing, is_resumed: true))[1] == :resumed(openings)
  expect read_back(run().restatement(standing))[1] == :restated(openings)
}

test "the hours that have had their step are read back" {
  hours = [at("2027-01-07T22:00:00Z"), at("2027-01-08T00:30:00Z")]
  lines = run().restatement(no_valves(hours))
  expect read_back(lines)[2] == :moved_in(hours)
  expect read_back(lines[..lines.size - 1])[2] == :garbled
}

test "a network without valves has its openings restated too" {
  expect read_back(run().restatement(no_valves([])))[1..] == [:restated(Map())]
}

test "a rehearsal tells a replaced log only who it is" {
  standing = no_valves([at("2027-01-07T22:00:00Z")])
  expect run(is_real: false).restatement(standing) == "Still rehearsing{name}"
}
