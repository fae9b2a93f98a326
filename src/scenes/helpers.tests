// The tests in this folder run the real main and the real solver, on a simulated machine and clock.
// This is what they share.
import time
import zone { Zone }
import server/scenarios { CommandResult, move_clock, read_file, run_command, write_file }
import ../main as tool
import ../samples { evening, street }

// The machine starts with the street in the file `net`.
pub fn with_tool(scene: fn()) {
  scenarios.run(tool.main, autostart: false, files: [("net", street)], scene)
}

// The machine's time zone is UTC.
pub fn full_hour_from(moment: Moment) -> Moment {
  moment + 1us * (-moment.micros()).floor_mod(1h.micros())
}

pub fn label(hour: Moment) -> Text { Zone.new_utc().format("%Y-%m-%d %H:%M %z", hour) }

// One hour's forecast, as rows of "node,demand".
pub type Rows = List<Text>

// Around what the street's valve can keep up with.
pub type Demand = Int where 17 <= it <= 26

// The town's rows, at a percentage of its evening demands.
pub fn town_rows(percent: Int) -> Rows {
  nodes = ["station", "market", "harbour", "school", "heights"]
  List.filled_by(nodes.size, at => "{nodes[at]},{evening[at] * F64(percent) / 100.0}")
}

// Writes the file `forecast`, in which these hours follow from each of `firsts`.
pub fn write_forecast(firsts: [Moment], hours: [Rows]) {
  var text = "hour,node,demand\n"
  for at, rows in hours {
    for first in firsts {
      for row in rows { text.add("{first + 1h * at},{row}\n") }
    }
  }

  write_file("forecast", text)
}

pub fn forecast_street(first: Moment, demands: [Int]) {
  write_forecast([first], demands.map(demand => List.filled(1, "a,{demand}")))
}

// Sets the clock to half an hour before a full hour, and returns that hour.
pub fn start_evening() -> Moment {
  first = full_hour_from(Clock.now()) + 1h
  move_clock(first - 30m - Clock.now())
  first
}

// Writes a forecast for the street that begins with the next full hour, half an hour from now.
pub fn forecast_tonight(demands: [Int]) -> Moment {
  first = start_evening()
  forecast_street(first, demands)
  first
}

pub fn ten_at_night() -> Moment {
  time.parse("2027-01-07T22:00:00Z") else panic("that's a time")
}

// Rehearses a network from 22:00, for all of `hours` unless there are options.
pub fn rehearse(network: Str, hours: [Rows], options: Str? = none) -> CommandResult {
  first = ten_at_night()
  write_file("a.net", network)
  write_forecast([first], hours)
  run_command("a.net forecast log --rehearse --from {first} {options else "--hours {hours.size}"}")
}

// What `rehearse` returns if these lines follow its heading.
pub fn printed(exit_code: u8, lines: Str) -> CommandResult {
  CommandResult { exit_code, stdout: "Rehearsing a.net from 2027-01-07 22:00 +0000\n{lines}\n" }
}

// How that rehearsal's first headline begins.
pub const at_ten = "2027-01-07 22:00 +0000"

pub const none_works = "UNBALANCED, no valve moved: no setting tried holds every node in its band"

pub fn log_text() -> Text { read_file("log") else "" }

// The moves of the street's valve.
pub fn moves_logged() -> List<Text> {
  log_text().lines().filter_map(line => line.strip_prefix("  valve v  ").map(move => "{move}"))
}

// The second line that a rehearsal with --resume prints.
pub fn resumed_at() -> Text {
  run_command("net forecast log --rehearse --hours 1 --resume").stdout.lines()[1]
}
