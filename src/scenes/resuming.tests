// Where --resume starts the valves, and the logs that it refuses.
import server/scenarios {
  CommandResult, power_loss, read_file, read_file_bytes, run_command, start_command, wait,
  write_file,
}
import ../samples { hillside, street }
import ./helpers {
  Demand, Rows, at_ten, forecast_tonight, log_text, moves_logged, none_works, printed, rehearse,
  with_tool,
}

// A real run on the hillside.
const two_moves = """
  Balancing a.net from 2027-01-06 22:00 +0000
  2027-01-06 22:00 +0000  balanced, 1 valve moved, 23.928 kWh
    Tried 11 settings.
    valve feed  20% -> 25%
    node town  55.44 m  (50 to 60)
  2027-01-06 23:00 +0000  balanced, 1 valve moved, 24.273 kWh
    Tried 11 settings.
    valve feed  25% -> 30%
    node town  54.43 m  (50 to 60)

  """

const last_night: Text = two_moves + """
  2027-01-07 00:00 +0000  {none_works}
    Tried 11 settings.
    node town  63.61 m  (50 to 60) HIGH
  2027-01-07 01:00 +0000  balanced, 1 valve moved, 23.739 kWh
    Tried 11 settings.
    valve feed  30% -> 35%
    node town  55.97 m  (50 to 60)

  """

const one_move = "balanced, 1 valve moved, 23.007 kWh"

const no_valves = "reservoir hill 62\nnode town 12 40 60\npipe main hill town 10 300 110\n"

data Evening { is_rehearsal: Bool, resumes: Bool, demands: [Demand; 2] }

// An entry on the hillside, for an hour in January.
fn moved(day_and_hour: Str, from: Int, to: Int) -> Text {
  """
    2027-01-{day_and_hour}:00 +0000  balanced, 1 valve moved, 23.385 kWh
      Tried 11 settings.
      valve feed  {from}% -> {to}%
      node town  56.92 m  (50 to 60)

    """
}

fn real_heading(day_and_hour: Str) -> Text {
  "Balancing a.net from 2027-01-{day_and_hour}:00 +0000\n"
}

fn still(day_and_hour: Str) -> Text { "Still b{real_heading(day_and_hour)[1..]}" }

// Rehearses one hour from where this log left the valves.
fn resume_from(log: Str, network: Str = hillside) -> CommandResult {
  write_file("log", log)
  rehearse(network, [["town,45"]], "--hours 1 --resume")
}

// Why the network can't be resumed from this log.
fn refusal(log: Str, network: Str = hillside) -> Text {
  ran = resume_from(log, network)
  expect ran.exit_code == 2 and ran.stdout == "" and log_text() == log
  ran.stderr.trim_prefix("rebalancer: can't resume from log: ").trim_end()
}

test "a night resumes at the last real run's last move, however often it's rehearsed"
    with scenarios {
  with_tool(() => {
    write_file("log", last_night)
    busy: List<Rows> = [["town,60"], ["town,60"]]
    for _ in 0..2 {
      expect rehearse(hillside, busy, "--hours 2 --resume") == printed(0, """
          Resumed: feed 35%
        2027-01-07 22:00 +0000  balanced, 1 valve moved, 24.894 kWh
        2027-01-07 23:00 +0000  balanced, 1 valve moved, 24.380 kWh
        """)
      expect rehearse(hillside, busy)
        == printed(1, "{at_ten}  {none_works}\n2027-01-07 23:00 +0000  {none_works}")
    }

    expect log_text().count("Rehearsing a.net from 2027-01-07 22:00 +0000\n  Resumed: feed 35%\n")
      == 2
    expect log_text().count("  valve feed  35% -> 40%\n") == 2 and read_file("a.net") == hillside
  })
}

test "valves that didn't move resume at their run's own Resumed line" with scenarios {
  with_tool(() => {
    network = """
      reservoir works 10
      reservoir hill 92
      node town 12 50 60
      pump lift works town 40 50 75
      valve west hill town 100 8 5 80 5 10
      valve east hill town 80 8 5 12 4 8
      valve bypass hill town 50 8 0 100 0 3
      """
    write_file(
      "log",
      """
        Balancing a.net from 2027-01-04 22:00 +0000
        2027-01-04 22:00 +0000  balanced, 2 valves moved, 23.068 kWh
          Tried 88 settings.
          valve west  10% -> 15%
          valve east   8% -> 12%
          node town  57.72 m  (50 to 60)
        2027-01-04 23:00 +0000  balanced, 1 valve moved, 23.446 kWh
          Tried 55 settings.
          valve west  15% -> 20%
          node town  56.76 m  (50 to 60)
        Balancing a.net from 2027-01-05 22:00 +0000
          Resumed: west 20%, east 12%, bypass 7%
        2027-01-05 22:00 +0000  balanced, 1 valve moved, 23.799 kWh
          Tried 55 settings.
          valve west  20% -> 25%
          node town  55.80 m  (50 to 60)
        2027-01-05 23:00 +0000  balanced, 1 valve moved, 24.129 kWh
          Tried 55 settings.
          valve west  25% -> 30%
          node town  54.86 m  (50 to 60)
        Rehearsing a.net from 2027-01-06 22:00 +0000
          Resumed: west 30%, east 12%, bypass 7%
        2027-01-06 22:00 +0000  balanced, 1 valve moved, 24.438 kWh
          Tried 55 settings.
          valve west  30% -> 35%
          node town  53.93 m  (50 to 60)
        2027-01-06 23:00 +0000  balanced, 1 valve moved, 23.945 kWh
          Tried 55 settings.
          valve west  35% -> 40%
          node town  55.39 m  (50 to 60)

        """,
    )
    hours: List<Rows> = [["town,55"], ["town,45"], ["town,40"]]
    expect rehearse(network, hours, "--hours 1 --resume --look-ahead 2") == printed(0, """
        Resumed: west 30%, east 12%, bypass 7%
      2027-01-07 22:00 +0000  balanced, 1 valve moved, 23.627 kWh
        Ahead: 23:00 ok, 00:00 ok
      """)
  })
}

test "valves that didn't move resume at their restated openings" with scenarios {
  with_tool(() => {
    log = "Rehearsing a.net from 2027-01-06 23:00 +0000\n{moved("06 23", 20, 25)}"
      + "{still("06 22")}  Openings: feed 25%, bypass 9%.\n  Moved in: 2027-01-06 22:00 +0000\n"
      + moved("06 23", 25, 30)
    expect resume_from(log, "{hillside}\nvalve bypass hill town 50 8 0 100 2 3") == printed(0, """
        Resumed: feed 30%, bypass 9%
      2027-01-07 22:00 +0000  balanced, 2 valves moved, 22.594 kWh
      """)
  })
}

test "a safe note changes nothing, whatever it says" with scenarios {
  with_tool(() => {
    log = "{real_heading("06 22")}# Überprüft\n{moved("06 22", 20, 25)}"
      + "# Rehearsing this gave the same. AB\n{moved("06 23", 25, 30)}"
      + "# Balancing a.net from 2027-01-07 06:00 +0000"
    expect resume_from(log)
      == printed(0, "  Resumed: feed 30%\n{at_ten}  balanced, 1 valve moved, 22.869 kWh")
  })
}

test "a last run that moved nothing left the valves at the file's openings" with scenarios {
  with_tool(() => {
    write_file(
      "log",
      two_moves.replace("2027-01-06", "2027-01-05") + """
        Balancing a.net from 2027-01-06 22:00 +0000
        2027-01-06 22:00 +0000  {none_works}
          Tried 11 settings.
          node town  62.42 m  (50 to 60) HIGH

        """,
    )
    expect rehearse(hillside, [["town,40"]], "--hours 1 --resume")
      == printed(0, "  Resumed: feed 20%\n{at_ten}  {one_move}")
  })
}

test "without a log, or a real run in it, there's no Resumed line" with scenarios {
  with_tool(() => {
    for _ in 0..2 {
      expect rehearse(hillside, [["town,40"]], "--hours 1 --resume")
        == printed(0, "{at_ten}  {one_move}")
    }
  })
}

test "a network without valves has no Resumed line" with scenarios {
  with_tool(() => {
    write_file("log", "Balancing a.net from 2027-01-06 22:00 +0000\n")
    expect rehearse(no_valves, [["town,4"]], "--hours 1 --resume")
      == printed(0, "{at_ten}  balanced, 0 valves moved, 0.000 kWh")
  })
}

test "one command line serves each evening, and each restart after a power cut" with scenarios {
  with_tool(() => {
    for (demand, resumed) in [(20, none), (22, some(58)), (10, 64), (24, 64)] {
      _ = forecast_tonight([demand])
      process = start_command("net forecast log --resume")
      wait(40m)
      expect process.stdout().lines().first_where(line => line.starts_with(" "))
        == resumed.map(opening => "  Resumed: v {opening}%")
      power_loss()
    }

    expect moves_logged() == ["50% -> 58%", "58% -> 64%", "64% -> 69%"]
    expect read_file("net") == street
  })
}

// The model reads only the moves that each command added to the log.
test "any run of evenings resumes where the last real one ended" (evenings: [Evening; 4])
    with scenarios {
  with_tool(() => {
    var left: Text? = none
    for tonight in evenings {
      _ = forecast_tonight(tonight.demands.map(demand => Int(demand)))
      earlier_moves = moves_logged().size
      var command = "net forecast log --hours 2"
      if tonight.is_rehearsal { command.add(" --rehearse") }
      if tonight.resumes { command.add(" --resume") }
      process = start_command(command)
      expect process.wait_for_exit(2h) is some(0 | 1)

      resumed = if tonight.resumes { copy left } else { none }
      expect process.stdout().lines().filter_map(line => line.strip_prefix("  Resumed: v ")).first()
        == resumed
      var opening: Text = copy resumed else "50%"
      moves = moves_logged()
      for move in moves[earlier_moves..] {
        expect move.starts_with("{opening} -> ")
        opening = copy move.last_bytes(3)
      }

      if not tonight.is_rehearsal { left = opening }
    }
  })
}

test "after a power cut at any point, a run resumes at the log's last move or refuses"
    with scenarios {
  with_tool(() => {
    _ = forecast_tonight([20, 22])
    write_file("log", "Balancing net from 2027-01-06 22:00 +0000\n  Resumed: v 52%\n")
    simulate(only: [:power_loss, :torn_power_loss], () => {
      _ = start_command("net forecast log --resume --hours 2").wait_for_exit(3h)
    })

    log = (read_file_bytes("log") else []).utf8_lossy()
    ran = run_command("net forecast log --rehearse --hours 1 --resume")
    left = if log.contains("-> 64%") { 64 } else if log.contains("-> 58%") { 58 } else { 52 }
    if ran.exit_code == 2 {
      expect ran.stderr.contains("cut short") and (log.has(0) or not log.ends_with("60)\n"))
    } else {
      expect ran.stdout.lines()[1] == "  Resumed: v {left}%"
    }
  })
}

test "a run that can't be resumed exits with 2, and adds nothing to the log" with scenarios {
  with_tool(() => {
    cases: List<(Text, Text, Text)> = [
      (hillside.replace("feed", "inlet"), last_night, "the network has no valve named feed"),
      (no_valves, last_night, "the network has no valve named feed"),
      (
        hillside.replace("5 80", "5 34"),
        last_night,
        "feed was left at 35%, which is outside its limits",
      ),
      (
        hillside,
        two_moves.trim_suffix("0%\n  node town  54.43 m  (50 to 60)\n"),
        "its last real run is garbled or cut short, at line 8",
      ),
    ]
    for (network, log, reason) in cases {
      write_file("log", log)
      expect rehearse(network, [["town,40"]], "--hours 1 --resume")
        == CommandResult { exit_code: 2, stderr: "rebalancer: can't resume from log: {reason}\n" }
      expect log_text() == log
    }
  })
}

test "bytes that aren't text don't matter outside the record of the openings" with scenarios {
  with_tool(() => {
    write_file("log", concat([[0xc3, '\n'], last_night, "  node caf", [0xc3]]))
    expect rehearse(hillside, [["town,60"]], "--hours 1 --resume").stdout.lines()[1]
      == "  Resumed: feed 35%"
  })
}

test "entries that have lost their heading are refused" with scenarios {
  with_tool(() => {
    expect refusal(moved("07 23", 25, 30)) == "a run's heading and openings are lost, at line 1"
  })
}

test "a rotated log whose openings are cut short is refused" with scenarios {
  with_tool(() => {
    expect refusal("{still("06 22")}  Openings: feed 25%")
      == "a run's heading and openings are lost, at line 1"
  })
}

test "a valve whose only move is now outside its limits is refused" with scenarios {
  with_tool(() => {
    expect refusal(real_heading("06 22") + moved("06 22", 20, 25), hillside.replace("5 80", "5 24"))
      == "feed was left at 25%, which is outside its limits"
  })
}

test "an entry under what may be a damaged heading is refused, with that line" with scenarios {
  with_tool(() => {
    night = real_heading("06 22") + moved("06 22", 20, 25)
    expect refusal("{night}Rehearsing this gave the same. AB\n{moved("06 23", 25, 30)}")
      == "the entry at line 7 stands under line 6, which may be a damaged heading"

    start = " a.net from 2027-01-07 22:00 +0000\n  Resumed: feed 25%\n{moved("07 22", 25, 30)}"
    expect refusal("{night}Rehearsing{start}Balxncing{start}{moved("07 23", 30, 35)}")
      == "the entry at line 14 stands under line 12, which may be a damaged heading"
  })
}

test "a log whose real runs overlap is refused" with scenarios {
  with_tool(() => {
    both = real_heading("07 22") + real_heading(each("07 23", "07 22"))
    expect refusal(both + still("07 22") + moved("07 22", 20, 25))
      == "its real runs overlap: the entry at line 4, under line 3, is an earlier run's"
  })
}

test "an entry under an Overlap line is refused" with scenarios {
  with_tool(() => {
    entry = moved("06 22", 20, 25)
    log = "{real_heading("06 22").repeat(2)}Rehearsing a.net from 2027-01-06 22:00 +0000\n{entry}"
      + "{still("06 22")}  Overlap: a later run has the same heading.\n{entry}"
    expect refusal(log)
      == "its real runs overlap: the entry at line 10, under line 9, is an earlier run's"
  })
}

test "a later real run clears an overlap, and headings without entries are harmless"
    with scenarios {
  with_tool(() => {
    lost = moved("05 23", 25, 30)
    overlap =
      real_heading("06 22") + real_heading("06 23") + still("06 22") + moved("06 22", 20, 25)
    last = real_heading("07 22")
      + moved("07 22", 20, 25)
      + "Seen, AB\nRehearsing a.net from 2027-01-0\n{still("07 22")}{moved("07 23", 25, 30)}"
    expect resume_from("{lost}{overlap}{last}Rehearsing this gave the same. AB\n")
      == printed(0, "  Resumed: feed 30%\n{at_ten}  balanced, 1 valve moved, 22.869 kWh")
  })
}
