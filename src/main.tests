// A plain night, its forecast, and mistakes at the start. scenes/ has the command's other tests.
import server/scenarios {
  CommandResult, hour, read_file, remove_file, run_command, start_command, wait, write_file,
}
import ./samples { hillside, street }
import ./scenes/helpers {
  forecast_street, forecast_tonight, log_text, moves_logged, printed, rehearse, ten_at_night,
  with_tool, write_forecast,
}

const rehearsal = "net forecast log --rehearse --from 2027-01-07T23:00:00+01:00 --hours 3"

fn cut_forecast(end: Str) {
  write_file("forecast", (read_file("forecast") else "").trim_suffix(end))
}

test "a night's log has each hour's moves and pressures" with scenarios {
  with_tool(() => {
    forecast_street(ten_at_night(), [20, 40])
    ran = run_command(rehearsal)
    expect ran.exit_code == 1 and ran.stderr == ""
    expect log_text() == """
      Rehearsing net from 2027-01-07 22:00 +0000
      2027-01-07 22:00 +0000  balanced, 1 valve moved, 0.000 kWh
        Tried 21 settings.
        valve v  50% -> 58%
        node a  48.04 m  (48 to 60)
      2027-01-07 23:00 +0000  UNBALANCED, no valve moved: no setting tried holds every node in its band
        Tried 21 settings.
        node a  42.14 m  (48 to 60) LOW
      2027-01-08 00:00 +0000  UNBALANCED, no valve moved: forecast: it has no demands for this hour

      """
    expect ran.stdout.lines() == log_text().lines().filter(line => not line.starts_with(" "))
  })
}

test "three valves with too many settings to try are balanced by a descent" with scenarios {
  with_tool(() => {
    network = """
      reservoir works 10
      reservoir hill 92
      node town 12 50 60
      node school 20 46 51.5
      node quay 8 50 61.5
      pump lift works town 40 50 75
      pipe lane town school 700 150 110
      pipe shore town quay 600 150 110
      valve north hill town 100 8 0 80 10 10
      valve east hill school 60 8 0 80 10 20
      valve south hill quay 50 8 0 80 10 20
      """
    expect rehearse(network, [["town,25", "school,12", "quay,8"]])
      == printed(0, "2027-01-07 22:00 +0000  balanced, 3 valves moved, 22.860 kWh")
    expect log_text().lines()[2..6] == [
      "  Tried 47 settings.",
      "  valve north  10% -> 20%",
      "  valve east   20% -> 30%",
      "  valve south  20% -> 16%",
    ]
  })
}

test "a forecast that's missing costs only that hour" with scenarios {
  with_tool(() => {
    first = forecast_tonight([20, 20])
    remove_file("forecast")
    process = start_command("net forecast log")
    wait(hour)
    expect process.stderr().contains("warning") and log_text().contains("no such file")

    forecast_street(first, [20, 20])
    wait(hour)
    expect moves_logged() == ["50% -> 58%"] and process.exit_code() is none
    process.signal(:term)
    expect process.wait_for_exit(1m) is not none
  })
}

test "a last row with no line break is a warning, and costs only its hour" with scenarios {
  with_tool(() => {
    forecast_street(ten_at_night(), [20, 40])
    cut_forecast("0\n")
    expect run_command(rehearsal).stderr
      == "rebalancer: warning: forecast: its last row has no line break, so it won't be used\n"
    expect moves_logged() == ["50% -> 58%"]
    expect log_text().contains("23:00 +0000  UNBALANCED, no valve moved: forecast: its last row")
  })
}

test "a last row with no line break isn't used, even if it's whole" with scenarios {
  with_tool(() => {
    write_file("a.net", hillside)
    write_forecast([ten_at_night()], [["town,45"], ["town,45"]])
    cut_forecast("\n")
    ran = run_command("a.net forecast log --rehearse --from {ten_at_night()} --hours 2")
    expect ran.stderr.contains("warning")
    expect CommandResult { ..ran, stderr: "" } == printed(1, """
      2027-01-07 22:00 +0000  balanced, 1 valve moved, 23.928 kWh
      2027-01-07 23:00 +0000  UNBALANCED, no valve moved: forecast: its last row has no line break, so it may be cut short
      """)
  })
}

test "a mistake at the start exits with 2" with scenarios {
  with_tool(() => {
    forecast_street(ten_at_night(), [20, 40])
    write_file("bad", "node a 0 20\n")
    for (arguments, message) in [
      ("bad forecast log", "bad: line 1: the maximum pressure is missing"),
      ("gone forecast log", "\"gone\": no such file or folder"),
      ("net forecast net", "the log can't be one of the inputs"),
      ("net forecast forecast", "the log can't be one of the inputs"),
      ("net forecast nowhere/log", "\"nowhere/log\": no such file or folder"),
      ("net forecast log --from 1969-01-01T00:00:00Z", "the hour at --from is over"),
    ] {
      expect run_command(arguments)
        == CommandResult { exit_code: 2, stderr: "rebalancer: {message}\n" }
    }

    expect run_command("net forecast log --rehearse").exit_code == 2
    expect run_command("net forecast log --hours 0").exit_code == 2
    expect read_file("log") is none and read_file("net") == street
  })
}

test "the log can't be a forecast that has yet to be written" with scenarios {
  with_tool(() => {
    ran = run_command("net forecast {each("forecast", "./forecast")} --rehearse --hours 1")
    expect ran.exit_code == 2 and ran.stderr == "rebalancer: the log can't be one of the inputs\n"
    expect read_file("forecast") == ""
  })
}

test "the night starts on a full hour of local time" {
  india = zone.parse_posix("IST-5:30") else panic("that's a zone")
  now = time.parse("2027-01-07T16:10:00Z") else panic("that's a time")
  run = Identity {
    is_real: true,
    network_file: "net",
    first_hour: next_full_hour(now, india),
    local: india,
  }

  expect run.heading() == "Balancing net from 2027-01-07 22:00 +0530"
  expect next_full_hour(now + 20m, india) == now + 20m
}
