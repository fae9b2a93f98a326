// The option --look-ahead.
import server/scenarios { move_clock, start_command, wait }
import ../samples { hillside, town }
import ./helpers {
  Rows, forecast_street, forecast_tonight, log_text, moves_logged, printed, rehearse, town_rows,
  with_tool,
}

const falling: List<Rows> = [["town,40"], ["town,40"], ["town,35"], ["town,30"]]

test "looking ahead pays a little to stay within reach of a fall in demand" with scenarios {
  with_tool(() => {
    ran = rehearse(hillside, falling, "--hours 4 --look-ahead 2")
    expect ran == printed(0, """
      2027-01-07 22:00 +0000  balanced, 1 valve moved, 23.007 kWh
        Ahead: 23:00 ok, 00:00 ok
      2027-01-07 23:00 +0000  balanced, 1 valve moved, 22.900 kWh (0.418 above the cheapest)
        Ahead: 00:00 ok, 01:00 ok
      2027-01-08 00:00 +0000  balanced, 1 valve moved, 22.494 kWh (0.424 above the cheapest)
        Ahead: 01:00 ok, 02:00 no forecast
      2027-01-08 01:00 +0000  balanced, 1 valve moved, 22.061 kWh
        Ahead: 02:00 no forecast, 03:00 no forecast
      """)
  })
}

test "looking one hour ahead can see a fall too late" with scenarios {
  with_tool(() => {
    ran = rehearse(hillside, falling, "--hours 4 --look-ahead 1")
    expect ran == printed(1, """
      2027-01-07 22:00 +0000  balanced, 1 valve moved, 23.007 kWh
        Ahead: 23:00 ok
      2027-01-07 23:00 +0000  balanced, 1 valve moved, 22.482 kWh
        Ahead: 00:00 ok
      2027-01-08 00:00 +0000  balanced, 1 valve moved, 22.070 kWh
        Ahead: 01:00 at risk
      2027-01-08 01:00 +0000  UNBALANCED, no valve moved: no setting tried holds every node in its band
        Ahead: 02:00 no forecast
      """)
  })
}

test "a plan goes on past an hour that it can't balance, and one with no forecast" with scenarios {
  with_tool(() => {
    ran = rehearse(
      hillside,
      [["town,40"], ["town,200"], [], ["town,30"]],
      "--hours 4 --look-ahead 3",
    )
    expect ran == printed(1, """
      2027-01-07 22:00 +0000  balanced, 1 valve moved, 23.446 kWh (0.439 above the cheapest)
        Ahead: 23:00 at risk, 00:00 no forecast, 01:00 ok
      2027-01-07 23:00 +0000  UNBALANCED, no valve moved: no setting tried holds every node in its band
        Ahead: 00:00 no forecast, 01:00 ok, 02:00 no forecast
      2027-01-08 00:00 +0000  UNBALANCED, no valve moved: forecast: it has no demands for this hour
      2027-01-08 01:00 +0000  balanced, 1 valve moved, 22.061 kWh
        Ahead: 02:00 no forecast, 03:00 no forecast, 04:00 no forecast
      """)
  })
}

test "a plan looks past --hours, and puts a nearer hour first" with scenarios {
  with_tool(() => {
    ran = rehearse(
      hillside,
      [["town,40"], ["town,30"], ["town,55"], ["town,55"]],
      "--hours 1 --look-ahead 3",
    )
    expect ran == printed(0, """
      2027-01-07 22:00 +0000  balanced, 1 valve moved, 23.446 kWh (0.439 above the cheapest)
        Ahead: 23:00 ok, 00:00 at risk, 01:00 at risk
      """)
  })
}

test "a later hour isn't ok if a node that's cut off has a demand in it" with scenarios {
  with_tool(() => {
    network = "reservoir hill 92\nnode school 20 0 80\nvalve feed hill school 100 8 0 0 0 0\n"
    ran = rehearse(
      network,
      [["school,0"], ["school,0.0001"], ["school,0"]],
      "--hours 1 --look-ahead 2",
    )
    expect ran == printed(0, """
      2027-01-07 22:00 +0000  balanced, 0 valves moved, 0.000 kWh
        Ahead: 23:00 at risk, 00:00 ok
      """)
  })
}

test "looking three hours ahead balances the town's whole night" with scenarios {
  with_tool(() => {
    hours = [160, 150, 130, 100, 70, 50, 45, 45, 60, 100, 160].map(percent => town_rows(percent))
    ran = rehearse(town, hours, "--hours 11 --look-ahead 3")
    expect ran == printed(0, """
      2027-01-07 22:00 +0000  balanced, 2 valves moved, 22.415 kWh
        Ahead: 23:00 ok, 00:00 ok, 01:00 ok
      2027-01-07 23:00 +0000  balanced, 2 valves moved, 21.368 kWh
        Ahead: 00:00 ok, 01:00 ok, 02:00 ok
      2027-01-08 00:00 +0000  balanced, 2 valves moved, 20.111 kWh (0.110 above the cheapest)
        Ahead: 01:00 ok, 02:00 ok, 03:00 ok
      2027-01-08 01:00 +0000  balanced, 2 valves moved, 19.036 kWh (0.780 above the cheapest)
        Ahead: 02:00 ok, 03:00 ok, 04:00 ok
      2027-01-08 02:00 +0000  balanced, 2 valves moved, 17.921 kWh (0.481 above the cheapest)
        Ahead: 03:00 ok, 04:00 ok, 05:00 ok
      2027-01-08 03:00 +0000  balanced, 2 valves moved, 17.440 kWh
        Ahead: 04:00 ok, 05:00 ok, 06:00 ok
      2027-01-08 04:00 +0000  balanced, 1 valve moved, 17.440 kWh
        Ahead: 05:00 ok, 06:00 ok, 07:00 ok
      2027-01-08 05:00 +0000  balanced, 0 valves moved, 17.440 kWh
        Ahead: 06:00 ok, 07:00 ok, 08:00 ok
      2027-01-08 06:00 +0000  balanced, 2 valves moved, 17.562 kWh
        Ahead: 07:00 ok, 08:00 ok, 09:00 no forecast
      2027-01-08 07:00 +0000  balanced, 2 valves moved, 19.232 kWh
        Ahead: 08:00 ok, 09:00 no forecast, 10:00 no forecast
      2027-01-08 08:00 +0000  balanced, 2 valves moved, 21.694 kWh
        Ahead: 09:00 no forecast, 10:00 no forecast, 11:00 no forecast
      """)
  })
}

test "--look-ahead is from 1 to 12" with scenarios {
  with_tool(() => {
    ran = rehearse(hillside, falling, "--hours 1 --look-ahead {each("0", "13", "-1", "1.5", "x")}")
    expect ran.exit_code == 2 and ran.stdout == "" and ran.stderr.contains("--look-ahead")
    ran_far = rehearse(hillside, falling, "--hours 1 --look-ahead 12")
    expect ran_far.exit_code == 0 and ran_far.stdout.ends_with(", 10:00 no forecast\n")
  })
}

test "the log has the plan under the headline, and counts only the hour's own search"
    with scenarios {
  with_tool(() => {
    _ = rehearse(hillside, [["town,40"], ["town,30"], ["town,-1"]], "--hours 1 --look-ahead 2")
    expect log_text().lines()[1..5] == [
      "2027-01-07 22:00 +0000  balanced, 1 valve moved, 23.446 kWh (0.439 above the cheapest)",
      "  Ahead: 23:00 ok, 00:00 no forecast",
      "  Tried 11 settings.",
      "  valve feed  20% -> 21%",
    ]
  })
}

test "each hour plans by the forecast as it then reads, and a late one has no time to"
    with scenarios {
  with_tool(() => {
    first = forecast_tonight([20, 22, 90])
    move_clock(first + 26m - Clock.now())
    process = start_command("net forecast log --from {first} --hours 2 --look-ahead 1")
    wait(1m)
    forecast_street(first, [20, 22, 24])
    expect process.wait_for_exit(1h) == 0 and moves_logged() == ["50% -> 58%", "58% -> 64%"]
    plans = log_text().lines().filter(line => line.starts_with("  Ahead: "))
    expect plans.map(line => copy line["  Ahead: 00:00 ".size..]) == ["unknown", "ok"]
  })
}

test "four valves, with too many settings to sweep, all get ready for a later hour" with scenarios {
  with_tool(() => {
    var network = "reservoir hill 92\n"
    for (node, opening) in [("a", 23), ("b", 12), ("c", 23), ("d", 12)] {
      network.add("node {node} 20 40 60\nvalve feed_{node} hill {node} 100 8 1 80 5 {opening}\n")
    }

    hours: List<Rows> = [
      ["a,10", "b,8", "c,10", "d,8"],
      ["a,9", "b,9", "c,9", "d,9"],
      ["a,5", "b,16", "c,5", "d,16"],
    ]

    expect rehearse(network, hours, "--hours 3 --look-ahead 2") == printed(0, """
      2027-01-07 22:00 +0000  balanced, 4 valves moved, 0.000 kWh
        Ahead: 23:00 ok, 00:00 ok
      2027-01-07 23:00 +0000  balanced, 4 valves moved, 0.000 kWh
        Ahead: 00:00 ok, 01:00 no forecast
      2027-01-08 00:00 +0000  balanced, 4 valves moved, 0.000 kWh
        Ahead: 01:00 no forecast, 02:00 no forecast
      """)
    expect log_text().contains("  valve feed_a  23% -> 21%\n  valve feed_b  12% -> 13%\n")
  })
}
