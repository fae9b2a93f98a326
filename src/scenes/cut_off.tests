// Nodes that water can't reach, and districts with no demand.
import server/scenarios
import ./helpers { at_ten, log_text, none_works, printed, rehearse, with_tool }

// The hill gives the school 72 m through `feed`, which is 10% open and may shut.
fn school(town_band: Str, school_band: Str, link_limits: Str) -> Text {
  """
    reservoir works 10
    reservoir hill 92
    node town 12 {town_band}
    node school 20 {school_band}
    pump lift works town 40 50 75
    valve feed hill school 100 8 0 80 10 10
    valve link school town 100 8 {link_limits}
    """
}

// The pump gives the town 64.67 m at no flow, and the hill gives it 80 m unless `feed` shuts.
fn idle_town(band: Str) -> Text {
  """
    reservoir works 10
    reservoir hill 92
    node town 12 {band}
    pump lift works town 40 50 75
    valve feed hill town 100 8 0 80 5 5
    """
}

test "a node with no demand isn't cut off to bring it into its band" with scenarios {
  with_tool(() => {
    ran = rehearse(school("30 70", "25 65", "0 0 0 0"), [["town,20", "school,0"]])
    expect ran == printed(1, "{at_ten}  {none_works}")
    expect log_text().contains("  node school  72.00 m  (25 to 65) HIGH\n")
  })
}

test "a node with no minimum and no demand may be cut off, whatever its maximum" with scenarios {
  with_tool(() => {
    band = each("0 65", "0 1")
    ran = rehearse(school("30 70", band, "0 0 0 0"), [["town,20", "school,0"]])
    expect ran == printed(0, "{at_ten}  balanced, 1 valve moved, 21.800 kWh")
    expect log_text().contains("  valve feed  10% -> 0%\n")
    expect log_text().contains("  node school  cut off  ({band.replace(" ", " to ")})\n")
  })
}

test "a valve may shut if water still comes backwards through another" with scenarios {
  with_tool(() => {
    ran = rehearse(school("30 60.6", "25 60", "0 80 10 10"), [["town,20", "school,0"]])
    expect ran == printed(0, "{at_ten}  balanced, 1 valve moved, 21.800 kWh")
    expect log_text().contains("  valve feed  10% -> 0%\n") and not log_text().contains("cut off")
  })
}

test "a district that starts cut off has its valve opened" with scenarios {
  with_tool(() => {
    network = """
      reservoir hill 92
      node school 20 25 80
      node field 18 25 80
      valve feed hill school 100 8 0 80 10 0
      pipe spur school field 200 100 110
      """
    expect rehearse(network, [["school,0", "field,0"], ["school,0", "field,0"]]) == printed(0, """
      2027-01-07 22:00 +0000  balanced, 1 valve moved, 0.000 kWh
      2027-01-07 23:00 +0000  balanced, 0 valves moved, 0.000 kWh
      """)
    expect log_text().contains("  valve feed  0% -> 1%\n")
  })
}

test "a node that's shut off on purpose is low in an hour with any demand" with scenarios {
  with_tool(() => {
    network = "reservoir hill 92\nnode school 20 0 80\nvalve feed hill school 100 8 0 0 0 0\n"
    expect rehearse(network, [["school,0"], ["school,0.00001"], ["school,0"]]) == printed(1, """
      2027-01-07 22:00 +0000  balanced, 0 valves moved, 0.000 kWh
      2027-01-07 23:00 +0000  {none_works}
      2027-01-08 00:00 +0000  balanced, 0 valves moved, 0.000 kWh
      """)
    expect log_text().lines().filter(line => line.starts_with("  node")) == [
      "  node school  cut off  (0 to 80)",
      "  node school  cut off  (0 to 80) LOW",
      "  node school  cut off  (0 to 80)",
    ]
  })
}

test "water doesn't reach a node backwards through a pump" with scenarios {
  with_tool(() => {
    network = """
      reservoir well 40
      reservoir hill 70
      node inlet 0 5 60
      node town 12 30 70
      valve intake well inlet 100 8 0 0 0 0
      pump boost inlet town 10 30 75
      pipe main hill town 500 200 110
      """
    expect rehearse(network, [["inlet,0", "town,10"]]) == printed(1, "{at_ten}  {none_works}")
    expect log_text().contains("  node inlet  cut off  (5 to 60) LOW\n")
  })
}

test "an idle district behind a shut valve has only its pump's pressure" with scenarios {
  with_tool(() => {
    demand = each("0", "0.00001", "0.001")
    expect rehearse(idle_town("70 75"), [["town,{demand}"]]) == printed(1, "{at_ten}  {none_works}")
    expect rehearse(idle_town("50 70"), [["town,{demand}"]])
      == printed(0, "{at_ten}  balanced, 1 valve moved, 17.440 kWh")
    expect log_text().ends_with("  valve feed  5% -> 0%\n  node town  64.67 m  (50 to 70)\n")
  })
}

test "an idle district gets no pressure backwards through a booster" with scenarios {
  with_tool(() => {
    network = """
      reservoir works 10
      reservoir hill 130
      node yard 12 50 70
      node town 70 30 55
      pump lift works yard 40 50 75
      pump boost yard town 20 15 75
      valve feed hill town 100 8 5 80 5 30
      """
    expect rehearse(network, [["yard,0", "town,10"]])
      == printed(0, "{at_ten}  balanced, 0 valves moved, 20.056 kWh")
    expect log_text().contains("  node yard  64.67 m  (50 to 70)\n")
  })
}
