import ./samples { plain_valve }

test "it counts through the settings, within each valve's step and limits" {
  valves = [
    plain_valve(0, 100, 1),
    plain_valve(30, 30, 5),
    plain_valve(10, 90, 0),
    plain_valve(89, 90, 5),
  ]
  held: List<Opening> = [50, 30, 40, 90]
  expect all_settings(valves, held) == [
    [49, 30, 40, 89],
    [50, 30, 40, 89],
    [51, 30, 40, 89],
    [49, 30, 40, 90],
    [50, 30, 40, 90],
    [51, 30, 40, 90],
  ]
  expect has_at_most(valves, held, 6) and not has_at_most(valves, held, 5)
}

test "with no valves, there's one setting" {
  expect all_settings([], []).size == 1 and has_at_most([], [], 1)
}

test "many valves don't overflow the count" {
  expect not has_at_most(
    List.filled(100, plain_valve(0, 100, 100)),
    List.filled(100, Opening(50)),
    5000,
  )
}
