const small = Network {
  nodes: [Node { name: "a", min_pressure: 20.0, max_pressure: 60.0 }],
  valves: [Valve { name: "v", min_opening: 10, max_opening: 90, hourly_step: 5 }],
  links: [Link { from: 1, to: 0, part: :valve(0) }],
  reservoir_count: 1,
}

test "a valve may move by its step, up to its limits" {
  for (held, low, high) in [(50, 45, 55), (12, 10, 17), (90, 85, 90)] {
    for to in 0..=100 { expect small.allows([held], [to]) == (low <= to <= high) }
  }
}

test "a band includes both of its ends" {
  expect small.is_balanced([each(20.0, 60.0)])
  expect not small.is_balanced([each(19.999, 60.001, F64.infinity() * 0.0)])
  expect not small.is_balanced([])
}
