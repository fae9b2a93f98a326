const small = Network {
  nodes: [Node { name: "a", min_pressure: 20.0, max_pressure: 60.0 }],
  valves: [Valve { name: "v", min_opening: 10, max_opening: 90, hourly_step: 5 }],
  links: [Link { from: 1, to: 0, part: :valve(0) }],
  reservoir_count: 1,
}

test "a valve may move by its step, up to its limits" {
  for (held, low, high) in [(50, 45, 55), (12, 10, 17), (90, 85, 90)] {
    for to in 0..=100 { expect small.allows([held], [to]) == (low <= to <= high) }
  }
}

test "a band includes both of its ends" {
  expect small.is_balanced([50], [1.0], [each(20.0, 60.0)])
  expect not small.is_balanced([50], [1.0], [each(19.999, 60.001, F64.infinity() * 0.0)])
  expect not small.is_balanced([50], [1.0], [])
}

test "a node that's cut off is in its band only with no minimum and no demand" {
  (least, demand) = (each(0.0, 0.001, 20.0), each(0.0, -0.0, 0.00001))
  network = Network { ..small, nodes: [Node { ..small.nodes[0], min_pressure: least }] }
  expect network.is_balanced([0], [demand], [each(-5.0, 40.0, 99.0)])
    == (least == 0.0 and demand == 0.0)
}
