import ./samples { plain_valve }

// The moves that are tried on the valves a and b, if only the one numbered `helpful` helps.
fn moves_tried(steps: [network.Opening], legs: Size, helpful: Int? = none) -> Text {
  var moves = List<Text>()
  descend(steps.map(step => plain_valve(hourly_step: step)), legs, (leg, nudges) => {
    moves.push("{leg}{nudges.map(nudge => "{["a", "b"][nudge.valve]}{nudge.by}").join("")}")
    moves.size == helpful
  })

  moves.join(" ")
}

test "each stride tries single valves and then pairs, from the largest step down" {
  expect moves_tried([1, 2], 1) == "0a2 0a-2 0b2 0b-2 0a2b-2 0b2a-2 0a1 0a-1 0b1 0b-1 0a1b-1 0b1a-1"
}

test "a stride goes through every leg, and is kept for as long as it helps" {
  expect moves_tried([2], 2, helpful: 1) == "0a2 0a-2 1a2 1a-2 0a2 0a-2 1a2 1a-2 0a1 0a-1 1a1 1a-1"
}

test "nothing is tried if no valve can move" {
  expect moves_tried([], 1) == "" and moves_tried([0, 0], 1) == ""
}
