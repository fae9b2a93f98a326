test "a change holds just the valves that move" {
  journal = Journal.new([10, 20, 30])
  expect journal.moves_to([10, 25, 28]) == [Move { valve: 1, to: 25 }, Move { valve: 2, to: 28 }]
  expect journal.moves_to([10, 20, 30]).is_empty()
}

test "replay gives the last setting that was recorded" (steps: List<([Opening; 3], Bool)>) {
  var journal = Journal.new([10, 20, 30]), expected: List<Opening> = [10, 20, 30]
  for (setting, is_accepted) in steps {
    pending = journal.propose(setting)
    if is_accepted {
      journal.record(take pending)
      expected = copy setting[..]
    } else {
      pending.roll_back()
    }
  }

  var replayed: List<Opening> = [10, 20, 30]
  for change in journal.changes {
    for move in change { replayed[move.valve] = move.to }
  }

  expect replayed == expected and journal.openings == expected
  expect journal.changes.size == steps.count(step => step.1)
}
