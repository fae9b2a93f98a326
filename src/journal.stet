// The valve changes that the solver has accepted since the load, which are replayed after a crash.

import ./network { Move, Opening }

// The moves that were made together.
pub type Change = List<Move>

pub type Journal {
  pub readonly loaded: List<Opening>,
  pub readonly changes: List<Change>,
  pub readonly openings: List<Opening>,
}
  claim @openings.size == @loaded.size

  // Replaying the changes on the file's openings gives the current ones.
  claim every valve in 0..@loaded.size {
    @openings[valve] == after_changes(@loaded[valve], valve, @changes)
  }

// A change that the solver hasn't answered yet. It has to be recorded or rolled back.
pub unique type Pending {
  pub readonly moves: Change,
  pub readonly setting: List<Opening>,
} must finish

// Where one valve ends up.
pub spec fn after_moves(start: Int, valve: Int, moves: [Move]) -> Int {
  last = moves.last() else return start
  if last.valve == valve { last.to } else { after_moves(start, valve, moves[..moves.size - 1]) }
}

pub spec fn after_changes(start: Int, valve: Int, changes: [Change]) -> Int {
  last = changes.last() else return start
  after_moves(after_changes(start, valve, changes[..changes.size - 1]), valve, last)
}

pub spec fn leads_to(from: [Opening], moves: [Move], to: [Opening]) -> Bool {
  from.size == to.size
    and every valve in 0..from.size { to[valve] == after_moves(from[valve], valve, moves) }
}

pub fn Journal.new(loaded: [Opening]) -> Journal {
  claim result.openings == loaded and result.changes.is_empty()

  Journal { loaded, changes: [], openings: loaded }
}

pub fn Journal.moves_to(self, setting: [Opening]) -> Change {
  require setting.size == @openings.size
  claim leads_to(@openings, result, setting)

  var moves = List<Move>()
  for at, to in setting {
    invariant every valve in 0..setting.size {
      after_moves(@openings[valve], valve, moves)
        == if valve < at { setting[valve] } else { @openings[valve] }
    }

    if to != @openings[at] { moves.push(Move { valve: at, to }) }
  }

  moves
}

pub fn Journal.propose(self, setting: [Opening]) -> Pending {
  require setting.size == @openings.size
  claim result.setting == setting and leads_to(@openings, result.moves, setting)

  Pending { moves: @moves_to(setting), setting }
}

pub fn Journal.record(edit self, take pending: Pending) {
  proved require leads_to(@openings, pending.moves, pending.setting)
  claim @changes == old @changes + [old pending.moves]
  claim @openings == old pending.setting

  Pending { moves, setting } = take pending
  @changes.push(moves)
  @openings = setting
}

// The solver has refused the change or lost it in a crash, so there's nothing left to undo.
pub fn Pending.roll_back(take self) { Pending { .. } = take self }
