// Proposes the settings to try in an hour.

import ./choice { Choice }
import ./network { Opening }
import ./session { Session, Trial }

pub type Search {
  pub readonly choice: Choice,
  pub readonly tried: Int = 0,
  pub readonly unsolved: Int = 0,  // The settings that kept crashing the solver.
  pub readonly ran_out_of_time: Bool = false,

  // The answer for the valves as they are.
  pub readonly unchanged: Trial? = none,
  demands: List<F64>,
  deadline: MonotonicTime,
}

pub fn Search.new(session: Session, demands: [F64], time_limit: Duration) -> Search {
  choice = Choice.new(session.network, session.journal.openings)
  Search { choice, demands, deadline: Clock.monotonic() + time_limit }
}

pub fn Search.run(edit self, edit session: Session) {
  claim identical(session.network, old session.network) and session.journal == old session.journal
  claim identical(@choice.network, old @choice.network) and @choice.held == old @choice.held

  @unchanged = @attempt(edit session, @choice.held)
  @try_all(edit session)
}

fn Search.attempt(edit self, edit session: Session, setting: [Opening]) -> Trial? {
  // No answer is overlooked.
  claim if succeeds and result is some(trial) {
    last Choice.consider(_, seen) returned _ and identical(seen, trial)
  }

  answer = session.solve(setting, @demands)
  @tried += 1
  if answer is some(trial) { @choice.consider(trial) } else { @unsolved += 1 }
  answer
}

fn Search.has_time(edit self) -> Bool {
  if Clock.monotonic() >= @deadline { @ran_out_of_time = true }
  not @ran_out_of_time
}

fn Search.lowest(self, valve: Size) -> Opening {
  @choice.network.valves[valve].lowest_after(@choice.held[valve])
}

fn Search.highest(self, valve: Size) -> Opening {
  @choice.network.valves[valve].highest_after(@choice.held[valve])
}

// Counts through every allowed setting, like an odometer.
fn Search.try_all(edit self, edit session: Session) {
  var setting = List.filled_by(@choice.held.size, valve => @lowest(valve))
  while @has_time() {
    if setting != @choice.held { _ = @attempt(edit session, setting) }

    var valve = 0
    while valve < setting.size and setting[valve] == @highest(valve) {
      setting[valve] = @lowest(valve)
      valve += 1
    }

    if valve == setting.size { return }
    setting[valve] += 1
  }
}
