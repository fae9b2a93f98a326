// Asks the solver about settings while looking ahead, for as long as there's time.

import ./choice { Choice }
import ./network { Opening }
import ./plan { Forecasts, is_for_hour }
import ./score { Score }
import ./search { OutOfTime, Search }
import ./session { Session, Trial, is_unchanged }

// This leaves five minutes in which to move the valves.
const ahead_window = 25m

// How many openings the scores' settings may hold between them. A descent on a hundred valves
// would otherwise take gigabytes. This is enough for 20,000 settings of 15 valves in 13 hours.
const most_remembered = 4_000_000

pub type Scout {
  // Goes on from the search's, with any more trials for this hour.
  pub readonly choice: Choice,
  pub readonly forecasts: Forecasts,
  deadline: MonotonicTime,
  hour_start: Moment?,

  // By hour and setting. The trials' pressures would take too much memory.
  scores: Map<(Size, List<Opening>), Score> = Map(),
  room: Size = most_remembered,
}
  claim starts_with_hour(@forecasts, @choice)

pub spec fn starts_with_hour(forecasts: Forecasts, choice: Choice) -> Bool {
  forecasts.size >= 1 and forecasts[0] is some(demands) and identical(demands, choice.demands)
}

// `hour_start` is none in a rehearsal.
pub fn Scout.new(search: Search, forecasts: Forecasts, hour_start: Moment?) -> Scout {
  proved require starts_with_hour(forecasts, search.choice)

  Scout { choice: search.choice, forecasts, deadline: search.deadline, hour_start }
}

pub fn Scout.check_time(self) {
  if Clock.monotonic() >= @deadline { fail OutOfTime {} }
  if @hour_start is some(start) and Clock.now() >= start + ahead_window { fail OutOfTime {} }
}

// Returns none if the solver keeps crashing on this setting.
fn Scout.solve(edit self, edit session: Session, hour: Size, setting: [Opening]) -> Trial? {
  claim is_unchanged(session, old session) and identical(@forecasts, old @forecasts)
  claim if succeeds and result is some(trial) { is_for_hour(@forecasts, hour, trial) }

  // No answer for this hour is overlooked.
  claim if succeeds and hour == 0 and result is some(trial) {
    last Choice.consider(_, seen) returned _ and identical(seen, trial)
  }

  // No setting is tried once the search's time is up, or from 25 minutes into the hour.
  claim before Session.solve(_, _, _) {
    (last Clock.monotonic returned elapsed and elapsed < old @deadline)
      and (old @hour_start is not some(start)
        or (last Clock.now returned now and now < start + 25m))
  }

  @check_time()
  demands = @forecasts[hour] else panic("only an hour with a forecast is tried")
  answer = session.solve(setting, demands)
  if @scores.size * setting.size >= @room { @scores.retain((_, known) => not known.is_solved()) }
  @scores[(hour, copy setting)] = Score.new(@choice.network, @choice.held, demands, answer)
  if hour == 0 and answer is some(trial) { @choice.consider(trial) }
  answer
}

// Asks the solver afresh, and returns its answer if that's in band.
pub fn Scout.confirm(edit self, edit session: Session, hour: Size, setting: [Opening]) -> Trial? {
  claim is_unchanged(session, old session) and identical(@forecasts, old @forecasts)
  claim if succeeds and result is some(trial) { is_for_hour(@forecasts, hour, trial) }

  trial = try @solve(edit session, hour, setting)
  if @scores[(hour, copy setting)].is_in_band() { trial } else { none }
}

pub fn Scout.score(edit self, edit session: Session, hour: Size, setting: [Opening]) -> Score {
  claim is_unchanged(session, old session) and identical(@forecasts, old @forecasts)

  key = (hour, copy setting)
  if not @scores.has(key) { _ = @solve(edit session, hour, setting) }
  @scores[key]
}
