// rebalancer NETWORK FORECAST LOG [--from TIME] [--hours N] [--look-ahead N] [--rehearse]
//            [--resume]
//
// Rebalances a water network once an hour, and logs what it did for the morning shift.
import cli
import clock
import error
import io
import system
import tasks
import time
import zone { Zone }
import ./forecast
import ./history { CannotResume, History, was_moved_in }
import ./identity { Identity, Standing }
import ./journal { Journal }
import ./logbook { Logbook, read_history }
import ./network { within_step }
import ./rebalance { is_still_before, rebalance }
import ./report { Entry }
import ./session { Session, SolverDown }
import ./solver { Solver }

// Keeps a water network balanced overnight, by moving its throttling valves once an hour.
data Options {
  network: cli.File,        // the network file
  forecast: cli.File,       // a CSV file of hour, node and demand, which is read again every hour
  log: cli.File,            // the log to add to
  from: time.Timestamp?,    // the first hour, as in 2027-01-07T22:00:00+01:00 (default: the next)
  hours: HourCount?,        // how many hours to run, if not until stopped
  look_ahead: HoursAhead?,  // how many later hours to keep within the valves' reach
  rehearse: Bool,           // go through the hours at once, without waiting for the clock
  resume: Bool,             // start the valves where the log's last real run left them
} where not rehearse or hours is not none, "--rehearse needs --hours"

type HourCount = Int where it >= 1
type HoursAhead = Int where 1 <= it <= 12

Options is cli.Cli {
  network as "NETWORK", forecast as "FORECAST", log as "LOG", from as "--from TIME"
}

const exit_unbalanced: u8 = 1
const exit_cannot_start: u8 = 2
const exit_log_incomplete: u8 = 3

const output_wait = 2s

type Night {
  identity: Identity,
  session: Session,
  logbook: Logbook,
  move_hours: Set<Moment>,  // The start of each hour that's known to have had its step.
}

// What a night takes over from the log, besides the openings.
data Handover { is_resumed: Bool = false, move_hours: Set<Moment> = Set() }

// The claims on `run_hour` cover the whole night, since there's no other way to move a valve, and
// the valves never go back to the file's openings.
claim never uses Solver.set_valves except [session.offer, session.replay]
claim never uses session.offer except [Session.apply, Session.resume]
claim never uses Journal.record except [Session.apply, Session.resume]
claim never uses Session.apply except [run_hour]
claim never uses run_hour except [Night.run]
claim before Night.run(_, _) { not Night.run called }
claim before Session.load(_) { not Session.load called }

// The solver is told of resumed openings just once, before the first hour.
claim never uses Session.resume except [resume]
claim before Session.resume(_, _) { not Session.resume called and not Night.run called }

fn next_full_hour(now: Moment, local: Zone) -> Moment {
  into_hour = (now.micros() + local.offset_at(now).seconds * 1_000_000).floor_mod(1h.micros())
  if into_hour == 0 { now } else { now + 1h - 1us * into_hour }
}

// Standard output only repeats the log, so a reader that has gone or stalled just misses the line.
fn show(line: Str) {
  tasks.limit_waits(output_wait, () => io.write_stdout("{line}\n")) catch _ {}
}

fn standing_of(session: Session, move_hours: Set<Moment>) -> Standing {
  Standing { valves: session.network.valves, openings: session.journal.openings, move_hours }
}

fn identify(options: Options) -> Identity {
  local = zone.local(system.time_zone())
  first_hour = options.from.map(from => from.moment()) else next_full_hour(Clock.now(), local)
  if not options.rehearse and Clock.now() >= first_hour + 1h {
    fail error.other("the hour at --from is over")
  }

  Identity { is_real: not options.rehearse, network_file: "{options.network}", first_hour, local }
}

fn load_network(options: Options) -> Session {
  file = io.read_text(options.network.path())
  Session.load(file) catch e {
    fail error.other("{options.network}: {system.unquoted_line(e.message)}")
  }
}

// The forecast may not be there yet, and only files that exist can be compared, so this creates the
// log.
fn check_log_is_no_input(options: Options) {
  log = options.log.path()
  if io.stat(log) is none { io.append_lines(log, "") }
  if io.is_same_file(log, options.network.path()) or io.is_same_file(log, options.forecast.path()) {
    fail error.other("the log can't be one of the inputs")
  }
}

// Starts the valves where the log's last real run left them. It isn't resumed if there's no such
// run, or no valve.
fn resume(options: Options, edit session: Session) -> Handover {
  {
    history = read_history(options.log.path())
    openings = history.openings(session.network.valves, session.journal.openings)
      else return Handover {}
    session.resume(openings)
    if openings.is_empty() { return Handover {} }
    Handover { is_resumed: true, move_hours: history.move_hours }
  } catch e {
    reason = match e {
      CannotResume(refusal) => copy refusal.reason
      io.Error(failure) => "{failure.reason}"
      SolverDown(_) => "the solver isn't working"
    }

    fail error.other("can't resume from {options.log}: {system.unquoted_line(reason)}")
  }
}

fn start(options: Options) -> Night {
  claim if not options.resume { Session.resume never called }

  // With --resume, the night starts at the openings that the log gives for this network's valves.
  claim if succeeds and options.resume {
    last read_history(path) returned found
      and path == options.log.path()
      and last History.openings(asked, valves, file_openings) returned left
      and identical(asked, found)
      and valves == result.session.network.valves
      and (any Session.load returned loaded { file_openings == loaded.journal.openings })
      and result.session.journal.openings == (left else file_openings)
  }

  // It knows of the hours that have had their step, even if the log is then rotated.
  claim if succeeds and options.resume and not result.session.network.valves.is_empty() {
    last read_history returned found
      and (History.openings returned none or result.move_hours == found.move_hours)
  }

  identity = identify(options)
  var session = load_network(options)
  check_log_is_no_input(options)
  handover = if options.resume { resume(options, edit session) } else { Handover {} }

  standing = standing_of(session, handover.move_hours)
  first_lines = identity.first_lines(standing, handover.is_resumed)
  logbook = Logbook.open(options.log.path(), identity, standing, first_lines)
  show(first_lines)
  Night { identity, session, logbook, move_hours: handover.move_hours }
}

// Returns the forecast's text as well.
fn read_demands(options: Options, hour: Moment, session: Session) -> (List<F64>, Text) {
  text = io.read_text(options.forecast.path()) catch e { fail error.other("{e}") }
  demands = forecast.demands_at(text, hour, session.network.nodes) catch e {
    fail error.other("{options.forecast}: {system.unquoted_line(e.reason)}")
  }

  (demands, text)
}

fn check_forecast(options: Options, night: Night) {
  (_, text) = read_demands(options, night.identity.first_hour, night.session)
  if forecast.may_be_cut_short(text) {
    fail error.other("{options.forecast}: its last row has no line break, so it won't be used")
  }
}

// Whether `demands` are what the latest reading of the forecast file gave for `hour`.
spec fn is_forecast(options: Options, hour: Moment, session: Session, demands: [F64]) -> Bool {
  last io.read_text(path, _) returned text
    and path == options.forecast.path()
    and forecast.gives(text, hour, session.network.nodes, demands)
}

spec fn are_apart(hour: Moment, other: Moment) -> Bool { hour >= other + 1h or other >= hour + 1h }

spec fn is_apart_from_all(hour: Moment, move_hours: Set<Moment>) -> Bool {
  every moved: Moment {
    if move_hours.has(moved) { are_apart(hour, moved) }
  }
}

// A resumed real run has tried to read the log, and found no real move that overlaps `hour`.
spec fn log_shows_no_step(options: Options, hour: Moment) -> Bool {
  (options.rehearse or not options.resume or read_history called)
    and every read_history returned found {
      every moved: Moment {
        if was_moved_in(found.lines, moved) { are_apart(hour, moved) }
      }
    }
}

spec fn has_waited_for(hour: Moment) -> Bool { clock.sleep_until(hour) returned :woke }

fn has_had_step(hour: Moment, move_hours: Set<Moment>) -> Bool {
  claim result or is_apart_from_all(hour, move_hours)

  move_hours.any(moved => hour < moved + 1h and moved < hour + 1h)
}

// Another real run may still be going. Trouble with the log mustn't stop the balancing.
fn add_logged_hours(options: Options, edit move_hours: Set<Moment>) {
  history = read_history(options.log.path()) catch _ { return }
  move_hours.add_all(history.move_hours)
}

fn run_hour(
  options: Options,
  hour: Moment,
  edit move_hours: Set<Moment>,
  edit session: Session,
) -> Entry {
  // Rule: an unbalanced hour moves nothing.
  // It's balanced just if a setting was applied.
  claim result.is_balanced == (Session.apply returned _)
  claim result.is_balanced or session.journal == old session.journal

  // Rule: a valve takes one step an hour.
  // This call applies one setting at most, within a step of the last.
  claim Session.apply.calls.size <= 1
  claim within_step(session.network.valves, old session.journal.openings, session.journal.openings)

  // It applies none if the hour has had its step, by this run's own memory or by the log.
  claim before Session.apply(_, _, _) {
    (options.rehearse or is_apart_from_all(hour, old move_hours))
      and log_shows_no_step(options, hour)
  }

  // The log is read only once the hour has begun, so that it has the moves made during the wait.
  claim before read_history(path) { path == options.log.path() and has_waited_for(hour) }

  // No hour that has had its step is forgotten.
  claim move_hours.has_all(old move_hours)

  // Rule: each hour goes by its own forecast.
  // What's applied was solved for this hour's demands, as they were read in this call.
  claim before Session.apply(_, trial, _) { is_forecast(options, hour, old session, trial.demands) }

  // The later hours are planned for their own demands, in that same reading.
  claim before rebalance(_, _, _, later) {
    later.size == (options.look_ahead else 0) and every at, usable in later {
      if usable is some(demands) {
        is_forecast(options, hour + 1h * (at + 1), old session, demands)
      }
    }
  }

  // A later hour is ok only if that plan balances it.
  claim every at, outlook in result.outlooks {
    if outlook is :ok {
      last rebalance returned round
        and round.prospect is some(prospect)
        and prospect.plan.balances(at + 1)
    }
  }

  // Rule: a real run keeps to the clock.
  // It applies a setting only after waiting for the hour, and seeing that the hour isn't over.
  claim before Session.apply(_, _, _) {
    options.rehearse or (has_waited_for(hour) and any Clock.now returned now { now < hour + 1h })
  }

  // An hour that ends during its search isn't balanced.
  claim if result.is_balanced and not options.rehearse {
    last Clock.now returned now and now < hour + 1h
  }

  // Nor can a long search or a recovery carry a move past the hour's first 30 minutes. Every
  // change that the solver accepts is recorded, so this covers them all.
  claim before Journal.record(_, _) { options.rehearse or is_still_before(hour + 30m) }

  if not options.rehearse {
    if clock.sleep_until(hour) is not :woke { panic("nothing cancels main's task") }
    if options.resume { add_logged_hours(options, edit move_hours) }

    // Catching up after a suspend would move the valves several steps at once.
    if Clock.now() >= hour + 1h {
      return report.skipped("the hour was over before it could be run")
    }

    if has_had_step(hour, move_hours) {
      return report.skipped("an earlier run has already moved a valve in this hour")
    }
  }

  (demands, text) = read_demands(options, hour, session) catch e { return report.skipped("{e}") }
  later = forecast.demands_after(text, hour, options.look_ahead else 0, session.network.nodes)
  round = rebalance(edit session, demands, if options.rehearse { none } else { hour }, later)
  if session.journal.openings != round.before { move_hours.add(hour) }
  report.describe(session.network, round)
}

// Returns whether every hour was balanced.
fn Night.run(edit self, options: Options) -> Bool {
  // The hours are run in order, and none is repeated or left out.
  claim before run_hour(_, hour, _, _) {
    hour == old @identity.first_hour + 1h * run_hour.calls.size
  }

  claim if options.hours is some(hours) { run_hour.calls.size == hours }

  var hours_done = 0, all_balanced = true
  while options.hours != hours_done {
    hour = @identity.first_hour + 1h * hours_done
    entry = run_hour(options, hour, edit @move_hours, edit @session)
    var summary = "{@identity.label(hour)}  {system.unquoted_line(entry.headline)}"
    if entry.ahead_line(hour, @identity.local) is some(line) { summary.add("\n{line}") }
    @logbook.add("{summary}\n{entry.details}", standing_of(@session, @move_hours))
    show(summary)
    all_balanced = all_balanced and entry.is_balanced
    hours_done += 1
  }

  all_balanced
}

fn main() -> u8 {
  options = cli.read<Options>("rebalancer") catch e { return cli.report(e) }
  var night = start(options) catch e {
    return io.report(exit_cannot_start, "rebalancer: {system.unquoted_line("{e}")}")
  }

  // The operator can still mend the forecast before leaving.
  check_forecast(options, night) catch e { io.print_error("rebalancer: warning: {e}") }

  all_balanced = night.run(options)
  unwritten = night.logbook.unwritten_text()
  if not unwritten.is_empty() {
    io.print_error("rebalancer: these entries never reached the log:\n{unwritten.trim_end()}")
    return exit_log_incomplete
  }

  if all_balanced { 0 } else { exit_unbalanced }
}
